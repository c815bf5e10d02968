// A slow, plain version of the schedule, which the tests compare the real one with. It shares none
// of the code that it checks, however alike they look.
import ./days { Day, Span }
import ./plan { Plan }

pub data Phone { batch: Size, wave: Size? = none, replaced_on: Int? = none }

// Follows each phone by itself, and lists them most urgent first.
pub fn follow_each_phone(plan: Plan) -> List<Phone> {
  var phones = List<Phone>()
  for index, batch in plan.batches { phones.grow_by(batch.count, Phone { batch: index }) }
  phones.sort_by(it => (plan.batches[it.batch].support_end, plan.batches[it.batch].contract_end))

  lengths = plan.waves.map(it => days_in(it.span).count(on => can_work(plan, it.department, on)))
  var elapsed = List.filled(plan.waves.size, 0), taken = List.filled(plan.waves.size, 0)
  for today in plan.settings.first_day..=plan.settings.last_day {
    var room = most_on(plan, today)
    if room == 0 { continue }
    for index, wave in plan.waves {
      if wave.span.has(today) and can_work(plan, wave.department, today) { elapsed[index] += 1 }
    }

    for at in 0..phones.size {
      if room == 0 or phones[at].replaced_on is not none { continue }
      department = plan.batches[phones[at].batch].department
      index = plan.waves.find_where(it => it.department == department and it.span.has(today))
        else continue
      if not can_work(plan, department, today) { continue }
      if taken[index] * lengths[index] < plan.waves[index].size * elapsed[index] {
        phones[at] = Phone { batch: phones[at].batch, wave: index, replaced_on: today }
        taken[index] += 1
        room -= 1
      }
    }
  }

  phones
}

pub fn days_in(span: Span) -> List<Day> { List.filled_by(span.length(), it => span.first + it) }

// A plain version of the desk's limit.
pub fn most_on(plan: Plan, today: Day) -> Int {
  if days.date_of(today).weekday() > 5 { return 0 }
  var limits = List<Int>()
  for entry in plan.special_days {
    if entry.span().has(today) and entry.effect is :desk_limit(most) { limits.push(most) }
  }

  limits.min() else plan.settings.daily_limit
}

pub fn can_work(plan: Plan, department: Str, today: Day) -> Bool {
  most_on(plan, today) > 0
    and not plan.special_days.any(it => it.span().has(today) and it.effect == :freeze(department))
}

// The day, the wave's id and the batch of each phone that was handed over before today.
pub fn history(plan: Plan, today: Day) -> List<(Day, Int, Size)> {
  follow_each_phone(plan)
    .filter_map(it => (try it.replaced_on, plan.waves[try it.wave].id, it.batch))
    .filter(it => it.0 < today)
}

pub fn days_late(plan: Plan, phone: Phone) -> Int {
  last_in_time = max(plan.batches[phone.batch].support_end, plan.settings.first_day - 1)
  max((phone.replaced_on else plan.settings.last_day) - last_in_time, 0)
}
