// A slow, plain version of Suggest waves, which gives each phone a day and draws no waves. It
// shares none of the code that it checks.
import ./days { Day }
import ./fixtures { only_begun }
import ./model { Phone, can_work, days_in, follow_each_phone, most_on }
import ./plan { Plan }

// A phone, and the days on which it would be in time.
data Seat { phone: Phone, in_time: List<Day> }

// The phones that need a new wave, if there were no waves to fit them into. Each in turn takes the
// first place that's left at the desk, after its department's kept wave. If that would be late, the
// phones before it make way if they can all stay in time.
pub fn place_each_phone(plan: Plan, today: Day, waits_for_contracts: Bool) -> List<Phone> {
  (kept, calendar) = (only_begun(plan, today), days_in(plan.settings.calendar()))
  var next_day = Map<Text, Day>(), seats = List<Seat>()
  for it in kept.waves.sorted_by(it => it.span.last) { next_day[it.department] = it.span.last + 1 }

  var room = Map.of(calendar, on => (on, most_on(plan, on)))
  fleet_in_order = follow_each_phone(kept)
  for on in fleet_in_order.filter_map(it => it.replaced_on) { room.get_or_insert(on, 0) -= 1 }

  working =
    Map.of(plan.departments(), name => (name, calendar.filter(on => can_work(plan, name, on))))
  for phone in fleet_in_order {
    batch = plan.batches[phone.batch]
    if phone.replaced_on is not none or batch.support_end >= plan.settings.last_day { continue }

    var from = max(today, next_day.get(batch.department) else today)
    if waits_for_contracts { from = max(from, batch.contract_end) }
    next_day[batch.department] = from
    open = (working.get(batch.department) else []).filter(on => on >= from)
    seats.push(Seat { phone, in_time: open.filter(on => on <= batch.support_end) })

    var tried = Set<Day>()
    if find_place(edit seats, seats.size - 1, edit room, edit tried) { continue }
    on = open.first_where(it => room.get(it) != 0)
    seats[seats.size - 1] = Seat { phone: Phone { ..phone, replaced_on: on }, in_time: [] }
    room.get_or_insert(on else continue, 0) -= 1
  }

  seats.map(it => it.phone)
}

fn find_place(
  edit seats: List<Seat>,
  at: Size,
  edit room: Map<Day, Int>,
  edit tried: Set<Day>,
) -> Bool {
  if seats[at].in_time.first_where(it => room.get(it) != 0) is some(on) {
    room.get_or_insert(on, 0) -= 1
    seats[at].phone.replaced_on = on
    return true
  }

  for on in copy seats[at].in_time {
    if tried.has(on) { continue }
    tried.add(on)
    for other in 0..seats.size {
      if seats[other].phone.replaced_on == on
          and find_place(edit seats, other, edit room, edit tried) {
        seats[at].phone.replaced_on = on
        return true
      }
    }
  }

  false
}
