// Small generated plans, in which dates tie, waves compete for the desk and the quarter turns.
import ./days { Day, Span }
import ./fixtures { day }
import ./fleet { Batch, Money, Percent, Settings, Wave }
import ./plan { Plan }

pub type Few = Int where 1 <= it <= 12
pub type Offset = Int where 0 <= it <= 45
pub type Team = north | south | west

pub data BatchSketch { team: Team, count: Few, contract: Offset, support: Offset, usable: Percent }
pub data WaveSketch { team: Team, start: Offset, days: Few, size: Few }
pub data Sketch { limit: Few, wipe: Offset, batches: List<BatchSketch>, waves: List<WaveSketch> }

pub fn Sketch.plan(self) -> Plan {
  first = day("2027-03-05")
  var plan = Plan(Settings {
    first_day: first,
    last_day: first + 60,
    daily_limit: @limit.ceil_div(3),
    wipe_days: @wipe / 3,
  })

  for id, batch in @batches[..min(@batches.size, 8)] {
    plan.put_batch(Batch {
      id,
      model: "Model {id}",
      department: batch.team.name,
      count: batch.count,
      contract_end: first - 10 + batch.contract * 3,
      support_end: first - 10 + batch.support * 2,
      monthly_fee: Money.units(700 + id),
      new_price: Money.units(30_000 + id),
      usable_percent: batch.usable,
    })
  }

  for id, wave in @waves {
    span = Span { first: first + wave.start, last: first + wave.start + wave.days - 1 }
    plan.put_wave(Wave { id, department: wave.team.name, span, size: wave.size }) catch _ {
      continue
    }
  }

  plan
}

pub data Running { team: Team, days_ago: Few, days_left: Offset, size: Offset }

// A plan as it's found in the middle of its rollout, often with several waves under way at once.
pub data Midway { sketch: Sketch, elapsed: Few, scale: Few, running: List<Running> }

pub fn Midway.today(self) -> Day { day("2027-03-05") + @elapsed }

pub fn Midway.plan(self) -> Plan {
  drawn = @sketch.plan()
  var plan = Plan(drawn.settings)
  for batch in drawn.batches {
    plan.put_batch(Batch { ..batch, count: batch.count * @scale.ceil_div(3) })
  }

  for it in @running {
    first = max(@today() - it.days_ago, plan.settings.first_day)
    span = Span { first, last: @today() + it.days_left }
    wave = Wave { id: plan.new_wave_id(), department: it.team.name, span, size: it.size + 1 }
    plan.put_wave(wave) catch _ { continue }
  }

  for wave in drawn.waves {
    plan.put_wave(Wave { ..wave, id: plan.new_wave_id() }) catch _ { continue }
  }

  plan
}

// The day, the wave's id and the batch of each phone that was handed over before today.
pub fn history(plan: Plan, today: Day) -> List<(Day, Int, Size)> {
  follow_each_phone(plan)
    .filter_map(it => (try it.replaced_on, plan.waves[try it.wave].id, it.batch))
    .filter(it => it.0 < today)
}

pub data Phone { batch: Size, wave: Size? = none, replaced_on: Int? = none }

// A slow, plain version of the schedule, which follows each phone by itself.
pub fn follow_each_phone(plan: Plan) -> List<Phone> {
  var phones = List<Phone>()
  for index, batch in plan.batches { phones.grow_by(batch.count, Phone { batch: index }) }
  phones.sort_by(it => (plan.batches[it.batch].support_end, plan.batches[it.batch].contract_end))

  for today in plan.settings.first_day..=plan.settings.last_day {
    if weekdays(today, today) == 0 { continue }
    for at in 0..phones.size {
      department = plan.batches[phones[at].batch].department
      index = plan.waves.find_where(it => it.department == department and it.span.has(today))
        else continue
      wave = plan.waves[index]
      is_due = phones.count(it => it.wave == index) * weekdays(wave.span.first, wave.span.last)
        < wave.size * weekdays(wave.span.first, today)
      has_room = phones.count(it => it.replaced_on == today) < plan.settings.daily_limit
      if phones[at].replaced_on is none and is_due and has_room {
        phones[at] = Phone { batch: phones[at].batch, wave: index, replaced_on: today }
      }
    }
  }

  phones
}

fn weekdays(first: Int, last: Int) -> Int {
  days.date_of(first).through(days.date_of(last)).count(date => date.weekday() <= 5)
}
