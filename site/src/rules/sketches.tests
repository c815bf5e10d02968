// Small generated plans, in which dates tie, waves compete for the desk and the quarter turns.
import ./days { Day, EnteredDay, Span }
import ./fixtures { day }
import ./fleet { Batch, Money, Percent, Settings, Wave, max_calendar_days }
import ./plan { Plan }
import ./special_days { Effect, Entry }

pub type Few = Int where 1 <= it <= 12
pub type Offset = Int where 0 <= it <= 45
pub type Team = north | south | west

pub type Start = spring | year_end | february | leap_february | any_day(EnteredDay)

// A calendar has sixty steps. Each is one day, or else long enough that they fill four years.
pub data Calendar { start: Start, is_four_years: Bool }

const steps = 60

pub fn Calendar.day_at(self, step: Int) -> Day {
  length = if @is_four_years { max_calendar_days - 1 } else { steps }
  first = match @start {
    :spring => day("2027-03-05")
    :year_end => day("2027-12-11")
    :february => day("2027-01-24")
    :leap_february => day("2028-01-26")
    // Batches' dates fall on both sides of the calendar, and have to be in this century too.
    :any_day(chosen) => chosen.clamp(day("2010-01-01"), day("2090-12-31"))
  }

  first + step * length / steps
}

pub data BatchSketch {
  team: Team,
  count: Few,
  contract: Offset,
  support: Offset,
  usable: Percent,
  in_hand: Offset,
}

pub data WaveSketch { team: Team, start: Offset, length: Few, size: Few }

pub type EffectSketch = closure | limit(Few) | freeze(Team) | short_freeze(Team)
pub data EntrySketch { effect: EffectSketch, start: Offset, length: Few }

pub data Sketch {
  calendar: Calendar,
  limit: Few,
  wipe: Offset,
  batches: List<BatchSketch>,
  waves: List<WaveSketch>,
  entries: List<EntrySketch>,
}

pub fn Sketch.plan(self) -> Plan {
  var plan = Plan(Settings {
    first_day: @calendar.day_at(0),
    last_day: @calendar.day_at(steps),
    daily_limit: @limit.ceil_div(3),
    wipe_days: @wipe / 3,
  })

  for id, batch in @batches[..min(@batches.size, 8)] {
    plan.put_batch(Batch {
      id,
      model: "Model {id}",
      department: batch.team.name,
      count: batch.count,
      contract_end: @calendar.day_at(batch.contract * 3 - 10),
      support_end: @calendar.day_at(batch.support * 2 - 10),
      monthly_fee: Money.units(700 + id),
      new_price: Money.units(30_000 + id),
      usable_percent: batch.usable,
      spares_in_hand: batch.in_hand,
    })
  }

  for id, wave in @waves {
    span = Span {
      first: @calendar.day_at(wave.start),
      last: @calendar.day_at(wave.start + wave.length - 1),
    }

    plan.put_wave(Wave { id, department: wave.team.name, span, size: wave.size }) catch _ {
      continue
    }
  }

  plan
}

// Adds special days, which start in the first `within` steps or just before the calendar.
pub fn Sketch.with_entries(self, plan: Plan, within: Int = 46) -> Plan {
  var next = plan
  for id, it in @entries[..min(@entries.size, 6)] {
    start = it.start % within - 2
    effect: Effect = match it.effect {
      :closure => :desk_limit(0)
      :limit(most) => :desk_limit(most)
      :freeze(team) | :short_freeze(team) => :freeze(team.name)
    }

    length = if it.effect is (:closure | :short_freeze(_)) {
      it.length.ceil_div(4)
    } else {
      it.length
    }

    (first_day, last_day) = (@calendar.day_at(start), @calendar.day_at(start + length - 1))
    next.put_entry(Entry { id, name: "Entry {id}", first_day, last_day, effect }) catch _ {
      continue
    }
  }

  next
}

pub fn Sketch.each_plan(self) -> Plan { each(@plan(), @with_entries(@plan())) }

pub data Running { team: Team, steps_ago: Few, steps_left: Offset, size: Offset }

// A plan as it's found in the middle of its rollout, often with several waves under way at once.
pub data Midway { sketch: Sketch, elapsed: Few, scale: Few, running: List<Running> }

pub fn Midway.today(self) -> Day { @sketch.calendar.day_at(@elapsed) }

pub fn Midway.plan(self) -> Plan {
  drawn = @sketch.plan()
  var plan = Plan(drawn.settings)
  for batch in drawn.batches {
    plan.put_batch(Batch { ..batch, count: batch.count * @scale.ceil_div(3) })
  }

  for it in @running {
    first = @sketch.calendar.day_at(max(@elapsed - it.steps_ago, 0))
    span = Span { first, last: @sketch.calendar.day_at(@elapsed + it.steps_left) }
    wave = Wave { id: plan.new_wave_id(), department: it.team.name, span, size: it.size + 1 }
    plan.put_wave(wave) catch _ { continue }
  }

  for wave in drawn.waves {
    plan.put_wave(Wave { ..wave, id: plan.new_wave_id() }) catch _ { continue }
  }

  plan
}

pub fn Midway.each_plan(self) -> Plan { each(@plan(), @sketch.with_entries(@plan())) }

// A plan whose batches' dates all fall within a few weeks of today, so that they compete for days.
pub data Rush { midway: Midway, spread: Few, lead: Few }

pub fn Rush.today(self) -> Day { @midway.today() }

pub fn Rush.plan(self) -> Plan {
  var plan = @midway.plan()
  plan.set_settings(Settings { ..plan.settings, daily_limit: @midway.sketch.limit })
  for index, batch in copy plan.batches {
    drawn = @midway.sketch.batches[index]
    support_end = @today() + @lead - 2 + drawn.support % @spread
    plan.put_batch(Batch {
      ..batch,
      support_end,
      contract_end: support_end + 2 - drawn.contract % 16,
    })
  }

  plan
}

// The rush and the slower plan that it's made from, each with and without special days.
pub fn Rush.each_plan(self) -> Plan {
  (plan, within) = each((@plan(), @midway.elapsed + @spread + 6), (@midway.plan(), 46))
  each(plan, @midway.sketch.with_entries(plan, within: within))
}
