// Chooses the dates of a wave that's added by the + button or by Add wave.
import ./days { Day, Span }
import ./fleet { Batch, Count, Wave }
import ./past { leaves_the_past }
import ./plan { Plan }
import ./rollout { Rollout }
import ./room { DayRoom, Place }
import ./schedule

// A wave for a department's next batch, as soon as that's out of contract or has to go. It keeps to
// the room that other waves leave, unless it would then be late or short. It's none if the
// department has no working day free from today on.
pub fn proposed(plan: Plan, department: Str, today: Day) -> Wave? {
  claim if result is some(wave) { leaves_the_past(plan, wave, today) }

  (id, rollout) = (plan.new_wave_id(), schedule.roll_out(plan))
  (next, size) = try rollout.next_to_replace(department)
  gaps = room_in_gaps(rollout, department, next, today)
  options = places_for(gaps, size, plan.batches[next])
  span = if options.first() is some(place)
      and plan.waves_of(department).any(it => it.span.first > place.span.last) {
    // Its phones come after those of the department's other waves, so it gets as near as it can.
    (try options.reversed().min_by(it => it.taken)).span
  } else {
    best_timed(options, plan.batches[next])
      else roomiest(clear_of_ties(gaps))
      else try roomiest(gaps)
  }

  Wave { id, department, span, size }
}

// The room on a department's working days from today on, in each of its gaps. `next` is the batch
// that a wave after all the others would take.
fn room_in_gaps(rollout: Rollout, department: Str, next: Size, today: Day) -> List<List<DayRoom>> {
  claim every gap in result {
    every it in gap { it.day >= today }
  }

  plan = rollout.plan
  var gaps = List<List<DayRoom>>()
  for dates in plan.gaps(department) {
    free = plan.working_days(department, dates).filter(it => it >= today)
    batch = room.first_batch(rollout, department, free.first() else continue) else next
    gaps.push(room.by_day(rollout, batch, free))
  }

  gaps
}

// Being in time comes first, then leaving other phones their room, and then the exit fees.
fn best_timed(options: [Place], batch: Batch) -> Span? {
  claim if result is some(span) {
    any it in options { it.span == span }
  }

  best = try options.min_by(it => (it.unsupported_days, it.taken))
  in_time = options.filter(it => it.taken == best.taken and batch.is_supported(it.span.last))
  free_of_fees = in_time.filter(it => it.span.first >= batch.contract_end)
  (free_of_fees.min_by(it => it.span.last) else in_time.last() else best).span
}

spec fn has_day(gaps: [List<DayRoom>], day: Day) -> Bool {
  any gap in gaps {
    any it in gap { it.day == day }
  }
}

// The places for a wave in the last gap that has unused room for all its phones, or else in the
// last where it can take enough.
fn places_for(gaps: [List<DayRoom>], size: Count, batch: Batch) -> List<Place> {
  claim every it in result { has_day(gaps, it.span.first) }

  var fallback = List<Place>()
  for gap in reverse gaps {
    clear = room.places(gap, size, batch, :unused)
    taking = room.places(gap, size, batch, :claimable).filter(it => it.taken > 0)
    if not clear.is_empty() { return clear + taking }
    if fallback.is_empty() { fallback = taking }
  }

  fallback
}

// The parts of some gaps that have room, and in which no wave could displace equally urgent phones.
fn clear_of_ties(gaps: [List<DayRoom>]) -> List<List<DayRoom>> {
  claim every part in result {
    every it in part { has_day(gaps, it.day) }
  }

  var parts = List<List<DayRoom>>()
  for gap in gaps {
    var part = List<DayRoom>()
    for it in gap {
      if it.given == it.claimable { part.push(it) } else { parts.push(replace(edit part, [])) }
    }

    parts.push(part)
  }

  parts.filter(part => part.any(it => it.claimable > 0))
}

// A wave that fits nowhere gets the gap that has the most room, apart from full days at its ends.
fn roomiest(gaps: [List<DayRoom>]) -> Span? {
  claim if result is some(span) { has_day(gaps, span.first) }

  gap = try gaps.reversed().max_by(gap => gap.sum(it => it.claimable))
  with_room = gap.filter(it => it.claimable > 0)
  chosen = if with_room.is_empty() { gap } else { with_room }
  Span.between((try chosen.first()).day, chosen[chosen.size - 1].day)
}
