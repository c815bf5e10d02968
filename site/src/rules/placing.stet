// Where a wave lands when it's drawn, moved or stretched. The sums are done on weekdays'
// numbers, so a wave that's moved keeps as many weekdays as it had.
import ./days { Day, Span, numbered_weekday, weekday_number }
import ./fleet { Batch, Count, Wave }
import ./past { leaves_the_past }
import ./plan { Plan }
import ./rollout { Rollout }
import ./room { DayRoom, Place }
import ./schedule

pub type Grip = whole | start | end

// The numbers of the weekdays among some dates, if there are any.
fn numbers(dates: Span) -> Span? {
  (from, to) = (weekday_number(dates.first), weekday_number(dates.last + 1) - 1)
  if from <= to { Span { first: from, last: to } } else { none }
}

// The dates of `length` weekdays, from the one with this number.
fn weekdays_from(number: Int, length: Int) -> Span {
  Span { first: numbered_weekday(number), last: numbered_weekday(number + length - 1) }
}

// The numbers of the weekdays in each of a department's gaps, if the wave with this id weren't
// there.
fn numbered_gaps(plan: Plan, department: Str, id: Int) -> List<Span> {
  plan.gaps(department, ignoring: id).filter_map(numbers)
}

fn nearest_fit(free: [Span], wanted: Int, length: Int) -> Span? {
  starts = free
    .filter(gap => gap.length() >= length)
    .map(gap => wanted.clamp(gap.first, gap.last - length + 1))
  weekdays_from(try starts.min_by(start => (start - wanted).abs()), length)
}

// Moves a wave or one of its ends by some weekdays. An end stops at the next wave, but a whole
// wave jumps over it.
pub fn dragged(plan: Plan, wave: Wave, grip: Grip, weekdays: Int) -> Wave {
  if weekdays == 0 { return wave }
  Wave { ..wave, span: dragged_span(plan, wave, grip, weekdays) else wave.span }
}

fn dragged_span(plan: Plan, wave: Wave, grip: Grip, weekdays: Int) -> Span? {
  free = numbered_gaps(plan, wave.department, wave.id)
  (first, length) = (weekday_number(wave.span.first), max(wave.span.weekdays(), 1))
  if grip == :whole { return nearest_fit(free, first + weekdays, length) }

  gap = try free.first_where(it => it.has(first))
  if grip == :end {
    return weekdays_from(first, (length + weekdays).clamp(1, gap.last - first + 1))
  }

  start = (first + weekdays).clamp(gap.first, first + length - 1)
  weekdays_from(start, first + length - start)
}

// The wave that's drawn by pressing on one day and dragging to another.
pub fn drawn(plan: Plan, department: Str, from: Day, to: Day) -> Wave? {
  id = plan.new_wave_id()
  stroke = try numbers(Span.between(from, to))
  parts = numbered_gaps(plan, department, id).filter_map(gap => gap.part(stroke.first, stroke.last))
  part = try if from <= to { parts.first() } else { parts.last() }
  (_, size) = try next_waiting(schedule.roll_out(plan), department)
  Wave { id, department, span: weekdays_from(part.first, part.length()), size }
}

// A wave for a department's next batch, as soon as that's out of contract or has to go. It keeps to
// the room that other waves leave, unless it would then be late or short. It's none if the
// department has no working day free from today on.
pub fn proposed(plan: Plan, department: Str, today: Day) -> Wave? {
  claim if result is some(wave) { leaves_the_past(plan, wave, today) }

  (id, rollout) = (plan.new_wave_id(), schedule.roll_out(plan))
  (next, size) = try next_waiting(rollout, department)
  runs = free_runs(rollout, department, next, today)
  options = places_for(runs, size, plan.batches[next])
  span = if options.first() is some(place)
      and plan.waves_of(department).any(it => it.span.first > place.span.last) {
    // Its phones come after those of the department's other waves, so it gets as near as it can.
    (try options.reversed().min_by(it => it.taken)).span
  } else {
    best_timed(options, plan.batches[next])
      else roomiest(clear_of_ties(runs))
      else try roomiest(runs)
  }

  Wave { id, department, span, size }
}

// The runs of working days from today on in which a department has no wave. `next` is the batch
// that a wave after all the others would take.
fn free_runs(rollout: Rollout, department: Str, next: Size, today: Day) -> List<List<DayRoom>> {
  claim every run in result {
    every it in run { it.day >= today }
  }

  plan = rollout.plan
  var runs = List<List<DayRoom>>()
  for gap in plan.gaps(department) {
    free = plan.working_days(department, gap).filter(it => it >= today)
    batch = room.first_batch(rollout, department, free.first() else continue) else next
    runs.push(room.by_day(rollout, batch, free))
  }

  runs
}

// Being in time comes first, then leaving other phones their room, and then the exit fees.
fn best_timed(options: [Place], batch: Batch) -> Span? {
  claim if result is some(span) {
    any it in options { it.span == span }
  }

  best = try options.min_by(it => (it.unsupported_days, it.taken))
  in_time = options.filter(it => it.taken == best.taken and batch.is_supported(it.span.last))
  free_of_fees = in_time.filter(it => it.span.first >= batch.contract_end)
  (free_of_fees.min_by(it => it.span.last) else in_time.last() else best).span
}

spec fn has_day(runs: [List<DayRoom>], day: Day) -> Bool {
  any run in runs {
    any it in run { it.day == day }
  }
}

// The places for a wave in the last run of working days that has unused room for all its phones, or
// else in the last where it can take enough.
fn places_for(runs: [List<DayRoom>], size: Count, batch: Batch) -> List<Place> {
  claim every it in result { has_day(runs, it.span.first) }

  var fallback = List<Place>()
  for run in reverse runs {
    clear = room.places(run, size, batch, false)
    taking = room.places(run, size, batch, true).filter(it => it.taken > 0)
    if not clear.is_empty() { return clear + taking }
    if fallback.is_empty() { fallback = taking }
  }

  fallback
}

// The parts of some runs that have room, and in which no wave could displace equally urgent phones.
fn clear_of_ties(runs: [List<DayRoom>]) -> List<List<DayRoom>> {
  claim every part in result {
    every it in part { has_day(runs, it.day) }
  }

  var parts = List<List<DayRoom>>()
  for run in runs {
    var part = List<DayRoom>()
    for it in run {
      if it.given == it.claimable { part.push(it) } else { parts.push(replace(edit part, [])) }
    }

    parts.push(part)
  }

  parts.filter(part => part.any(it => it.claimable > 0))
}

// A wave that fits nowhere gets the run that has the most room, apart from full days at its ends.
fn roomiest(runs: [List<DayRoom>]) -> Span? {
  claim if result is some(span) { has_day(runs, span.first) }

  run = try runs.reversed().max_by(run => run.sum(it => it.claimable))
  with_room = run.filter(it => it.claimable > 0)
  chosen = if with_room.is_empty() { run } else { with_room }
  Span.between((try chosen.first()).day, chosen[chosen.size - 1].day)
}

// The most urgent batch that a department's waves don't finish, and how many of its phones they
// leave. If they leave none at all, it's the whole of the last batch.
fn next_waiting(rollout: Rollout, department: Str) -> (Size, Count)? {
  if rollout.most_urgent(department) is some(index) { return (index, rollout.waiting(index)) }

  batches = rollout.plan.batches
  last = try batches.filter(it => it.department == department).max_by(it => it.urgency())
  (try batches.find(last), last.count)
}
