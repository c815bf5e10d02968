// Where a wave lands when it's drawn, moved or stretched. The sums are done on working days'
// numbers, so a wave that's moved keeps as many working days as it had.
import ./days { Day, Span, numbered_workday, workday_number }
import ./fleet { Batch, Count, Wave }
import ./pacing
import ./past { have_same_past }
import ./plan { Plan }
import ./schedule

pub type Grip = whole | start | end

// The numbers of the working days from `first` to `last`, if there are any.
fn numbers(first: Day, last: Day) -> Span? {
  (from, to) = (workday_number(first), workday_number(last + 1) - 1)
  if from <= to { Span { first: from, last: to } } else { none }
}

// The dates of `length` working days, from the one with this number.
pub fn workdays_from(number: Int, length: Int) -> Span {
  Span { first: numbered_workday(number), last: numbered_workday(number + length - 1) }
}

// The runs of working days, by number, in which a department has no wave but the one with this id.
fn gaps(plan: Plan, department: Str, id: Int) -> List<Span> {
  var found = List<Span>(), first: Day = plan.settings.first_day
  for wave in plan.waves_of(department) {
    if wave.id == id { continue }
    if numbers(first, wave.span.first - 1) is some(gap) { found.push(gap) }
    first = wave.span.last + 1
  }

  if numbers(first, plan.settings.last_day) is some(gap) { found.push(gap) }
  found
}

fn nearest_fit(free: [Span], wanted: Int, length: Int) -> Span? {
  starts = free
    .filter(gap => gap.length() >= length)
    .map(gap => wanted.clamp(gap.first, gap.last - length + 1))
  workdays_from(try starts.min_by(start => (start - wanted).abs()), length)
}

// Moves a wave or one of its ends by some working days. An end stops at the next wave, but a whole
// wave jumps over it.
pub fn dragged(plan: Plan, wave: Wave, grip: Grip, workdays: Int) -> Wave {
  if workdays == 0 { return wave }
  Wave { ..wave, span: dragged_span(plan, wave, grip, workdays) else wave.span }
}

fn dragged_span(plan: Plan, wave: Wave, grip: Grip, workdays: Int) -> Span? {
  free = gaps(plan, wave.department, wave.id)
  (first, length) = (workday_number(wave.span.first), max(wave.span.workdays(), 1))
  if grip == :whole { return nearest_fit(free, first + workdays, length) }

  gap = try free.first_where(it => it.has(first))
  if grip == :end {
    return workdays_from(first, (length + workdays).clamp(1, gap.last - first + 1))
  }

  start = (first + workdays).clamp(gap.first, first + length - 1)
  workdays_from(start, first + length - start)
}

// The wave that's drawn by pressing on one day and dragging to another.
pub fn drawn(plan: Plan, department: Str, from: Day, to: Day) -> Wave? {
  id = plan.new_wave_id()
  stroke = try numbers(min(from, to), max(from, to))
  parts = gaps(plan, department, id).filter_map(gap => gap.part(stroke.first, stroke.last))
  part = try if from <= to { parts.first() } else { parts.last() }
  (_, size) = try next_waiting(plan, department)
  Wave { id, department, span: workdays_from(part.first, part.length()), size }
}

// A wave for a department's next batch, as soon as that's out of contract or has to go. It's none
// if the department has no working day free from today on.
pub fn proposed(plan: Plan, department: Str, today: Day) -> Wave? {
  claim if result is some(wave) { leaves_the_past(plan, wave, today) }

  id = plan.new_wave_id()
  (batch, size) = try next_waiting(plan, department)
  free = gaps(plan, department, id).map(gap => {
    plan.working_days(department, workdays_from(gap.first, gap.length())).filter(it => it >= today)
  })

  options = places_for(plan, size, free)

  // Whichever is chosen leaves the past alone. The proof is slow without this step.
  prove every it in options { it.first >= today }
  in_time = options.filter(it => batch.is_supported(it.last))

  // Its phones come after those of the department's other waves, so it gets as near as it can.
  latest = try options.last()
  span = if plan.waves_of(department).any(it => it.span.first > latest.last) {
    latest
  } else {
    in_time.first_where(it => it.first >= batch.contract_end) else in_time.last() else options[0]
  }

  Wave { id, department, span, size }
}

// The places for a wave in the last run of working days that can take all its phones. If none can,
// it gets the whole of the run that has the most room.
fn places_for(plan: Plan, size: Count, free: [List<Day>]) -> List<Span> {
  for run in reverse free {
    fits = pacing.shortest_fits(size, run.map(day => plan.limit_on(day)))
    if not fits.is_empty() {
      return fits.map(((first, last)) => Span.between(run[first], run[last]))
    }
  }

  roomiest = free.reversed().max_by(run => run.sum(day => plan.limit_on(day))) else return []
  [Span.between(roomiest.first() else return [], roomiest[roomiest.size - 1])]
}

// The plan as it would be with a wave that was placed here, which always fits unless the plan has
// changed since.
pub fn with_draft(plan: Plan, draft: Wave?) -> Plan {
  var next = plan
  next.put_wave(draft else return plan) catch _ { return plan }
  next
}

// A wave starts today or later, and so does any that it takes the place of. Whatever chooses a
// wave's dates for the fleet manager has to claim this.
pub spec fn leaves_the_past(plan: Plan, wave: Wave, today: Day) -> Bool {
  wave.span.first >= today and every it in plan.waves { it.id != wave.id or it.span.first >= today }
}

pub proof fn no_past_handover_changes(plan: Plan, wave: Wave, today: Day) {
  require leaves_the_past(plan, wave, today)
  claim have_same_past(plan, with_draft(plan, wave), today)

  past.later_waves_leave_the_past(plan, with_draft(plan, wave), today)
}

// The most urgent batch that a department's waves don't finish, and how many of its phones they
// leave. If they leave none at all, it's the whole of the last batch.
fn next_waiting(plan: Plan, department: Str) -> (Batch, Count)? {
  rollout = schedule.roll_out(plan)
  if rollout.most_urgent(department) is some(index) {
    return (plan.batches[index], rollout.waiting(index))
  }

  last = try plan.batches.filter(it => it.department == department).max_by(it => it.urgency())
  (last, last.count)
}
