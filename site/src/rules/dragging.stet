// Where a wave lands when it's drawn, moved or stretched by hand. The sums are done on weekdays'
// numbers, so a wave that's moved keeps as many weekdays as it had.
import ./days { Day, Span, numbered_weekday, weekday_number }
import ./fleet { Wave }
import ./plan { Plan }
import ./schedule

pub type Grip = whole | start | end

// The numbers of the weekdays among some dates, if there are any.
fn numbers(dates: Span) -> Span? {
  (from, to) = (weekday_number(dates.first), weekday_number(dates.last + 1) - 1)
  if from <= to { Span { first: from, last: to } } else { none }
}

// The dates of `length` weekdays, from the one with this number.
fn weekdays_from(number: Int, length: Int) -> Span {
  Span { first: numbered_weekday(number), last: numbered_weekday(number + length - 1) }
}

// The numbers of the weekdays in each of a department's gaps, if the wave with this id weren't
// there.
fn numbered_gaps(plan: Plan, department: Str, id: Int) -> List<Span> {
  plan.gaps(department, ignoring: id).filter_map(numbers)
}

fn nearest_fit(free: [Span], wanted: Int, length: Int) -> Span? {
  starts = free
    .filter(gap => gap.length() >= length)
    .map(gap => wanted.clamp(gap.first, gap.last - length + 1))
  weekdays_from(try starts.min_by(start => (start - wanted).abs()), length)
}

// Moves a wave or one of its ends by some weekdays. An end stops at the next wave, but a whole
// wave jumps over it.
pub fn dragged(plan: Plan, wave: Wave, grip: Grip, weekdays: Int) -> Wave {
  if weekdays == 0 { return wave }
  Wave { ..wave, span: dragged_span(plan, wave, grip, weekdays) else wave.span }
}

fn dragged_span(plan: Plan, wave: Wave, grip: Grip, weekdays: Int) -> Span? {
  free = numbered_gaps(plan, wave.department, wave.id)
  (first, length) = (weekday_number(wave.span.first), max(wave.span.weekdays(), 1))
  if grip == :whole { return nearest_fit(free, first + weekdays, length) }

  gap = try free.first_where(it => it.has(first))
  if grip == :end {
    return weekdays_from(first, (length + weekdays).clamp(1, gap.last - first + 1))
  }

  start = (first + weekdays).clamp(gap.first, first + length - 1)
  weekdays_from(start, first + length - start)
}

// The wave that's drawn by pressing on one day and dragging to another.
pub fn drawn(plan: Plan, department: Str, from: Day, to: Day) -> Wave? {
  id = plan.new_wave_id()
  stroke = try numbers(Span.between(from, to))
  parts = numbered_gaps(plan, department, id).filter_map(gap => gap.part(stroke.first, stroke.last))
  part = try if from <= to { parts.first() } else { parts.last() }
  (_, size) = try schedule.roll_out(plan).next_to_replace(department)
  Wave { id, department, span: weekdays_from(part.first, part.length()), size }
}
