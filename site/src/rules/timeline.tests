import ./costs
import ./schedule { roll_out }
import ./model { days_in, follow_each_phone, most_on }
import ./sketches { Midway, Sketch }

test "a batch's phases fill the calendar, and its red area is its unsupported days" (
  sketch: Sketch,
) {
  rollout = roll_out(sketch.plan())
  calendar = rollout.plan.settings.calendar()
  for index, bill in costs.by_batch(rollout) {
    parts = phases(rollout.plan.batches[index], calendar)
    expect parts.sum(((_, span)) => span.length()) == calendar.length()
    supported_days =
      parts.sum(((phase, span)) => if phase == :unsupported { 0 } else { span.length() })
    expect in_use(rollout, index)[supported_days..].sum() == bill.unsupported_days
  }
}

test "the desk's load counts every wave's phones on each day" (midway: Midway) {
  plan = midway.plan()
  (phones, calendar) = (follow_each_phone(plan), plan.settings.calendar())
  expect desk_load(roll_out(plan)) == List.filled_by(
    calendar.length(),
    i => phones.count(it => it.replaced_on == calendar.first + i),
  )
}

test "the desk is full on the desk days that reach their own limit" (midway: Midway) {
  plan = midway.sketch.with_entries(midway.plan())
  phones = follow_each_phone(plan)
  expect full_days(roll_out(plan)) == days_in(plan.settings.calendar()).count(
    on => most_on(plan, on) > 0 and phones.count(it => it.replaced_on == on) == most_on(plan, on)
  )
}
