import ./adding { proposed }
import ./fixtures { day, small_plan, span, wave }
import ./sketches { Offset, Sketch }

test "a wave that's moved keeps its weekdays, and stops at the calendar's edge" {
  plan = small_plan()
  expect dragged(plan, plan.waves[0], :whole, 1).span == span("2027-03-30", "2027-04-05")
  expect dragged(plan, plan.waves[0], :whole, 500).span == span("2027-06-24", "2027-06-30")
}

test "an end stops at its other end or at the next wave, which a whole wave jumps" {
  var plan = small_plan()
  plan.put_wave(wave(3, "Sales", "2027-04-12", "2027-04-16", 6))
  expect dragged(plan, plan.waves[0], :start, 20).span == span("2027-04-02", "2027-04-02")
  expect dragged(plan, plan.waves[0], :end, 20).span == span("2027-03-29", "2027-04-09")
  expect dragged(plan, plan.waves[0], :whole, 9).span == span("2027-04-05", "2027-04-09")
  expect dragged(plan, plan.waves[0], :whole, 11).span == span("2027-04-19", "2027-04-23")
}

test "a wave that's drawn backward stops at another, and takes what that leaves" {
  expect drawn(small_plan(), "Sales", day("2027-04-11"), day("2027-01-04"))
    == wave(3, "Sales", "2027-04-05", "2027-04-09", 6)
}

test "no gesture makes a wave that the plan refuses" (
  sketch: Sketch,
  grip: Grip,
  from: Offset,
  to: Offset,
) {
  var plan = sketch.plan()
  (pressed, released) = (sketch.calendar.day_at(from), sketch.calendar.day_at(to))
  for held in copy plan.waves { plan.put_wave(dragged(plan, held, grip, released - pressed)) }

  for department in plan.departments() {
    if drawn(plan, department, pressed, released) is some(new) { plan.put_wave(new) }
    if proposed(plan, department, pressed) is some(new) { plan.put_wave(new) }
  }
}
