import ./costs
import ./fixtures { day, small_plan, wave }
import ./sketches { Offset, Sketch }

test "a wave that's over is kept, and its phones aren't planned again" {
  var plan = small_plan()
  redraw(edit plan, day("2027-04-03"))
  expect plan.waves == [small_plan().waves[0], wave(2, "Depot", "2027-04-05", "2027-04-07", 8)]
}

test "a batch that's out of contract uses the desk while a more urgent one waits" {
  var plan = small_plan()
  redraw(edit plan, day("2027-01-04"))
  expect plan.waves == [
    wave(1, "Sales", "2027-04-01", "2027-04-02", 6),
    wave(2, "Depot", "2027-01-04", "2027-01-06", 8),
  ]
}

test "waiting for contracts never makes a phone late" (sketch: Sketch, offset: Offset) {
  var plan = sketch.plan()
  today = plan.settings.first_day + offset
  for old_wave in copy plan.waves { plan.remove_wave(old_wave.id) }
  redraw(edit plan, today)
  if plan.waves.first() is some(first)
      and workday_number(first.span.first) > workday_number(today) {
    expect costs.total(schedule.roll_out(plan)).unsupported_days == 0
  }
}

test "asking twice changes nothing more" (sketch: Sketch, offset: Offset) {
  var plan = sketch.plan()
  today = plan.settings.first_day + offset
  redraw(edit plan, today)
  once = copy plan
  redraw(edit plan, today)
  expect plan == once
}
