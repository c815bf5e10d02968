import ./fixtures { day, small_plan }
import ./model { history }
import ./sketches { Midway, Offset, Sketch }

test "the cheapest move is the nearest one that ends the lateness, unless that has passed" {
  plan = small_plan()
  options = shifts(plan, plan.waves[1], plan.settings.first_day)
  expect options.map(it => it.weeks) == List.filled_by(26, i => i - 21)
  expect cheapest(plan.waves[1], options, day("2027-05-24"))
      .map(it => (it.weeks, it.extra_cost.units))
    == (-1, -400)
  expect cheapest(plan.waves[1], options, day("2027-05-25")) is none
}

test "the recommended move leaves every handover before today as it was" (midway: Midway) {
  (plan, today) = (midway.each_plan(), midway.today())
  for wave in plan.waves {
    best = cheapest(wave, shifts(plan, wave, today), today) else continue
    var moved = copy plan
    make_move(edit moved, best.wave, today)
    expect moved.waves.has(best.wave)
    expect history(moved, today) == history(plan, today)
  }
}

test "advice to go earlier lapses once its first day has passed" {
  var plan = small_plan()
  earlier = Wave { ..plan.waves[1], span: plan.waves[1].span.shifted(-7) }
  make_move(edit plan, earlier, day("2027-05-25"))
  expect plan == small_plan()
  make_move(edit plan, earlier, day("2027-05-24"))
  expect plan.waves[1] == earlier
}

test "each move's bill is the one that the plan has after it" (sketch: Sketch, choice: Offset) {
  plan = sketch.plan()
  if plan.waves.is_empty() { return }
  for shift in shifts(plan, plan.waves[choice % plan.waves.size], plan.settings.first_day) {
    var moved = copy plan
    moved.put_wave(shift.wave)
    expect costs.total(schedule.roll_out(moved)) == shift.bill
  }
}

test "the moves that are priced are just those that fit and leave the past alone" (
  midway: Midway,
  choice: Offset,
) {
  (plan, today) = (midway.plan(), midway.today())
  if plan.waves.is_empty() { return }
  wave = plan.waves[choice % plan.waves.size]
  (priced, before) = (shifts(plan, wave, today).map(it => it.weeks), history(plan, today))
  for weeks in -26..=26 {
    moved = Wave { ..wave, span: wave.span.shifted(weeks * 7) }
    next = plan.with_draft(moved)
    expect priced.has(weeks)
      == (next.waves.has(moved) and min(wave.span.first, moved.span.first) >= today)
    if weeks == priced.first() { expect history(next, today) == before }
  }
}
