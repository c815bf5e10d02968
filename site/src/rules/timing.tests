import ./fixtures { day, small_plan }

test "the cheapest move is the nearest one that ends the lateness, unless that has passed" {
  plan = small_plan()
  options = shifts(plan, plan.waves[1])
  expect options.map(it => it.weeks) == List.filled_by(26, i => i - 21)
  expect cheapest(options, day("2027-05-24")).map(it => (it.weeks, it.extra_cost.units))
    == (-1, -400)
  expect cheapest(options, day("2027-05-25")) is none
}
