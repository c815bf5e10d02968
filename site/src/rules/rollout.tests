import ./fixtures { day, small_plan }

test "the batch that loses support first goes first, whatever its contract says" {
  var rollout = Rollout(small_plan())
  expect rollout.hand_over(0, day("2027-03-29"), 2) == 2
  expect rollout.replaced == [0, 2, 0]
}

test "a tie goes to the contract that ends first" {
  var plan = small_plan()
  plan.put_batch(Batch { ..plan.batches[1], id: 4, contract_end: day("2027-04-29") })
  expect Rollout(plan).most_urgent("Sales") == 3
}

test "the desk takes only what it can manage, in a wave, and never in the past" {
  var rollout = Rollout(small_plan())
  expect rollout.hand_over(0, day("2027-03-26"), 1) == 0
  expect rollout.hand_over(0, day("2027-03-30"), 2) == 2
  expect rollout.hand_over(0, day("2027-03-30"), 2) == 1
  expect rollout.hand_over(0, day("2027-03-29"), 1) == 0
}
