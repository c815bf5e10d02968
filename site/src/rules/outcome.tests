import ./fixtures { small_fleet, span, wave }

test "a wave is stretched backward once it reaches the calendar's end" {
  var plan = small_fleet()
  plan.put_wave(wave(1, "Sales", "2027-06-29", "2027-06-29", 10))
  expect stretched_to_fit(plan, plan.waves[0])?.span == span("2027-06-25", "2027-06-30")
}

test "a wave is stretched past the days that more urgent phones fill" {
  var plan = small_fleet()
  plan.put_wave(wave(1, "Depot", "2027-02-01", "2027-02-01", 3))
  plan.put_wave(wave(2, "Sales", "2027-02-01", "2027-02-02", 6))
  expect stretched_to_fit(plan, plan.waves[0])?.span == span("2027-02-01", "2027-02-03")
}

test "a wave that's boxed in can't be stretched" {
  var plan = small_fleet()
  plan.put_wave(wave(1, "Sales", "2027-01-01", "2027-01-01", 10))
  plan.put_wave(wave(2, "Sales", "2027-01-04", "2027-01-08", 1))
  expect stretched_to_fit(plan, plan.waves[0]) is none
}
