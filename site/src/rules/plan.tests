import ./fixtures { day, small_plan, span, wave }

test "a wave is refused if it overlaps, leaves the calendar or has no department" {
  var plan = small_plan()
  expect plan.put_wave(wave(3, "Sales", "2027-04-02", "2027-04-09", 1)) fails Refusal.overlap
  expect plan.put_wave(
    wave(3, "Sales", "2027-06-28", "2027-07-01", 1)
  ) fails Refusal.outside_calendar
  expect plan.put_wave(wave(3, "Legal", "2027-01-04", "2027-01-05", 1)) fails Refusal.no_department
}

test "waves are numbered by date within their department" {
  var plan = small_plan()
  plan.put_wave(wave(3, "Depot", "2027-03-29", "2027-04-02", 1))
  expect plan.waves.map(it => plan.wave_name(it))
    == ["Sales wave 1", "Depot wave 2", "Depot wave 1"]
}

test "the calendar can't be shortened past a wave" {
  var plan = small_plan()
  plan.set_settings(Settings { ..plan.settings, last_day: day("2027-06-01") })
  expect plan.set_settings(Settings {
    ..plan.settings,
    last_day: day("2027-05-31"),
  }) fails Refusal.outside_calendar
}

test "a department's waves go with its last batch, and no sooner" {
  var plan = small_plan()
  plan.remove_batch(1)
  expect plan.waves.size == 2
  plan.remove_batch(2)
  expect plan.waves.map(it => it.department) == ["Depot"]
}

test "waves follow a department that's renamed" {
  var plan = small_plan()
  plan.put_batch(Batch { ..plan.batches[2], department: "Stores" })
  expect plan.waves.map(it => it.department) == ["Sales", "Stores"]
}

test "a department is recognized in another case" {
  var plan = small_plan()
  plan.put_batch(Batch { ..plan.batches[2], department: "SALES" })
  expect plan.departments() == ["Sales"] and plan.waves.size == 1
}

test "a plan reads back, unless it has been edited to break a rule" {
  saved = json.encode(small_plan())
  expect json.try_decode<Plan>(saved) == small_plan()
  expect json.try_decode<Plan>(saved.replace(`"id":2`, `"id":1`)) is none
  expect json.try_decode<Plan>(saved.replace(`"count":8`, `"count":0`)) is none
  expect json.try_decode<Plan>(saved.replace(`"last":`, `"last":9`)) is none
}

test "a new wave or batch replaces no other, whatever ids a file has given them" (ids: List<Int>) {
  var plan = small_plan()
  for index, id in ids[..min(ids.size, 20)] {
    plan.put_batch(Batch { ..plan.batches[0], id })
    plan.put_wave(Wave {
      ..plan.waves[0],
      id,
      span: span("2027-01-04", "2027-01-04").shifted(index),
    })
  }

  expect plan.wave(plan.new_wave_id()) is none
  expect not plan.batches.any(it => it.id == plan.new_batch_id())
}
