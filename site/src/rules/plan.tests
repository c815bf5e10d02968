import ./fixtures { day, freeze, small_plan, span, special_plan, wave }

test "a wave is refused if it overlaps, leaves the calendar or has no department" {
  var plan = small_plan()
  expect plan.put_wave(wave(3, "Sales", "2027-04-02", "2027-04-09", 1)) fails Refusal.overlap
  expect plan.put_wave(
    wave(3, "Sales", "2027-06-28", "2027-07-01", 1)
  ) fails Refusal.outside_calendar
  expect plan.put_wave(wave(3, "Legal", "2027-01-04", "2027-01-05", 1)) fails Refusal.no_department
}

test "waves are numbered by date within their department" {
  var plan = small_plan()
  plan.put_wave(wave(3, "Depot", "2027-03-29", "2027-04-02", 1))
  expect plan.waves.map(it => plan.wave_name(it))
    == ["Sales wave 1", "Depot wave 2", "Depot wave 1"]
}

test "a department's gaps are the dates that its waves leave, apart from one that's ignored" {
  var plan = small_plan()
  plan.put_wave(wave(3, "Sales", "2027-01-01", "2027-03-28", 1))
  expect plan.gaps("Sales") == [span("2027-04-03", "2027-06-30")]
  expect plan.gaps("Sales", ignoring: 3)
    == [span("2027-01-01", "2027-03-28"), span("2027-04-03", "2027-06-30")]
}

test "the calendar can't be shortened past a wave" {
  var plan = small_plan()
  plan.set_settings(Settings { ..plan.settings, last_day: day("2027-06-01") })
  expect plan.set_settings(Settings {
    ..plan.settings,
    last_day: day("2027-05-31"),
  }) fails Refusal.outside_calendar
}

test "a department's waves go with its last batch, and no sooner" {
  var plan = small_plan()
  plan.remove_batch(1)
  expect plan.waves.size == 2
  plan.remove_batch(2)
  expect plan.waves.map(it => it.department) == ["Depot"]
}

test "waves follow a department that's renamed" {
  var plan = small_plan()
  plan.put_batch(Batch { ..plan.batches[2], department: "Stores" })
  expect plan.waves.map(it => it.department) == ["Sales", "Stores"]
}

test "a department is recognized in another case" {
  var plan = small_plan()
  plan.put_batch(Batch { ..plan.batches[2], department: "SALES" })
  expect plan.departments() == ["Sales"] and plan.waves.size == 1
}

test "a plan reads back, unless it has been edited to break a rule" {
  saved = json.encode(small_plan())
  expect json.try_decode<Plan>(saved) == small_plan()
  expect json.try_decode<Plan>(saved.replace(`"id":2`, `"id":1`)) is none
  expect json.try_decode<Plan>(saved.replace(`"count":8`, `"count":0`)) is none
  expect json.try_decode<Plan>(saved.replace(`"last":`, `"last":9`)) is none
}

test "a new wave or batch replaces no other, whatever ids a file has given them" (ids: List<Int>) {
  var plan = small_plan()
  for index, id in ids[..min(ids.size, 20)] {
    plan.put_batch(Batch { ..plan.batches[0], id })
    plan.put_wave(Wave {
      ..plan.waves[0],
      id,
      span: span("2027-01-04", "2027-01-04").shifted(index),
    })
  }

  expect plan.wave(plan.new_wave_id()) is none
  expect not plan.batches.any(it => it.id == plan.new_batch_id())
}

fn frozen_departments(plan: Plan) -> List<Text> {
  plan.special_days.filter_map(it => it.frozen_department())
}

test "a freeze follows a department that's renamed a batch at a time" {
  var plan = special_plan()
  plan.put_batch(Batch { ..plan.batches[0], department: "Retail" })
  expect frozen_departments(plan) == ["Sales", "Depot"]
  plan.put_batch(Batch { ..plan.batches[1], department: "retail" })
  expect frozen_departments(plan) == ["Retail", "Depot"]
}

test "a freeze goes with its department, and the desk's limits stay" {
  var plan = special_plan()
  plan.put_batch(Batch { ..plan.batches[2], department: "Sales" })
  expect frozen_departments(plan) == ["Sales"]
  for id in 1..=3 { plan.remove_batch(id) }
  expect plan.special_days == special_plan().special_days[..2]
  expect plan.put_entry(freeze("Sales", "2027-03-01", "2027-03-01")) fails Refusal.no_department
}

test "special days read back, unless one has been edited to break a rule" {
  saved = json.encode(special_plan())
  expect json.try_decode<Plan>(saved) == special_plan()

  (good, bad) = each(
    (`"Training"`, `" "`),
    (`"desk_limit":1`, `"desk_limit":1001`),
    (`"desk_limit":1`, `"desk_limit":-1`),
    (`"freeze":"Depot"`, `"freeze":"Legal"`),
    (`"id":4`, `"id":3`),
    ("{day("2027-02-05")}", "{day("2027-01-31")}"),
    ("{day("2026-12-24")}", "{day("1999-12-31")}"),
    ("{day("2027-07-09")}", "{day("2100-01-01")}"),
  )
  expect json.try_decode<Plan>(saved.replace(good, bad)) is none
}

test "a plan from before there were special days opens with none" {
  older = json.encode(small_plan()).replace(`,"special_days":[]`, "")
  expect not older.contains("special") and json.try_decode<Plan>(older) == small_plan()
}
