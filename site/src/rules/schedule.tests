import ./fixtures { freeze, limit, phones, small_fleet, small_plan, wave, with_entries, year_plan }
import ./model { follow_each_phone }
import ./sketches { Sketch }

fn diary(plan: Plan) -> List<Text> {
  roll_out(plan).handovers
    .map(it => "{days.date_of(it.day)} {it.count} {plan.batches[it.batch].model}")
}

test "a wave is spread evenly, with the most urgent phones first" {
  expect diary(small_plan()) == [
    "2027-03-29 2 Alder", "2027-03-30 2 Alder", "2027-03-31 2 Alder", "2027-04-01 2 Birch",
    "2027-04-02 2 Birch", "2027-05-31 3 Cedar", "2027-06-01 2 Cedar",
  ]
}

test "a wave that's crowded out by more urgent phones catches up after the weekend" {
  var plan = small_fleet()
  plan.put_wave(wave(1, "Depot", "2027-01-07", "2027-01-12", 4))
  plan.put_wave(wave(2, "Sales", "2027-01-07", "2027-01-08", 6))
  expect diary(plan)
    == ["2027-01-07 3 Alder", "2027-01-08 3 Alder", "2027-01-11 3 Cedar", "2027-01-12 1 Cedar"]
}

test "a wave that has only a weekend replaces nothing" {
  var plan = small_fleet()
  plan.put_wave(wave(1, "Depot", "2027-01-09", "2027-01-10", 4))
  expect diary(plan).is_empty()
}

test "a wave spreads its phones over the days that a closure or its own freeze leaves" {
  entry = each(limit(0, "2027-03-30", "2027-03-30"), freeze("Sales", "2027-03-30", "2027-03-30"))
  expect diary(with_entries(small_plan(), [
    entry,
    freeze("Depot", "2027-03-29", "2027-04-02"),
  ]))[..5]
    == [
      "2027-03-29 3 Alder", "2027-03-31 2 Alder", "2027-04-01 1 Alder", "2027-04-01 2 Birch",
      "2027-04-02 2 Birch",
    ]
}

test "the lowest limit wins, whichever came first, and a wave catches up afterward" {
  plan = year_plan(
    [phones("Sales", 20, "2027-06-30")],
    [wave(1, "Sales", "2027-03-08", "2027-03-14", 20)],
  )
  entries: List<Entry> = [
    limit(6, "2027-03-08", "2027-03-14"), limit(1, "2027-03-09", "2027-03-10"),
  ]
  handovers = roll_out(with_entries(plan, each(entries, entries.reversed()))).handovers
  expect handovers.map(it => it.count) == [4, 1, 1, 6, 6]
}

test "each phone goes on the day that the plain version gives it" (sketch: Sketch) {
  plan = sketch.each_plan()
  expected = follow_each_phone(plan).filter_map(it => (try it.replaced_on, try it.wave, it.batch))
  found =
    roll_out(plan).handovers.flat_map(it => List.filled(it.count, (it.day, it.wave, it.batch)))
  expect found.sorted() == expected.sorted()
}
