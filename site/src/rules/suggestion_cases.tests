// Suggestions that were worked out by hand.
import ./costs
import ./fixtures {
  day, freeze, in_departments, limit, phones, small_plan, span, suggested, wave, with_entries,
  year_plan,
}
import ./fleet { Batch, DailyLimit, Settings, Wave }
import ./schedule
import ./special_days { Entry }

// The waves that are suggested on 1 March 2027, apart from those that have begun.
fn new_waves(
  batches: [Batch],
  begun: [Wave] = [],
  entries: [Entry] = [],
  daily_limit: DailyLimit = 4,
) -> List<Wave> {
  plan = with_entries(year_plan(batches, begun, daily_limit: daily_limit), entries)
  suggested(plan, day("2027-03-01")).waves[begun.size..]
}

// With no special days, and no wave that has begun.

test "a batch that's out of contract uses the desk while a more urgent one waits" {
  plan = suggested(small_plan(), day("2027-01-04"))
  expect plan.waves == [
    wave(1, "Sales", "2027-04-01", "2027-04-02", 6),
    wave(2, "Depot", "2027-01-04", "2027-01-06", 8),
  ]
}

// One wave would hand over 4, 3 and 3.
test "a batch that's alone gets a second wave only if one pace would make a phone later" {
  expect new_waves([phones("Sales", 10, "2027-03-03")])
    == [wave(1, "Sales", "2027-03-01", "2027-03-03", 10)]
  expect new_waves([phones("Sales", 11, "2027-03-02")])
    == [wave(1, "Sales", "2027-03-01", "2027-03-03", 11)]
  expect new_waves([phones("Sales", 10, "2027-03-02")]) == [
    wave(1, "Sales", "2027-03-01", "2027-03-02", 8),
    wave(2, "Sales", "2027-03-03", "2027-03-03", 2),
  ]
}

test "a batch pauses for one that has a single day without fees" {
  batches = [
    phones("Sales", 4, "2027-03-10", contract_end: "2027-03-10"),
    phones("Depot", 36, "2027-03-12"),
  ]
  expect new_waves(batches) == [
    wave(1, "Sales", "2027-03-10", "2027-03-10", 4),
    wave(2, "Depot", "2027-03-01", "2027-03-09", 28),
    wave(3, "Depot", "2027-03-11", "2027-03-12", 8),
  ]
}

test "batches take turns in a wave each if going around would save nothing" {
  batches = [
    phones("Sales", 20, "2027-03-19", contract_end: "2027-12-31"),
    phones("Depot", 20, "2027-03-23", contract_end: "2027-12-31"),
  ]
  expect new_waves(batches) == [
    wave(1, "Sales", "2027-03-10", "2027-03-16", 20),
    wave(2, "Depot", "2027-03-17", "2027-03-23", 20),
  ]
}

test "only the phones that don't fit on their contract's last day pay a fee" {
  batch = phones("Sales", 3, "2027-06-30", contract_end: "2027-06-30")
  batches = each(in_departments(10, batch), List.filled(10, batch))
  plan = suggested(year_plan(batches, [], daily_limit: 20), day("2027-03-01"))
  expect costs.total(schedule.roll_out(plan)).exit_fees == 100.00
}

test "one wave covers a department's batches that share days" {
  expect new_waves(List.filled(5, phones("Sales", 30, "2027-03-08")), daily_limit: 25)
    == [wave(1, "Sales", "2027-03-01", "2027-03-08", 150)]
}

test "batches that share days get no wave that's larger than a wave can be" {
  batches = List.filled(2, phones("Sales", 99_500, "2027-02-01"))
  expect new_waves(batches, daily_limit: 1000).map(it => it.size) == [100_000, 99_000]
}

// Sales leaves three places on 10 March for the Depot, which in the end goes before it.
test "a batch that left room for another gets one wave if that room goes unused" {
  batches = [
    phones("Sales", 33, "2027-03-11", contract_end: "2027-03-08"),
    phones("Depot", 6, "2027-03-11", contract_end: "2027-03-13"),
    phones("Sales", 36, "2027-03-16", contract_end: "2027-03-18"),
  ]
  waves = suggested(year_plan(batches, [], daily_limit: 9), day("2027-03-04")).waves
  expect waves[0] == wave(1, "Sales", "2027-03-05", "2027-03-10", 33)
}

// Beside a wave that has begun.

test "a wave that's over is kept, and its phones aren't planned again" {
  plan = suggested(small_plan(), day("2027-04-03"))
  expect plan.waves == [small_plan().waves[0], wave(2, "Depot", "2027-04-05", "2027-04-07", 8)]
}

// Sales leaves room for one a day until 12 March. The rest of March has room for only 52.
test "a batch is split around a kept wave's end only if one wave would be late" {
  (begun, sales) =
    (wave(1, "Sales", "2027-02-22", "2027-03-12", 45), phones("Sales", 45, "2027-09-30"))
  expect new_waves([sales, phones("Depot", 52, "2027-03-31")], begun: [begun])
    == [wave(2, "Depot", "2027-03-15", "2027-03-31", 52)]
  expect new_waves([sales, phones("Depot", 60, "2027-03-31")], begun: [begun]) == [
    wave(2, "Depot", "2027-03-01", "2027-03-12", 10),
    wave(3, "Depot", "2027-03-15", "2027-03-31", 50),
  ]
}

test "more urgent phones wait for a kept wave that fills the desk" {
  batches = [phones("Sales", 60, "2027-09-30"), phones("Depot", 8, "2027-03-05")]
  expect new_waves(batches, begun: [wave(1, "Sales", "2027-02-22", "2027-03-12", 60)])
    == [wave(2, "Depot", "2027-03-15", "2027-03-16", 8)]
}

test "nobody pays fees to make way for phones that are stuck behind a kept wave" {
  batches = [
    phones("Sales", 200, "2027-04-15"),
    phones("Depot", 15, "2027-03-31", contract_end: "2027-03-22"),
  ]
  expect new_waves(batches, begun: [wave(1, "Sales", "2027-02-01", "2027-06-18", 100)]) == [
    wave(2, "Depot", "2027-03-22", "2027-03-26", 15),
    wave(3, "Sales", "2027-06-21", "2027-07-23", 100),
  ]
}

// Sales has the whole desk from 21 June, so both of the Depot's batches have to go before that.
test "a batch goes early if stuck phones will take the room that the next one needs" {
  batches = [
    phones("Sales", 140, "2027-06-17"),
    phones("Depot", 15, "2027-06-16", contract_end: "2027-12-01"),
    phones("Depot", 15, "2027-06-30", contract_end: "2027-12-01"),
  ]
  expect new_waves(batches, begun: [wave(1, "Sales", "2027-02-01", "2027-06-18", 100)]) == [
    wave(2, "Depot", "2027-06-07", "2027-06-11", 15),
    wave(3, "Sales", "2027-06-21", "2027-07-02", 40),
    wave(4, "Depot", "2027-06-14", "2027-06-18", 15),
  ]
}

// The Depot seems to have time to wait for its contract, until Sales takes nine days in the middle.
test "a batch that stuck phones will make late starts at once" {
  batches = [
    phones("Sales", 50, "2027-03-01"),
    phones("Depot", 40, "2027-03-19", contract_end: "2027-03-27"),
  ]
  expect new_waves(batches, begun: [wave(1, "Sales", "2027-02-26", "2027-03-08", 14)]) == [
    wave(2, "Sales", "2027-03-09", "2027-03-19", 36),
    wave(3, "Depot", "2027-03-01", "2027-03-08", 12),
    wave(4, "Depot", "2027-03-22", "2027-03-30", 28),
  ]
}

// At the calendar's end.

test "a wave that has the calendar's last days to itself still asks for every phone" {
  expect new_waves([phones("Sales", 1000, "2027-03-31")])
    == [wave(1, "Sales", "2027-03-01", "2027-12-31", 1000)]
}

// The calendar ends on a Sunday. Sales waits for its last week, which leaves 40 of the Depot's out.
test "a wave that's followed by another up to the calendar's end asks only for what it gets" {
  batches = [
    phones("Sales", 20, "2027-03-26", contract_end: "2027-03-22"),
    phones("Depot", 100, "2027-03-27"),
  ]
  var plan = year_plan(batches, [])
  plan.set_settings(Settings { ..plan.settings, last_day: day("2027-03-28") })
  expect suggested(plan, day("2027-03-01")).waves == [
    wave(1, "Sales", "2027-03-22", "2027-03-26", 20),
    wave(2, "Depot", "2027-03-01", "2027-03-19", 60),
  ]
}

test "a wave that runs out of calendar asks for no more than a kept one leaves" {
  batches = [phones("Sales", 240, "2027-12-31"), phones("Depot", 1000, "2027-03-31")]
  expect new_waves(batches, begun: [wave(1, "Sales", "2027-02-01", "2027-12-31", 240)])
    == [wave(2, "Depot", "2027-03-01", "2027-12-31", 660)]
}

test "once the calendar is over, there's nothing to redraw" {
  expect suggested(small_plan(), day("2027-08-02")) == small_plan()
}

// Among special days.

test "one wave spans a closure or a freeze" {
  entry = each(limit(0, "2027-03-03", "2027-03-09"), freeze("Sales", "2027-03-03", "2027-03-09"))
  expect new_waves([phones("Sales", 18, "2027-06-30")], entries: [entry])
    == [wave(1, "Sales", "2027-03-01", "2027-03-12", 18)]
}

// Five days have room for all 17, but one pace over them would leave three for the last.
test "a lone batch goes slower to get past a short-staffed day in one wave, if there's time" {
  entries = [limit(1, "2027-03-05", "2027-03-05")]
  expect new_waves([phones("Sales", 17, "2027-03-08")], entries: entries)
    == [wave(1, "Sales", "2027-03-01", "2027-03-08", 17)]
  expect new_waves([phones("Sales", 17, "2027-03-05")], entries: entries) == [
    wave(1, "Sales", "2027-03-01", "2027-03-04", 16),
    wave(2, "Sales", "2027-03-05", "2027-03-05", 1),
  ]
}

test "a batch that needs a raised limit gets a wave for each pace" {
  expect new_waves([phones("Sales", 32, "2027-03-05")], entries: [
    limit(10, "2027-03-01", "2027-03-02"),
  ])
    == [
      wave(1, "Sales", "2027-03-01", "2027-03-02", 20),
      wave(2, "Sales", "2027-03-03", "2027-03-05", 12),
    ]
}

test "a desk that never opens gets no waves" {
  expect new_waves([phones("Sales", 8, "2027-03-05")], entries: [
    limit(0, "2000-01-01", "2099-12-31"),
  ]).is_empty()
}

test "another department uses the room that a freeze leaves" {
  batches = [phones("Sales", 20, "2027-03-31"), phones("Depot", 20, "2027-06-30")]
  expect new_waves(batches, entries: [freeze("Sales", "2027-02-01", "2027-03-07")]) == [
    wave(1, "Sales", "2027-03-08", "2027-03-12", 20),
    wave(2, "Depot", "2027-03-01", "2027-03-05", 20),
  ]
}

// Finance can only go from 8 to 12 March.
test "a batch goes on both sides of the only days that a less urgent one has" {
  batches = [phones("Sales", 40, "2027-03-19"), phones("Finance", 20, "2027-03-31")]
  entries = [
    freeze("Finance", "2027-03-01", "2027-03-05"),
    freeze("Finance", "2027-03-15", "2027-04-30"),
  ]
  expect new_waves(batches, entries: entries) == [
    wave(1, "Finance", "2027-03-08", "2027-03-12", 20),
    wave(2, "Sales", "2027-03-01", "2027-03-05", 20),
    wave(3, "Sales", "2027-03-15", "2027-03-19", 20),
  ]
}

// Sales is frozen in the Depot's last week, so it can only give up the first by taking the second.
test "a batch makes way for one that makes way in its turn" {
  batches = [
    phones("Depot", 20, "2027-03-19"),
    phones("Sales", 20, "2027-03-22"),
    phones("Finance", 20, "2027-03-31"),
  ]
  entries = [
    freeze("Sales", "2027-03-15", "2027-03-31"),
    freeze("Finance", "2027-03-08", "2027-03-31"),
  ]
  expect new_waves(batches, entries: entries) == [
    wave(1, "Finance", "2027-03-01", "2027-03-05", 20),
    wave(2, "Sales", "2027-03-08", "2027-03-12", 20),
    wave(3, "Depot", "2027-03-15", "2027-03-19", 20),
  ]
}

test "a batch pays to go before its freeze only if it can't be in time after it" {
  (last_update, first, last) =
    each(("2027-05-07", "2027-05-03", "2027-05-07"), ("2027-04-30", "2027-03-25", "2027-03-31"))
  batch = phones("Sales", 20, last_update, contract_end: "2027-04-15")
  expect new_waves([batch], entries: [freeze("Sales", "2027-04-01", "2027-04-30")])
    == [wave(1, "Sales", first, last, 20)]
}

// The Depot's late phone can't go until its kept wave is over, so it takes no place from Sales.
test "a frozen batch gets the day that a more urgent one is kept from by its own wave" {
  batches = [
    phones("Sales", 1, "2027-03-01"), phones("Depot", 2, "2027-02-26"),
    phones("Legal", 1, "2027-03-02"),
  ]
  plan = year_plan(batches, [wave(1, "Depot", "2027-02-26", "2027-03-01", 1)], daily_limit: 1)
  next =
    suggested(with_entries(plan, [freeze("Sales", "2027-03-02", "2027-03-02")]), day("2027-03-01"))
  expect next.waves_of("Sales").map(it => it.span.first) == [day("2027-03-01")]
}

// The Depot is out of contract, so it can give up the last days that Sales has updates.
test "a batch that has to pay isn't pushed early by a frozen one that could go sooner for free" {
  batches = [
    phones("Sales", 20, "2027-06-30", contract_end: "2027-12-31"),
    phones("Depot", 160, "2027-07-02"),
  ]
  waves = new_waves(batches, entries: [freeze("Depot", "2027-04-26", "2027-04-30")])
  expect waves.filter(it => it.department == "Sales").map(it => it.span)
    == [span("2027-06-24", "2027-06-30")]
}

// Sales has to use 1 March, and then 5 to 11 March, for its next batch to be in time.
test "a batch that a freeze cuts in two still gets one wave" {
  batches = [
    phones("Sales", 24, "2027-03-14", contract_end: "2027-03-16"),
    phones("Sales", 20, "2027-03-19", contract_end: "2027-03-13"),
  ]
  entries = [
    freeze("Sales", "2027-03-02", "2027-03-04"),
    freeze("Sales", "2027-03-15", "2027-03-15"),
  ]
  expect new_waves(batches, entries: entries)[0] == wave(1, "Sales", "2027-03-01", "2027-03-11", 24)
}
