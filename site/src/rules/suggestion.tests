import ./adding
import ./costs
import ./days { Span, weekday_number }
import ./fleet { Batch }
import ./fixtures {
  day, freeze, in_departments, limit, only_begun, only_first_batch, phones, small_plan, wave,
  with_entries, without_waves, year_plan,
}
import ./one_by_one { place_each_phone }
import ./special_days { Entry }
import ./model { Phone, can_work, days_in, days_late, follow_each_phone, history, most_on }
import ./sketches { Midway, Offset, Rush, Sketch }

test "a wave that's over is kept, and its phones aren't planned again" {
  var plan = small_plan()
  redraw(edit plan, day("2027-04-03"))
  expect plan.waves == [small_plan().waves[0], wave(2, "Depot", "2027-04-05", "2027-04-07", 8)]
}

test "a batch that's out of contract uses the desk while a more urgent one waits" {
  var plan = small_plan()
  redraw(edit plan, day("2027-01-04"))
  expect plan.waves == [
    wave(1, "Sales", "2027-04-01", "2027-04-02", 6),
    wave(2, "Depot", "2027-01-04", "2027-01-06", 8),
  ]
}

test "waiting for contracts never makes a phone late" (sketch: Sketch, offset: Offset) {
  today = sketch.calendar.day_at(offset)
  plan = suggested(without_waves(sketch.plan(), _ => true), today)
  if plan.waves.min_by(it => it.span.first) is some(first)
      and weekday_number(first.span.first) > weekday_number(today) {
    expect costs.total(schedule.roll_out(plan)).unsupported_days == 0
  }
}

test "asking twice changes nothing more" (sketch: Sketch, offset: Offset) {
  var plan = sketch.plan()
  today = sketch.calendar.day_at(offset)
  redraw(edit plan, today)
  once = copy plan
  redraw(edit plan, today)
  expect plan == once
}

fn suggested(plan: Plan, today: Day) -> Plan {
  var next = plan
  redraw(edit next, today)
  next
}

// The waves that are added on 1 March to one that has begun.
fn added_to(begun: Wave, batches: [Batch]) -> List<Wave> {
  suggested(year_plan(batches, [begun]), day("2027-03-01")).waves[1..]
}

// Sales leaves room for one a day until 12 March. The rest of March has room for only 52.
test "a batch is split around a kept wave's end only if one wave would be late" {
  (begun, sales) =
    (wave(1, "Sales", "2027-02-22", "2027-03-12", 45), phones("Sales", 45, "2027-09-30"))
  expect added_to(begun, [sales, phones("Depot", 52, "2027-03-31")])
    == [wave(2, "Depot", "2027-03-15", "2027-03-31", 52)]
  expect added_to(begun, [sales, phones("Depot", 60, "2027-03-31")]) == [
    wave(2, "Depot", "2027-03-01", "2027-03-12", 10),
    wave(3, "Depot", "2027-03-15", "2027-03-31", 50),
  ]
}

test "more urgent phones wait for a kept wave that fills the desk" {
  batches = [phones("Sales", 60, "2027-09-30"), phones("Depot", 8, "2027-03-05")]
  expect added_to(wave(1, "Sales", "2027-02-22", "2027-03-12", 60), batches)
    == [wave(2, "Depot", "2027-03-15", "2027-03-16", 8)]
}

test "nobody pays fees to make way for phones that are stuck behind a kept wave" {
  batches = [
    phones("Sales", 200, "2027-04-15"),
    phones("Depot", 15, "2027-03-31", contract_end: "2027-03-22"),
  ]
  expect added_to(wave(1, "Sales", "2027-02-01", "2027-06-18", 100), batches) == [
    wave(2, "Depot", "2027-03-22", "2027-03-26", 15),
    wave(3, "Sales", "2027-06-21", "2027-07-23", 100),
  ]
}

// Sales has the whole desk from 21 June, so both of the Depot's batches have to go before that.
test "a batch goes early if stuck phones will take the room that the next one needs" {
  batches = [
    phones("Sales", 140, "2027-06-17"),
    phones("Depot", 15, "2027-06-16", contract_end: "2027-12-01"),
    phones("Depot", 15, "2027-06-30", contract_end: "2027-12-01"),
  ]
  expect added_to(wave(1, "Sales", "2027-02-01", "2027-06-18", 100), batches) == [
    wave(2, "Depot", "2027-06-07", "2027-06-11", 15),
    wave(3, "Sales", "2027-06-21", "2027-07-02", 40),
    wave(4, "Depot", "2027-06-14", "2027-06-18", 15),
  ]
}

// The Depot seems to have time to wait for its contract, until Sales takes nine days in the middle.
test "a batch that stuck phones will make late starts at once" {
  batches = [
    phones("Sales", 50, "2027-03-01"),
    phones("Depot", 40, "2027-03-19", contract_end: "2027-03-27"),
  ]
  expect added_to(wave(1, "Sales", "2027-02-26", "2027-03-08", 14), batches) == [
    wave(2, "Sales", "2027-03-09", "2027-03-19", 36),
    wave(3, "Depot", "2027-03-01", "2027-03-08", 12),
    wave(4, "Depot", "2027-03-22", "2027-03-30", 28),
  ]
}

test "a wave that runs out of calendar asks for no more than a kept one leaves" {
  batches = [phones("Sales", 240, "2027-12-31"), phones("Depot", 1000, "2027-03-31")]
  expect added_to(wave(1, "Sales", "2027-02-01", "2027-12-31", 240), batches)
    == [wave(2, "Depot", "2027-03-01", "2027-12-31", 660)]
}

test "once the calendar is over, there's nothing to redraw" {
  expect suggested(small_plan(), day("2027-08-02")) == small_plan()
}

fn kept_phones(plan: Plan, today: Day) -> List<Phone> {
  follow_each_phone(plan)
    .filter(it => it.wave is some(index) and plan.waves[index].span.first < today)
}

// The batch of each phone that a wave replaces.
fn picked_by(plan: Plan, chosen: Wave) -> List<Size> {
  index = plan.waves.find(chosen) else return []
  follow_each_phone(plan).filter(it => it.wave == index).map(it => it.batch)
}

test "no handover before today is added, dropped or changed" (midway: Midway) {
  (plan, today) = (midway.each_plan(), midway.today())
  expect history(suggested(plan, today), today) == history(plan, today)
}

test "a wave that has begun gets every phone that it would with no later waves" (rush: Rush) {
  (plan, today) = (rush.each_plan(), rush.today())
  (begun, next) = (only_begun(plan, today), suggested(plan, today))
  for kept in begun.waves {
    expect picked_by(next, kept) == picked_by(begun, kept)
    expect picked_by(next, kept).size >= picked_by(plan, kept).size
  }
}

test "a phone that's next in line isn't left to lose support while the desk is idle" (
  midway: Midway,
) {
  today = midway.today()
  plan = suggested(midway.each_plan(), today)
  (fleet_in_order, last_day) = (follow_each_phone(plan), plan.settings.last_day)
  for on in today..=last_day {
    running = plan.waves.filter(it => it.span.has(on))
    is_full = fleet_in_order.count(it => it.replaced_on == on) == most_on(plan, on)
    if is_full or running.any(it => it.span.first >= today) { continue }

    for department in plan.departments() {
      if running.any(it => it.department == department) or not can_work(plan, department, on) {
        continue
      }

      next = fleet_in_order.first_where(
        it => plan.batches[it.batch].department == department
          and (it.replaced_on else last_day) >= on
      ) else continue
      expect (next.replaced_on else last_day) <= plan.batches[next.batch].support_end
    }
  }
}

fn unsupported_days(plan: Plan) -> Int { costs.total(schedule.roll_out(plan)).unsupported_days }

test "waiting for contracts midway adds no day without updates" (rush: Rush) {
  (plan, today) = (rush.each_plan(), rush.today())

  // Nine years puts every contract's end before the longest calendar, in the same order.
  var free = copy plan
  for batch in plan.batches {
    free.put_batch(Batch { ..batch, contract_end: batch.contract_end - 9 * 365 })
  }

  (waiting, at_once, kept) =
    (suggested(plan, today), suggested(free, today), only_begun(plan, today))
  in_the_room_left = kept_phones(kept, today) + place_each_phone(plan, today, false)
  most = in_the_room_left.sum(it => days_late(plan, it))

  expect unsupported_days(waiting) <= unsupported_days(at_once)

  // A wave can do better than that only by holding up a kept one's less urgent phones.
  for next in [waiting, at_once] {
    if kept_phones(next, today) == kept_phones(kept, today) {
      expect unsupported_days(next) == most
    } else {
      expect unsupported_days(next) <= most
    }
  }
}

// With every contract waited for, the Depot's wave holds up less of the kept one, for 21 days in
// all. Finance has nothing to do with that.
test "only the batches that it takes give up waiting, to be as safe as with no contracts" {
  batches = [
    phones("Legal", 5, "2027-03-08", contract_end: "2027-03-09"),
    phones("Sales", 9, "2027-03-11", contract_end: "2027-03-12"),
    phones("Depot", 14, "2027-03-08", contract_end: "2027-03-10"),
    phones("Finance", 6, "2027-09-30", contract_end: "2027-06-01"),
  ]
  plan = year_plan(batches, [wave(1, "Sales", "2027-02-27", "2027-03-13", 12)], daily_limit: 3)
  today = day("2027-03-01")
  expect unsupported_days(with_waves(schedule.roll_out(plan), today, [])) == 21

  next = suggested(plan, today)
  expect unsupported_days(next) == 20
  expect next.waves_of("Finance").map(it => it.span.first) == [day("2027-06-01")]
}

test "spares in hand change no wave that's drawn or suggested, and none of its figures" (
  rush: Rush,
) {
  stocked = rush.each_plan()
  var bare = copy stocked
  for batch in stocked.batches { bare.put_batch(Batch { ..batch, spares_in_hand: 0 }) }
  expect bare.waves == stocked.waves

  (one, other) = (
    schedule.roll_out(suggested(stocked, rush.today())),
    schedule.roll_out(suggested(bare, rush.today())),
  )
  expect one.plan.waves == other.plan.waves and one.handovers == other.handovers
  expect costs.by_quarter(one) == costs.by_quarter(other)
}

test "asking twice midway changes nothing more" (rush: Rush) {
  once = suggested(rush.each_plan(), rush.today())
  expect suggested(once, rush.today()) == once
}

test "where no wave has begun, a late phone waits only for a desk full of ones as urgent" (
  rush: Rush,
) {
  today = rush.today()
  plan = suggested(without_waves(rush.each_plan(), it => it.span.first < today), today)
  (fleet_in_order, settings) = (follow_each_phone(plan), plan.settings)
  for index, batch in plan.batches {
    last = fleet_in_order.last_where(it => it.batch == index) else panic("a batch has phones")
    if (last.replaced_on else settings.last_day) <= batch.support_end { continue }

    as_urgent = fleet_in_order.filter(it => plan.batches[it.batch].urgency() <= batch.urgency())
    for on in today..(last.replaced_on else settings.last_day + 1) {
      if can_work(plan, batch.department, on) {
        expect as_urgent.count(it => it.replaced_on == on) == most_on(plan, on)
      }
    }
  }
}

test "no phone is late or pays a fee if the desk has room for them all one by one" (rush: Rush) {
  today = rush.today()
  plan = suggested(rush.each_plan(), today)
  planned = follow_each_phone(plan)
    .filter(it => not (it.wave is some(index) and plan.waves[index].span.first < today))

  at_once = place_each_phone(plan, today, false)
  expect planned.sum(it => days_late(plan, it)) <= at_once.sum(it => days_late(plan, it))
  expect planned.count(it => it.replaced_on is not none)
    == at_once.count(it => it.replaced_on is not none)

  if place_each_phone(plan, today, true).all(it => days_late(plan, it) == 0) {
    for phone in planned {
      if phone.replaced_on is some(on) { expect on >= plan.batches[phone.batch].contract_end }
    }
  }
}

// Cuts the calendar short just after its batches' last updates, so that they compete for its end.
fn ending_on_a_sunday(plan: Plan) -> Plan {
  latest = plan.batches.map(it => it.support_end).max() else return plan
  last_day = latest + 7 - days.date_of(latest).weekday()
  var cut = without_waves(plan, it => it.span.last > last_day)
  cut.set_settings(fleet.Settings { ..plan.settings, last_day })
  cut
}

test "with no special days, a new wave falls short only where the calendar ends" (rush: Rush) {
  today = rush.today()
  plan = suggested(each(rush.plan(), rush.midway.plan(), ending_on_a_sunday(rush.plan())), today)
  for it in plan.waves.filter(it => it.span.first >= today) {
    rest = days_in(plan.settings.calendar()).filter(on => on > it.span.last)
    if rest.any(on => can_work(plan, it.department, on)) {
      expect picked_by(plan, it).size == it.size
    }
  }
}

// The calendar ends on a Sunday. Sales waits for its last week, which leaves 40 of the Depot's out.
test "a wave that's followed by another up to the calendar's end asks only for what it gets" {
  batches = [
    phones("Sales", 20, "2027-03-26", contract_end: "2027-03-22"),
    phones("Depot", 100, "2027-03-27"),
  ]
  var plan = year_plan(batches, [])
  plan.set_settings(fleet.Settings { ..plan.settings, last_day: day("2027-03-28") })
  expect suggested(plan, day("2027-03-01")).waves == [
    wave(1, "Sales", "2027-03-22", "2027-03-26", 20),
    wave(2, "Depot", "2027-03-01", "2027-03-19", 60),
  ]
}

test "a wave that has the calendar's last days to itself still asks for every phone" {
  expect from_scratch([phones("Sales", 1000, "2027-03-31")])
    == [wave(1, "Sales", "2027-03-01", "2027-12-31", 1000)]
}

test "a new wave falls short only where the calendar has no more room" (rush: Rush) {
  today = rush.today()
  plan = suggested(rush.each_plan(), today)
  all = follow_each_phone(plan)
  for it in plan.waves.filter(it => it.span.first >= today) {
    rest = days_in(plan.settings.calendar()).filter(on => on > it.span.last)
    has_room = rest.any(
      on => can_work(plan, it.department, on)
        and all.count(phone => phone.replaced_on == on) < most_on(plan, on)
    )
    if has_room { expect picked_by(plan, it).size == it.size }
  }
}

test "a batch that's in time and has the desk to itself gets one wave" (rush: Rush) {
  drawn = without_waves(each(rush.plan(), rush.midway.plan()), _ => true)
  plan = suggested(drawn, rush.today())
  handovers = schedule.roll_out(plan).handovers
  for index, batch in plan.batches {
    own = handovers.filter(it => it.batch == index)
    if own.filter(it => it.day <= batch.support_end).sum(it => it.count) < batch.count { continue }

    dates = Span { first: own[0].day, last: own[own.size - 1].day }
    if handovers.all(it => it.batch == index or not dates.has(it.day)) {
      expect own.all(it => it.wave == own[0].wave)
    }
  }
}

test "among special days, a fleet's only batch gets one wave if one could be in time for free" (
  rush: Rush,
) {
  (drawn, today) = (only_first_batch(rush.each_plan()), rush.today())
  batch = drawn.batches.first() else return
  by_button = adding.proposed(drawn, batch.department, today) else return
  bill = costs.total(schedule.roll_out(drawn.with_draft(by_button)))
  if bill.replaced == batch.count and bill.unsupported_days == 0 and bill.exit_fees == 0 {
    expect suggested(drawn, today).waves.size <= 1
  }
}

fn from_scratch(batches: [Batch], daily_limit: fleet.DailyLimit = 4) -> List<Wave> {
  suggested(year_plan(batches, [], daily_limit: daily_limit), day("2027-03-01")).waves
}

// One wave would hand over 4, 3 and 3.
test "a batch that's alone gets a second wave only if one pace would make a phone later" {
  expect from_scratch([phones("Sales", 10, "2027-03-03")])
    == [wave(1, "Sales", "2027-03-01", "2027-03-03", 10)]
  expect from_scratch([phones("Sales", 11, "2027-03-02")])
    == [wave(1, "Sales", "2027-03-01", "2027-03-03", 11)]
  expect from_scratch([phones("Sales", 10, "2027-03-02")]) == [
    wave(1, "Sales", "2027-03-01", "2027-03-02", 8),
    wave(2, "Sales", "2027-03-03", "2027-03-03", 2),
  ]
}

test "a batch pauses for one that has a single day without fees" {
  batches = [
    phones("Sales", 4, "2027-03-10", contract_end: "2027-03-10"),
    phones("Depot", 36, "2027-03-12"),
  ]
  expect from_scratch(batches) == [
    wave(1, "Sales", "2027-03-10", "2027-03-10", 4),
    wave(2, "Depot", "2027-03-01", "2027-03-09", 28),
    wave(3, "Depot", "2027-03-11", "2027-03-12", 8),
  ]
}

test "batches take turns in a wave each if going around would save nothing" {
  batches = [
    phones("Sales", 20, "2027-03-19", contract_end: "2027-12-31"),
    phones("Depot", 20, "2027-03-23", contract_end: "2027-12-31"),
  ]
  expect from_scratch(batches) == [
    wave(1, "Sales", "2027-03-10", "2027-03-16", 20),
    wave(2, "Depot", "2027-03-17", "2027-03-23", 20),
  ]
}

test "only the phones that don't fit on their contract's last day pay a fee" {
  batch = phones("Sales", 3, "2027-06-30", contract_end: "2027-06-30")
  batches = each(in_departments(10, batch), List.filled(10, batch))
  plan = suggested(year_plan(batches, [], daily_limit: 20), day("2027-03-01"))
  expect costs.total(schedule.roll_out(plan)).exit_fees == 100.00
}

test "one wave covers a department's batches that share days" {
  expect from_scratch(List.filled(5, phones("Sales", 30, "2027-03-08")), daily_limit: 25)
    == [wave(1, "Sales", "2027-03-01", "2027-03-08", 150)]
}

test "batches that share days get no wave that's larger than a wave can be" {
  batches = List.filled(2, phones("Sales", 99_500, "2027-02-01"))
  expect from_scratch(batches, daily_limit: 1000).map(it => it.size) == [100_000, 99_000]
}

fn among(entries: [Entry], batches: [Batch]) -> List<Wave> {
  suggested(with_entries(year_plan(batches, []), entries), day("2027-03-01")).waves
}

test "one wave spans a closure or a freeze" {
  entry = each(limit(0, "2027-03-03", "2027-03-09"), freeze("Sales", "2027-03-03", "2027-03-09"))
  expect among([entry], [phones("Sales", 18, "2027-06-30")])
    == [wave(1, "Sales", "2027-03-01", "2027-03-12", 18)]
}

// Five days have room for all 17, but one pace over them would leave three for the last.
test "a lone batch goes slower to get past a short-staffed day in one wave, if there's time" {
  entries = [limit(1, "2027-03-05", "2027-03-05")]
  expect among(entries, [phones("Sales", 17, "2027-03-08")])
    == [wave(1, "Sales", "2027-03-01", "2027-03-08", 17)]
  expect among(entries, [phones("Sales", 17, "2027-03-05")]) == [
    wave(1, "Sales", "2027-03-01", "2027-03-04", 16),
    wave(2, "Sales", "2027-03-05", "2027-03-05", 1),
  ]
}

test "a batch that needs a raised limit gets a wave for each pace" {
  expect among([limit(10, "2027-03-01", "2027-03-02")], [phones("Sales", 32, "2027-03-05")]) == [
    wave(1, "Sales", "2027-03-01", "2027-03-02", 20),
    wave(2, "Sales", "2027-03-03", "2027-03-05", 12),
  ]
}

test "a desk that never opens gets no waves" {
  expect among([limit(0, "2000-01-01", "2099-12-31")], [phones("Sales", 8, "2027-03-05")])
    .is_empty()
}

test "another department uses the room that a freeze leaves" {
  batches = [phones("Sales", 20, "2027-03-31"), phones("Depot", 20, "2027-06-30")]
  expect among([freeze("Sales", "2027-02-01", "2027-03-07")], batches) == [
    wave(1, "Sales", "2027-03-08", "2027-03-12", 20),
    wave(2, "Depot", "2027-03-01", "2027-03-05", 20),
  ]
}

// Finance can only go from 8 to 12 March.
test "a batch goes on both sides of the only days that a less urgent one has" {
  batches = [phones("Sales", 40, "2027-03-19"), phones("Finance", 20, "2027-03-31")]
  entries = [
    freeze("Finance", "2027-03-01", "2027-03-05"),
    freeze("Finance", "2027-03-15", "2027-04-30"),
  ]
  expect among(entries, batches) == [
    wave(1, "Finance", "2027-03-08", "2027-03-12", 20),
    wave(2, "Sales", "2027-03-01", "2027-03-05", 20),
    wave(3, "Sales", "2027-03-15", "2027-03-19", 20),
  ]
}

// Sales is frozen in the Depot's last week, so it can only give up the first by taking the second.
test "a batch makes way for one that makes way in its turn" {
  batches = [
    phones("Depot", 20, "2027-03-19"),
    phones("Sales", 20, "2027-03-22"),
    phones("Finance", 20, "2027-03-31"),
  ]
  entries = [
    freeze("Sales", "2027-03-15", "2027-03-31"),
    freeze("Finance", "2027-03-08", "2027-03-31"),
  ]
  expect among(entries, batches) == [
    wave(1, "Finance", "2027-03-01", "2027-03-05", 20),
    wave(2, "Sales", "2027-03-08", "2027-03-12", 20),
    wave(3, "Depot", "2027-03-15", "2027-03-19", 20),
  ]
}

test "a batch pays to go before its freeze only if it can't be in time after it" {
  (last_update, first, last) =
    each(("2027-05-07", "2027-05-03", "2027-05-07"), ("2027-04-30", "2027-03-25", "2027-03-31"))
  batch = phones("Sales", 20, last_update, contract_end: "2027-04-15")
  expect among([freeze("Sales", "2027-04-01", "2027-04-30")], [batch])
    == [wave(1, "Sales", first, last, 20)]
}

// The Depot's late phone can't go until its kept wave is over, so it takes no place from Sales.
test "a frozen batch gets the day that a more urgent one is kept from by its own wave" {
  batches = [
    phones("Sales", 1, "2027-03-01"), phones("Depot", 2, "2027-02-26"),
    phones("Legal", 1, "2027-03-02"),
  ]
  plan = year_plan(batches, [wave(1, "Depot", "2027-02-26", "2027-03-01", 1)], daily_limit: 1)
  next =
    suggested(with_entries(plan, [freeze("Sales", "2027-03-02", "2027-03-02")]), day("2027-03-01"))
  expect next.waves_of("Sales").map(it => it.span.first) == [day("2027-03-01")]
}

// The Depot is out of contract, so it can give up the last days that Sales has updates.
test "a batch that has to pay isn't pushed early by a frozen one that could go sooner for free" {
  batches = [
    phones("Sales", 20, "2027-06-30", contract_end: "2027-12-31"),
    phones("Depot", 160, "2027-07-02"),
  ]
  waves = among([freeze("Depot", "2027-04-26", "2027-04-30")], batches)
  expect waves.filter(it => it.department == "Sales").map(it => it.span)
    == [fixtures.span("2027-06-24", "2027-06-30")]
}

// Sales has to use 1 March, and then 5 to 11 March, for its next batch to be in time.
test "a batch that a freeze cuts in two still gets one wave" {
  batches = [
    phones("Sales", 24, "2027-03-14", contract_end: "2027-03-16"),
    phones("Sales", 20, "2027-03-19", contract_end: "2027-03-13"),
  ]
  entries = [
    freeze("Sales", "2027-03-02", "2027-03-04"),
    freeze("Sales", "2027-03-15", "2027-03-15"),
  ]
  expect among(entries, batches)[0] == wave(1, "Sales", "2027-03-01", "2027-03-11", 24)
}

// Sales leaves three places on 10 March for the Depot, which in the end goes before it.
test "a batch that left room for another gets one wave if that room goes unused" {
  batches = [
    phones("Sales", 33, "2027-03-11", contract_end: "2027-03-08"),
    phones("Depot", 6, "2027-03-11", contract_end: "2027-03-13"),
    phones("Sales", 36, "2027-03-16", contract_end: "2027-03-18"),
  ]
  waves = suggested(year_plan(batches, [], daily_limit: 9), day("2027-03-04")).waves
  expect waves[0] == wave(1, "Sales", "2027-03-05", "2027-03-10", 33)
}
