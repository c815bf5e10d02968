// The rules that every suggestion keeps, tried on generated plans. suggestion_cases.tests has the
// cases that were worked out by hand.
import ./adding
import ./costs
import ./days { Span, weekday_number }
import ./fleet { Batch }
import ./fixtures {
  day, only_begun, only_first_batch, phones, suggested, wave, without_waves, year_plan,
}
import ./one_by_one { place_each_phone }
import ./model { Phone, can_work, days_in, days_late, follow_each_phone, history, most_on }
import ./sketches { Midway, Offset, Rush, Sketch }

fn kept_phones(plan: Plan, today: Day) -> List<Phone> {
  follow_each_phone(plan)
    .filter(it => it.wave is some(index) and plan.waves[index].span.first < today)
}

// The batch of each phone that a wave replaces.
fn picked_by(plan: Plan, chosen: Wave) -> List<Size> {
  index = plan.waves.find(chosen) else return []
  follow_each_phone(plan).filter(it => it.wave == index).map(it => it.batch)
}

fn unsupported_days(plan: Plan) -> Int { costs.total(schedule.roll_out(plan)).unsupported_days }

// What a suggestion leaves alone.

test "no handover before today is added, dropped or changed" (midway: Midway) {
  (plan, today) = (midway.each_plan(), midway.today())
  expect history(suggested(plan, today), today) == history(plan, today)
}

test "a wave that has begun gets every phone that it would with no later waves" (rush: Rush) {
  (plan, today) = (rush.each_plan(), rush.today())
  (begun, next) = (only_begun(plan, today), suggested(plan, today))
  for kept in begun.waves {
    expect picked_by(next, kept) == picked_by(begun, kept)
    expect picked_by(next, kept).size >= picked_by(plan, kept).size
  }
}

// A sketch's today may be any of its first 46 steps, and a rush's is early in the calendar.
test "asking twice changes nothing more" (rush: Rush, offset: Offset) {
  sketch = rush.midway.sketch
  (plan, today) = if each(true, false) {
    (rush.each_plan(), rush.today())
  } else {
    (sketch.plan(), sketch.calendar.day_at(offset))
  }

  once = suggested(plan, today)
  expect suggested(once, today) == once
}

test "spares in hand change no wave that's drawn or suggested, and none of its figures" (
  rush: Rush,
) {
  stocked = rush.each_plan()
  var bare = copy stocked
  for batch in stocked.batches { bare.put_batch(Batch { ..batch, spares_in_hand: 0 }) }
  expect bare.waves == stocked.waves

  (one, other) = (
    schedule.roll_out(suggested(stocked, rush.today())),
    schedule.roll_out(suggested(bare, rush.today())),
  )
  expect one.plan.waves == other.plan.waves and one.handovers == other.handovers
  expect costs.by_quarter(one) == costs.by_quarter(other)
}

// How safe it is, and when it pays fees.

test "waiting for contracts never makes a phone late" (sketch: Sketch, offset: Offset) {
  today = sketch.calendar.day_at(offset)
  plan = suggested(without_waves(sketch.plan(), _ => true), today)
  if plan.waves.min_by(it => it.span.first) is some(first)
      and weekday_number(first.span.first) > weekday_number(today) {
    expect costs.total(schedule.roll_out(plan)).unsupported_days == 0
  }
}

test "waiting for contracts midway adds no day without updates" (rush: Rush) {
  (plan, today) = (rush.each_plan(), rush.today())

  // Nine years puts every contract's end before the longest calendar, in the same order.
  var free = copy plan
  for batch in plan.batches {
    free.put_batch(Batch { ..batch, contract_end: batch.contract_end - 9 * 365 })
  }

  (waiting, at_once, kept) =
    (suggested(plan, today), suggested(free, today), only_begun(plan, today))
  in_the_room_left = kept_phones(kept, today) + place_each_phone(plan, today, false)
  most = in_the_room_left.sum(it => days_late(plan, it))

  expect unsupported_days(waiting) <= unsupported_days(at_once)

  // A wave can do better than that only by holding up a kept one's less urgent phones.
  for next in [waiting, at_once] {
    if kept_phones(next, today) == kept_phones(kept, today) {
      expect unsupported_days(next) == most
    } else {
      expect unsupported_days(next) <= most
    }
  }
}

// With every contract waited for, the Depot's wave holds up less of the kept one, for 21 days in
// all. Finance has nothing to do with that.
test "only the batches that it takes give up waiting, to be as safe as with no contracts" {
  batches = [
    phones("Legal", 5, "2027-03-08", contract_end: "2027-03-09"),
    phones("Sales", 9, "2027-03-11", contract_end: "2027-03-12"),
    phones("Depot", 14, "2027-03-08", contract_end: "2027-03-10"),
    phones("Finance", 6, "2027-09-30", contract_end: "2027-06-01"),
  ]
  plan = year_plan(batches, [wave(1, "Sales", "2027-02-27", "2027-03-13", 12)], daily_limit: 3)
  today = day("2027-03-01")
  expect unsupported_days(with_waves(schedule.roll_out(plan), today, [])) == 21

  next = suggested(plan, today)
  expect unsupported_days(next) == 20
  expect next.waves_of("Finance").map(it => it.span.first) == [day("2027-06-01")]
}

test "a phone that's next in line isn't left to lose support while the desk is idle" (
  midway: Midway,
) {
  today = midway.today()
  plan = suggested(midway.each_plan(), today)
  (fleet_in_order, last_day) = (follow_each_phone(plan), plan.settings.last_day)
  for on in today..=last_day {
    running = plan.waves.filter(it => it.span.has(on))
    is_full = fleet_in_order.count(it => it.replaced_on == on) == most_on(plan, on)
    if is_full or running.any(it => it.span.first >= today) { continue }

    for department in plan.departments() {
      if running.any(it => it.department == department) or not can_work(plan, department, on) {
        continue
      }

      next = fleet_in_order.first_where(
        it => plan.batches[it.batch].department == department
          and (it.replaced_on else last_day) >= on
      ) else continue
      expect (next.replaced_on else last_day) <= plan.batches[next.batch].support_end
    }
  }
}

test "where no wave has begun, a late phone waits only for a desk full of ones as urgent" (
  rush: Rush,
) {
  today = rush.today()
  plan = suggested(without_waves(rush.each_plan(), it => it.span.first < today), today)
  (fleet_in_order, settings) = (follow_each_phone(plan), plan.settings)
  for index, batch in plan.batches {
    last = fleet_in_order.last_where(it => it.batch == index) else panic("a batch has phones")
    if (last.replaced_on else settings.last_day) <= batch.support_end { continue }

    as_urgent = fleet_in_order.filter(it => plan.batches[it.batch].urgency() <= batch.urgency())
    for on in today..(last.replaced_on else settings.last_day + 1) {
      if can_work(plan, batch.department, on) {
        expect as_urgent.count(it => it.replaced_on == on) == most_on(plan, on)
      }
    }
  }
}

test "no phone is late or pays a fee if the desk has room for them all one by one" (rush: Rush) {
  today = rush.today()
  plan = suggested(rush.each_plan(), today)
  planned = follow_each_phone(plan)
    .filter(it => not (it.wave is some(index) and plan.waves[index].span.first < today))

  at_once = place_each_phone(plan, today, false)
  expect planned.sum(it => days_late(plan, it)) <= at_once.sum(it => days_late(plan, it))
  expect planned.count(it => it.replaced_on is not none)
    == at_once.count(it => it.replaced_on is not none)

  if place_each_phone(plan, today, true).all(it => days_late(plan, it) == 0) {
    for phone in planned {
      if phone.replaced_on is some(on) { expect on >= plan.batches[phone.batch].contract_end }
    }
  }
}

// The sizes and the number of its waves.

// Cuts the calendar short just after its batches' last updates, so that they compete for its end.
fn ending_on_a_sunday(plan: Plan) -> Plan {
  latest = plan.batches.map(it => it.support_end).max() else return plan
  last_day = latest + 7 - days.date_of(latest).weekday()
  var cut = without_waves(plan, it => it.span.last > last_day)
  cut.set_settings(fleet.Settings { ..plan.settings, last_day })
  cut
}

test "with no special days, a new wave falls short only where the calendar ends" (rush: Rush) {
  today = rush.today()
  plan = suggested(each(rush.plan(), rush.midway.plan(), ending_on_a_sunday(rush.plan())), today)
  for it in plan.waves.filter(it => it.span.first >= today) {
    rest = days_in(plan.settings.calendar()).filter(on => on > it.span.last)
    if rest.any(on => can_work(plan, it.department, on)) {
      expect picked_by(plan, it).size == it.size
    }
  }
}

test "a new wave falls short only where the calendar has no more room" (rush: Rush) {
  today = rush.today()
  plan = suggested(rush.each_plan(), today)
  all = follow_each_phone(plan)
  for it in plan.waves.filter(it => it.span.first >= today) {
    rest = days_in(plan.settings.calendar()).filter(on => on > it.span.last)
    has_room = rest.any(
      on => can_work(plan, it.department, on)
        and all.count(phone => phone.replaced_on == on) < most_on(plan, on)
    )
    if has_room { expect picked_by(plan, it).size == it.size }
  }
}

test "a batch that's in time and has the desk to itself gets one wave" (rush: Rush) {
  drawn = without_waves(each(rush.plan(), rush.midway.plan()), _ => true)
  plan = suggested(drawn, rush.today())
  handovers = schedule.roll_out(plan).handovers
  for index, batch in plan.batches {
    own = handovers.filter(it => it.batch == index)
    if own.filter(it => it.day <= batch.support_end).sum(it => it.count) < batch.count { continue }

    dates = Span { first: own[0].day, last: own[own.size - 1].day }
    if handovers.all(it => it.batch == index or not dates.has(it.day)) {
      expect own.all(it => it.wave == own[0].wave)
    }
  }
}

test "among special days, a fleet's only batch gets one wave if one could be in time for free" (
  rush: Rush,
) {
  (drawn, today) = (only_first_batch(rush.each_plan()), rush.today())
  batch = drawn.batches.first() else return
  by_button = adding.proposed(drawn, batch.department, today) else return
  bill = costs.total(schedule.roll_out(drawn.with_draft(by_button)))
  if bill.replaced == batch.count and bill.unsupported_days == 0 and bill.exit_fees == 0 {
    expect suggested(drawn, today).waves.size <= 1
  }
}
