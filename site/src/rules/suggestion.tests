import ./costs
import ./days { workday_number }
import ./fixtures { day, phones, small_plan, wave, year_plan }
import ./sketches { Midway, Offset, Phone, Rush, Sketch, follow_each_phone, history }
import ./placing

test "a wave that's over is kept, and its phones aren't planned again" {
  var plan = small_plan()
  redraw(edit plan, day("2027-04-03"))
  expect plan.waves == [small_plan().waves[0], wave(2, "Depot", "2027-04-05", "2027-04-07", 8)]
}

test "a batch that's out of contract uses the desk while a more urgent one waits" {
  var plan = small_plan()
  redraw(edit plan, day("2027-01-04"))
  expect plan.waves == [
    wave(1, "Sales", "2027-04-01", "2027-04-02", 6),
    wave(2, "Depot", "2027-01-04", "2027-01-06", 8),
  ]
}

test "waiting for contracts never makes a phone late" (sketch: Sketch, offset: Offset) {
  var plan = sketch.plan()
  today = sketch.calendar.day_at(offset)
  for old_wave in copy plan.waves { plan.remove_wave(old_wave.id) }
  redraw(edit plan, today)
  if plan.waves.first() is some(first)
      and workday_number(first.span.first) > workday_number(today) {
    expect costs.total(schedule.roll_out(plan)).unsupported_days == 0
  }
}

test "asking twice changes nothing more" (sketch: Sketch, offset: Offset) {
  var plan = sketch.plan()
  today = sketch.calendar.day_at(offset)
  redraw(edit plan, today)
  once = copy plan
  redraw(edit plan, today)
  expect plan == once
}

fn suggested(plan: Plan, today: Day) -> Plan {
  var next = plan
  redraw(edit next, today)
  next
}

// The waves that are added on 1 March to one that has begun.
fn added_to(begun: Wave, batches: [Batch]) -> List<Wave> {
  suggested(year_plan(batches, [begun]), day("2027-03-01")).waves[1..]
}

// Sales leaves room for one a day until 12 March. The rest of March has room for only 52.
test "a batch is split around a kept wave's end only if one wave would be late" {
  (begun, sales) =
    (wave(1, "Sales", "2027-02-22", "2027-03-12", 45), phones("Sales", 45, "2027-09-30"))
  expect added_to(begun, [sales, phones("Depot", 52, "2027-03-31")])
    == [wave(2, "Depot", "2027-03-15", "2027-03-31", 52)]
  expect added_to(begun, [sales, phones("Depot", 60, "2027-03-31")]) == [
    wave(2, "Depot", "2027-03-01", "2027-03-12", 10),
    wave(3, "Depot", "2027-03-15", "2027-03-31", 50),
  ]
}

test "more urgent phones wait for a kept wave that fills the desk" {
  batches = [phones("Sales", 60, "2027-09-30"), phones("Depot", 8, "2027-03-05")]
  expect added_to(wave(1, "Sales", "2027-02-22", "2027-03-12", 60), batches)
    == [wave(2, "Depot", "2027-03-15", "2027-03-16", 8)]
}

test "nobody pays fees to make way for phones that are stuck behind a kept wave" {
  batches = [
    phones("Sales", 200, "2027-04-15"),
    phones("Depot", 15, "2027-03-31", contract_end: "2027-03-22"),
  ]
  expect added_to(wave(1, "Sales", "2027-02-01", "2027-06-18", 100), batches) == [
    wave(2, "Depot", "2027-03-22", "2027-03-26", 15),
    wave(3, "Sales", "2027-06-21", "2027-07-23", 100),
  ]
}

// Sales has the whole desk from 21 June, so both of the Depot's batches have to go before that.
test "a batch goes early if stuck phones will take the room that the next one needs" {
  batches = [
    phones("Sales", 140, "2027-06-17"),
    phones("Depot", 15, "2027-06-16", contract_end: "2027-12-01"),
    phones("Depot", 15, "2027-06-30", contract_end: "2027-12-01"),
  ]
  expect added_to(wave(1, "Sales", "2027-02-01", "2027-06-18", 100), batches) == [
    wave(2, "Depot", "2027-06-07", "2027-06-11", 15),
    wave(3, "Sales", "2027-06-21", "2027-07-02", 40),
    wave(4, "Depot", "2027-06-14", "2027-06-18", 15),
  ]
}

// The Depot seems to have time to wait for its contract, until Sales takes nine days in the middle.
test "a batch that stuck phones will make late starts at once" {
  batches = [
    phones("Sales", 50, "2027-03-01"),
    phones("Depot", 40, "2027-03-19", contract_end: "2027-03-27"),
  ]
  expect added_to(wave(1, "Sales", "2027-02-26", "2027-03-08", 14), batches) == [
    wave(2, "Sales", "2027-03-09", "2027-03-19", 36),
    wave(3, "Depot", "2027-03-01", "2027-03-08", 12),
    wave(4, "Depot", "2027-03-22", "2027-03-30", 28),
  ]
}

test "a wave that runs out of calendar asks for no more than a kept one leaves" {
  batches = [phones("Sales", 240, "2027-12-31"), phones("Depot", 1000, "2027-03-31")]
  expect added_to(wave(1, "Sales", "2027-02-01", "2027-12-31", 240), batches)
    == [wave(2, "Depot", "2027-03-01", "2027-12-31", 660)]
}

test "once the calendar is over, there's nothing to redraw" {
  expect suggested(small_plan(), day("2027-08-02")) == small_plan()
}

// The batch of each phone that a wave replaces.
fn picked_by(plan: Plan, chosen: Wave) -> List<Size> {
  index = plan.waves.find(chosen) else return []
  follow_each_phone(plan).filter(it => it.wave == index).map(it => it.batch)
}

test "no handover before today is added, dropped or changed" (midway: Midway) {
  (plan, today) = (midway.plan(), midway.today())
  expect history(suggested(plan, today), today) == history(plan, today)
}

test "a wave that has begun gets every phone that it would with no later waves" (midway: Midway) {
  (plan, today) = (midway.plan(), midway.today())
  var begun = copy plan
  for later in plan.waves.filter(it => it.span.first >= today) { begun.remove_wave(later.id) }

  next = suggested(plan, today)
  for kept in begun.waves {
    expect picked_by(next, kept) == picked_by(begun, kept)
    expect picked_by(next, kept).size >= picked_by(plan, kept).size
  }
}

test "a phone that's next in line isn't left to lose support while the desk is idle" (
  midway: Midway,
) {
  today = midway.today()
  plan = suggested(midway.plan(), today)
  (fleet_in_order, last_day) = (follow_each_phone(plan), plan.settings.last_day)
  for on in today..=last_day {
    running = plan.waves.filter(it => it.span.has(on))
    is_full = fleet_in_order.count(it => it.replaced_on == on) == plan.settings.daily_limit
    if is_full or not days.is_workday(on) or running.any(it => it.span.first >= today) { continue }

    for department in plan.departments() {
      if running.any(it => it.department == department) { continue }
      next = fleet_in_order.first_where(
        it => plan.batches[it.batch].department == department
          and (it.replaced_on else last_day) >= on
      ) else continue
      expect (next.replaced_on else last_day) <= plan.batches[next.batch].support_end
    }
  }
}

fn unsupported_days(plan: Plan) -> Int { costs.total(schedule.roll_out(plan)).unsupported_days }

test "waiting for contracts midway adds no day without updates" (midway: Midway) {
  (plan, today) = (midway.plan(), midway.today())

  // Nine years puts every contract's end before the longest calendar, in the same order.
  var free = copy plan
  for batch in plan.batches {
    free.put_batch(Batch { ..batch, contract_end: batch.contract_end - 9 * 365 })
  }

  expect unsupported_days(suggested(plan, today)) == unsupported_days(suggested(free, today))
}

test "asking twice midway changes nothing more" (midway: Midway) {
  once = suggested(midway.plan(), midway.today())
  expect suggested(once, midway.today()) == once
}

test "where no wave has begun, a late phone waits only for a desk full of ones as urgent" (
  rush: Rush,
) {
  var drawn = each(rush.plan(), rush.midway.plan())
  today = rush.today()
  for begun in drawn.waves.filter(it => it.span.first < today) { drawn.remove_wave(begun.id) }

  plan = suggested(drawn, today)
  (fleet_in_order, settings) = (follow_each_phone(plan), plan.settings)
  for index, batch in plan.batches {
    last = fleet_in_order.last_where(it => it.batch == index) else panic("a batch has phones")
    if (last.replaced_on else settings.last_day) <= batch.support_end { continue }

    as_urgent = fleet_in_order.filter(it => plan.batches[it.batch].urgency() <= batch.urgency())
    for on in today..(last.replaced_on else settings.last_day + 1) {
      if days.is_workday(on) {
        expect as_urgent.count(it => it.replaced_on == on) == settings.daily_limit
      }
    }
  }
}

// The phones that need a new wave, if there were no waves to fit them into. Each in turn takes the
// first place that's left at the desk, after its department's kept wave and more urgent phones.
fn one_by_one(plan: Plan, today: Day, waits_for_contracts: Bool) -> List<Phone> {
  var kept = copy plan
  for later in plan.waves.filter(it => it.span.first >= today) { kept.remove_wave(later.id) }

  var next_day = Map<Text, Day>(), load = Map<Day, Int>(), placed = List<Phone>()
  for it in kept.waves.sorted_by(it => it.span.last) { next_day[it.department] = it.span.last + 1 }

  fleet_in_order = follow_each_phone(kept)
  for on in fleet_in_order.filter_map(it => it.replaced_on) { load.get_or_insert(on, 0) += 1 }

  for phone in fleet_in_order {
    batch = plan.batches[phone.batch]
    if phone.replaced_on is not none or batch.support_end >= plan.settings.last_day { continue }

    var on = max(today, next_day.get(batch.department) else today)
    if waits_for_contracts { on = max(on, batch.contract_end) }
    while not days.is_workday(on) or load.get(on) == plan.settings.daily_limit { on += 1 }
    load.get_or_insert(on, 0) += 1
    next_day[batch.department] = on
    placed.push(Phone {
      ..phone,
      replaced_on: if on <= plan.settings.last_day { on } else { none },
    })
  }

  placed
}

fn days_late(plan: Plan, phone: Phone) -> Int {
  max((phone.replaced_on else plan.settings.last_day) - plan.batches[phone.batch].support_end, 0)
}

test "no phone is late or pays a fee if the desk has room for them all one by one" (rush: Rush) {
  today = rush.today()
  plan = suggested(each(rush.plan(), rush.midway.plan()), today)
  planned = follow_each_phone(plan)
    .filter(it => not (it.wave is some(index) and plan.waves[index].span.first < today))

  at_once = one_by_one(plan, today, false)
  expect planned.sum(it => days_late(plan, it)) <= at_once.sum(it => days_late(plan, it))
  expect planned.count(it => it.replaced_on is not none)
    == at_once.count(it => it.replaced_on is not none)

  if one_by_one(plan, today, true).all(it => days_late(plan, it) == 0) {
    for phone in planned {
      if phone.replaced_on is some(on) { expect on >= plan.batches[phone.batch].contract_end }
    }
  }
}

// A plain version of the suggestion for a desk that's all free, where the batches just take turns.
fn taking_turns(plan: Plan, today: Day) -> List<Wave> {
  settings = plan.settings
  queue = plan.batches
    .filter(it => it.support_end < settings.last_day)
    .sorted_by(it => (it.support_end, it.contract_end))
  lengths = queue.map(it => it.count.ceil_div(settings.daily_limit))
  end = workday_number(settings.last_day + 1)
  var waves = List<Wave>()
  for index, batch in queue {
    var start = workday_number(batch.contract_end)
    for later in index..queue.size {
      start =
        min(start, workday_number(queue[later].support_end + 1) - lengths[index..later + 1].sum())
    }

    start = max(start, workday_number(max(today, settings.first_day)))
    while waves.any(
      it => workday_number(it.span.last) >= start
        and (it.department == batch.department
          or workday_number(it.span.first) < start + lengths[index])
    ) {
      start += 1
    }

    if start >= end { continue }
    span = placing.workdays_from(start, min(lengths[index], end - start))
    waves.push(Wave { id: waves.size + 1, department: batch.department, span, size: batch.count })
  }

  waves
}

test "where no wave has begun, each batch has the whole desk in its turn" (
  midway: Midway,
  earlier: Offset,
) {
  var plan = midway.plan()
  today = midway.sketch.calendar.day_at(midway.elapsed - earlier / 3)
  for begun in plan.waves.filter(it => it.span.first < today) { plan.remove_wave(begun.id) }
  expect suggested(plan, today).waves == taking_turns(plan, today)
}
