import ./fixtures {
  day, freeze, limit, only_first_batch, phones, small_fleet, span, wave, with_entries,
  without_waves, year_plan,
}
import ./model { Phone, can_work, days_in, follow_each_phone, most_on }
import ./sketches { Midway, Offset, Rush, Sketch }
import ./special_days

test "a proposed wave waits for the contract as long as the updates allow, and isn't in the past" {
  today = day("2027-02-03")
  expect proposed(small_fleet(), "Sales", today) == wave(1, "Sales", "2027-04-01", "2027-04-02", 6)
  expect proposed(small_fleet(), "Depot", today) == wave(1, "Depot", "2027-02-03", "2027-02-05", 8)
}

fn proposed_among(entries: [special_days.Entry], batch: Batch) -> Span? {
  proposed(with_entries(year_plan([batch], []), entries), "Sales", day("2027-03-01"))?.span
}

test "a proposed wave goes before a closure or its own freeze, rather than be late after it" {
  batch = phones("Sales", 20, "2027-12-30", contract_end: "2027-12-20")
  entry = each(limit(0, "2027-12-24", "2028-01-03"), freeze("Sales", "2027-12-24", "2027-12-30"))
  expect proposed_among([entry], batch) == span("2027-12-17", "2027-12-23")
}

// Five days have room for 17 phones, but one pace over them would leave two for the last.
test "a proposed wave uses a raised limit, and is long enough to get past a low one" {
  expect proposed_among([limit(10, "2027-03-01", "2027-03-07")], phones("Sales", 50, "2027-03-05"))
    == span("2027-03-01", "2027-03-05")
  expect proposed_among([limit(1, "2027-03-05", "2027-03-05")], phones("Sales", 17, "2027-06-30"))
    == span("2027-03-01", "2027-03-08")
}

// Sales' batch is listed first, so the desk would let it win a tie with the Depot's.
fn proposed_beside(others: [Wave], sales: Batch, depot_update: Str = "2027-06-30") -> Span? {
  plan = year_plan([sales, phones("Depot", 1000, depot_update)], others)
  proposed(plan, "Sales", day("2027-03-01"))?.span
}

// The Depot leaves room for one phone on Friday.
test "a proposed wave isn't slowed for a little room, if it can end sooner without it" {
  depot = [wave(1, "Depot", "2027-03-01", "2027-03-05", 19)]
  expect proposed_beside(depot, phones("Sales", 20, "2027-04-30"))
    == span("2027-03-08", "2027-03-12")
  expect proposed_beside(depot, phones("Sales", 20, "2027-09-30"))
    == span("2027-03-05", "2027-03-12")
}

// The Depot has two a day until 26 March, and then all four.
test "a proposed wave slows down to the room that's left, rather than take any" {
  depot = [
    wave(1, "Depot", "2027-03-08", "2027-03-26", 30),
    wave(2, "Depot", "2027-03-29", "2027-04-30", 100),
  ]
  expect proposed_beside(depot, phones("Sales", 40, "2027-04-30"))
    == span("2027-03-01", "2027-03-26")
}

test "a proposed wave takes no more room than it needs, and none from phones that are as urgent" {
  (depot, sales) =
    ([wave(1, "Depot", "2027-03-01", "2027-03-05", 20)], phones("Sales", 20, "2027-03-10"))
  expect proposed_beside(depot, sales) == span("2027-03-04", "2027-03-10")
  expect proposed_beside(depot, sales, depot_update: "2027-03-10")
    == span("2027-03-08", "2027-03-12")
}

// The 11 free days to 18 March have room for just 44. From 2 March, one pace would leave some
// unused.
test "a proposed wave starts on a full day if only that gets it done in time" {
  depot = [
    wave(1, "Depot", "2027-03-01", "2027-03-01", 4),
    wave(2, "Depot", "2027-03-04", "2027-03-05", 8),
  ]
  expect proposed_beside(depot, phones("Sales", 44, "2027-03-18"), depot_update: "2027-02-26")
    == span("2027-03-01", "2027-03-18")
}

test "a proposed wave goes before its department's other wave if the desk is full after that" {
  drawn = [
    wave(1, "Sales", "2027-06-07", "2027-06-11", 20),
    wave(2, "Depot", "2027-06-14", "2027-12-31", 580),
  ]
  expect proposed_beside(
    drawn,
    phones("Sales", 40, "2027-12-31"),
    depot_update: each("2027-06-30", "2028-06-30"),
  ) == span("2027-05-31", "2027-06-04")
}

test "a proposed wave that fits nowhere keeps off the full days at the ends of its room" {
  depot = [
    wave(1, "Depot", "2027-03-01", "2027-03-05", 20),
    wave(2, "Depot", "2027-03-15", "2027-12-31", 840),
  ]
  expect proposed_beside(depot, phones("Sales", 30, "2027-09-30"))
    == span("2027-03-08", "2027-03-12")
}

test "a proposed wave that fits nowhere keeps clear of phones that are as urgent" {
  depot = [wave(1, "Depot", "2027-04-05", "2027-04-09", 20)]
  expect proposed_beside(depot, phones("Sales", 900, "2027-06-30"))
    == span("2027-04-12", "2027-12-31")
}

test "a lone batch's proposed wave is in time and free of fees if any wave could be" (
  sketch: Sketch,
) {
  plan = only_first_batch(sketch.with_entries(sketch.plan(), within: 20))
  batch = plan.batches.first() else return
  calendar = plan.settings.calendar()
  found = proposed(plan, batch.department, calendar.first) else return
  first = each(calendar.first, batch.contract_end)
  for last in first..=min(batch.support_end, first + 20) {
    rival = Wave { ..found, span: calendar.part(first, last) else continue }
    if follow_each_phone(plan.with_draft(rival)).any(it => it.wave is none) { continue }
    expect follow_each_phone(plan.with_draft(found)).all(it => it.wave is not none)
    expect found.span.first >= first and found.span.last <= batch.support_end
    return
  }
}

test "a wave is proposed if its department has a working day free from today on" (
  midway: Midway,
  later: Offset,
) {
  plan = midway.each_plan()
  today = midway.sketch.calendar.day_at(midway.elapsed * 2 + later)
  for department in plan.departments() {
    var has_room = false
    for on in today..plan.settings.last_day + 1 {
      if can_work(plan, department, on)
          and not plan.waves_of(department).any(it => it.span.has(on)) {
        has_room = true
      }
    }

    expect proposed(plan, department, today).map(it => it.span.first >= today)
      == if has_room { some(true) } else { none }
  }
}

// What an added wave does, by the plain version. `displaced` has the batch of each of the other
// departments' phones that then goes on another day, or never.
data Trial { replaced: Int, is_late: Bool, displaced: List<Batch> }

fn trial(plan: Plan, before: [Phone], added: Wave) -> Trial {
  after = follow_each_phone(plan.with_draft(added))
  own = after.filter(it => it.wave == plan.waves.size)
  var displaced = List<Batch>()
  for index, phone in before {
    batch = plan.batches[phone.batch]
    if batch.department != added.department and after[index] != phone { displaced.push(batch) }
  }

  is_late = own.any(it => it.replaced_on is some(on) and on > plan.batches[it.batch].support_end)
  Trial { replaced: own.size, is_late, displaced }
}

// Its rivals are all the waves in the next three weeks. The department has no wave still to come,
// so they all get the same phones.
test "a proposed wave gets all its phones if it can, and takes room only if it has to" (
  rush: Rush,
) {
  set_time_limit(2m)
  (drawn, today) = (rush.each_plan(), rush.today())
  for department in drawn.departments() {
    plan = without_waves(drawn, it => it.department == department and it.span.last >= today)
    before = follow_each_phone(plan)
    next = before.first_where(
      it => it.wave is none and plan.batches[it.batch].department == department
    ) else continue
    found = proposed(plan, department, today) else continue
    actual = trial(plan, before, found)
    urgency = plan.batches[next.batch].urgency()
    is_fair = actual.displaced.all(it => it.urgency() > urgency)

    // The desk lets a wave displace equally urgent phones, which a day without any would avoid.
    expect is_fair or not days_in(Span { first: today, last: plan.settings.last_day }).any(on => {
      rivals = before.filter(it => it.replaced_on == on).map(it => plan.batches[it.batch].urgency())
      can_work(plan, department, on)
        and not rivals.has(urgency)
        and rivals.count(it => it < urgency) < most_on(plan, on)
    })

    is_full = actual.replaced == found.size
    if is_full and actual.displaced.is_empty() and not actual.is_late { continue }

    // A full and fair wave can be beaten only by one that's in time.
    last_start = if is_full and is_fair { plan.batches[next.batch].support_end } else { today + 20 }

    for first in today..min(last_start, today + 20) + 1 {
      for last in first..today + 21 {
        if not can_work(plan, department, first) or not can_work(plan, department, last) {
          continue
        }

        if days_in(Span { first, last }).sum(on => most_on(plan, on)) < found.size { continue }
        rival = trial(plan, before, Wave { ..found, span: Span { first, last } })
        if rival.replaced < found.size { continue }
        if rival.displaced.all(it => it.urgency() > urgency) { expect is_full and is_fair }
        if rival.displaced.is_empty() { expect rival.is_late }
      }
    }
  }
}
