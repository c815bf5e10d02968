import ./fixtures { day, freeze, limit, phones, small_fleet, span, wave, with_entries, year_plan }
import ./outcome { shortfall }
import ./model { can_work, days_in, follow_each_phone, history }
import ./sketches { Midway, Rush }

const new_year = day("2027-01-01")

test "a wave is stretched backward if the calendar ends too soon, and both ways if it has to be" {
  var plan = small_fleet()
  plan.put_wave(wave(1, "Sales", "2027-06-29", "2027-06-29", 10))
  expect stretched_to_fit(plan, plan.waves[0], new_year)?.span == span("2027-06-24", "2027-06-29")
  expect stretched_to_fit(plan, plan.waves[0], day("2027-06-25"))?.span
    == span("2027-06-25", "2027-06-30")
}

test "a wave is stretched past the days that more urgent phones fill" {
  var plan = small_fleet()
  plan.put_wave(wave(1, "Depot", "2027-02-01", "2027-02-01", 3))
  plan.put_wave(wave(2, "Sales", "2027-02-01", "2027-02-02", 6))
  expect stretched_to_fit(plan, plan.waves[0], new_year)?.span == span("2027-02-01", "2027-02-03")
}

test "a wave is stretched out of a long freeze, by no more working days than it needs" {
  var plan = with_entries(small_fleet(), [freeze("Sales", "2027-02-01", "2027-05-31")])
  plan.put_wave(wave(1, "Sales", "2027-02-01", "2027-02-05", 9))
  expect stretched_to_fit(plan, plan.waves[0], new_year)?.span == span("2027-01-27", "2027-02-05")
  expect stretched_to_fit(plan, plan.waves[0], day("2027-02-01"))?.span
    == span("2027-02-01", "2027-06-03")
}

test "a wave is stretched backward if the desk is closed from then on" {
  var plan = with_entries(small_fleet(), [limit(0, "2027-06-07", "2027-12-31")])
  plan.put_wave(wave(1, "Sales", "2027-06-14", "2027-06-15", 6))
  expect stretched_to_fit(plan, plan.waves[0], new_year)?.span == span("2027-06-03", "2027-06-15")
}

test "a wave that's boxed in can't be stretched" {
  var plan = small_fleet()
  plan.put_wave(wave(1, "Sales", "2027-01-01", "2027-01-01", 10))
  plan.put_wave(wave(2, "Sales", "2027-01-04", "2027-01-08", 1))
  expect stretched_to_fit(plan, plan.waves[0], new_year) is none
}

test "a wave that's stretched fits the desk, and changes no handover before today" (
  midway: Midway,
) {
  (plan, today) = (midway.each_plan(), midway.today())
  for short in plan.waves {
    longer = stretched_to_fit(plan, short, today) else continue
    var next = copy plan
    next.put_wave(longer)
    expect longer == Wave { ..short, span: longer.span }
    expect shortfall(schedule.roll_out(next), longer) is (none | some(:no_phones_left(_)))
    expect history(next, today) == history(plan, today)
  }
}

// The plan's phone-days unsupported with a wave on these days, if it then gets all that it can.
fn risk_if_it_fits(plan: Plan, short: Wave, dates: Span) -> Int? {
  next = plan.with_draft(Wave { ..short, span: dates })
  (followed, calendar) = (follow_each_phone(next), plan.settings.calendar())
  is_full = followed.count(it => it.wave == plan.waves.find(short)) == short.size
  has_emptied = followed.all(
    it => plan.batches[it.batch].department != short.department
      or (it.replaced_on is some(on) and on <= dates.last)
  )
  if not is_full and not has_emptied { return none }

  followed.sum(it => {
    last_safe_day = max(plan.batches[it.batch].support_end, calendar.first - 1)
    max((it.replaced_on else calendar.last) - last_safe_day, 0)
  })
}

// A plain version, which tries one day after another.
fn plainly_stretched(plan: Plan, short: Wave, today: Day) -> Span? {
  (first, last) = (short.span.first, short.span.last)
  others = plan.waves_of(short.department).filter(it => it != short)
  free = days_in(plan.settings.calendar()).filter(on => {
    between = Span { first: min(on, first), last: max(on, last) }
    on >= today
      and can_work(plan, short.department, on)
      and not others.any(it => it.span.overlaps(between))
  })

  (earlier, later) = (free.filter(it => it < first).reversed(), free.filter(it => it > last))
  fitting = [
    later.map(it => Span { first, last: it }),
    earlier.map(it => Span { first: it, last }),
  ].filter_map(tries => tries.first_where(it => risk_if_it_fits(plan, short, it) is not none))
  if fitting is [by_end, by_start] {
    (late, early) = (risk_if_it_fits(plan, short, by_end), risk_if_it_fits(plan, short, by_start))
    return if (try early) < (try late) { by_start } else { by_end }
  }

  if fitting is [only] { return only }
  earlier
    .map(it => Span { first: it, last: later.last() else last })
    .first_where(it => risk_if_it_fits(plan, short, it) is not none)
}

test "a short wave is stretched just as trying one day after another would" (rush: Rush) {
  set_time_limit(2m)
  (plan, today) = (rush.each_plan(), rush.today())
  rollout = schedule.roll_out(plan)
  for short in plan.waves {
    if short.has_begun(today) or shortfall(rollout, short)?.needs_days() != true { continue }
    expect stretched_to_fit(plan, short, today)?.span == plainly_stretched(plan, short, today)
  }
}

// Its 50 working days have room for 200. The next day is free, and then the Depot fills the desk.
test "a long wave is stretched by a single day, if only that one will do" {
  plan = year_plan(
    [phones("Sales", 204, "2027-12-31"), phones("Depot", 900, "2027-06-30")],
    [
      wave(1, "Sales", "2027-01-01", "2027-03-11", 204),
      wave(2, "Depot", "2027-03-15", "2027-12-31", 840),
    ],
  )
  expect stretched_to_fit(plan, plan.waves[0], new_year)?.span == span("2027-01-01", "2027-03-12")
}

// Sales' first phone is the most urgent of all, but the Depot's keep its others from the desk until
// June.
test "a wave is stretched no further than it needs, even after many tries" {
  (size, last) = each((9, "2027-06-02"), (13, "2027-06-03"), (17, "2027-06-04"), (21, "2027-06-07"))
  plan = year_plan(
    [
      phones("Sales", 1, "2027-01-31"), phones("Sales", 50, "2027-12-31"),
      phones("Depot", 900, "2027-06-30"),
    ],
    [
      wave(1, "Sales", "2027-01-01", "2027-01-01", size),
      wave(2, "Depot", "2027-01-01", "2027-05-31", 428),
    ],
  )
  expect stretched_to_fit(plan, plan.waves[0], new_year)?.span == span("2027-01-01", last)
}

test "a wave that neither end can mend is stretched as late as it can go, and then earlier" {
  plan = year_plan(
    [phones("Sales", 28, "2027-12-31")],
    [wave(1, "Sales", "2027-12-28", "2027-12-28", 28)],
  )
  expect stretched_to_fit(plan, plan.waves[0], day("2027-12-22"))?.span
    == span("2027-12-23", "2027-12-31")
}
