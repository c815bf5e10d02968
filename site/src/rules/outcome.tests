import ./fixtures { day, freeze, limit, small_fleet, span, wave, with_entries }
import ./sketches { Midway, can_work, days_in, follow_each_phone, history }

const new_year = day("2027-01-01")

test "a wave is stretched backward once it reaches the calendar's end" {
  var plan = small_fleet()
  plan.put_wave(wave(1, "Sales", "2027-06-29", "2027-06-29", 10))
  expect stretched_to_fit(plan, plan.waves[0], new_year)?.span == span("2027-06-25", "2027-06-30")
}

test "a wave is stretched past the days that more urgent phones fill" {
  var plan = small_fleet()
  plan.put_wave(wave(1, "Depot", "2027-02-01", "2027-02-01", 3))
  plan.put_wave(wave(2, "Sales", "2027-02-01", "2027-02-02", 6))
  expect stretched_to_fit(plan, plan.waves[0], new_year)?.span == span("2027-02-01", "2027-02-03")
}

test "a wave is stretched across a long freeze, by no more working days than it needs" {
  var plan = with_entries(small_fleet(), [freeze("Sales", "2027-02-01", "2027-05-31")])
  plan.put_wave(wave(1, "Sales", "2027-02-01", "2027-02-05", 9))
  expect stretched_to_fit(plan, plan.waves[0], new_year)?.span == span("2027-02-01", "2027-06-03")
}

test "a wave is stretched backward if the desk is closed from then on" {
  var plan = with_entries(small_fleet(), [limit(0, "2027-06-07", "2027-12-31")])
  plan.put_wave(wave(1, "Sales", "2027-06-14", "2027-06-15", 6))
  expect stretched_to_fit(plan, plan.waves[0], new_year)?.span == span("2027-06-03", "2027-06-15")
}

test "a wave that's boxed in can't be stretched" {
  var plan = small_fleet()
  plan.put_wave(wave(1, "Sales", "2027-01-01", "2027-01-01", 10))
  plan.put_wave(wave(2, "Sales", "2027-01-04", "2027-01-08", 1))
  expect stretched_to_fit(plan, plan.waves[0], new_year) is none
}

test "a wave that's stretched fits the desk, and changes no handover before today" (
  midway: Midway,
) {
  (plan, today) = (midway.each_plan(), midway.today())
  for short in plan.waves {
    longer = stretched_to_fit(plan, short, today) else continue
    var next = copy plan
    next.put_wave(longer)
    expect longer == Wave { ..short, span: longer.span }
    expect shortfall(schedule.roll_out(next), longer) is (none | some(:no_phones_left(_)))
    expect history(next, today) == history(plan, today)
  }
}

fn replaced_by_id(plan: Plan, id: Int) -> Int {
  follow_each_phone(plan).count(it => it.wave is some(index) and plan.waves[index].id == id)
}

test "a stretch names each wave of another department that then replaces fewer phones" (
  midway: Midway,
) {
  plan = midway.plan()
  for short in plan.waves {
    longer = stretched_to_fit(plan, short, plan.settings.first_day) else continue
    next = placing.with_draft(plan, longer)
    expect crowded_out(plan, longer)
      == plan.waves
        .map(it => Loss {
          wave: it,
          phones: replaced_by_id(plan, it.id) - replaced_by_id(next, it.id),
        })
        .filter(it => it.phones > 0 and it.wave.department != short.department)
  }
}

test "special days name each wave that then replaces fewer phones" (midway: Midway) {
  (plain, special) = (midway.plan(), midway.sketch.with_entries(midway.plan()))
  (before, after) = each((plain, special), (special, plain))
  expect dropped(before, after)
    == before.waves
      .map(it => Loss {
        wave: it,
        phones: replaced_by_id(before, it.id) - replaced_by_id(after, it.id),
      })
      .filter(it => it.phones > 0)
}

test "a wave's picks are its phones, most urgent first, and add up to its bill" (midway: Midway) {
  plan = midway.plan()
  (rollout, phones) = (schedule.roll_out(plan), follow_each_phone(plan))
  for index, bill in costs.by_wave(rollout) {
    (found, taken) = (picks(rollout, plan.waves[index]), phones.filter(it => it.wave == index))
    expect found.flat_map(it => List.filled(it.bill.replaced, it.batch.id))
      == taken.map(it => plan.batches[it.batch].id)
    expect found.sum(it => it.bill.exit_fees) == bill.exit_fees
    expect found.sum(it => it.bill.unsupported_days) == bill.unsupported_days
    for pick in found {
      dates =
        taken.filter(it => plan.batches[it.batch] == pick.batch).filter_map(it => it.replaced_on)
      expect pick.dates.first == dates.min() and pick.dates.last == dates.max()
    }
  }
}

test "a wave that falls short says by how many phones, and why" (midway: Midway) {
  plan = midway.each_plan()
  (rollout, phones) = (schedule.roll_out(plan), follow_each_phone(plan))
  for index, it in plan.waves {
    missing = it.size - phones.count(phone => phone.wave == index)
    has_phones_left = phones.any(
      phone => plan.batches[phone.batch].department == it.department
        and (phone.replaced_on else it.span.last + 1) > it.span.last
    )
    cause: Shortfall = if not days_in(it.span).any(on => can_work(plan, it.department, on)) {
      :no_working_day(missing)
    } else if has_phones_left {
      :desk_is_full(missing)
    } else {
      :no_phones_left(missing)
    }

    expect shortfall(rollout, it) == if missing > 0 { some(cause) } else { none }
  }
}
