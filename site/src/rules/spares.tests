import ./fixtures { day, small_fleet, small_plan, wave, year_plan }
import ./schedule { roll_out }
import ./model { follow_each_phone }
import ./sketches { Midway, Offset, Sketch }

// Wiping takes five days, and the Alders' last update is on 4 April. So those of 29 March are
// spares for two days, those of the 30th for one, and those of the 31st never.
test "a phone is a spare from the end of its wiping to its last update" {
  pool = lots(roll_out(small_plan()))
  expect List.filled_by(7, i => stock_on(pool, day("2027-04-02") + i)) == [0, 2, 4, 0, 1, 2, 2]
}

test "returns that come one a day still give their share of spares" {
  var plan = small_fleet()
  plan.put_wave(wave(1, "Depot", "2027-01-04", "2027-01-13", 8))
  expect stock_on(lots(roll_out(plan)), day("2027-02-01")) == 6
}

test "spares in hand are in the pool until their last update, and are then recycled" {
  (last_update, days_kept) =
    each(("2026-12-31", 0), ("2027-01-01", 1), ("2027-03-31", 90), ("2027-12-31", 365))
  rollout = roll_out(
    year_plan([Batch { ..fixtures.phones("Sales", 20, last_update), spares_in_hand: 5 }], [])
  )
  expect daily_stock(rollout) == List.filled(days_kept, 5) + List.filled(365 - days_kept, 0)
  expect census(rollout, day(last_update) + 1) == Census { unsupported: 20, recycled: 5 }
}

test "the census finds every phone" {
  rollout = roll_out(small_plan())
  expect census(rollout, day("2027-04-04")) == Census { supported: 14, wiping: 6, spare: 4 }
  expect census(rollout, day("2027-06-05"))
    == Census { supported: 6, unsupported: 3, wiping: 2, spare: 2, recycled: 11 }
}

test "the pool has each batch's spares in hand, and the usable share of its wiped phones" (
  sketch: Sketch,
) {
  plan = sketch.each_plan()
  (rollout, phones) = (roll_out(plan), follow_each_phone(plan))
  (pool, stock) = (lots(rollout), daily_stock(rollout))
  for today in plan.settings.first_day..=plan.settings.last_day {
    var returned_spares = 0, in_hand = 0
    for index, batch in plan.batches {
      wiped = phones.count(
        it => it.batch == index
          and it.replaced_on is some(returned)
          and returned <= today - plan.settings.wipe_days
      )
      if today > batch.support_end { continue }
      returned_spares += wiped * batch.usable_percent / 100
      in_hand += batch.spares_in_hand
    }

    found = census(rollout, today)
    expect stock_on(pool, today) == returned_spares and found.spare == returned_spares + in_hand
    expect stock[today - plan.settings.first_day] == returned_spares + in_hand
    expect found.total() == phones.size + plan.batches.sum(it => it.spares_in_hand)
  }
}

test "a phone that's still in use is counted by whether it gets updates" (
  sketch: Sketch,
  step: Offset,
) {
  (plan, today) = (sketch.plan(), sketch.calendar.day_at(step))
  last_updates = follow_each_phone(plan)
    .filter(it => (it.replaced_on else today + 1) > today)
    .map(it => plan.batches[it.batch].support_end)
  found = census(roll_out(plan), today)
  expect found.supported == last_updates.count(it => it >= today)
  expect found.unsupported == last_updates.count(it => it < today)
}

test "the spares gained are those that are in the pool on some day of the calendar" (
  midway: Midway,
  wipe: Offset,
) {
  var plan = midway.plan()
  plan.set_settings(fleet.Settings { ..plan.settings, wipe_days: wipe })

  // This makes the updates of many batches outlast the calendar.
  for batch in copy plan.batches {
    plan.put_batch(Batch { ..batch, support_end: batch.support_end + 90 })
  }

  rollout = roll_out(plan)
  (pool, calendar) = (lots(rollout), plan.settings.calendar())
  seen = pool.filter(it => it.stay.overlaps(calendar)).sum(it => it.count)
  expect gain(rollout) == Gain { on_calendar: seen, afterward: pool.sum(it => it.count) - seen }
}
