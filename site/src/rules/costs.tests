import ./fixtures { small_plan }
import ./schedule { roll_out }
import ./sketches { Sketch, follow_each_phone }

// Two Alders leave two months early and four leave one month early, at $10 a month. Two Cedars are
// a day late, and the three that aren't replaced go through all 30 days of June without updates.
test "the small plan's total" {
  expect total(roll_out(small_plan()))
    == Bill { phones: 24, replaced: 15, purchases: 5900.00, exit_fees: 80.00, unsupported_days: 92 }
}

test "spending falls in the quarter of each handover" {
  quarters = by_quarter(roll_out(small_plan()))
  expect quarters.map(it => "{it.bill.spending()}") == ["2480.00", "3500.00"]
  expect quarters.map(it => it.bill.unsupported_days) == [0, 92]
}

test "the total is what each phone costs, day by day" (sketch: Sketch) {
  plan = sketch.plan()
  var expected = Bill {}
  for phone in follow_each_phone(plan) {
    batch = plan.batches[phone.batch]
    expected.phones += 1
    for day in plan.settings.first_day..=(phone.replaced_on else plan.settings.last_day) {
      if day > batch.support_end { expected.unsupported_days += 1 }
    }

    replaced_on = phone.replaced_on else continue
    expected.replaced += 1
    expected.purchases += batch.new_price
    for month in 0..12 {
      if days.plus_months(replaced_on, month) < batch.contract_end {
        expected.exit_fees += batch.monthly_fee
      }
    }
  }

  expect total(roll_out(plan)) == expected
}

test "the quarters add up to the total, and so do the batches" (sketch: Sketch) {
  rollout = roll_out(sketch.plan())
  whole = total(rollout)
  for bills in [by_batch(rollout), by_quarter(rollout).map(it => it.bill)] {
    expect bills.sum(it => it.replaced) == whole.replaced
    expect bills.sum(it => it.spending()) == whole.spending()
    expect bills.sum(it => it.unsupported_days) == whole.unsupported_days
  }

  expect by_wave(rollout).sum(it => it.spending()) == whole.spending()
}
