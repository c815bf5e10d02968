import ./fixtures { day, phones, small_plan, wave }
import ./plan { Plan }
import ./schedule { roll_out }
import ./model { follow_each_phone }
import ./sketches { Sketch }

// Two Alders leave two months early and four leave one month early, at $10 a month. Two Cedars are
// a day late, and the three that aren't replaced go through all 30 days of June without updates.
test "the small plan's total" {
  expect total(roll_out(small_plan()))
    == Bill { phones: 24, replaced: 15, purchases: 5900.00, exit_fees: 80.00, unsupported_days: 92 }
}

test "spending falls in the quarter of each handover" {
  quarters = by_quarter(roll_out(small_plan()))
  expect quarters.map(it => "{it.bill.spending()}") == ["2480.00", "3500.00"]
  expect quarters.map(it => it.bill.unsupported_days) == [0, 92]
}

// One phone goes on each side of the new year, 27 and 26 months early, and one on the leap day, 25
// months early and a day late. The fourth has no updates for the last 1,037 days.
test "four years are priced across a year's end and a leap day" {
  var plan = Plan(Settings { first_day: day("2027-01-01"), last_day: day("2030-12-31") })
  plan.put_batch(phones("Sales", 4, "2028-02-28", contract_end: "2030-03-01"))
  plan.put_wave(wave(1, "Sales", "2027-12-31", "2028-01-03", 2))
  plan.put_wave(wave(2, "Sales", "2028-02-29", "2028-02-29", 1))

  bills = by_quarter(roll_out(plan)).map(it => it.bill)
  expect bills[2..6].map(it => "{it.exit_fees}") == ["0.00", "270.00", "510.00", "0.00"]
  expect bills.map(it => it.unsupported_days)
    == [0, 0, 0, 0, 33, 91, 92, 92, 90, 91, 92, 92, 90, 91, 92, 92]
  expect total(roll_out(plan))
    == Bill { phones: 4, replaced: 3, purchases: 900.00, exit_fees: 780.00, unsupported_days: 1038 }
}

test "the total is what each phone costs, day by day" (sketch: Sketch) {
  plan = sketch.each_plan()
  var expected = Bill {}
  for phone in follow_each_phone(plan) {
    batch = plan.batches[phone.batch]
    expected.phones += 1
    for day in plan.settings.first_day..=(phone.replaced_on else plan.settings.last_day) {
      if day > batch.support_end { expected.unsupported_days += 1 }
    }

    replaced_on = phone.replaced_on else continue
    expected.replaced += 1
    expected.purchases += batch.new_price
    var months = 0
    while days.plus_months(replaced_on, months) < batch.contract_end {
      expected.exit_fees += batch.monthly_fee
      months += 1
    }
  }

  expect total(roll_out(plan)) == expected
}

test "the quarters add up to the total, and so do the batches" (sketch: Sketch) {
  rollout = roll_out(sketch.plan())
  whole = total(rollout)
  for bills in [by_batch(rollout), by_quarter(rollout).map(it => it.bill)] {
    expect bills.sum(it => it.replaced) == whole.replaced
    expect bills.sum(it => it.spending()) == whole.spending()
    expect bills.sum(it => it.unsupported_days) == whole.unsupported_days
  }

  expect by_wave(rollout).sum(it => it.spending()) == whole.spending()
}
