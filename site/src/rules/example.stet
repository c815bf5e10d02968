// The plans that someone can start from. The example's dates and prices are made up.
import ./days { Day, Span }
import ./fleet { Batch, Count, Name, Percent, Price, Settings, Wave }
import ./plan { Plan }

// Each has a department, a model, a count, the months until its contract and its updates end, its
// exit fee, the price of a new phone and the share of returns that are usable.
const batches: List<(Name, Name, Count, Int, Int, Price, Price, Percent)> = [
  ("Field service", "XCover 5", 140, 2, 6, 18.00, 430.00, 40),
  ("Field service", "XCover6 Pro", 80, 10, 16, 22.00, 480.00, 50),
  ("Sales", "iPhone 11", 96, 1, 9, 30.00, 690.00, 70),
  ("Sales", "iPhone 13", 60, 13, 22, 34.00, 690.00, 80),
  ("Warehouse", "Moto G52", 72, 7, 5, 12.00, 240.00, 50),
  ("Warehouse", "Nokia XR20", 48, 9, 14, 16.00, 390.00, 60),
  ("Customer care", "Galaxy A33", 110, 3, 7, 14.00, 310.00, 80),
  ("Head office", "Pixel 6a", 54, -2, 12, 20.00, 470.00, 85),
  ("Head office", "Pixel 7", 36, 12, 15, 26.00, 620.00, 85),
]

// Each has a department, the week in which it starts, how many weeks it lasts and its size.
const waves: List<(Text, Int, Int, Count)> = [
  ("Sales", 5, 6, 96),
  ("Field service", 11, 8, 140),
  ("Warehouse", 16, 6, 72),
  ("Customer care", 27, 7, 110),
  ("Head office", 35, 5, 54),
  ("Field service", 44, 6, 80),
  ("Warehouse", 54, 5, 48),
  ("Sales", 66, 6, 60),
]

// A device's clock can say anything. In 2001 to 2097, the example's dates can all be entered.
const starting_days = Span { first: 11_323, last: 46_751 }

// The calendar runs from the start of this month to the end of a quarter, about 18 months on.
pub fn empty_plan(today: Day) -> Plan {
  first_day = days.period_start(today.clamp(starting_days.first, starting_days.last), 1)
  last_day = days.period_start(days.plus_months(first_day, 20), 3) - 1
  Plan(Settings { first_day, last_day })
}

// It leaves something to mend, since one wave is early, one is late and one batch has no wave.
pub fn example_plan(today: Day) -> Plan {
  build_example(today) catch _ { panic("the example keeps a plan's rules") }
}

fn build_example(today: Day) -> Plan {
  var plan = empty_plan(today)
  plan.set_settings(Settings {
    ..plan.settings,
    daily_limit: 6,
    spare_target: 25,
    daily_risk: 1.50,
    quarterly_budget: 90_000.00,
  })

  start = plan.settings.first_day
  for (
    department,
    model,
    count,
    contract,
    support,
    monthly_fee,
    new_price,
    usable_percent,
  ) in batches {
    plan.put_batch(Batch {
      id: plan.new_batch_id(),
      model,
      department,
      count,
      contract_end: days.plus_months(start, contract) - 1,
      support_end: days.plus_months(start, support) - 1,
      monthly_fee,
      new_price,
      usable_percent,
    })
  }

  monday: Day = days.date_of(start).monday().day_number()
  for (department, week, weeks, size) in waves {
    span = Span { first: monday + week * 7, last: monday + (week + weeks) * 7 - 3 }
    plan.put_wave(Wave { id: plan.new_wave_id(), department, span, size })
  }

  plan
}

test "the example can be made in any month" {
  today = days.plus_months(20_826, each(0..24))
  expect example_plan(today).waves.size == waves.size
}

test "the example can be made when the clock has been reset to 1970 or 2000" {
  expect example_plan(each(0, 10_957)).waves.size == waves.size
}

test "the example can be made whatever the clock says" (today: Day) {
  expect example_plan(today).waves.size == waves.size
}
