// Suggest waves. Today is Monday 1 March 2027.
import test_tabs { css }
import ../pages { headline, open_with, stored_plan, stored_waves }
import ../rules/fixtures {
  freeze, in_departments, june_plan, limit, phones, wave, with_entries, year_plan,
}
import ../rules/schedule
import ../rules/timeline
import ../rules/days

with test_tabs

test "a wave with two days left isn't planned again" {
  plan = year_plan(
    [phones("Sales", 160, "2027-03-05")],
    [wave(1, "Sales", "2027-01-04", "2027-03-02", 160)],
  )
  tab = open_with(plan)
  tab.click("Suggest waves")
  expect headline(tab) == ["160 of 160", "$48,000", "$0", "0", "107"]
  expect stored_plan(tab) == plan
}

test "only the phones that a begun wave leaves get a new one" {
  tab = open_with(
    year_plan(
      [phones("Sales", 60, "2027-06-30")],
      [wave(1, "Sales", "2027-02-22", "2027-03-05", 40)],
    )
  )
  tab.click("Suggest waves")
  expect stored_waves(tab) == ["2027-02-22 2027-03-05 40", "2027-03-08 2027-03-12 20"]
  expect headline(tab) == ["60 of 60", "$18,000", "$0", "0", "42"]
}

// Sales takes one a day, which leaves three for the Depot.
test "another department's wave runs beside a slow one that has begun" {
  tab = open_with(
    year_plan(
      [phones("Sales", 100, "2027-09-30"), phones("Depot", 30, "2027-03-31")],
      [wave(1, "Sales", "2027-02-01", "2027-06-18", 100)],
    )
  )
  tab.click("Suggest waves")
  expect stored_waves(tab) == ["2027-02-01 2027-06-18 100", "2027-03-01 2027-03-12 30"]
  expect headline(tab)[..4] == ["130 of 130", "$39,000", "$0", "0"]
}

test "a wave that starts today is redrawn" {
  tab = open_with(
    year_plan(
      [phones("Sales", 20, "2027-09-30", contract_end: "2027-05-03")],
      [wave(1, "Sales", "2027-03-01", "2027-03-05", 20)],
    )
  )
  tab.click("Suggest waves")
  expect stored_waves(tab) == ["2027-05-03 2027-05-07 20"]
  expect headline(tab) == ["20 of 20", "$6,000", "$0", "0", "14"]
}

test "small batches share a day, in one department or in several" {
  batch = phones("Sales", 2, "2027-03-02")
  batches = each(in_departments(10, batch), List.filled(10, batch))
  tab = open_with(year_plan(batches, [], daily_limit: 20))
  tab.click("Suggest waves")
  expect headline(tab)[..4] == ["20 of 20", "$6,000", "$0", "0"]
  expect tab.count(css(".all-clear")) == 1
}

test "batches share the one day that's free of fees and in time" {
  batch = phones("Sales", 2, "2027-06-30", contract_end: "2027-06-30")
  tab = open_with(year_plan(in_departments(10, batch), [], daily_limit: 20))
  tab.click("Suggest waves")
  expect headline(tab)[..4] == ["20 of 20", "$6,000", "$0", "0"]
  expect stored_waves(tab) == List.filled(10, "2027-06-30 2027-06-30 2")
}

test "twenty departments that just fit fill the desk on every day" {
  batches = in_departments(20, phones("Sales", 30, "2027-04-01"))
  tab = open_with(year_plan(batches, [], daily_limit: 25))
  tab.click("Suggest waves")
  expect headline(tab)[..4] == ["600 of 600", "$180,000", "$0", "0"]
  expect tab.count(css(".all-clear")) == 1

  plan = stored_plan(tab)
  expect timeline.desk_load(schedule.roll_out(plan)).filter(it => it > 0) == List.filled(24, 25)
  expect plan.departments().all(it => plan.waves_of(it).size <= 2)
}

test "a batch pays to go before a closure, whichever button places it" {
  plan = year_plan([phones("Sales", 20, "2027-12-30", contract_end: "2027-12-20")], [])
  tab = open_with(with_entries(plan, [limit(0, "2027-12-24", "2028-01-03")]))
  tab.click(each("Suggest waves", "Add a wave for Sales"))
  expect stored_waves(tab) == ["2027-12-17 2027-12-23 20"]
  expect headline(tab)[..4] == ["20 of 20", "$6,040", "$40", "0"]
}

test "a raised limit is used" {
  plan = year_plan([phones("Sales", 50, "2027-03-05")], [])
  tab = open_with(with_entries(plan, [limit(10, "2027-03-01", "2027-03-07")]))
  tab.click("Suggest waves")
  expect stored_waves(tab) == ["2027-03-01 2027-03-05 50"]
  expect headline(tab)[..4] == ["50 of 50", "$15,000", "$0", "0"]
}

test "a more urgent batch makes way for one that will be frozen, if it's still in time" {
  (last_update, expected, unsupported) = each(
    ("2027-03-19", ["Finance 2027-03-01 2027-03-05", "Sales 2027-03-08 2027-03-12"], "0"),
    ("2027-03-05", ["Sales 2027-03-01 2027-03-05", "Finance 2027-05-03 2027-05-07"], "700"),
  )
  plan = year_plan([phones("Sales", 20, last_update), phones("Finance", 20, "2027-03-31")], [])
  tab = open_with(with_entries(plan, [freeze("Finance", "2027-03-08", "2027-04-30")]))
  tab.click("Suggest waves")
  for index, it in stored_plan(tab).waves {
    expect "{it.department} {days.date_of(it.span.first)} {days.date_of(it.span.last)}"
      == expected[index]
  }

  expect headline(tab)[..4] == ["40 of 40", "$12,000", "$0", unsupported]
}

test "a batch that has updates to the calendar's last day loses its wave, and gets no other" {
  tab = open_with(june_plan())
  tab.click("Suggest waves")
  expect stored_waves(tab).is_empty()
  expect headline(tab)[..4] == ["0 of 20", "$0", "$0", "0"]
}

test "a batch whose updates end a day before the calendar gets a wave" {
  tab = open_with(june_plan(last_update: "2027-12-30"))
  tab.click("Suggest waves")
  expect stored_waves(tab) == ["2027-03-01 2027-03-05 20"]
}

test "Undo takes back the last 200 changes, and no more" {
  set_time_limit(10m)
  (last_size, size_left) = each((220, 20), (221, 21))
  tab = open_with(june_plan())
  tab.press_in("Sales wave 1", "enter")
  for size in 21..=last_size {
    tab.type("Phones to replace", "{size}")
    tab.click("Apply")
  }

  for _ in 0..200 { tab.click("Undo") }
  expect stored_waves(tab) == ["2027-06-07 2027-06-11 {size_left}"] and tab.is_disabled("Undo")
}
