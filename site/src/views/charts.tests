import test_tabs { css }
import ../pages { open_with }
import ../rules/fixtures { limit, phones, small_plan, wave, with_entries, year_plan }
import ../rules/fleet { Settings }

with test_tabs

test "the desk's chart has each day's handovers" {
  tab = open_with(small_plan())
  expect tab.attribute(css(".desk path"), "d") == "M0 0H87V-2H92V0H150V-3H151V-2H152V0H181V0Z"
  expect tab.texts(css(".desk small")) == ["Full on 1 day", "3 a day"]
}

// 8 March is 66 days in. The desk is shut on the 15th, and a weekend can't be opened.
test "the desk's line follows each day's limit, and a closed day isn't full" {
  plan = year_plan(
    [phones("Sales", 20, "2027-06-30")],
    [wave(1, "Sales", "2027-03-08", "2027-03-12", 20)],
  )
  tab = open_with(with_entries(plan, [
    limit(1, "2027-03-09", "2027-03-10"),
    limit(6, "2027-03-08", "2027-03-12"),
    limit(0, "2027-03-15", "2027-03-15"),
    limit(9, "2027-03-20", "2027-03-21"),
  ]))
  expect tab.attribute(css(".desk polyline"), "points")
    == "0,-4 66,-4 66,-6 67,-6 67,-1 69,-1 69,-6 73,-6 73,0 74,0 74,-4 365,-4"
  expect tab.texts(css(".desk small")) == ["Full on 4 days", "Usually 4 a day"]
}

// There are at least two spares on 3 and 4 April, and on the 85 days from 7 April.
test "the pool's chart has each day's spares" {
  var plan = small_plan()
  plan.set_settings(Settings { ..plan.settings, spare_target: 2 })
  tab = open_with(plan)
  expect tab.attribute(css(".pool path"), "d") == "M0 0H92V-2H93V-4H94V0H95V-1H96V-2H181V0Z"
  expect tab.texts(css(".pool small")) == ["Short on 94 days", "2 wanted"]
}

test "a quarter is marked if it's over the budget, but not if it just meets it" {
  var plan = small_plan()
  plan.set_settings(Settings { ..plan.settings, quarterly_budget: 2480.00 })
  tab = open_with(plan)
  expect tab.texts(css(".spending .amount")) == ["$2,480", "$3,500 ▲"]
  expect (tab.attribute(css(".column:first-child .purchases"), "style") else "").contains("68.571%")
  expect (tab.attribute(css(".spending .line"), "style") else "").contains("70.857%")
}
