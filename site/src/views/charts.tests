import test_tabs { css }
import ../pages { open_with }
import ../rules/fixtures { small_plan }
import ../rules/fleet { Settings }

with test_tabs

test "the desk's chart has each day's handovers" {
  tab = open_with(small_plan())
  expect tab.attribute(css(".desk path"), "d") == "M0 0H87V-2H92V0H150V-3H151V-2H152V0H181V0Z"
  expect tab.texts(css(".desk small")) == ["Full on 1 day", "3 a day"]
}

// There are at least two spares on 3 and 4 April, and on the 85 days from 7 April.
test "the pool's chart has each day's spares" {
  var plan = small_plan()
  plan.set_settings(Settings { ..plan.settings, spare_target: 2 })
  tab = open_with(plan)
  expect tab.attribute(css(".pool path"), "d") == "M0 0H92V-2H93V-4H94V0H95V-1H96V-2H181V0Z"
  expect tab.texts(css(".pool small")) == ["Short on 94 days", "2 wanted"]
}

test "a quarter is marked if it's over the budget, but not if it just meets it" {
  var plan = small_plan()
  plan.set_settings(Settings { ..plan.settings, quarterly_budget: 2480.00 })
  tab = open_with(plan)
  expect tab.texts(css(".spending .amount")) == ["$2,480", "$3,500 ▲"]
  expect (tab.attribute(css(".column:first-child .purchases"), "style") else "").contains("68.571%")
  expect (tab.attribute(css(".spending .line"), "style") else "").contains("70.857%")
}
