import test_tabs { css }
import ../pages { open_with }
import ../rules/fixtures { small_fleet, small_plan, wave }
import ../rules/fleet { Settings }

with test_tabs

// Six Birches wait too, but they have updates until after the calendar ends.
test "what's wrong is listed, with security before money" {
  var plan = small_plan()
  plan.set_settings(Settings { ..plan.settings, quarterly_budget: 3000.00 })
  plan.put_wave(wave(2, "Depot", "2027-05-31", "2027-06-01", 7))
  tab = open_with(plan)
  expect tab.texts(css(".findings p > *")) == [
    "2 × Cedar never replaced", "Depot, last update May 31, 2027",
    "Depot wave 1 falls short", "The help desk has no room for 1 phone.",
    "Depot wave 1 is late", "3 phone-days without updates",
    "Q2 2027 is over budget", "By $800",
    "Sales wave 1 is early", "$80 in exit fees",
  ]
  tab.click("Open Sales wave 1")
  expect tab.texts(css(".inspector h2")) == ["Sales wave 1"]
}

test "adding a wave for stranded phones clears the list" {
  var plan = small_fleet()
  plan.remove_batch(2)
  tab = open_with(plan)
  tab.click("Add wave for Cedar")
  tab.click("Close")
  expect tab.count(css(".all-clear")) == 1
}
