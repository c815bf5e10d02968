import test_tabs { css }
import ../pages { open_with, stored_waves }
import ../rules/fixtures { day, phones, small_fleet, small_plan, wave, year_plan }
import ../rules/fleet { Batch, Settings }

with test_tabs

// Six Birches wait too, but they have updates until after the calendar ends.
test "what's wrong is listed, with security before money" {
  var plan = small_plan()
  plan.set_settings(Settings { ..plan.settings, quarterly_budget: 3000.00 })
  plan.put_wave(wave(2, "Depot", "2027-05-31", "2027-06-01", 7))
  tab = open_with(plan)
  expect tab.texts(css(".findings p > *")) == [
    "2 × Cedar never replaced", "Depot, last update May 31, 2027",
    "Depot wave 1 falls short", "The help desk has no room for 1 phone.",
    "Depot wave 1 is late", "3 phone-days without updates",
    "Q2 2027 is over budget", "By $800",
    "Sales wave 1 is early", "$80 in exit fees",
  ]
  tab.click("Open Sales wave 1")
  expect tab.texts(css(".inspector h2")) == ["Sales wave 1"]
}

test "adding a wave for stranded phones clears the list" {
  var plan = small_fleet()
  plan.remove_batch(2)
  tab = open_with(plan)
  tab.click("Add wave for Cedar")
  tab.click("Close")
  expect tab.count(css(".all-clear")) == 1
}

test "a wave is offered only for the batch that it would pick" {
  var plan = small_fleet()
  plan.put_batch(Batch { ..plan.batches[0], support_end: day("2027-05-01") })
  tab = open_with(plan)
  expect tab.is_visible("10 × Birch never replaced")
  expect tab.is_visible("Add wave for Alder") and not tab.is_visible("Add wave for Birch")
}

test "a wave that's added after a short one takes just what that left" {
  var plan = small_fleet()
  plan.put_wave(wave(1, "Depot", "2027-04-05", "2027-04-05", 8))
  tab = open_with(plan)
  tab.click("Add wave for Cedar")
  for _ in 0..3 { tab.click("Zoom in") }
  expect tab.texts(css(".wave")) == ["3/8", "5"]
}

// Today is 1 March. The other 100 phones need five weeks, which are free only if February is used.
test "a wave that's added starts today or later, even if it then falls short" {
  tab = open_with(
    year_plan(
      [phones("Sales", 200, "2027-09-30")],
      [wave(1, "Sales", "2027-03-08", "2027-12-31", 100)],
    )
  )
  tab.click(each("Add wave for Elm", "Add a wave for Sales"))
  expect stored_waves(tab)[1] == "2027-03-01 2027-03-05 100"
}
