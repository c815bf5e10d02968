import test_tabs
import ../pages { cells, open_with }
import ../rules/fixtures { day, small_fleet, small_plan }
import ../rules/fleet { Settings }

with test_tabs

test "each quarter has its own figures" {
  tab = open_with(small_plan())
  tab.click("Quarters")
  expect cells(tab, 1) == "Q1 2027 | 6 | $2,400 | $80 | $2,480 | 0 | 0"
  expect cells(tab, 2) == "Q2 2027 | 9 | $3,500 | $0 | $3,500 | 92 | 2"
}

test "the longest calendar shows its last quarter" {
  var plan = small_plan()
  plan.set_settings(Settings {
    ..plan.settings,
    first_day: day("2027-02-01"),
    last_day: day("2031-01-31"),
  })

  tab = open_with(plan)
  tab.click("Quarters")
  expect cells(tab, 17) == "Q1 2031 | 0 | $0 | $0 | $0 | 279 | 0"
}

test "each handover says when its phones are spares, if they ever are" {
  tab = open_with(small_plan())
  tab.click("Handovers")
  expect cells(tab, 1)
    == "Mar 29, 2027 | Sales wave 1 | Alder | 2 | $40 | 2 | Apr 3, 2027 | Apr 4, 2027"
  expect cells(tab, 3) == "Mar 31, 2027 | Sales wave 1 | Alder | 2 | $20 | 0 | – | –"
}

test "with no waves, the handovers say why there are none" {
  tab = open_with(small_fleet())
  tab.click("Handovers")
  expect tab.is_visible("There are no handovers until a wave picks some phones.")
}
