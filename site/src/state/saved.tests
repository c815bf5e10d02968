import test_tabs { BrowserTab, wait }
import ../pages { open_with, stored_plan, stored_waves }
import ../rules/fixtures { phones, wave, year_plan }

with test_tabs

const advice = "Go 9 weeks later and save $480"

// The wave starts on the day that the page is opened, at 9 in the morning.
fn starting_today() -> Plan {
  year_plan(
    [phones("Sales", 20, "2027-09-30", contract_end: "2027-05-03")],
    [wave(1, "Sales", "2027-03-01", "2027-03-05", 20)],
  )
}

test "a page that's left open overnight knows that a wave has begun" {
  tab = open_with(starting_today())
  tab.press_in("Sales wave 1", "enter")
  wait(14h + 58m)
  expect tab.is_visible(advice)
  wait(3m)
  expect not tab.is_visible(advice)
  tab.click("Suggest waves")
  expect stored_plan(tab) == starting_today()
}

// No timer has run since the date changed, as when a laptop has just woken.
fn just_after_midnight(plan: Plan) -> BrowserTab {
  tab = open_with(plan)
  wait(14h + 59m + 30s)
  tab.reload()
  wait(40s)
  tab
}

test "a press just after midnight doesn't move a wave that has begun" {
  tab = just_after_midnight(starting_today())
  tab.press_in("Sales wave 1", "enter")
  tab.click(each("Suggest waves", advice))
  expect stored_plan(tab) == starting_today()
}

test "a press just after midnight doesn't stretch a wave that has begun" {
  plan = year_plan(
    [phones("Sales", 21, "2027-09-30")],
    [wave(1, "Sales", "2027-03-01", "2027-03-05", 21)],
  )
  tab = just_after_midnight(plan)
  tab.press_in("Sales wave 1", "enter")
  tab.click("Stretch to fit")
  expect stored_plan(tab) == plan
}

test "a press just after midnight doesn't add a wave that began yesterday" {
  tab = just_after_midnight(year_plan([phones("Sales", 4, "2027-09-30")], []))
  tab.click("Add a wave for Sales")
  expect stored_waves(tab) == ["2027-03-02 2027-03-02 4"]
}
