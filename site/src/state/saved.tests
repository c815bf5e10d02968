import test_tabs { wait }
import ../pages { open_with, stored_plan }
import ../rules/fixtures { phones, wave, year_plan }

with test_tabs

const advice = "Go 9 weeks later and save $480"

// The wave starts on the day that the page is opened, at 9 in the morning.
fn starting_today() -> Plan {
  year_plan(
    [phones("Sales", 20, "2027-09-30", contract_end: "2027-05-03")],
    [wave(1, "Sales", "2027-03-01", "2027-03-05", 20)],
  )
}

test "a page that's left open overnight knows that a wave has begun" {
  tab = open_with(starting_today())
  tab.press_in("Sales wave 1", "enter")
  wait(14h + 58m)
  expect tab.is_visible(advice)
  wait(3m)
  expect not tab.is_visible(advice)
  tab.click("Suggest waves")
  expect stored_plan(tab) == starting_today()
}

// No timer has run since the date changed, as when a laptop has just woken.
test "a press just after midnight doesn't move a wave that has begun" {
  tab = open_with(starting_today())
  wait(14h + 59m + 30s)
  tab.reload()
  tab.press_in("Sales wave 1", "enter")
  wait(40s)
  tab.click(each("Suggest waves", advice))
  expect stored_plan(tab) == starting_today()
}
