import test_tabs { BrowserTab }
import ../pages { headline, open_with, stored_waves, warnings }
import ../rules/fixtures { phones, wave, year_plan }

with test_tabs

// Today is 1 March, and the Depot fills the desk for the rest of the week.
fn after_adding_for_sales(last_update: Str) -> BrowserTab {
  tab = open_with(
    year_plan(
      [phones("Depot", 40, "2027-06-30"), phones("Sales", 20, last_update)],
      [wave(1, "Depot", "2027-02-22", "2027-03-05", 40)],
    )
  )
  tab.click(each("Add a wave for Sales", "Add wave for Elm"))
  tab
}

test "an added wave waits for room at the desk, whether its phones are more or less urgent" {
  tab = after_adding_for_sales(each("2027-09-30", "2027-04-30"))
  expect stored_waves(tab)[1] == "2027-03-08 2027-03-12 20"
  expect headline(tab)[..4] == ["60 of 60", "$18,000", "$0", "0"] and warnings(tab).is_empty()
}

test "an added wave that would be late takes room from less urgent phones, and says so" {
  tab = after_adding_for_sales("2027-03-05")
  expect stored_waves(tab)[1] == "2027-03-01 2027-03-05 20"
  expect headline(tab)[..4] == ["40 of 60", "$12,000", "$0", "3,680"]
  expect warnings(tab) == ["That drops 20 phones from Depot wave 1. Check it, or Undo."]
}
