import test_tabs { css }
import ../pages { headline, open_with, stored_plan }
import ../rules/fixtures { june_plan }

with test_tabs

test "Escape closes a wave's panel, and changes nothing" {
  tab = open_with(june_plan())
  tab.press_in("Sales wave 1", "enter")
  expect tab.count(css(".inspector")) == 1
  tab.press("escape")
  expect tab.count(css(".inspector")) == 0
  expect stored_plan(tab) == june_plan() and tab.is_disabled("Undo")
}

test "Backspace deletes a wave, which the keys for Undo and Redo bring back and delete again" {
  tab = open_with(june_plan())
  tab.press_in("Sales wave 1", "enter")
  tab.press("backspace")
  expect headline(tab)[0] == "0 of 20"
  tab.press("ctrl+z")
  expect headline(tab)[0] == "20 of 20"
  tab.press("ctrl+shift+z")
  expect headline(tab)[0] == "0 of 20"
}
