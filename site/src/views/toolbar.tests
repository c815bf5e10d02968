import test_tabs
import ../pages { open_with, stored_waves }
import ../rules/fixtures { june_plan }

with test_tabs

test "Undo takes back the last 200 changes, and no more" {
  set_time_limit(10m)
  (last_size, size_left) = each((220, 20), (221, 21))
  tab = open_with(june_plan())
  tab.press_in("Sales wave 1", "enter")
  for size in 21..=last_size {
    tab.type("Phones to replace", "{size}")
    tab.click("Apply")
  }

  for _ in 0..200 { tab.click("Undo") }
  expect stored_waves(tab) == ["2027-06-07 2027-06-11 {size_left}"] and tab.is_disabled("Undo")
}
