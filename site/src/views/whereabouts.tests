import test_tabs { css }
import ../pages { open_with }
import ../rules/fixtures { day, small_plan }

test "every old phone is found on the day that's chosen" with test_tabs {
  tab = open_with(small_plan())
  tab.type("Day to count on", "{day("2027-04-04")}")
  expect tab.texts(css(".whereabouts b")) == ["14", "0", "6", "4", "0", "24"]
  tab.type("Day to count on", "{day("2027-06-05")}")
  expect tab.is_visible("The old phones on Jun 5, 2027")
  expect tab.texts(css(".whereabouts b")) == ["6", "3", "2", "2", "11", "24"]
  expect (tab.attribute(css(".cursor"), "style") else "").contains("85.635%")  // 155 of 181 days.
}
