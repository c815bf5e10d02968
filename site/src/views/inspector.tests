import test_tabs { css }
import ../pages { open_with, stored_plan, stored_waves }
import ../rules/fixtures { small_plan }

with test_tabs

test "a wave lists the phones that it picks, and what they cost" {
  tab = open_with(small_plan())
  tab.click("Sales wave 1")
  expect tab.texts(css(".picks strong")) == ["6 × Alder", "4 × Birch"]
  expect tab.texts(css(".picks .muted")) == ["Mar 29 – Mar 31, 2027", "Apr 1 – Apr 2, 2027"]
  expect tab.texts(css(".picks b")) == ["$80 in fees"]
  tab.click("Depot wave 1")
  expect tab.texts(css(".picks b")) == ["2 phone-days"]
  expect tab.texts(css(".picks small"))
    == ["Contract ends Jun 30, 2026", "No fees", "Last update May 31, 2027"]
  expect tab.has_text(css(".pace"), "Up to 3 a day over 2 working days.")
}

test "a wave that's too large for the desk is stretched to fit" {
  tab = open_with(small_plan())
  tab.click("Sales wave 1")
  tab.type("Phones to replace", "16")
  tab.click("Apply")
  expect tab.texts(css(".shortfall p")) == ["The help desk has no room for 1 phone."]
  tab.click("Stretch to fit")
  expect stored_waves(tab)[0] == "2027-03-29 2027-04-05 16" and tab.count(css(".shortfall")) == 0
}

test "a wave that asks for phones that have gone already gets none of them" {
  tab = open_with(small_plan())
  tab.click("Add a wave for Depot")
  tab.click("Add a wave for Depot")
  expect tab.texts(css("[aria-label=Depot] .wave")) == ["5", "3", "0/8"]
  expect tab.texts(css(".shortfall p"))
    == ["It asks for 8 phones more than the department has left."]
  tab.click("Delete wave")
  expect stored_waves(tab).size == 3 and tab.count(css(".inspector")) == 0
}

test "dates that can't be right are refused, and don't follow to another wave" {
  tab = open_with(small_plan())
  tab.click("Sales wave 1")
  tab.type("Last day", "2027-03-01")
  tab.click("Apply")
  expect tab.is_visible("The last day is before the first.")
  tab.type("Last day", "2028-03-01")
  tab.click("Apply")
  expect tab.is_visible("A wave can't reach outside the calendar.")
  tab.click("Depot wave 1")
  expect tab.value("Last day") == "2027-06-01" and stored_plan(tab) == small_plan()
}
