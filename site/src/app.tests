import test_tabs { css, open_tab }
import ./pages { headline, open_with }
import ./rules/fixtures { small_fleet, small_plan }

with test_tabs

test "a first visit shows the example" { expect headline(open_tab("/"))[0] == "660 of 696" }

test "the summary has the plan's totals" {
  tab = open_with(small_plan())
  expect headline(tab) == ["15 of 24", "$5,980", "$80", "92", "6"]
  expect tab.texts(css(".summary .note")) == [
    "9 left waiting",
    "Peaks in Q2 2027",
    "Included in the spending",
    "A risk priced at $184",
    "Up to 4 in the pool at once",
  ]
}

// Six Alders go 87 days without updates, and eight Cedars go 30.
test "phones that have no wave are still in the totals" {
  expect headline(open_with(small_fleet())) == ["0 of 24", "$0", "$0", "762", "0"]
}

// The Alders go on 1 and 2 April, a month early. The Birches have updates all through the calendar.
test "suggested waves leave no phone unsupported, and can be undone" {
  tab = open_with(small_plan())
  tab.click("Suggest waves")
  expect headline(tab) == ["14 of 24", "$4,860", "$60", "0", "6"]
  tab.click("Undo")
  expect headline(tab)[0] == "15 of 24"
}

test "the page fits a phone, even when the calendar is zoomed in" {
  tab = open_tab("/")
  tab.resize(390, 800)
  width = tab.bounding_box(css(".sheet")).width
  tab.click("Zoom in")
  tab.click("Open Warehouse wave 1")
  expect tab.bounding_box(css(".sheet")).width == width * 2.0
  expect not tab.overflows_horizontally(css("html"))
}

test "the page survives being used at random" {
  set_time_limit(5m)
  open_with(small_plan()).run_random_steps(80)
}
