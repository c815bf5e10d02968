// Follows the example in README.md, whose sheet and figures are read from there.
import test_tabs { css, open_blank_tab, wait }
import ./pages { choose, drop, headline, stored_waves, warnings }

with test_tabs

const readme: Str = embed "../../README.md"

// The part of README.md that comes between two marks.
fn between(start: Str, end: Str) -> Text {
  rest = readme.cut_text(start).1 else panic("README.md has no {start}")
  rest.cut_text(end).0
}

test "the example runs as it's shown, until the year that it's set in" {
  set_time_limit(2m)
  (days_later, today) = each((0, "Mar 1, 2027"), (4688, "Dec 31, 2039"))
  tab = open_blank_tab()
  wait(24h * days_later)
  tab.visit("/")
  expect tab.is_visible("The old phones on {today}")

  choose(tab, "Start an empty plan")
  tab.click("Assumptions")
  tab.type("Calendar starts", "2040-01-01")
  tab.type("Calendar ends", "2040-12-31")
  expect tab.value("Handovers a day") == "4" and tab.value("Days to wipe a phone") == "7"
  tab.click("Save")
  drop(tab, "fleet.csv", between("```csv\n", "```"))
  tab.click("Suggest waves")
  expect stored_waves(tab) == ["2040-05-25 2040-05-31 20", "2040-03-05 2040-03-07 12"]
  expect warnings(tab).is_empty()

  rows = between("| Why |\n|-|-|-|\n", "\n\n").lines()
  expect tab.texts(css(".summary dt")) == rows.map(it => "{it.split('|').list()[1].trim()}")
  expect headline(tab) == rows.map(it => "{it.split('|').list()[2].trim()}")
}
