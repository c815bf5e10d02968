import test_tabs { css, open_tab }
import ../pages { headline, open_with, stored_plan }
import ../rules/fixtures { small_plan }

with test_tabs

// At one a day, five Alders go for $60 in fees, and all become spares. Two Cedars go, but the
// usable one is a day late. That leaves an Alder unsupported for 87 days, and six Cedars for 30.
test "every assumption reaches the figures" {
  tab = open_with(small_plan())
  tab.click("Assumptions")
  tab.type("Handovers a day", "1")
  tab.type("Days to wipe a phone", "0")
  tab.type("Risk per phone-day", "0.10")
  tab.type("Spares wanted", "3")
  tab.type("Quarterly budget", "1300")
  tab.type("Currency", "EUR")
  tab.click("Save")
  expect headline(tab) == ["7 of 24", "€2,660", "€60", "268", "5"]
  expect tab.is_visible("A risk priced at €26.80")
  expect tab.texts(css(".chart .key")) == ["1 a day", "3 wanted", "€1,300 budget"]
}

test "a calendar is refused if it's backward, too long or cuts off a wave" {
  tab = open_with(small_plan())
  tab.click("Assumptions")
  tab.type("Calendar ends", each("2026-12-31", "2031-01-01", "2027-05-31"))
  tab.click("Save")
  expect tab.count(css("dialog .problem")) == 1 and stored_plan(tab) == small_plan()
}

test "a form that's left open doesn't take back what another tab has assumed" {
  tab = open_with(small_plan())
  tab.click("Assumptions")
  other = open_tab("/")
  other.click("Assumptions")
  other.type("Days to wipe a phone", "14")
  other.click("Save")
  tab.type("Spares wanted", "3")
  tab.click("Save")
  expect stored_plan(tab).settings.wipe_days == 14
  expect tab.has_text(css("dialog .problem"), "another tab") and tab.value("Spares wanted") == "3"
}
