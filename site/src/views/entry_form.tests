// The list of special days and its form. Today is Monday 1 March 2027.
import json
import test_tabs { BrowserTab, css }
import ../pages { cells, daily_handovers, headline, open_with, stored_plan }
import ../rules/fixtures { day, limit, phones, special_plan, wave, with_entries, year_plan }
import ../rules/plan { Plan }
import ../rules/fleet

with test_tabs

fn fill_in(tab: BrowserTab, name: Str, first: Str, last: Str) {
  tab.click("Special days")
  tab.click("Add special days")
  tab.type("Name", name)
  tab.type("First day", first)
  tab.type("Last day", last)
}

fn add_limit(tab: BrowserTab, name: Str, most: Int, first: Str, last: Str) {
  fill_in(tab, name, first, last)
  tab.type("Handovers a day", "{most}")
  tab.click("Save")
}

fn add_freeze(tab: BrowserTab, department: Str, first: Str, last: Str) {
  fill_in(tab, "Audit", first, last)
  tab.type("Kind", "Freeze")
  tab.type("Department", department)
  tab.click("Save")
}

fn counts(tab: BrowserTab) -> List<Text> { daily_handovers(tab).map(it => "{it.0} {it.1}") }

test "each entry is listed with its dates and its effect" {
  tab = open_with(special_plan())
  tab.click("Special days")
  expect cells(tab, 1) == "Christmas | Dec 24, 2026 | Jan 3, 2027 | Desk closed"
  expect cells(tab, 2) == "Training | Feb 1, 2027 | Feb 5, 2027 | 1 a day"
  expect cells(tab, 3) == "Trade fair | Apr 12, 2027 | Apr 23, 2027 | Sales frozen"
}

test "a closure changes a wave's pace, can be undone, and survives a reload" {
  tab = open_with(
    year_plan(
      [phones("Sales", 24, "2027-06-30")],
      [wave(1, "Sales", "2027-03-22", "2027-04-02", 24)],
    )
  )
  add_limit(tab, " Easter ", 0, "2027-03-26", "2027-03-29")
  expect counts(tab)
    == ["03-22 3", "03-23 3", "03-24 3", "03-25 3", "03-30 3", "03-31 3", "04-01 3", "04-02 3"]
  expect not tab.screen().contains("That drops") and tab.is_visible("Full on 0 days")
  tab.type("Day to count on", "{day("2027-03-29")}")
  expect tab.texts(css(".legend .place-spare b")) == ["2"]

  tab.click("Undo")
  expect counts(tab)[4..6] == ["03-26 2", "03-29 3"]
  tab.click("Redo")
  tab.reload()
  tab.press_in("Sales wave 1", "enter")
  expect tab.has_text(css(".pace"), "Up to 3 a day over 8 working days.")
  expect stored_plan(tab).special_days.map(it => "{it.name}") == ["Easter"]
}

fn two_departments() -> Plan {
  year_plan(
    [phones("Sales", 20, "2027-03-31"), phones("Depot", 20, "2027-09-30")],
    [
      wave(1, "Sales", "2027-03-08", "2027-03-19", 20),
      wave(2, "Depot", "2027-03-08", "2027-03-19", 20),
    ],
  )
}

test "a freeze says what it drops, follows its department, and goes with it" {
  set_time_limit(2m)
  tab = open_with(two_departments())
  add_freeze(tab, "Sales", "2027-03-08", "2027-03-12")
  expect tab.is_visible("That drops 10 phones from Depot wave 1. Check it, or Undo.")
  expect daily_handovers(tab).map(it => "{it.1} {it.2}")
    == List<Text>.filled(5, "2 Depot") + List<Text>.filled(5, "4 Sales")
  expect stored_plan(tab).waves == two_departments().waves

  tab.click(css("[aria-label=Sales] .batch button"))
  tab.type("Department", "Retail")
  tab.click("Save")
  expect headline(tab)[..4] == ["30 of 40", "$9,000", "$0", "920"]
  expect cells(tab, 1) == "Audit | Mar 8, 2027 | Mar 12, 2027 | Retail frozen"

  tab.click(css("[aria-label=Retail] .batch button"))
  tab.click("Delete batch")
  expect tab.is_visible("There are no special days, so every weekday is the same.")
}

test "editing or deleting an entry says what that drops, and doesn't call the waves others" {
  set_time_limit(2m)
  var plan = with_entries(two_departments(), [limit(8, "2027-03-01", "2027-03-19")])
  plan.set_settings(fleet.Settings { ..plan.settings, daily_limit: 1 })
  tab = open_with(plan)
  tab.click("Special days")
  tab.click("Edit Staffing")
  tab.type("Handovers a day", "0")
  tab.click("Save")
  expect tab.is_visible("That drops 40 phones from 2 waves. Check them, or Undo.")

  tab.click("Undo")
  tab.click("Edit Staffing")
  tab.click("Delete entry")
  expect tab.is_visible("That drops 30 phones from 2 waves. Check them, or Undo.")
  expect stored_plan(tab).special_days.is_empty() and stored_plan(tab).waves == plan.waves
}

test "an entry with a mistake is refused, with the reason" {
  set_time_limit(3m)
  (field, text, mistake) = each(
    ("Name", " \u{a0}", Mistake.blank_name),
    ("Last day", "2027-03-08", Mistake.backward),
    ("Last day", "", Mistake.bad_day),
    ("First day", "1999-12-31", Mistake.bad_day),
    ("Last day", "2100-01-01", Mistake.bad_day),
    ("Handovers a day", "1001", Mistake.bad_limit),
    ("Handovers a day", "-1", Mistake.bad_limit),
    ("Handovers a day", "2.5", Mistake.bad_limit),
    ("Handovers a day", "", Mistake.bad_limit),
  )
  tab = open_with(two_departments())
  fill_in(tab, "Training", "2027-03-12", "2027-03-15")
  tab.type(field, text)
  tab.click("Save")
  expect tab.texts(css(".problem")) == [mistake.reason]
  expect stored_plan(tab) == two_departments()
}

test "an entry can have the widest dates and the highest limit" {
  tab = open_with(two_departments())
  add_limit(tab, "Always", 1000, "2000-01-01", "2099-12-31")
  expect cells(tab, 1) == "Always | Jan 1, 2000 | Dec 31, 2099 | 1,000 a day"
}

test "a form that's left open changes nothing that another tab has changed" {
  (tab, pressed) = (open_with(special_plan()), each("Save", "Delete entry"))
  tab.click("Special days")
  tab.click("Edit Trade fair")
  var theirs = special_plan()
  theirs.put_entry(Entry { ..theirs.special_days[2], name: "Conference" })
  tab.store(:local, "plan", json.encode(theirs), is_heard: each(true, false))
  tab.click(pressed)
  expect stored_plan(tab) == theirs
  expect tab.texts(css(".problem"))
    == ["This entry was changed in another tab. Cancel, and open it again."]
}

test "a freeze is refused if another tab has deleted its department" {
  tab = open_with(two_departments())
  fill_in(tab, "Audit", "2027-03-08", "2027-03-12")
  tab.type("Kind", "Freeze")
  var theirs = two_departments()
  theirs.remove_batch(1)
  tab.store(:local, "plan", json.encode(theirs))
  tab.click("Save")
  expect tab.is_visible(Mistake.no_department.reason) and stored_plan(tab) == theirs
}
