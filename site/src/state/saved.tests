import json
import test_tabs { BrowserTab, css, wait }
import ../pages { headline, open_with, stored_plan, stored_waves }
import ../rules/fixtures { phones, small_fleet, small_plan, wave, year_plan }
import ../rules/fleet { Batch, Settings }

with test_tabs

const advice = "Go 9 weeks later and save $480"

// The wave starts on the day that the page is opened, at 9 in the morning.
fn starting_today() -> Plan {
  year_plan(
    [phones("Sales", 20, "2027-09-30", contract_end: "2027-05-03")],
    [wave(1, "Sales", "2027-03-01", "2027-03-05", 20)],
  )
}

test "a page that's left open overnight knows that a wave has begun" {
  tab = open_with(starting_today())
  tab.press_in("Sales wave 1", "enter")
  wait(14h + 58m)
  expect tab.is_visible(advice)
  wait(3m)
  expect not tab.is_visible(advice)
  tab.click("Suggest waves")
  expect stored_plan(tab) == starting_today()
}

// No timer has run since the date changed, as when a laptop has just woken.
fn just_after_midnight(plan: Plan) -> BrowserTab {
  tab = open_with(plan)
  wait(14h + 59m + 30s)
  tab.reload()
  wait(40s)
  tab
}

test "a press just after midnight doesn't move a wave that has begun" {
  tab = just_after_midnight(starting_today())
  tab.press_in("Sales wave 1", "enter")
  tab.click(each("Suggest waves", advice))
  expect stored_plan(tab) == starting_today()
}

test "a priced move that has become too early is refused, whichever button offered it" {
  (first, last, offer) = each(
    ("2027-03-29", "2027-04-02", ".moves button:first-child"),
    ("2027-03-29", "2027-04-02", "#week--4"),
    ("2027-03-01", "2027-03-05", ".moves button:last-child"),
    ("2027-03-01", "2027-03-05", "#week-1"),
  )
  plan = year_plan([phones("Sales", 20, "2027-02-26")], [wave(1, "Sales", first, last, 20)])
  tab = just_after_midnight(plan)
  tab.press_in("Sales wave 1", "enter")
  tab.click(css(offer))
  expect stored_plan(tab) == plan
}

test "a press just after midnight doesn't stretch a wave that has begun" {
  plan = year_plan(
    [phones("Sales", 21, "2027-09-30")],
    [wave(1, "Sales", "2027-03-01", "2027-03-05", 21)],
  )
  tab = just_after_midnight(plan)
  tab.press_in("Sales wave 1", "enter")
  tab.click("Stretch to fit")
  expect stored_plan(tab) == plan
}

test "a press just after midnight doesn't add a wave that began yesterday" {
  tab = just_after_midnight(year_plan([phones("Sales", 4, "2027-09-30")], []))
  tab.click("Add a wave for Sales")
  expect stored_waves(tab) == ["2027-03-02 2027-03-02 4"]
}

// The small plan with other assumptions, other batches and more waves.
fn from_another_tab() -> Plan {
  var plan = small_plan()
  plan.set_settings(Settings { ..plan.settings, wipe_days: 14 })
  for batch in copy plan.batches { plan.put_batch(Batch { ..batch, count: batch.count + 1 }) }
  plan.put_wave(wave(3, "Sales", "2027-01-04", "2027-01-08", 2))
  plan.put_wave(wave(4, "Depot", "2027-01-04", "2027-01-08", 2))
  plan
}

// A tab that's busy or asleep may get a press before it hears of another's save.
test "no press takes back what another tab has saved, whether or not this one has heard of it" {
  set_time_limit(3m)
  (opened, pressed) = each(
    ("Assumptions", "Save"),
    ("Edit Cedar", "Save"),
    ("Edit Cedar", "Delete batch"),
    ("Open Sales wave 1", "Apply"),
    ("Open Sales wave 1", "Add a wave for Depot"),
    ("Add a wave for Sales", "Undo"),
    ("Undo", "Redo"),
  )
  (tab, theirs) = (open_with(small_plan()), from_another_tab())
  tab.click("Add a wave for Depot")
  tab.click("Close")
  tab.click(opened)
  is_heard = each(true, false)
  tab.store(:local, "plan", json.encode(theirs), is_heard: is_heard)
  if is_heard and pressed is ("Undo" | "Redo") {
    expect tab.is_disabled(pressed)
  } else {
    tab.click(pressed)
  }

  plan = stored_plan(tab)
  expect plan.settings == theirs.settings and plan.batches == theirs.batches
  expect theirs.waves.all(it => plan.waves.has(it))
}

test "Stretch to fit leaves a wave that another tab has moved into the past or deleted" {
  sales = [phones("Sales", 21, "2027-09-30")]
  tab = open_with(year_plan(sales, [wave(1, "Sales", "2027-03-08", "2027-03-12", 21)]))
  tab.press_in("Sales wave 1", "enter")
  theirs =
    each(year_plan(sales, [wave(1, "Sales", "2027-02-08", "2027-02-12", 21)]), year_plan(sales, []))
  tab.store(:local, "plan", json.encode(theirs), is_heard: false)
  tab.click("Stretch to fit")
  expect stored_plan(tab) == theirs and tab.is_visible("This wave was changed in another tab.")
}

test "changes that can't be saved stay on the page, and are saved with the next one that can" {
  tab = open_with(small_fleet())
  tab.set_storage_full(true)
  tab.click("Add a wave for Depot")
  tab.click("Add a wave for Sales")
  expect headline(tab)[0] == "14 of 24"
  tab.set_storage_full(false)
  tab.click("Add a wave for Sales")
  expect stored_waves(tab).size == 3
}
