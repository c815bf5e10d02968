import test_tabs { BrowserTab, css }
import ../pages { delete_batch, edit_batch, headline, open_with }
import ../rules/fixtures { cupboard_plan, day, phones, small_plan, wave, year_plan }
import ../rules/fleet { Batch, Settings }
import ../rules/plan { Plan }

with test_tabs

test "every old phone is found on the day that's chosen" {
  tab = open_with(small_plan())
  tab.type("Day to count on", "{day("2027-04-04")}")
  expect tab.texts(css(".whereabouts b")) == ["14", "0", "6", "4", "0", "24"]
  tab.type("Day to count on", "{day("2027-06-05")}")
  expect tab.is_visible("The old phones on Jun 5, 2027")
  expect tab.texts(css(".whereabouts b")) == ["6", "3", "2", "2", "11", "24"]
  expect (tab.attribute(css(".cursor"), "style") else "").contains("85.635%")  // 155 of 181 days.
}

// In use with and without updates, being wiped, spare, recycled, and all phones.
fn counts_on(tab: BrowserTab, date: Str) -> Text {
  tab.type("Day to count on", "{day(date)}")
  tab.texts(css(".whereabouts b")).join(" ")
}

fn with_march_wave(spares_in_hand: fleet.SpareCount = 5) -> Plan {
  cupboard_plan(spares_in_hand, waves: [wave(1, "Sales", "2027-03-08", "2027-03-12", 20)])
}

test "spares in hand are in the pool from the first day, and aren't gained" {
  tab = open_with(cupboard_plan())
  expect counts_on(tab, "2027-01-01") == "20 0 0 5 0 25"
  expect (tab.attribute(css(".shares .place-spare"), "style") else "").contains("20%")
  expect tab.texts(css(".pool small")) == ["Empty on 0 days"]
  expect tab.attribute(css(".pool path"), "d") == "M0 0H0V-5H365V0Z"
  expect headline(tab) == ["0 of 20", "$0", "$0", "0", "0"]
  expect tab.is_visible("Up to 5 in the pool at once")
}

test "returns join the spares in hand, which aren't in the list of handovers" {
  tab = open_with(with_march_wave())
  expect headline(tab) == ["20 of 20", "$6,000", "$0", "0", "14"]
  expect tab.is_visible("Up to 19 in the pool at once")
  expect counts_on(tab, "2027-03-15") == "0 0 16 7 2 25"
  tab.click("Quarters")
  expect tab.texts(css("tbody td:last-child")) == ["19", "19", "19", "19"]

  tab.click("Handovers")
  rows = tab.texts(css("tbody tr"))
  without = open_with(with_march_wave(0))
  without.click("Handovers")
  expect rows.size == 5 and rows == without.texts(css("tbody tr"))
}

test "spares in hand shorten a shortage, and changing them can be undone" {
  set_time_limit(2m)
  var plan = with_march_wave()
  plan.set_settings(Settings { ..plan.settings, spare_target: 10 })
  tab = open_with(plan)
  expect tab.is_visible("Short on 74 days")
  edit_batch(tab, "Elm", "Spares in hand", "10")
  expect tab.is_visible("Short on 0 days")
  tab.click("Undo")
  expect tab.is_visible("Short on 74 days")
  edit_batch(tab, "Elm", "Spares in hand", "0")
  expect tab.is_visible("Short on 76 days")
}

test "no wave replaces spares in hand" {
  tab = open_with(cupboard_plan(waves: [wave(1, "Sales", "2027-03-08", "2027-03-19", 25)]))
  expect headline(tab)[0] == "20 of 20"
  expect tab.is_visible("It asks for 5 phones more than the department has left.")
  expect counts_on(tab, "2027-12-31") == "0 0 0 19 6 25"
}

test "spares in hand are all usable, and go with their batch" {
  set_time_limit(2m)
  batches = [
    Batch { ..phones("Sales", 20, "2028-06-30"), spares_in_hand: 30, usable_percent: 0 },
    Batch { ..phones("Depot", 10, "2028-06-30"), spares_in_hand: 4, model: "Fir" },
  ]
  tab = open_with(year_plan(batches, []))
  expect counts_on(tab, "2027-01-01") == "30 0 0 34 0 64"
  delete_batch(tab, "Fir")
  expect counts_on(tab, "2027-01-01") == "20 0 0 30 0 50"
}

test "spares in hand leave the pool when their updates end" {
  tab = open_with(year_plan([Batch { ..phones("Sales", 20, "2027-06-30"), spares_in_hand: 5 }], []))
  expect counts_on(tab, "2027-06-30") == "20 0 0 5 0 25"
  expect counts_on(tab, "2027-07-01") == "0 20 0 0 5 25"
  expect tab.is_visible("Empty on 184 days")
  tab.click("Quarters")
  expect tab.texts(css("tbody td:last-child")) == ["5", "5", "0", "0"]
}
