// The buttons that choose dates for waves. Today is Monday 1 March 2027.
import json
import random
import test_tabs { BrowserTab, css }
import ../pages { headline, open_with, stored_plan, stored_waves, warnings }
import ../rules/days
import ../rules/fixtures {
  day, freeze, in_departments, june_plan, limit, phones, wave, with_entries, year_plan,
}
import ../rules/plan { Plan }
import ../rules/model { follow_each_phone, history }
import ../rules/schedule
import ../rules/timeline

with test_tabs

// The + button and Add wave.

// The Depot fills the desk for the rest of the week.
fn after_adding_for_sales(last_update: Str) -> BrowserTab {
  tab = open_with(
    year_plan(
      [phones("Depot", 40, "2027-06-30"), phones("Sales", 20, last_update)],
      [wave(1, "Depot", "2027-02-22", "2027-03-05", 40)],
    )
  )
  tab.click(each("Add a wave for Sales", "Add wave for Elm"))
  tab
}

test "an added wave waits for room at the desk, whether its phones are more or less urgent" {
  tab = after_adding_for_sales(each("2027-09-30", "2027-04-30"))
  expect stored_waves(tab)[1] == "2027-03-08 2027-03-12 20"
  expect headline(tab)[..4] == ["60 of 60", "$18,000", "$0", "0"] and warnings(tab).is_empty()
}

test "an added wave that would be late takes room from less urgent phones, and says so" {
  tab = after_adding_for_sales("2027-03-05")
  expect stored_waves(tab)[1] == "2027-03-01 2027-03-05 20"
  expect headline(tab)[..4] == ["40 of 60", "$12,000", "$0", "3,680"]
  expect warnings(tab) == ["That drops 20 phones from Depot wave 1. Check it, or Undo."]
}

test "no wave is added if a wave or a freeze takes every day from today on" {
  sales = [phones("Sales", 40, "2027-12-31")]
  plan = each(
    year_plan(sales, [wave(1, "Sales", "2027-03-01", "2027-12-31", 20)]),
    with_entries(year_plan(sales, []), [freeze("Sales", "2027-03-01", "2027-12-31")]),
  )
  tab = open_with(plan)
  tab.click("Add a wave for Sales")
  expect warnings(tab) == ["Sales has no room for a wave from today on."]
  expect stored_plan(tab) == plan and tab.is_disabled("Undo")
}

// Sales loses its updates in the next three weeks, for which two others have most of the desk.
fn draw_busy_march(edit rng: random.Rng) -> Plan {
  sales = phones("Sales", 9 + rng.below(30), "2027-03-{10 + rng.below(10)}")
  year_plan(
    [
      phones("Depot", 60, "2027-06-30"),
      phones("Legal", 60, "2027-09-30"),
      fleet.Batch { ..sales, model: "Fir" },
    ],
    [
      wave(1, "Depot", "2027-02-22", "2027-03-{10 + rng.below(10)}", 10 + rng.below(40)),
      wave(2, "Legal", "2027-03-01", "2027-03-{10 + rng.below(10)}", 5 + rng.below(30)),
    ],
  )
}

test "whichever button places a wave, it leaves the past alone and says what the others lose" {
  set_time_limit(3m)
  button = each("Add a wave for Sales", "Add wave for Fir", "Stretch to fit")
  var rng = random.new(u64(button.size)), warned = 0
  tab = open_with(year_plan([], []))
  for _ in 0..8 {
    var before = draw_busy_march(edit rng)
    if button == "Stretch to fit" {
      before.put_wave(wave(3, "Sales", "2027-03-04", "2027-03-05", before.batches[2].count))
    }

    tab.store(:local, "plan", json.encode(before))
    tab.reload()
    if button == "Stretch to fit" { tab.press_in("Sales wave 1", "enter") }
    tab.click(button)

    after = stored_plan(tab)
    expect after != before
      and history(after, day("2027-03-01")) == history(before, day("2027-03-01"))
    (had, has) = (follow_each_phone(before), follow_each_phone(after))
    lost =
      [0, 1].sum(it => max(had.count(one => one.wave == it) - has.count(one => one.wave == it), 0))
    expect warnings(tab).map(it => it.words().list()[2].to_int())
      == [some(lost)].filter(it => it != 0)
    if lost > 0 { warned += 1 }
  }

  expect warned > 0
}

// Suggest waves.

test "a wave with two days left isn't planned again" {
  plan = year_plan(
    [phones("Sales", 160, "2027-03-05")],
    [wave(1, "Sales", "2027-01-04", "2027-03-02", 160)],
  )
  tab = open_with(plan)
  tab.click("Suggest waves")
  expect headline(tab) == ["160 of 160", "$48,000", "$0", "0", "107"]
  expect stored_plan(tab) == plan
}

test "only the phones that a begun wave leaves get a new one" {
  tab = open_with(
    year_plan(
      [phones("Sales", 60, "2027-06-30")],
      [wave(1, "Sales", "2027-02-22", "2027-03-05", 40)],
    )
  )
  tab.click("Suggest waves")
  expect stored_waves(tab) == ["2027-02-22 2027-03-05 40", "2027-03-08 2027-03-12 20"]
  expect headline(tab) == ["60 of 60", "$18,000", "$0", "0", "42"]
}

// Sales takes one a day, which leaves three for the Depot.
test "another department's wave runs beside a slow one that has begun" {
  tab = open_with(
    year_plan(
      [phones("Sales", 100, "2027-09-30"), phones("Depot", 30, "2027-03-31")],
      [wave(1, "Sales", "2027-02-01", "2027-06-18", 100)],
    )
  )
  tab.click("Suggest waves")
  expect stored_waves(tab) == ["2027-02-01 2027-06-18 100", "2027-03-01 2027-03-12 30"]
  expect headline(tab)[..4] == ["130 of 130", "$39,000", "$0", "0"]
}

test "a wave that starts today is redrawn" {
  tab = open_with(
    year_plan(
      [phones("Sales", 20, "2027-09-30", contract_end: "2027-05-03")],
      [wave(1, "Sales", "2027-03-01", "2027-03-05", 20)],
    )
  )
  tab.click("Suggest waves")
  expect stored_waves(tab) == ["2027-05-03 2027-05-07 20"]
  expect headline(tab) == ["20 of 20", "$6,000", "$0", "0", "14"]
}

test "small batches share a day, in one department or in several" {
  batch = phones("Sales", 2, "2027-03-02")
  batches = each(in_departments(10, batch), List.filled(10, batch))
  tab = open_with(year_plan(batches, [], daily_limit: 20))
  tab.click("Suggest waves")
  expect headline(tab)[..4] == ["20 of 20", "$6,000", "$0", "0"]
  expect tab.count(css(".all-clear")) == 1
}

test "batches share the one day that's free of fees and in time" {
  batch = phones("Sales", 2, "2027-06-30", contract_end: "2027-06-30")
  tab = open_with(year_plan(in_departments(10, batch), [], daily_limit: 20))
  tab.click("Suggest waves")
  expect headline(tab)[..4] == ["20 of 20", "$6,000", "$0", "0"]
  expect stored_waves(tab) == List.filled(10, "2027-06-30 2027-06-30 2")
}

test "twenty departments that just fit fill the desk on every day" {
  batches = in_departments(20, phones("Sales", 30, "2027-04-01"))
  tab = open_with(year_plan(batches, [], daily_limit: 25))
  tab.click("Suggest waves")
  expect headline(tab)[..4] == ["600 of 600", "$180,000", "$0", "0"]
  expect tab.count(css(".all-clear")) == 1

  plan = stored_plan(tab)
  expect timeline.desk_load(schedule.roll_out(plan)).filter(it => it > 0) == List.filled(24, 25)
  expect plan.departments().all(it => plan.waves_of(it).size <= 2)
}

test "a batch pays to go before a closure, whichever button places it" {
  plan = year_plan([phones("Sales", 20, "2027-12-30", contract_end: "2027-12-20")], [])
  tab = open_with(with_entries(plan, [limit(0, "2027-12-24", "2028-01-03")]))
  tab.click(each("Suggest waves", "Add a wave for Sales"))
  expect stored_waves(tab) == ["2027-12-17 2027-12-23 20"]
  expect headline(tab)[..4] == ["20 of 20", "$6,040", "$40", "0"]
}

test "a raised limit is used" {
  plan = year_plan([phones("Sales", 50, "2027-03-05")], [])
  tab = open_with(with_entries(plan, [limit(10, "2027-03-01", "2027-03-07")]))
  tab.click("Suggest waves")
  expect stored_waves(tab) == ["2027-03-01 2027-03-05 50"]
  expect headline(tab)[..4] == ["50 of 50", "$15,000", "$0", "0"]
}

test "a more urgent batch makes way for one that will be frozen, if it's still in time" {
  (last_update, expected, unsupported) = each(
    ("2027-03-19", ["Finance 2027-03-01 2027-03-05", "Sales 2027-03-08 2027-03-12"], "0"),
    ("2027-03-05", ["Sales 2027-03-01 2027-03-05", "Finance 2027-05-03 2027-05-07"], "700"),
  )
  plan = year_plan([phones("Sales", 20, last_update), phones("Finance", 20, "2027-03-31")], [])
  tab = open_with(with_entries(plan, [freeze("Finance", "2027-03-08", "2027-04-30")]))
  tab.click("Suggest waves")
  for index, it in stored_plan(tab).waves {
    expect "{it.department} {days.date_of(it.span.first)} {days.date_of(it.span.last)}"
      == expected[index]
  }

  expect headline(tab)[..4] == ["40 of 40", "$12,000", "$0", unsupported]
}

test "a batch that has updates to the calendar's last day loses its wave, and gets no other" {
  tab = open_with(june_plan())
  tab.click("Suggest waves")
  expect stored_waves(tab).is_empty()
  expect headline(tab)[..4] == ["0 of 20", "$0", "$0", "0"]
}

test "a batch whose updates end a day before the calendar gets a wave" {
  tab = open_with(june_plan(last_update: "2027-12-30"))
  tab.click("Suggest waves")
  expect stored_waves(tab) == ["2027-03-01 2027-03-05 20"]
}
