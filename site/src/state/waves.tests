import json
import random
import test_tabs { BrowserTab }
import ../pages { headline, open_with, stored_plan, stored_waves, warnings }
import ../rules/fixtures { day, freeze, phones, wave, with_entries, year_plan }
import ../rules/plan { Plan }
import ../rules/model { follow_each_phone, history }

with test_tabs

// Today is 1 March, and the Depot fills the desk for the rest of the week.
fn after_adding_for_sales(last_update: Str) -> BrowserTab {
  tab = open_with(
    year_plan(
      [phones("Depot", 40, "2027-06-30"), phones("Sales", 20, last_update)],
      [wave(1, "Depot", "2027-02-22", "2027-03-05", 40)],
    )
  )
  tab.click(each("Add a wave for Sales", "Add wave for Elm"))
  tab
}

test "an added wave waits for room at the desk, whether its phones are more or less urgent" {
  tab = after_adding_for_sales(each("2027-09-30", "2027-04-30"))
  expect stored_waves(tab)[1] == "2027-03-08 2027-03-12 20"
  expect headline(tab)[..4] == ["60 of 60", "$18,000", "$0", "0"] and warnings(tab).is_empty()
}

test "an added wave that would be late takes room from less urgent phones, and says so" {
  tab = after_adding_for_sales("2027-03-05")
  expect stored_waves(tab)[1] == "2027-03-01 2027-03-05 20"
  expect headline(tab)[..4] == ["40 of 60", "$12,000", "$0", "3,680"]
  expect warnings(tab) == ["That drops 20 phones from Depot wave 1. Check it, or Undo."]
}

test "no wave is added if a wave or a freeze takes every day from today on" {
  sales = [phones("Sales", 40, "2027-12-31")]
  plan = each(
    year_plan(sales, [wave(1, "Sales", "2027-03-01", "2027-12-31", 20)]),
    with_entries(year_plan(sales, []), [freeze("Sales", "2027-03-01", "2027-12-31")]),
  )
  tab = open_with(plan)
  tab.click("Add a wave for Sales")
  expect warnings(tab) == ["Sales has no room for a wave from today on."]
  expect stored_plan(tab) == plan and tab.is_disabled("Undo")
}

// Sales loses its updates in the next three weeks, for which two others have most of the desk.
fn draw_busy_march(edit rng: random.Rng) -> Plan {
  sales = phones("Sales", 9 + rng.below(30), "2027-03-{10 + rng.below(10)}")
  year_plan(
    [
      phones("Depot", 60, "2027-06-30"),
      phones("Legal", 60, "2027-09-30"),
      fleet.Batch { ..sales, model: "Fir" },
    ],
    [
      wave(1, "Depot", "2027-02-22", "2027-03-{10 + rng.below(10)}", 10 + rng.below(40)),
      wave(2, "Legal", "2027-03-01", "2027-03-{10 + rng.below(10)}", 5 + rng.below(30)),
    ],
  )
}

test "whichever button places a wave, it leaves the past alone and says what the others lose" {
  set_time_limit(3m)
  button = each("Add a wave for Sales", "Add wave for Fir", "Stretch to fit")
  var rng = random.new(u64(button.size)), warned = 0
  tab = open_with(year_plan([], []))
  for _ in 0..8 {
    var before = draw_busy_march(edit rng)
    if button == "Stretch to fit" {
      before.put_wave(wave(3, "Sales", "2027-03-04", "2027-03-05", before.batches[2].count))
    }

    tab.store(:local, "plan", json.encode(before))
    tab.reload()
    if button == "Stretch to fit" { tab.press_in("Sales wave 1", "enter") }
    tab.click(button)

    after = stored_plan(tab)
    expect after != before
      and history(after, day("2027-03-01")) == history(before, day("2027-03-01"))
    (had, has) = (follow_each_phone(before), follow_each_phone(after))
    lost =
      [0, 1].sum(it => max(had.count(one => one.wave == it) - has.count(one => one.wave == it), 0))
    expect warnings(tab).map(it => it.words().list()[2].to_int())
      == [some(lost)].filter(it => it != 0)
    if lost > 0 { warned += 1 }
  }

  expect warned > 0
}
