import test_tabs { BrowserTab, css }
import ../pages { daily_handovers, headline, open_with, stored_plan, stored_waves, warnings }
import ../rules/fixtures { freeze, limit, phones, small_plan, wave, with_entries, year_plan }
import ../rules/plan { Plan }

with test_tabs

test "a wave lists the phones that it picks, and what they cost" {
  tab = open_with(small_plan())
  tab.click("Sales wave 1")
  expect tab.texts(css(".picks strong")) == ["6 × Alder", "4 × Birch"]
  expect tab.texts(css(".picks .muted")) == ["Mar 29 – Mar 31, 2027", "Apr 1 – Apr 2, 2027"]
  expect tab.texts(css(".picks b")) == ["$80 in fees"]
  tab.click("Depot wave 1")
  expect tab.texts(css(".picks b")) == ["2 phone-days"]
  expect tab.texts(css(".picks small"))
    == ["Contract ends Jun 30, 2026", "No fees", "Last update May 31, 2027"]
  expect tab.has_text(css(".pace"), "Up to 3 a day over 2 working days.")
}

test "a wave's pace counts its working days, and gives the desk's limits on them" {
  entries = [limit(0, "2027-03-30", "2027-03-30"), limit(5, "2027-04-02", "2027-04-09")]
  tab = open_with(with_entries(small_plan(), entries))
  tab.click("Sales wave 1")
  expect tab.texts(css(".pace"))
    == ["Up to 3 a day over 4 working days. The desk manages 3 to 5 a day across all waves."]
}

test "a wave that's too large for the desk is stretched to fit" {
  tab = open_with(small_plan())
  tab.click("Sales wave 1")
  tab.type("Phones to replace", "16")
  tab.click("Apply")
  expect tab.texts(css(".shortfall p")) == ["The help desk has no room for 1 phone."]
  tab.click("Stretch to fit")
  expect stored_waves(tab)[0] == "2027-03-29 2027-04-05 16" and tab.count(css(".shortfall")) == 0
}

test "a wave that catches up after short-staffed days is stretched to fit" {
  plan = year_plan(
    [phones("Sales", 20, "2027-06-30")],
    [wave(1, "Sales", "2027-03-08", "2027-03-12", 20)],
  )
  entries = [limit(6, "2027-03-08", "2027-03-12"), limit(1, "2027-03-09", "2027-03-10")]
  tab = open_with(with_entries(plan, entries))
  expect headline(tab)[..4] == ["18 of 20", "$5,400", "$0", "368"]
  tab.press_in("Sales wave 1", "enter")
  tab.click("Stretch to fit")
  expect stored_waves(tab) == ["2027-03-08 2027-03-15 20"]
  expect daily_handovers(tab).map(it => it.1) == [4, 1, 1, 6, 5, 3]
}

// The phones lost their updates on 26 February, and their wave is from 15 to 19 March.
fn overdue_with_desk_closed(first: Str, last: Str) -> BrowserTab {
  plan = year_plan(
    [phones("Sales", 20, "2027-02-26")],
    [wave(1, "Sales", "2027-03-15", "2027-03-19", 20)],
  )
  tab = open_with(with_entries(plan, [limit(0, first, last)]))
  tab.press_in("Sales wave 1", "enter")
  tab
}

test "a wave with no working day says so, and is stretched back before the closure" {
  tab = overdue_with_desk_closed("2027-03-15", "2027-03-19")
  expect tab.texts(css(".shortfall p")) == ["This wave has no working day."]
  expect headline(tab)[..4] == ["0 of 20", "$0", "$0", "6,160"]
  tab.click("Stretch to fit")
  expect stored_waves(tab) == ["2027-03-08 2027-03-19 20"]
  expect headline(tab)[..4] == ["20 of 20", "$6,000", "$0", "240"]
}

test "a wave whose later days are full is stretched to an earlier start" {
  tab = open_with(
    year_plan(
      [phones("Sales", 60, "2027-12-31"), phones("Depot", 20, "2027-06-30")],
      [
        wave(1, "Sales", "2027-06-07", "2027-06-11", 30),
        wave(2, "Sales", "2027-06-21", "2027-07-02", 30),
        wave(3, "Depot", "2027-06-14", "2027-06-18", 20),
      ],
    )
  )
  tab.press_in("Sales wave 1", "enter")
  tab.click("Stretch to fit")
  expect stored_waves(tab)[0] == "2027-06-02 2027-06-11 30"
  expect headline(tab)[0] == "80 of 80" and warnings(tab).is_empty()
}

test "a wave is stretched at the safer end, and at its last day if they're equally safe" {
  (last_update, is_frozen, stretched) = each(
    ("2027-06-11", true, "2027-06-02 2027-06-11 30"),
    ("2027-12-31", false, "2027-06-07 2027-06-16 30"),
  )
  plan = year_plan(
    [phones("Sales", 30, last_update)],
    [wave(1, "Sales", "2027-06-07", "2027-06-11", 30)],
  )
  tab = open_with(
    if is_frozen {
      with_entries(plan, [freeze("Sales", "2027-06-14", "2027-09-30")])
    } else {
      plan
    }
  )
  tab.press_in("Sales wave 1", "enter")
  tab.click("Stretch to fit")
  expect stored_waves(tab) == [stretched]
  expect headline(tab)[..4] == ["30 of 30", "$9,000", "$0", "0"]
}

test "the recommended move stops short of a closure" {
  tab = overdue_with_desk_closed("2027-03-01", "2027-03-05")
  expect tab.is_visible("Go 1 week earlier and save $140")
  expect tab.texts(css(".legend .crowded")) == ["Desk too busy, closed or frozen"]
}

// The Sales wave needs a second week, 8 to 12 March, and its phones are the most urgent.
fn after_stretching_sales(
  batches: List<fleet.Batch>,
  others: List<Wave>,
  daily_limit: fleet.DailyLimit = 4,
) -> BrowserTab {
  size = daily_limit * 10
  tab = open_with(
    year_plan(
      [phones("Sales", size, "2027-03-31")] + batches,
      [wave(1, "Sales", "2027-03-01", "2027-03-05", size)] + others,
      daily_limit: daily_limit,
    )
  )
  tab.press_in("Sales wave 1", "enter")
  tab.click("Stretch to fit")
  expect stored_waves(tab)[0] == "2027-03-01 2027-03-12 {size}"
  tab
}

test "a stretch that crowds out a wave says so, and is undone in one step" {
  tab = after_stretching_sales(
    [phones("Depot", 20, "2027-09-30")],
    [wave(2, "Depot", "2027-03-08", "2027-03-12", 20)],
  )
  expect tab.is_visible("That drops 20 phones from Depot wave 1. Check it, or Undo.")
  expect headline(tab)[..4] == ["40 of 60", "$12,000", "$0", "1,840"]
  tab.click("Undo")
  expect stored_waves(tab)[0] == "2027-03-01 2027-03-05 40" and headline(tab)[3] == "5,500"
}

test "a stretch says nothing if the other wave catches up" {
  tab = after_stretching_sales(
    [phones("Depot", 20, "2027-09-30")],
    [wave(2, "Depot", "2027-03-08", "2027-03-19", 20)],
  )
  expect not tab.screen().contains("That drops")
  expect headline(tab)[..4] == ["60 of 60", "$18,000", "$0", "0"]
}

// The Depot's second wave had no phones left to take, and now gets the 20 that its first one loses.
test "a stretch adds up what several waves lose, whatever another gains" {
  tab = after_stretching_sales(
    [phones("Depot", 20, "2027-09-30"), phones("Legal", 15, "2027-09-30")],
    [
      wave(2, "Depot", "2027-03-08", "2027-03-12", 20),
      wave(3, "Legal", "2027-03-08", "2027-03-12", 15),
      wave(4, "Depot", "2027-03-15", "2027-03-19", 20),
    ],
    daily_limit: 7,
  )
  expect tab.is_visible("That drops 35 phones from 2 other waves. Check them, or Undo.")
  expect headline(tab)[0] == "90 of 105"
}

// Today is 1 March. The wave can only grow backward, and 40 phones take it just to today.
test "a wave is stretched back as far as today, and no further" {
  (size, first) = each((40, "2027-03-01"), (41, "2027-03-08"))
  tab = open_with(
    year_plan(
      [phones("Sales", 200, "2027-09-30")],
      [
        wave(1, "Sales", "2027-03-08", "2027-03-12", size),
        wave(2, "Sales", "2027-03-15", "2027-03-19", 20),
      ],
    )
  )
  tab.press_in("Sales wave 1", "enter")
  tab.click("Stretch to fit")
  expect stored_waves(tab)[0] == "{first} 2027-03-12 {size}"
}

// Sales has handed over 60 phones. At a slower pace, some of them would be planned again.
test "a wave that has begun isn't stretched to fit" {
  tab = open_with(
    year_plan(
      [phones("Sales", 80, "2027-09-30"), phones("Depot", 40, "2027-03-31")],
      [
        wave(1, "Sales", "2027-02-08", "2027-03-05", 80),
        wave(2, "Depot", "2027-03-01", "2027-03-12", 40),
      ],
    )
  )
  tab.press_in("Sales wave 1", "enter")
  expect tab.texts(css(".shortfall > *")) == ["The help desk has no room for 20 phones."]
}

test "a wave that asks for phones that have gone already gets none of them" {
  tab = open_with(small_plan())
  tab.click("Add a wave for Depot")
  tab.click("Add a wave for Depot")
  for _ in 0..3 { tab.click("Zoom in") }
  expect tab.texts(css("[aria-label=Depot] .wave")) == ["5", "3", "0/8"]
  expect tab.texts(css(".shortfall p"))
    == ["It asks for 8 phones more than the department has left."]
  tab.click("Delete wave")
  expect stored_waves(tab).size == 3 and tab.count(css(".inspector")) == 0
}

test "dates that can't be right are refused, and don't follow to another wave" {
  tab = open_with(small_plan())
  tab.click("Sales wave 1")
  tab.type("Last day", "2027-03-01")
  tab.click("Apply")
  expect tab.is_visible("The last day is before the first.")
  tab.type("Last day", "2028-03-01")
  tab.click("Apply")
  expect tab.is_visible("A wave can't reach outside the calendar.")
  tab.click("Depot wave 1")
  expect tab.value("Last day") == "2027-06-01" and stored_plan(tab) == small_plan()
}

// The first wave starts today and is 10 short, and only a weekend lies between it and the second.
fn boxed_in() -> Plan {
  year_plan(
    [phones("Sales", 60, "2027-12-31")],
    [
      wave(1, "Sales", "2027-03-01", "2027-03-05", 30),
      wave(2, "Sales", "2027-03-08", "2027-03-12", 20),
    ],
  )
}

test "a wave that has no room to be stretched says so, and stays as it is" {
  tab = open_with(boxed_in())
  tab.press_in("Sales wave 1", "enter")
  tab.click("Stretch to fit")
  expect warnings(tab) == ["There's no room to stretch it. Move it, or ask for fewer phones."]
  expect headline(tab)[0] == "40 of 60" and tab.is_disabled("Undo")
}

test "a wave can end on the day before its department's next one, and no later" {
  tab = open_with(boxed_in())
  tab.press_in("Sales wave 1", "enter")
  tab.type("Last day", "2027-03-08")
  tab.click("Apply")
  expect warnings(tab) == ["A department can only have one wave at a time."]
  expect stored_plan(tab) == boxed_in() and tab.is_disabled("Undo")
  tab.type("Last day", "2027-03-07")
  tab.click("Apply")
  expect stored_waves(tab)[0] == "2027-03-01 2027-03-07 30" and headline(tab)[0] == "40 of 60"
}
