import test_tabs { css, open_tab }
import ./pages { cells, headline, open_with, stored_plan }
import ./rules/days { Span }
import ./rules/fixtures {
  day, freeze, in_departments, limit, phones, small_fleet, small_plan, special_plan, wave,
  with_entries, year_plan,
}
import ./rules/fleet { Batch, Settings, Wave }
import ./rules/plan { Plan }
import ./rules/special_days { Entry }

with test_tabs

test "a first visit shows the example" { expect headline(open_tab("/"))[0] == "660 of 696" }

test "the summary has the plan's totals" {
  tab = open_with(small_plan())
  expect headline(tab) == ["15 of 24", "$5,980", "$80", "92", "6"]
  expect tab.texts(css(".summary .note")) == [
    "9 left waiting",
    "Peaks in Q2 2027",
    "Included in the spending",
    "A risk priced at $184",
    "Up to 4 in the pool at once",
  ]
}

// Four phones go each day. Those of 22 to 24 December are wiped by the 31st, and 70% of 12 is 8.
test "spares that are still being wiped when the calendar ends are counted apart" {
  tab = open_with(
    year_plan(
      [phones("Sales", 20, "2028-06-30")],
      [wave(1, "Sales", "2027-12-22", "2027-12-28", 20)],
    )
  )
  expect headline(tab)[4] == "8"
  expect tab.texts(css(".summary .note"))[4..]
    == ["Up to 8 in the pool at once", "6 more after the calendar ends"]
  tab.click("Handovers")
  expect cells(tab, 5)
    == "Dec 28, 2027 | Sales wave 1 | Elm | 4 | $0 | 3 | Jan 4, 2028 | Jun 30, 2028"
}

test "no spares are gained if the pool stays empty" {
  tab = open_with(
    year_plan(
      [phones("Sales", 20, "2028-06-30")],
      [wave(1, "Sales", "2027-12-27", "2027-12-31", 20)],
    )
  )
  expect headline(tab)[4] == "0"
  expect tab.texts(css(".summary .note"))[4..]
    == ["The pool stays empty", "14 more after the calendar ends"]
}

// Six Alders go 87 days without updates, and eight Cedars go 30.
test "phones that have no wave are still in the totals" {
  expect headline(open_with(small_fleet())) == ["0 of 24", "$0", "$0", "762", "0"]
}

// The Alders go on 1 and 2 April, a month early. The Birches have updates all through the calendar.
test "suggested waves leave no phone unsupported, and can be undone" {
  tab = open_with(small_plan())
  tab.click("Suggest waves")
  expect headline(tab) == ["14 of 24", "$4,860", "$60", "0", "6"]
  tab.click("Undo")
  expect headline(tab)[0] == "15 of 24"
}

test "a wave can be added to a plan whose file has the largest id" {
  var plan = small_fleet()
  plan.put_wave(Wave { ..small_plan().waves[0], id: Int.max_value() })
  tab = open_with(plan)
  tab.click("Add a wave for Depot")
  expect headline(tab)[0] == "18 of 24"
}

test "the page fits a phone, even when the calendar is zoomed in" {
  tab = open_tab("/")
  tab.resize(390, 800)
  width = tab.bounding_box(css(".sheet")).width
  tab.click("Zoom in")
  tab.click("Open Warehouse wave 1")
  expect tab.bounding_box(css(".sheet")).width == width * 2.0
  expect not tab.overflows_horizontally(css("html"))
}

test "the page survives being used at random" {
  set_time_limit(5m)
  open_with(special_plan()).run_random_steps(80)
}

fn large_fleet(first: Int) -> Plan {
  var plan = Plan(Settings { first_day: first, last_day: first + 1460, daily_limit: 25 })
  for id in 0..120 {
    plan.put_batch(Batch {
      id,
      model: "Model {id}",
      department: "Team {id % 20}",
      count: 150,
      contract_end: first + id * 11,
      support_end: first + id * 11 + 90,
      monthly_fee: 10.00,
      new_price: 400.00,
      usable_percent: 50,
    })
  }

  plan
}

test "a fleet of 18,000 phones is planned over four years" {
  set_time_limit(3m)
  tab = open_with(large_fleet(day("2027-04-01")))
  tab.click("Suggest waves")
  tab.press_in("Team 3 wave 2", "enter")
  expect headline(tab) == ["18,000 of 18,000", "$7,200,000", "$0", "0", "9,000"]
}

test "a fleet of 18,000 phones is planned around ten slow waves that have begun" {
  set_time_limit(3m)
  first = day("2027-02-01")
  var plan = large_fleet(first)
  for id in 0..10 {
    span = Span { first, last: first + 100 + id * 97 }
    plan.put_wave(Wave { id, department: "Team {id}", span, size: 140 + id * 31 })
  }

  tab = open_with(plan)
  tab.click("Suggest waves")
  expect headline(tab)[0] == "18,000 of 18,000"
  expect stored_plan(tab).waves[..10] == plan.waves
}

// There are 200 working days from 1 March to 3 December.
test "500 batches that just fit are all in time" {
  set_time_limit(3m)
  batches =
    List.filled(25, phones("Sales", 10, "2027-12-03")).flat_map(it => in_departments(20, it))
  tab = open_with(year_plan(batches, [], daily_limit: 25))
  tab.click("Suggest waves")
  expect headline(tab)[..4] == ["5,000 of 5,000", "$1,500,000", "$0", "0"]
  expect tab.count(css(".all-clear")) == 1
}

// Each team needs ten of the 200 days, and is frozen for three weeks and from a week of its own on.
// The closures are at weekends, where they cost nothing.
test "500 batches that just fit are all in time among 100 special days" {
  set_time_limit(3m)
  batches =
    List.filled(25, phones("Sales", 10, "2027-12-03")).flat_map(it => in_departments(20, it))
  var entries = List<Entry>()
  for team in 1..=20 {
    rest_of_year = freeze("Team {team}", "2027-12-13", "2027-12-31")
    entries.push(Entry { ..rest_of_year, first_day: rest_of_year.first_day - team * 7 })
    for week in 0..3 {
      first_day = day("2027-03-01") + (team + week * 5) * 7
      entries.push(Entry { ..rest_of_year, first_day, last_day: first_day + 4 })
    }

    weekend = day("2027-03-06") + team * 7
    entries.push(Entry {
      ..limit(0, "2027-03-06", "2027-03-07"),
      first_day: weekend,
      last_day: weekend + 1,
    })
  }

  tab = open_with(with_entries(year_plan(batches, [], daily_limit: 25), entries))
  tab.click("Suggest waves")
  expect headline(tab)[..4] == ["5,000 of 5,000", "$1,500,000", "$0", "0"]
}

// The batches' updates end two days apart, from the 100th day of four years to the 1,098th.
test "500 batches can each have the most spares in hand" {
  set_time_limit(3m)
  first_day = day("2027-01-01")
  var plan = Plan(Settings { first_day, last_day: first_day + 1460 })
  for id in 0..500 {
    batch = phones("Team {id % 20}", 100_000, "2027-04-10")
    plan.put_batch(Batch {
      ..batch,
      id,
      support_end: batch.support_end + id * 2,
      spares_in_hand: 100_000,
    })
  }

  tab = open_with(plan)
  expect tab.is_visible("Up to 50,000,000 in the pool at once")
  expect tab.texts(css(".pool small")) == ["Empty on 363 days"]
  expect tab.texts(css(".whereabouts .all b")) == ["100,000,000"]
}
