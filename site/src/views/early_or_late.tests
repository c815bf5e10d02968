import test_tabs { css, wait }
import ../pages { headline, open_with, stored_waves }
import ../rules/fixtures { phones, small_plan, wave, year_plan }
import ../rules/fleet { Settings }

with test_tabs

// The Alders now cost $80 in fees. From 1 March they'd cost $120. From 26 April they'd cost $60,
// and pairs of them would be 22, 23 and 24 days late, which is $276.
test "moving a wave is priced both ways, and costs what was quoted" {
  tab = open_with(small_plan())
  tab.press_in("Sales wave 1", "enter")
  expect tab.texts(css(".moves b")) == ["$40 more", "$256 more"]
  tab.click("4 weeks later: $256 more")
  expect headline(tab)[2..4] == ["$60", "230"]
}

test "the keyboard reaches the price of every week, and can choose one" {
  tab = open_with(small_plan())
  tab.press_in("Sales wave 1", "enter")
  tab.press_in("Apply", "tab")
  expect tab.is_focused(css(".week.now"))

  tab.press("home")
  for number in 1..=tab.count(css(".week")) {
    expect tab.is_focused(css(".week:nth-child({number})"))
    tab.press("right")
  }

  for _ in 0..8 { tab.press("left") }
  wait(1s)
  expect tab.texts(css("[role=tooltip]")) == ["4 weeks later: $256 more"]
  tab.press("enter")
  expect headline(tab)[2..4] == ["$60", "230"] and tab.is_focused(css(".week.now"))
}

// The tallest bar is 12 weeks later, with 474 phone-days, or $948.
test "the curve's bars are to scale" {
  tab = open_with(small_plan())
  tab.press_in("Sales wave 1", "enter")
  expect (tab.attribute(css(".now .phase-contract"), "style") else "").contains("8.439%")
  expect (tab.attribute(css(".week:last-child .phase-unsupported"), "style") else "").contains(
    "100%"
  )
}

test "a late wave is offered the nearest week that's in time" {
  tab = open_with(small_plan())
  tab.press_in("Depot wave 1", "enter")
  tab.click("Go 1 week earlier and save $4")
  expect headline(tab)[3] == "90"
  expect tab.is_visible("No better week is open within half a year of this one.")
}

// With no price on the risk, waiting until May saves all the fees. Pairs of Alders are then 29, 30
// and 31 days late.
test "advice that saves fees says what it does to security" {
  var plan = small_plan()
  plan.set_settings(Settings { ..plan.settings, daily_risk: 0 })
  tab = open_with(plan)
  tab.press_in("Sales wave 1", "enter")
  expect tab.is_visible("Go 5 weeks later and save $80")
  expect tab.is_visible("That adds 180 phone-days without updates.")
  expect tab.count(css(".week.crowded")) == 1
}

// The Depot leaves Sales no room. Two weeks earlier, Sales would get its 20 phones by taking the
// last 20 from Legal, and that would seem to save their $2,000 in fees as well.
test "a move isn't recommended if it gains some phones by dropping others" {
  tab = open_with(
    year_plan(
      [
        phones("Depot", 20, "2027-06-30"),
        phones("Sales", 20, "2027-07-31"),
        phones("Legal", 40, "2027-11-30", contract_end: "2027-12-31"),
      ],
      [
        wave(1, "Depot", "2027-03-15", "2027-03-19", 20),
        wave(2, "Sales", "2027-03-15", "2027-03-19", 20),
        wave(3, "Legal", "2027-02-22", "2027-03-05", 40),
      ],
    )
  )
  tab.press_in("Sales wave 1", "enter")
  expect tab.texts(css(".inspector .primary")) == ["Go 1 week earlier and save $3,060"]
  expect tab.is_visible("2 weeks earlier: $4,440 less, drops 20 phones")
  tab.click(css(".inspector .primary"))
  expect headline(tab)[0] == "80 of 80"
}

const unpriced = "This wave has already begun, so its moves aren't priced."

test "a wave that has begun offers no move, and can still be corrected" {
  tab = open_with(
    year_plan(
      [phones("Sales", 160, "2027-12-05", contract_end: "2027-04-30")],
      [wave(1, "Sales", "2027-01-04", "2027-02-26", 160)],
    )
  )
  tab.press_in("Sales wave 1", "enter")
  expect tab.texts(css(".inspector .primary")) == []
  expect tab.count(css(".curve, .moves, .inspector .legend")) == 0
  expect tab.is_visible(unpriced)
  expect tab.texts(css(".picks strong, .picks b")) == ["160 × Elm", "$5,600 in fees"]

  tab.type("Phones to replace", "150")
  tab.click("Apply")
  expect headline(tab)[0] == "150 of 160"
}

test "a wave that starts today is priced, until it's moved into the past" {
  tab = open_with(
    year_plan(
      [phones("Sales", 20, "2027-09-30", contract_end: "2027-05-03")],
      [wave(1, "Sales", "2027-03-01", "2027-03-05", 20)],
    )
  )
  tab.press_in("Sales wave 1", "enter")
  expect tab.texts(css(".inspector .primary")) == ["Go 9 weeks later and save $480"]
  expect tab.count(css(".curve, .moves, .inspector .legend")) == 3
  expect not tab.is_visible(unpriced)

  tab.press_in("Sales wave 1", "left")
  expect tab.is_visible(unpriced)
}

// Each week costs 20 phones seven days without updates.
test "a move to today is priced, and none that's earlier" {
  tab = open_with(
    year_plan(
      [phones("Sales", 20, "2027-02-26")],
      [wave(1, "Sales", "2027-03-15", "2027-03-19", 20)],
    )
  )
  tab.press_in("Sales wave 1", "enter")
  expect tab.texts(css(".moves b")) == ["$560 more"]
    and tab.has_text(css(".moves"), "4 weeks later")
  expect tab.texts(css(".inspector .primary")) == ["Go 2 weeks earlier and save $280"]
  expect tab.count(css(".week")) == 29
  expect tab.attribute(css(".week:last-child"), "aria-label") == "26 weeks later: $3,640 more"

  tab.press_in("Apply", "tab")
  for _ in 0..3 { tab.press("left") }
  expect tab.is_focused("2 weeks earlier: $280 less")
  tab.press("enter")
  expect stored_waves(tab) == ["2027-03-01 2027-03-05 20"]
}
