import test_tabs { css, open_tab }
import ../pages { cells, delete_batch, edit_batch, fill_in_batch, headline, open_with, stored_plan }
import ../rules/fixtures { cupboard_plan, day, phones, small_plan, special_plan, year_plan }

with test_tabs

const legal_elms = Batch {
  ..phones("Legal", 5, "2027-06-20", contract_end: "2027-01-31"),
  model: " Elm ",
  monthly_fee: 12.50,
  new_price: 250.00,
}

test "each batch has its dates and its share of the totals" {
  tab = open_with(small_plan())
  expect cells(tab, 1) == "Alder | Sales | Apr 30, 2027 | Apr 4, 2027 | 6 | 6 | $80 | 0"
  expect cells(tab, 2) == "Cedar | Depot | Jun 30, 2026 | May 31, 2027 | 8 | 5 | $0 | 92"
}

test "a new batch gets a lane, and joins the totals" {
  tab = open_with(small_plan())
  fill_in_batch(tab, legal_elms)
  tab.click("Save")
  expect tab.texts(css(".lane h3")) == ["Sales", "Depot", "Legal"]
  expect headline(tab) == ["15 of 29", "$5,980", "$80", "142", "6"]
  expect stored_plan(tab).batches[3] == Batch {
    id: 4,
    model: "Elm",
    department: "Legal",
    count: 5,
    contract_end: day("2027-01-31"),
    support_end: day("2027-06-20"),
    monthly_fee: 12.50,
    new_price: 250.00,
    usable_percent: 70,
    spares_in_hand: 0,
  }
}

test "a batch with a mistake isn't saved, and the form starts afresh" {
  set_time_limit(3m)
  (field, text) = each(
    ("Model", "  "),
    ("Number of phones", "0"),
    ("Exit fee per phone-month", "-1"),
    ("Usable returns (%)", "101"),
    ("Last security update", "0227-06-20"),
  )
  tab = open_with(small_plan())
  fill_in_batch(tab, legal_elms)
  tab.type(field, text)
  tab.click("Save")
  tab.click("Cancel")
  tab.click("Add batch")
  expect stored_plan(tab) == small_plan() and tab.value("Price of a new phone") == ""
}

test "spares in hand are saved, and survive a reload and an edit of something else" {
  set_time_limit(2m)
  count = each(0, 5, 100_000)
  tab = open_with(cupboard_plan(1))
  edit_batch(tab, "Elm", "Spares in hand", "{count}")
  tab.reload()
  tab.click("Edit Elm")
  expect tab.value("Spares in hand") == "{count}"
  tab.type("Model", "Fir")
  tab.click("Save")
  expect stored_plan(tab).batches == [Batch { ..cupboard_plan(count).batches[0], model: "Fir" }]
}

test "a bad number of spares in hand isn't saved, and the form says why until it's mended" {
  set_time_limit(2m)
  reason = "Spares in hand must be a whole number from 0 to 100,000."
  tab = open_with(cupboard_plan())
  tab.click("Edit Elm")
  for text in ["-1", "2.5", "100001", "", "five"] {
    tab.type("Spares in hand", text)
    tab.click("Save")
    expect tab.is_visible(reason) and stored_plan(tab) == cupboard_plan()
    tab.type("Spares in hand", "6")
    expect not tab.is_visible(reason)
  }

  tab.click("Save")
  expect stored_plan(tab) == cupboard_plan(6)
}

test "when a batch's updates are cut short, its phones go first" {
  tab = open_with(small_plan())
  edit_batch(tab, "Birch", "Last security update", "2027-04-03")
  tab.press_in("Sales wave 1", "enter")
  expect tab.texts(css(".picks strong")) == ["10 × Birch"]
}

test "deleting a department's last batch takes its wave, and Undo brings both back" {
  tab = open_with(small_plan())
  tab.press_in("Depot wave 1", "enter")
  delete_batch(tab, "Cedar")
  expect headline(tab)[0] == "10 of 16" and tab.count(css(".inspector")) == 0
  tab.click("Undo")
  expect stored_plan(tab) == small_plan()
}

test "a department that's renamed a batch at a time keeps its wave" {
  set_time_limit(2m)
  tab = open_with(small_plan())
  edit_batch(tab, "Birch", "Department", "Field")
  edit_batch(tab, "Alder", "Department", "Field")
  expect headline(tab) == ["15 of 24", "$5,980", "$80", "92", "6"]
  expect tab.count(css(".toast")) == 0
}

test "a department's only batch can change just its capitals" {
  set_time_limit(2m)
  tab = open_with(year_plan([phones("hr", 20, "2027-12-31")], []))
  edit_batch(tab, "Elm", "Department", "HR")
  expect tab.texts(css(".lane h3")) == ["HR"]
}

test "a department with two batches changes its capitals only by way of another name" {
  set_time_limit(2m)
  elms = phones("hr", 20, "2027-12-31")
  tab = open_with(year_plan([elms, Batch { ..elms, model: "Fir" }], []))
  for model in ["Elm", "Fir"] { edit_batch(tab, model, "Department", "HR") }
  expect tab.texts(css(".lane h3")) == ["hr"] and tab.is_disabled("Undo")

  for department in ["People", "HR"] {
    for model in ["Elm", "Fir"] { edit_batch(tab, model, "Department", department) }
    expect tab.texts(css(".lane h3")) == [department]
  }
}

test "the page says so when an edit costs a department its waves" {
  set_time_limit(2m)
  tab = open_with(small_plan())
  edit_batch(tab, "Cedar", "Department", "Sales")
  expect tab.is_visible(
    "Depot has no phones left, so its waves were deleted. Undo brings them back."
  )
}

test "the page says so when an edit costs a department its freezes too" {
  set_time_limit(2m)
  tab = open_with(special_plan())
  edit_batch(tab, "Cedar", "Department", "Sales")
  expect tab.is_visible(
    "Depot has no phones left, so its waves and freezes were deleted. Undo brings them back."
  )
}

test "a form that's left open doesn't delete a batch of another tab's new plan" {
  tab = open_with(small_plan())
  tab.click("Edit Cedar")
  other = open_tab("/")
  other.click("File")
  other.click("Load the example")
  tab.click("Delete batch")
  expect headline(other)[0] == "660 of 696"
  expect tab.texts(css(".problem"))
    == ["This batch was changed in another tab. Cancel, and open it again."]
}
