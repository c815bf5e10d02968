import test_tabs { BrowserTab }
import ../pages { choose, drop, headline, open_with, stored_plan, warnings }
import ../rules/fixtures { phones, wave, year_plan }
import ../rules/sheets
import ../rules/days

with test_tabs

const elms = phones("Sales", 20, "2027-06-30")
const firs = Batch { ..phones("Sales", 20, "2027-09-30"), model: "Fir" }

// Today is 1 March, so the Elms have been replaced unless the wave is put later.
fn elms_and_firs(first: Str = "2027-02-01", last: Str = "2027-02-05") -> BrowserTab {
  open_with(year_plan([elms, firs], [wave(1, "Sales", first, last, 20)]))
}

fn warning_of(count: Int) -> List<Text> {
  if count == 0 { return [] }
  noun = if count == 1 { "phone" } else { "phones" }
  [
    "That counts {count} more {noun} as replaced before today. Check the waves that have begun, or Undo.",
  ]
}

fn delete(tab: BrowserTab, model: Str) {
  tab.click("Edit {model}")
  tab.click("Delete batch")
}

fn change(tab: BrowserTab, model: Str, field: Str, text: Str) {
  tab.click("Edit {model}")
  tab.type(field, text)
  tab.click("Save")
}

fn add(tab: BrowserTab, batch: Batch) {
  tab.click("Add batch")
  tab.type("Model", batch.model)
  tab.type("Department", batch.department)
  tab.type("Number of phones", "{batch.count}")
  tab.type("Contract ends on", "{days.date_of(batch.contract_end)}")
  tab.type("Last security update", "{days.date_of(batch.support_end)}")
  tab.type("Exit fee per phone-month", "10")
  tab.type("Price of a new phone", "300")
  tab.click("Save")
}

fn open_sheet(tab: BrowserTab, batches: [Batch]) {
  drop(tab, "fleet.csv", sheets.batches_csv(year_plan(batches, [])))
}

test "deleting a finished batch, by hand or by a sheet, warns that others count as replaced" {
  set_time_limit(2m)
  tab = elms_and_firs()
  if each(true, false) { delete(tab, "Elm") } else { open_sheet(tab, [firs]) }
  expect headline(tab)[0] == "20 of 20"
  expect warnings(tab) == [
    "That counts 20 more phones as replaced before today. Check the waves that have begun, or Undo.",
  ]
  tab.click("Undo")
  expect headline(tab)[0] == "20 of 40"
}

test "adding a more urgent batch warns of the phones that a past wave takes from it" {
  set_time_limit(2m)
  count: fleet.Count = each(8, 1)
  tab = elms_and_firs()
  add(tab, Batch { ..phones("Sales", count, "2027-04-30"), model: "Oak" })
  expect warnings(tab) == warning_of(count)
}

test "making a batch more urgent warns of its gain, though another loses as many" {
  tab = elms_and_firs()
  change(tab, "Fir", "Last security update", "2027-04-30")
  expect warnings(tab) == warning_of(20)
}

type Harmless = delete_firs | rename | reprice | own_sheet | delete_before_wave

test "a change that counts no more phones as replaced has no warning" {
  set_time_limit(2m)
  step = each(Harmless.all)
  tab = if step == :delete_before_wave {
    elms_and_firs(first: "2027-03-01", last: "2027-03-05")
  } else {
    elms_and_firs()
  }

  match step {
    :delete_firs => delete(tab, "Fir")
    :rename => change(tab, "Elm", "Model", "Ash")
    :reprice => change(tab, "Elm", "Price of a new phone", "350")
    :own_sheet => {
      choose(tab, "Download batches as CSV")
      drop(tab, "batches.csv", tab.downloads()[0].text())
      expect tab.is_visible("Opened batches.csv. Undo brings back what you had.")
    }
    :delete_before_wave => delete(tab, "Elm")
  }

  expect warnings(tab).is_empty() and (step == :own_sheet or not tab.is_disabled("Undo"))
}
