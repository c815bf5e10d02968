import json
import test_tabs { css, open_tab }
import ../pages { choose, drop, headline, open_with, stored_plan, warnings }
import ../rules/fixtures {
  cupboard_plan, day, first_cells, first_columns, june_plan, small_plan, special_plan,
}

with test_tabs

const sheet = "{first_columns.replace(",", ";")}\nFir;Sales;12;2027-01-01;2028-01-01;9;100;50"

test "a plan that's downloaded opens as it was" {
  set_time_limit(2m)
  tab = open_with(special_plan())
  choose(tab, "Download the plan")
  choose(tab, "Start an empty plan")
  expect headline(tab) == ["0 of 0", "$0", "$0", "0", "0"]
  drop(tab, "plan.json", tab.downloads()[0].text())
  expect stored_plan(tab) == special_plan()
}

test "a plan's file with a bad entry changes nothing, and the page says why" {
  set_time_limit(2m)
  (good, bad, reason) = each(
    (`"desk_limit":1`, `"desk_limit":1001`, "must be from 0 to 1,000"),
    ("{day("2027-02-05")}", "{day("2027-01-31")}", "must not end before it starts"),
  )
  tab = open_with(small_plan())
  drop(tab, "plan.json", json.encode(special_plan()).replace(good, bad))
  expect tab.has_text(css(".problem"), reason) and stored_plan(tab) == small_plan()
}

test "spares in hand come back from a downloaded plan or sheet" {
  set_time_limit(2m)
  tab = open_with(cupboard_plan())
  choose(tab, each("Download the plan", "Download batches as CSV"))
  drop(tab, "fleet.csv", sheet)
  expect stored_plan(tab).batches.map(it => it.spares_in_hand) == [0]
  drop(tab, "download", tab.downloads()[0].text())
  expect stored_plan(tab) == cupboard_plan()
}

test "a file with a bad number of spares in hand changes nothing, and the page says why" {
  set_time_limit(2m)
  (bad, reason) = each(
    ("-1", "must be from 0 to 100,000"),
    ("2.5", "must be a whole number"),
    ("100001", "must be from 0 to 100,000"),
  )
  plan = cupboard_plan(777)
  tab = open_with(small_plan())
  drop(tab, "fleet", each(json.encode(plan), sheets.batches_csv(plan)).replace("777", bad))
  expect tab.has_text(css(".problem"), "spares_in_hand") and tab.has_text(css(".problem"), reason)
  expect stored_plan(tab) == small_plan()
}

test "an older plan opens with no spares in hand, from storage or from a file" {
  set_time_limit(2m)
  older = json.encode(cupboard_plan()).replace(`,"spares_in_hand":5`, "")
  expect not older.contains("spares_in_hand")
  tab = open_with(small_plan())
  if each(true, false) {
    tab.store(:local, "plan", older)
    tab.reload()
  } else {
    drop(tab, "plan.json", older)
  }

  tab.click("Edit Elm")
  expect tab.value("Number of phones") == "20" and tab.value("Spares in hand") == "0"
}

test "opening a sheet twice doesn't count its phones twice" {
  set_time_limit(2m)
  tab = open_with(small_plan())
  drop(tab, "fleet.csv", sheet)
  drop(tab, "fleet.csv", sheet)
  expect headline(tab) == ["10 of 12", "$1,000", "$0", "0", "5"]
}

test "a sheet keeps a department's waves, even if it writes the name in capitals" {
  set_time_limit(2m)
  tab = open_with(small_plan())
  drop(tab, "fleet.csv", sheet.replace("Sales", "SALES"))
  expect headline(tab)[0] == "10 of 12" and tab.is_visible("SALES wave 1")
}

test "a bad sheet changes nothing, and the page says where it's wrong" {
  tab = open_with(small_plan())
  drop(tab, "fleet.csv", sheet.replace(";12;", ";twelve;"))
  expect tab.has_text(css(".problem"), "line 2") and tab.has_text(css(".problem"), "phones")
  expect stored_plan(tab) == small_plan()
}

test "the example gives way to an empty plan, which lasts" {
  tab = open_tab("/")
  tab.click("Start your own")
  tab.reload()
  expect tab.is_visible("Start with the phones that you have")
}

test "a saved plan that can't be read is reported" {
  tab = open_tab("/")
  tab.store(:local, "plan", "[]")
  tab.reload()
  expect tab.is_visible("Your saved plan couldn't be read, so this is the example.")
}

test "each download has its own sheet" {
  tab = open_with(small_plan())
  choose(tab, "Download batches as CSV")
  choose(tab, "Download handovers as CSV")
  expect tab.downloads().map(file => "{file.text().lines()[3]}") == [
    "Cedar,Depot,8,2026-06-30,2027-05-31,15.00,300.00,75,0",
    "3,2027-03-31,Sales wave 1,Alder,2,20.00,0,,",
  ]
}

test "a sheet's headings may have capitals, and spaces for underscores" {
  set_time_limit(2m)
  header = each(
    "{first_columns},Spares in hand",
    "{first_columns},Spares_in_hand",
    "{first_columns.replace("model", "Model").replace("contract_end", "Contract end")},Spares in hand",
  )
  tab = open_with(cupboard_plan(1))
  drop(tab, "fleet.csv", "{header}\n{first_cells},5")
  expect stored_plan(tab) == cupboard_plan(5) and warnings(tab).is_empty()
  expect tab.texts(css(".whereabouts .all b")) == ["25"]
}

test "a sheet with another column opens, and a warning names its heading" {
  set_time_limit(2m)
  heading = each("spare_in_hand", "notes")
  tab = open_with(cupboard_plan(1))
  drop(tab, "fleet.csv", "{first_columns},{heading}\n{first_cells},5")
  expect stored_plan(tab) == cupboard_plan(0)
  expect warnings(tab) == ["This column was left out: “{heading}”. Check its heading, or Undo."]
}

test "a sheet with two headings for one column is refused, and one with just eight opens quietly" {
  set_time_limit(2m)
  tab = open_with(cupboard_plan(1))
  drop(tab, "fleet.csv", "{first_columns},Spares in hand,spares_in_hand\n{first_cells},5,5")
  expect tab.texts(css(".problem"))
    == ["fleet.csv wasn't opened: “Spares in hand” and “spares_in_hand” are the same column"]
  expect stored_plan(tab) == cupboard_plan(1)
  tab.click("Cancel")
  drop(tab, "fleet.csv", "{first_columns}\n{first_cells}")
  expect stored_plan(tab) == cupboard_plan(0) and warnings(tab).is_empty()
}

test "a warning names every column that's left out, by its number if it has no heading" {
  set_time_limit(2m)
  tab = open_with(cupboard_plan(1))
  drop(tab, "fleet.csv", "{first_columns},,Bought from,,notes\n{first_cells},5,Shop,,")
  expect warnings(tab) == [
    "These columns were left out: column 9, “Bought from”, “notes”. Check their headings, or Undo.",
  ]
}

test "a sheet with no rows, or one that isn't UTF-8, changes nothing, and the page says why" {
  set_time_limit(2m)
  utf16: List<u8> = [0xFF, 0xFE, 0x6D, 0x00]
  (contents, reason) =
    each((concat([first_columns, "\n"]), "it has no batches"), (utf16, "it isn't UTF-8 text"))
  tab = open_with(june_plan())
  drop(tab, "fleet.csv", contents)
  expect tab.texts(css(".problem")) == ["fleet.csv wasn't opened: {reason}"]
  expect stored_plan(tab) == june_plan() and tab.is_disabled("Undo")
}
