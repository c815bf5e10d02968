import json
import test_tabs { BrowserTab, css, open_tab }
import ../pages { headline, open_with, stored_plan }
import ../rules/fixtures { day, small_plan, special_plan }

with test_tabs

const sheet = """
  model;department;phones;contract_end;last_update;monthly_fee;new_price;usable_percent
  Fir;Sales;12;2027-01-01;2028-01-01;9;100;50
  """

fn choose(tab: BrowserTab, item: Str) {
  tab.click("File")
  tab.click(item)
}

fn drop(tab: BrowserTab, name: Str, contents: Str) {
  choose(tab, "Open a plan or batches…")
  tab.add_file(name, "text/plain", contents.bytes)
  tab.drop_files(css(".drop-zone"), [name])
}

test "a plan that's downloaded opens as it was" {
  set_time_limit(2m)
  tab = open_with(special_plan())
  choose(tab, "Download the plan")
  choose(tab, "Start an empty plan")
  expect headline(tab) == ["0 of 0", "$0", "$0", "0", "0"]
  drop(tab, "plan.json", tab.downloads()[0].text())
  expect stored_plan(tab) == special_plan()
}

test "a plan's file with a bad entry changes nothing, and the page says why" {
  set_time_limit(2m)
  (good, bad, reason) = each(
    (`"desk_limit":1`, `"desk_limit":1001`, "must be from 0 to 1,000"),
    ("{day("2027-02-05")}", "{day("2027-01-31")}", "must not end before it starts"),
  )
  tab = open_with(small_plan())
  drop(tab, "plan.json", json.encode(special_plan()).replace(good, bad))
  expect tab.has_text(css(".problem"), reason) and stored_plan(tab) == small_plan()
}

test "opening a sheet twice doesn't count its phones twice" {
  set_time_limit(2m)
  tab = open_with(small_plan())
  drop(tab, "fleet.csv", sheet)
  drop(tab, "fleet.csv", sheet)
  expect headline(tab) == ["10 of 12", "$1,000", "$0", "0", "5"]
}

test "a sheet keeps a department's waves, even if it writes the name in capitals" {
  set_time_limit(2m)
  tab = open_with(small_plan())
  drop(tab, "fleet.csv", sheet.replace("Sales", "SALES"))
  expect headline(tab)[0] == "10 of 12" and tab.is_visible("SALES wave 1")
}

test "a bad sheet changes nothing, and the page says where it's wrong" {
  tab = open_with(small_plan())
  drop(tab, "fleet.csv", sheet.replace(";12;", ";twelve;"))
  expect tab.has_text(css(".problem"), "line 2") and tab.has_text(css(".problem"), "phones")
  expect stored_plan(tab) == small_plan()
}

test "the example gives way to an empty plan, which lasts" {
  tab = open_tab("/")
  tab.click("Start your own")
  tab.reload()
  expect tab.is_visible("Start with the phones that you have")
}

test "a saved plan that can't be read is reported" {
  tab = open_tab("/")
  tab.store(:local, "plan", "[]")
  tab.reload()
  expect tab.is_visible("Your saved plan couldn't be read, so this is the example.")
}

test "each download has its own sheet" {
  tab = open_with(small_plan())
  choose(tab, "Download batches as CSV")
  choose(tab, "Download handovers as CSV")
  expect tab.downloads().map(file => "{file.text().lines()[3]}") == [
    "Cedar,Depot,8,2026-06-30,2027-05-31,15.00,300.00,75",
    "3,2027-03-31,Sales wave 1,Alder,2,20.00,0,,",
  ]
}
