// Steps that the page tests share.
import json
import test_tabs { BrowserTab, css, open_tab }
import ./rules/days
import ./rules/fleet { Batch, Money }
import ./rules/plan { Plan }
import ./rules/schedule

pub fn open_with(plan: Plan) -> BrowserTab {
  tab = open_tab("/")
  tab.store(:local, "plan", json.encode(plan))
  tab.reload()
  tab
}

// Phones replaced, spending, exit fees, unsupported days and spares.
pub fn headline(tab: BrowserTab) -> List<Text> { tab.texts(css(".summary .figure")) }

pub fn stored_plan(tab: BrowserTab) -> Plan {
  json.try_decode<Plan>(tab.stored(:local, "plan") else "") else panic("no plan is saved")
}

pub fn stored_waves(tab: BrowserTab) -> List<Text> {
  stored_plan(tab).waves
    .map(it => "{days.date_of(it.span.first)} {days.date_of(it.span.last)} {it.size}")
}

// The month and day, the phones and the department of each handover in the saved plan.
pub fn daily_handovers(tab: BrowserTab) -> List<(Text, Int, Text)> {
  plan = stored_plan(tab)
  schedule.roll_out(plan).handovers
    .map(it => ("{"{days.date_of(it.day)}"[5..]}", it.count, "{plan.waves[it.wave].department}"))
}

// The text of a table's row, which is counted from 1.
pub fn cells(tab: BrowserTab, row: Int) -> Text {
  tab.texts(css("tbody tr:nth-child({row}) > *")).filter(it => not it.is_empty()).join(" | ")
}

// Opens the form for a new batch and fills it in, but doesn't save it.
pub fn fill_in_batch(tab: BrowserTab, batch: Batch) {
  tab.click("Add batch")
  tab.type("Model", batch.model)
  tab.type("Department", batch.department)
  tab.type("Number of phones", "{batch.count}")
  tab.type("Contract ends on", "{days.date_of(batch.contract_end)}")
  tab.type("Last security update", "{days.date_of(batch.support_end)}")
  tab.type("Exit fee per phone-month", as_typed(batch.monthly_fee))
  tab.type("Price of a new phone", as_typed(batch.new_price))
}

// People leave out the cents if there are none.
fn as_typed(price: Money) -> Text { "{price}".replace(".00", "") }

pub fn edit_batch(tab: BrowserTab, model: Str, field: Str, text: Str) {
  tab.click("Edit {model}")
  tab.type(field, text)
  tab.click("Save")
}

pub fn delete_batch(tab: BrowserTab, model: Str) {
  tab.click("Edit {model}")
  tab.click("Delete batch")
}

pub fn choose(tab: BrowserTab, item: Str) {
  tab.click("File")
  tab.click(item)
}

pub fn drop(tab: BrowserTab, name: Str, contents: [u8]) {
  choose(tab, "Open a plan or batches…")
  tab.add_file(name, "text/plain", contents)
  tab.drop_files(css(".drop-zone"), [name])
}

// The warnings that are showing, without their buttons.
pub fn warnings(tab: BrowserTab) -> List<Text> {
  tab.texts(css(".toast[data-kind=warning]")).map(it => it.replace(" ×", ""))
}
