// Steps that the page tests share.
import json
import test_tabs { BrowserTab, css, open_tab }
import ./rules/days
import ./rules/plan { Plan }
import ./rules/schedule

pub fn open_with(plan: Plan) -> BrowserTab {
  tab = open_tab("/")
  tab.store(:local, "plan", json.encode(plan))
  tab.reload()
  tab
}

// Phones replaced, spending, exit fees, unsupported days and spares.
pub fn headline(tab: BrowserTab) -> List<Text> { tab.texts(css(".summary .figure")) }

pub fn stored_plan(tab: BrowserTab) -> Plan {
  json.try_decode<Plan>(tab.stored(:local, "plan") else "") else panic("no plan is saved")
}

pub fn stored_waves(tab: BrowserTab) -> List<Text> {
  stored_plan(tab).waves
    .map(it => "{days.date_of(it.span.first)} {days.date_of(it.span.last)} {it.size}")
}

// The month and day, the phones and the department of each handover in the saved plan.
pub fn daily_handovers(tab: BrowserTab) -> List<(Text, Int, Text)> {
  plan = stored_plan(tab)
  schedule.roll_out(plan).handovers
    .map(it => ("{"{days.date_of(it.day)}"[5..]}", it.count, "{plan.waves[it.wave].department}"))
}

// The text of a table's row, which is counted from 1.
pub fn cells(tab: BrowserTab, row: Int) -> Text {
  tab.texts(css("tbody tr:nth-child({row}) > *")).filter(it => not it.is_empty()).join(" | ")
}

pub fn choose(tab: BrowserTab, item: Str) {
  tab.click("File")
  tab.click(item)
}

pub fn drop(tab: BrowserTab, name: Str, contents: [u8]) {
  choose(tab, "Open a plan or batches…")
  tab.add_file(name, "text/plain", contents)
  tab.drop_files(css(".drop-zone"), [name])
}

// The warnings that are showing, without their buttons.
pub fn warnings(tab: BrowserTab) -> List<Text> {
  tab.texts(css(".toast[data-kind=warning]")).map(it => it.replace(" ×", ""))
}
