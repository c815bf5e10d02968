// Steps that the page tests share.
import json
import test_tabs { BrowserTab, css, open_tab }
import ./rules/plan { Plan }

pub fn open_with(plan: Plan) -> BrowserTab {
  tab = open_tab("/")
  tab.store(:local, "plan", json.encode(plan))
  tab.reload()
  tab
}

// Phones replaced, spending, exit fees, unsupported days and spares.
pub fn headline(tab: BrowserTab) -> List<Text> { tab.texts(css(".summary .figure")) }
