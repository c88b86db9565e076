// Helpers for the page tests.
import json
import test_tabs { BrowserTab, css, open_tab }
import ./rules/plan { Plan }

pub fn open_with(draft: Plan) -> BrowserTab {
  tab = open_tab("/")
  tab.store(:local, "plan", json.encode(draft))
  tab.reload()
  tab
}

pub fn saved_plan(tab: BrowserTab) -> Plan {
  json.decode<Plan>(tab.stored(:local, "plan") else panic("nothing has been saved"))
}

pub fn findings(tab: BrowserTab) -> List<Text> { tab.texts(css(".checkup h2, .problems strong")) }

pub fn enter(tab: BrowserTab, label: Str, text: Str) {
  tab.type(label, text)
  tab.press("enter")
}

pub fn in_yard(name: Str) -> Text { css("#yard [aria-label='{name}']") }

// Selects a piece by the keyboard, which works even if another is drawn over its middle.
pub fn pick(tab: BrowserTab, name: Str) { tab.press_in(in_yard(name), "space") }
