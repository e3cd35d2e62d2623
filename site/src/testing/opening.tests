// Ways for the page tests to open the page.
import json
import test_tabs { BrowserTab, open_blank_tab }
import ../rules/plan { Plan }

pub fn open_plan(plan: Plan, pinned: Plan? = none) -> BrowserTab {
  tab = open_blank_tab()
  tab.store(:local, "plan", json.encode(plan))
  tab.store(:local, "pinned", json.encode(pinned))
  tab.visit("/")
  tab
}
