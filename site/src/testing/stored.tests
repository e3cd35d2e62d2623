// What the page keeps in the browser. The keys are spelled out here, and not taken from the page,
// since a change to one would lose what people have saved.
import json
import test_tabs { BrowserTab, TabStorageArea }
import ../rules/plan { Plan }

// `latest` is the plan that any tab changed last, and `own` is one tab's.
pub table Slot | area: TabStorageArea | storage_key: Str {
  latest       | :local               | "plan"
  own          | :tab                 | "tab-plan"
  pin          | :local               | "pinned"
}

// An open page hears this as another tab's write.
pub fn store_text(tab: BrowserTab, slot: Slot, text: Str) {
  tab.store(slot.area, slot.storage_key, text)
}

pub fn store_plan(tab: BrowserTab, slot: Slot, plan: Plan?) {
  store_text(tab, slot, json.encode(plan))
}

pub fn stored_text(tab: BrowserTab, slot: Slot) -> Text? { tab.stored(slot.area, slot.storage_key) }

pub fn plan_of(tab: BrowserTab) -> Plan { json.decode<Plan>(stored_text(tab, :own) else "") }

pub fn pin_of(tab: BrowserTab) -> Plan? { json.decode<Plan?>(stored_text(tab, :pin) else "null") }
