// The pinned plan and its figures. It's saved in the browser, and every tab shares it.
import icons { Icon }
import storage
import ./rules/bill { Bill }
import ./rules/outlook { by_delay }
import ./rules/plan { Plan }

live saved = storage.slot<Plan?>("pinned", none)
live pinned = @saved.value

pub live bill = @pinned.map(other => Bill(other))
pub live outcomes = @pinned.map(other => by_delay(other)) else []

// No proof says that the rules are handed the right plan, so page tests check it after each event.
tested claim if @bill is some(other) {
  @pinned == other.schedule.plan and @outcomes[other.schedule.plan.delay].owed == other.owed
}

pub fn set(take plan: Plan) { @saved.set(plan) }

// Pins this plan, and gives back the one that was pinned.
pub fn swap_for(take plan: Plan) -> Plan {
  other = @pinned else return plan
  @saved.set(plan)
  other
}

pub fn clear() {
  @saved.set(none)
  Window.focus("pin")
}

pub view PinButton(on.pin) {
  <button id="pin" on.click={on.pin()}>
    <Icon name={icons.pin}/>
    if @pinned is none { "Pin this plan" } else { "Pin this instead" }
  </button>
}
