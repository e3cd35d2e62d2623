// Saves the plan in the browser. Each tab tries a plan of its own, and a new tab starts from the
// one that was changed last.
import storage
import ./rules/plan { Plan, sample }

live latest_plan = storage.slot("plan", sample)
live own_plan = storage.slot("tab-plan", sample, area: :tab)

pub fn opening_plan() -> Plan { @own_plan.found else @latest_plan.value }

pub fn save(plan: Plan) {
  // This is called as the page loads too, and a reload mustn't replace another tab's newer plan.
  if @own_plan.found is some(before) and before != plan { @latest_plan.set(plan) }
  @own_plan.set(plan)
}

// Offers the plan that another tab has saved, for as long as it differs from this tab's.
pub view OtherTab(on.accept: Plan) {
  if @own_plan.found is some(ours) and @latest_plan.found is some(theirs) and theirs != ours {
    <div id="other-tab" class="notice" data-steady-may-go>
      <p>"Another tab has saved a different plan. A change here will be saved in its place."</p>
      <button on.click={on.accept(theirs)}>"Use that plan instead"</button>
    </div>
  }
}
