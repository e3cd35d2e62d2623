// One plan's figures. The fleets take 232 schedules to work out, and Plate III takes 29, so each is
// derived from a live value that leaves out what it doesn't depend on. While that value stays the
// same, as it does through a drag on Plate III, the sums aren't done again.
import ./rules/bill { Bill }
import ./rules/fleets { by_trucks, own_outcomes, without_delay, without_delay_or_trucks }
import ./rules/plan { Plan }

pub helper pricing(plan: Plan) {
  pub live bill = Bill(plan)

  pub live plan_for_fleets = without_delay_or_trucks(plan)
  pub live fleets = by_trucks(@plan_for_fleets)

  live plan_for_outcomes = without_delay(plan)
  pub live outcomes = own_outcomes(@fleets, @plan_for_outcomes)
}
