// A drag on Plate III, and a date that's being typed, pass through values that the forwarder may
// not keep. Those are shown, but stay out of the plan, since any change to that is saved and ends
// Undo. A control reports each by `on.try_out`, and then reports none once it has settled.
import ./rules/calendar { PlanDay }
import ./rules/plan { Delay, Plan }

pub data Tried { delay: Delay? = none, due: PlanDay? = none }

pub fn Tried.laid_over(self, plan: Plan) -> Plan {
  Plan { ..plan, delay: @delay else plan.delay, due: @due else plan.due }
}
