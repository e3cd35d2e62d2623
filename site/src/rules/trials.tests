// Generated plans for the tests.
import ./calendar { PlanDay }
import ./plan { Plan }

type Offset = Int where 0 <= it <= 60

// A generated date is seldom near the ship's, so a trial adds closed dates that are.
pub type Trial { base: Plan, terminal_closed: List<Offset>, warehouse_closed: List<Offset> }

pub fn Trial.plan(self) -> Plan {
  var plan = copy @base
  plan.calendar.terminal.dates += @terminal_closed.filter_map(days => PlanDay.of(@base.due + days))
  plan.calendar.warehouse.dates += @warehouse_closed.filter_map(
    days => PlanDay.of(@base.due + days)
  )
  plan
}
