// Remembers something about the last step of one kind, for an Undo or for a line that stays behind.
// The next step of that kind replaces it, and a reload ends it.
import ./rules/plan { Plan }

// What any other change to the plan does to it.
pub type Lasts =
  // It ends for good.
  | until_the_next_change
  // It's hidden, and returns if the plan becomes what the step left again.
  | whenever_the_plan_is_as_left
  // It stays.
  | through_every_change

// What's remembered of a step, and the plan that it left.
data Step<T> { what: T, left: Plan }

pub helper last_step<T: Copy + Owned>(plan: Plan, lasts: Lasts) {
  var step: Step<T>? = none

  live holds = lasts == :through_every_change or @step?.left == plan
  pub live remembered = if @holds { @step?.what } else { none }

  task end_for_good {
    run while lasts == :until_the_next_change and @step is not none and not @holds

    forget()
  }

  pub fn remember(take what: T, take leaving: Plan) { @step = Step { what, left: leaving } }

  pub fn forget() { @step = none }
}

// The dates to list, in order, with the one that a last step took away.
pub fn with_kept_line<T: Ordered + Copy>(take dates: List<T>, kept: T?) -> List<T> {
  if kept is some(date) { dates.push(date) }
  dates.sorted()
}
