// What a plan would cost if the ship came on another day.
import ./bill { Amounts, Bill, owed_for }
import ./calendar { Day, days }
import ./plan { Delay, Plan, max_delay }
import ./schedule { Schedule }
import ./tariff { Cents }

pub data Outcome { key delay: Delay, arrival: Day, owed: Amounts, lost_days: Int }

// The free days at the terminal on which no truck can collect.
pub fn lost_free_days(plan: Plan) -> Int {
  spec free = range_list(plan.discharge_day(), plan.discharge_day() + plan.demurrage.free_days)
  claim result == free.count(day => {
    not plan.calendar.terminal.is_open(day) or not plan.calendar.warehouse.is_open(day)
  })

  first = plan.discharge_day()
  free_days = days(first, first + plan.demurrage.free_days - 1)
  free_days.count(day => not plan.calendar.allows(:hauling, day))
}

pub fn by_delay(plan: Plan) -> List<Outcome> {
  claim result.size == max_delay + 1

  // Each point is the bill that the other plates show once that point is chosen.
  claim every delay, outcome in result {
    outcome.delay == delay and outcome.owed == owed_for(Schedule(Plan { ..plan, delay }))
  }

  claim every delay, outcome in result {
    outcome.arrival == plan.due + delay
      and outcome.lost_days == lost_free_days(Plan { ..plan, delay })
  }

  List.filled_by(max_delay + 1, delay => outcome_of(Plan { ..copy plan, delay }))
}

fn outcome_of(plan: Plan) -> Outcome {
  Outcome {
    delay: plan.delay,
    arrival: plan.arrival(),
    owed: owed_for(Schedule(plan)),
    lost_days: lost_free_days(plan),
  }
}

pub proof fn the_three_plates_agree(plan: Plan) {
  claim if Bill(plan) returns bill {
    if by_delay(plan) returns outcomes { outcomes[plan.delay].owed == bill.owed }
  }
}

pub fn totals(outcomes: [Outcome]) -> List<Cents> { outcomes.map(outcome => outcome.owed.total()) }

// What the last day of a delay adds to the bill.
pub fn rise_at(outcomes: [Outcome], delay: Int) -> Cents {
  claim outcomes[delay - 1].owed.total() + result == outcomes[delay].owed.total()

  outcomes[delay].owed.total() - outcomes[delay - 1].owed.total()
}

// The first delay whose last day adds the most, or none if the bill never rises.
pub fn steepest_jump(outcomes: [Outcome]) -> Int? {
  claim (result is none) == every delay in 1..outcomes.size { rise_at(outcomes, delay) <= 0 }
  claim if result is some(jump) {
    1 <= jump < outcomes.size
      and (every other in 1..jump { rise_at(outcomes, other) < rise_at(outcomes, jump) })
      and every other in jump..outcomes.size { rise_at(outcomes, other) <= rise_at(outcomes, jump) }
  }

  var steepest: Int? = none, highest = 0
  for delay in 1..outcomes.size {
    invariant every other in 1..delay { rise_at(outcomes, other) <= highest }
    invariant if steepest is some(jump) {
      1 <= jump < delay
        and rise_at(outcomes, jump) == highest
        and highest > 0
        and every other in 1..jump { rise_at(outcomes, other) < highest }
    } else {
      highest == 0
    }

    rise = rise_at(outcomes, delay)
    if rise > highest { (steepest, highest) = (some(delay), rise) }
  }

  steepest
}
