// What a plan would cost with each flat number of trucks, and none of its bookings.
import ./bill { Bill }
import ./outlook { Outcome, by_delay, totals }
import ./plan { Delay, Plan, Trucks, max_delay, max_trucks }
import ./tariff { Cents }

pub data Fleet { trucks: Trucks, outcomes: List<Outcome> } where outcomes.size == max_delay + 1

pub fn Fleet.total(self, delay: Delay) -> Cents { @outcomes[delay].owed.total() }

pub fn Fleet.worst(self) -> Cents {
  claim every outcome in @outcomes { outcome.owed.total() <= result }
  claim any outcome in @outcomes { outcome.owed.total() == result }

  totals(@outcomes).max() else panic("a fleet has outcomes")
}

pub fn by_trucks(plan: Plan) -> List<Fleet> {
  claim never panics
  claim terminates
  claim result.size == max_trucks
  claim every i, fleet in result {
    fleet.trucks == i + 1 and fleet.outcomes == by_delay(plan.flat(fleet.trucks))
  }

  List.filled_by(max_trucks, i => Fleet { trucks: i + 1, outcomes: by_delay(plan.flat(i + 1)) })
}

// The plan with its ship on time, one truck and no dates. The fleets cover every delay and every
// number of trucks, so they're the same for this as for the plan itself.
pub fn without_delay_or_trucks(plan: Plan) -> Plan { without_delay(plan).flat(1) }

pub fn without_delay(plan: Plan) -> Plan { Plan { ..plan, delay: 0 } }

// The plan's outcome at each delay, with its own trucks and dates. Unless it has bookings, a fleet
// has them already.
pub fn own_outcomes(fleets: [Fleet], plan: Plan) -> List<Outcome> {
  if plan.bookings.is_empty() { fleets[plan.trucks - 1].outcomes } else { by_delay(plan) }
}

pub proof fn the_terms_give_the_same_fleets(plan: Plan, trucks: Trucks) {
  claim if by_trucks(without_delay_or_trucks(plan)) returns fleets {
    if by_delay(plan.flat(trucks)) returns outcomes { fleets[trucks - 1].outcomes == outcomes }
  }
}

// Plates I and II show the bill, and Plate III shows the plan's own outcomes.
pub proof fn the_fleets_agree_with_the_bill(plan: Plan) {
  claim if Bill(plan) returns bill {
    if by_trucks(without_delay_or_trucks(plan)) returns fleets {
      if own_outcomes(fleets, without_delay(plan)) returns outcomes {
        outcomes[plan.delay].owed == bill.owed
      }
    }
  }

  maps_go_by_entries()
  prove if plan.bookings.is_empty() { identical(plan.flat(plan.trucks), plan) }
}

pub fn cheapest(fleets: [Fleet], delay: Delay) -> read Fleet {
  require not fleets.is_empty()
  claim fleets.has(result)
  claim every other in fleets { result.total(delay) <= other.total(delay) }

  // Nobody is told to book a truck that saves nothing.
  claim every other in fleets {
    other.trucks >= result.trucks or other.total(delay) > result.total(delay)
  }

  fleets.min_by(fleet => (fleet.total(delay), fleet.trucks)) else panic("there's a fleet")
}

// The total that the advice compares for a number of trucks is the bill for booking them.
pub proof fn the_advice_compares_bills(plan: Plan, trucks: Trucks) {
  claim if Bill(plan.flat(trucks)).total() returns billed {
    if by_trucks(without_delay_or_trucks(plan)) returns fleets {
      if fleets[trucks - 1].total(plan.delay) returns compared { compared == billed }
    }
  }

  the_fleets_agree_with_the_bill(plan.flat(trucks))
}

// On how many of the possible delays no other fleet costs less than this one.
pub fn wins(fleet: Fleet, fleets: [Fleet]) -> Int {
  claim not fleets.has(fleet)
    or result == fleet.outcomes.count(it => every other in fleets {
      fleet.total(it.delay) <= other.total(it.delay)
    })

  fleet.outcomes.count(it => fleet.total(it.delay) == cheapest(fleets, it.delay).total(it.delay))
}
