// Looks for a cheaper booking, for the plan's own delay. There may be a cheaper one still.
import ./bill { owed_for }
import ./order { hauling_days }
import ./plan { BookedDay, DayTrucks, Plan, Trucks, max_trucks }
import ./proposal { propose }
import ./schedule { Schedule }
import ./tariff { Cents }

pub fn cost(plan: Plan) -> Cents { owed_for(Schedule(plan)).total() }

// Returns the plan as it is, unless a booking is found that costs less.
pub fn search(plan: Plan) -> Plan {
  claim identical(Plan { ..result, bookings: plan.bookings }, plan)
  claim identical(result, plan) or cost(result) < cost(plan)
  claim every trucks: Trucks { cost(result) <= cost(plan.flat(trucks)) }
  claim every day in hauling_days(Schedule(result)) {
    every trucks: DayTrucks { cost(result) <= cost(result.with_booking(day, trucks)) }
  }

  var best = plan
  for trucks in 1..=max_trucks {
    found = improve(plan, plan.flat(trucks))
    if cost(found) < cost(best) { best = found }
  }

  while cheaper_by_one_date(best) is some(cheaper) { best = improve(plan, cheaper) }
  best
}

// The plan with a booking that costs no more than `start` does.
fn improve(plan: Plan, start: Plan) -> Plan {
  proposed = booked_as_run(plan, Schedule(propose(Schedule(start))))
  if cost(proposed) <= cost(start) { proposed } else { booked_as_run(plan, Schedule(start)) }
}

// The plan with just the trucks that run in the schedule, and no other dates.
fn booked_as_run(plan: Plan, schedule: Schedule) -> Plan {
  var booked = plan.flat(plan.trucks)
  for day in hauling_days(schedule) { booked.bookings[BookedDay(day)] = schedule.trips(day) }
  booked
}

fn cheaper_by_one_date(plan: Plan) -> Plan? {
  to_beat = cost(plan)
  for day in hauling_days(Schedule(plan)) {
    for trucks in 0..=max_trucks {
      other = plan.with_booking(BookedDay(day), trucks)
      if cost(other) < to_beat { return other }
    }
  }

  none
}
