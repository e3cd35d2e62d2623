// Looks for a cheaper booking, for the plan's own delay. There may be a cheaper one still.
import ./bill { cost }
import ./calendar { Day }
import ./idle { idle_trucks_change_nothing }
import ./order { an_unused_booking_does_nothing, hauling_days }
import ./plan {
  BookedDay, DayTrucks, Plan, Trucks, differ_only_in_bookings, differ_only_in_trucks, max_trucks,
}
import ./proposal { propose }
import ./schedule { Schedule }

// Returns the plan as it is, unless a booking is found that costs less.
pub fn search(plan: Plan) -> Plan {
  claim differ_only_in_bookings(result, plan)
  claim identical(result, plan)
    or (cost(result) < cost(plan) and is_booked_as_run(result, Schedule(result)))
  claim every trucks: Trucks { cost(result) <= cost(plan.flat(trucks)) }
  claim every day: BookedDay {
    every trucks: DayTrucks {
      if cost(result.with_booking(day, trucks)) returns changed { cost(result) <= changed }
    }
  }

  var best = plan
  for trucks in 1..=max_trucks {
    invariant differ_only_in_bookings(best, plan)
    invariant identical(best, plan)
      or (cost(best) < cost(plan) and is_booked_as_run(best, Schedule(best)))
    invariant every fewer in 1..trucks { cost(best) <= cost(plan.flat(fewer)) }

    found = improve(plan, plan.flat(trucks))
    if cost(found) < cost(best) { best = found }
  }

  loop {
    invariant differ_only_in_bookings(best, plan)
    invariant identical(best, plan)
      or (cost(best) < cost(plan) and is_booked_as_run(best, Schedule(best)))
    invariant every trucks: Trucks { cost(best) <= cost(plan.flat(trucks)) }

    cheaper = cheaper_by_one_date(best) else return best
    best = improve(plan, cheaper)
  }
}

// Each row of the schedule's order is booked with just the trucks that run, and no other date is.
spec fn is_booked_as_run(plan: Plan, schedule: Schedule) -> Bool {
  opaque

  every day: Day {
    if hauling_days(schedule).has(day) {
      plan.booking_on(day) == schedule.trips(day)
    } else {
      plan.booking_on(day) is none
    }
  }
}

// The plan with a booking that costs no more than `start` does, whatever is proposed.
fn improve(plan: Plan, start: Plan) -> Plan {
  proved require differ_only_in_trucks(start, plan)
  claim differ_only_in_bookings(result, plan)
  claim cost(result) <= cost(start)
  claim is_booked_as_run(result, Schedule(result))

  proposed = Plan { ..start, bookings: propose(Schedule(start)) }
  if cost(proposed) < cost(start) { return booked_as_run(plan, proposed) }
  booked_as_run(plan, start)
}

// The plan with just the trucks that run in `model`.
fn booked_as_run(plan: Plan, model: Plan) -> Plan {
  proved require differ_only_in_trucks(model, plan)
  claim differ_only_in_bookings(result, plan)
  claim cost(result) == cost(model)
  claim is_booked_as_run(result, Schedule(result))

  booked = with_trips_of(plan, Schedule(model))
  proof idle_trucks_change_nothing(Schedule(booked), Schedule(model))
  booked
}

fn with_trips_of(plan: Plan, schedule: Schedule) -> Plan {
  claim differ_only_in_bookings(result, plan)
  claim is_booked_as_run(result, schedule)

  var bookings = Map<BookedDay, DayTrucks>()
  days = hauling_days(schedule)
  for at, day in days {
    invariant every date, trucks in bookings { days.has(date) and trucks == schedule.trips(date) }
    invariant every done in days[..at] { BookedDay.of(done) is some(date) and bookings.has(date) }

    bookings[BookedDay(day)] = schedule.trips(day)
  }

  Plan { ..plan, bookings }
}

fn cheaper_by_one_date(plan: Plan) -> Plan? {
  claim if result is some(other) {
    differ_only_in_trucks(other, plan) and cost(other) < cost(plan)
  } else {
    every day: BookedDay {
      every trucks: DayTrucks {
        if cost(plan.with_booking(day, trucks)) returns changed { cost(plan) <= changed }
      }
    }
  }

  to_beat = cost(plan)
  days = hauling_days(Schedule(plan))
  for at, day in days {
    invariant every done: BookedDay {
      every trucks: DayTrucks {
        not days[..at].has(done) or to_beat <= cost(plan.with_booking(done, trucks))
      }
    }

    date = BookedDay(day)
    for trucks in 0..=max_trucks {
      invariant every fewer in 0..trucks { to_beat <= cost(plan.with_booking(date, fewer)) }

      other = plan.with_booking(date, trucks)
      if cost(other) < to_beat { return other }
    }
  }

  prove every day: BookedDay {
    every trucks: DayTrucks {
      if cost(plan.with_booking(day, trucks)) returns changed {
        days.has(day) or changed == to_beat
      }
    }
  } by {
    an_unused_booking_does_nothing(plan, day, trucks)
  }

  none
}
