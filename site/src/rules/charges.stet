// What a schedule costs at the contract's rates, before any waiver. Each charge is worked out in
// two ways, box by box and day by day, and agreement.stet proves that both come to the same.
import ./agreement { bands_add_up }
import ./calendar { Day }
import ./owing { batch_runs_up, box_runs_up, trips_needed }
import ./plan { Plan, max_boxes }
import ./schedule { Journey, Schedule }
import ./tariff { Cents, Tariff, max_rate }

pub table Charge | title: Str {
  demurrage      | "Demurrage"
  detention      | "Detention"
  storage        | "Yard"
  haulage        | "Haulage"
}

// A stay counts both its first day and its last, so the day of collection is in both stays.
pub fn terminal_days(box: Journey) -> Int { box.collected - box.discharged + 1 }
pub fn outside_days(box: Journey) -> Int { box.returned - box.collected + 1 }
pub fn yard_nights(box: Journey) -> Int { box.unloaded - box.collected }

pub fn for_box(plan: Plan, box: Journey, charge: Charge) -> Cents {
  claim result == box_runs_up(plan, box, charge, box.returned)
  claim 0 <= result <= max_rate * (box.returned + 1)

  proof bands_add_up(plan.demurrage, terminal_days(box))
  proof bands_add_up(plan.detention, outside_days(box))
  match charge {
    :demurrage => plan.demurrage.charge(terminal_days(box))
    :detention => plan.detention.charge(outside_days(box))
    :storage => plan.yard_rate * yard_nights(box)
    :haulage => 0  // A trip may carry two boxes, so it belongs to neither.
  }
}

pub fn trip_count(schedule: Schedule) -> Int {
  claim result == range_list(schedule.first_day, schedule.last_day + 1)
    .sum(day => trips_needed(schedule.journeys, day))

  schedule.days().sum(day => schedule.trips(day))
}

pub fn for_batch(schedule: Schedule, charge: Charge) -> Cents {
  claim result == batch_runs_up(schedule, charge, schedule.last_day)
  claim 0 <= result <= max_boxes * max_rate * (schedule.last_day + 1)

  if charge == :haulage { return schedule.plan.trip_rate * trip_count(schedule) }
  proof sum_bounds(
    schedule.journeys,
    box => for_box(schedule.plan, box, charge),
    0,
    max_rate * (schedule.last_day + 1),
  )
  schedule.journeys.sum(box => for_box(schedule.plan, box, charge))
}

fn rate_on(tariff: Tariff, first: Day, last: Day, day: Day) -> Cents {
  if first <= day <= last { tariff.rate(tariff.band(day - first + 1)) } else { 0 }
}

pub fn for_box_on(plan: Plan, box: Journey, charge: Charge, day: Day) -> Cents {
  match charge {
    :demurrage => rate_on(plan.demurrage, box.discharged, box.collected, day)
    :detention => rate_on(plan.detention, box.collected, box.returned, day)
    :storage => if box.is_in_yard(day) { plan.yard_rate } else { 0 }
    :haulage => 0
  }
}

pub fn for_day(schedule: Schedule, charge: Charge, day: Day) -> Cents {
  claim 0 <= result <= max_boxes * max_rate

  if charge == :haulage { return schedule.plan.trip_rate * schedule.trips(day) }
  schedule.journeys.sum(box => for_box_on(schedule.plan, box, charge, day))
}
