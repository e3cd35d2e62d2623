// What's owed by the end of a day, as README.md counts it. The claims hold the code to this, so it
// must call none of the code that works out a charge.
import ./charges { Charge }
import ./plan { Plan }
import ./schedule { Journey, Schedule }
import ./tariff { Tariff }

spec fn price_of_day(tariff: Tariff, nth: Int) -> Int {
  if nth > tariff.free_days + tariff.first_days + tariff.second_days { return tariff.last_rate }
  if nth > tariff.free_days + tariff.first_days { return tariff.second_rate }
  if nth > tariff.free_days { tariff.first_rate } else { 0 }
}

pub spec fn price_of_stay(tariff: Tariff, days: Int) -> Int {
  range_list(1, days + 1).sum(nth => price_of_day(tariff, nth))
}

// A charge is run up at the contract's rates, before any of it is waived.
pub spec fn box_runs_up(plan: Plan, box: Journey, charge: Charge, last: Int) -> Int {
  match charge {
    :demurrage => price_of_stay(plan.demurrage, min(last, box.collected) - box.discharged + 1)
    :detention => price_of_stay(plan.detention, min(last, box.returned) - box.collected + 1)
    :storage => plan.yard_rate * max(min(last + 1, box.unloaded) - box.collected, 0)
    :haulage => 0
  }
}

pub spec fn trips_needed(boxes: [Journey], day: Int) -> Int {
  max(boxes.count(box => box.collected == day), boxes.count(box => box.returned == day))
}

pub spec fn batch_runs_up(schedule: Schedule, charge: Charge, last: Int) -> Int {
  (plan, boxes) = (schedule.plan, schedule.journeys)
  if charge != :haulage {
    return boxes.sum(box => box_runs_up(plan, box, charge, last))
  }

  plan.trip_rate * range_list(schedule.first_day, last + 1).sum(day => trips_needed(boxes, day))
}

// A share of a sum, to the nearest cent, and upward from half a cent.
pub spec fn nearest_cent(sum: Int, share: Int) -> Int {
  sum * share / 10_000 + if sum * share % 10_000 >= 5_000 { 1 } else { 0 }
}

// Whether `part` is less than a cent from the exact share of a sum.
pub spec fn is_within_a_cent(part: Int, sum: Int, share: Int) -> Bool {
  (part - 1) * 10_000 < sum * share < (part + 1) * 10_000
}

pub spec fn batch_owes(schedule: Schedule, charge: Charge, last: Int) -> Int {
  run_up = batch_runs_up(schedule, charge, last)
  if charge == :demurrage { run_up - nearest_cent(run_up, schedule.plan.waiver) } else { run_up }
}
