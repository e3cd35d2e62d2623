// The proof that a bill is the same whether it's added up by box or by day.
import ./calendar { Day }
import ./charges { Charge, for_batch, for_box, for_box_on, for_day }
import ./plan { Plan }
import ./schedule { Journey, Schedule }

// What a box has run up by the end of the day `last`.
spec fn owed_by(plan: Plan, box: Journey, charge: Charge, last: Day) -> Int {
  match charge {
    :demurrage => plan.demurrage.charge(min(last, box.collected) - box.discharged + 1)
    :detention => plan.detention.charge(max(min(last, box.returned) - box.collected + 1, 0))
    :storage => plan.yard_rate * max(min(last + 1, box.unloaded) - box.collected, 0)
    :haulage => 0
  }
}

proof fn one_box_agrees(plan: Plan, box: Journey, charge: Charge, last: Day) {
  require 0 <= box.discharged - 1 <= last
  decreases last
  claim range_list(box.discharged, last + 1).sum(day => for_box_on(plan, box, charge, day))
    == owed_by(plan, box, charge, last)

  if last >= box.discharged { one_box_agrees(plan, box, charge, last - 1) }
}

pub proof fn days_agree_with_boxes(schedule: Schedule, charge: Charge) {
  claim schedule.days().sum(day => for_day(schedule, charge, day)) == for_batch(schedule, charge)

  plan = schedule.plan
  if charge == :haulage {
    sum_scaled(
      schedule.days(),
      plan.trip_rate,
      day => schedule.trips(day),
      day => for_day(schedule, charge, day),
    )
  } else {
    prove every box in schedule.journeys {
      for_box(plan, box, charge) == schedule.days().sum(day => for_box_on(plan, box, charge, day))
    } by {
      one_box_agrees(plan, box, charge, schedule.last_day)
    }

    sum_by_rows_or_columns(
      schedule.journeys,
      schedule.days(),
      (box, day) => for_box_on(plan, box, charge, day),
      box => for_box(plan, box, charge),
      day => for_day(schedule, charge, day),
    )
  }
}
