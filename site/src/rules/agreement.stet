// The proof that a bill comes to what's run up, whether it's added up by box or by day.
import ./calendar { Day }
import ./charges { Charge, for_box_on, for_day }
import ./owing { batch_runs_up, box_runs_up, price_of_stay }
import ./plan { Plan }
import ./schedule { Journey, Schedule }
import ./tariff { Stay, Tariff }

pub proof fn bands_add_up(tariff: Tariff, stay: Stay) {
  decreases stay
  claim tariff.charge(stay) == price_of_stay(tariff, stay)

  if stay > 0 { bands_add_up(tariff, stay - 1) }
}

pub proof fn nothing_is_owed_before_discharge(schedule: Schedule, charge: Charge) {
  claim batch_runs_up(schedule, charge, schedule.first_day - 1) == 0
}

proof fn a_day_adds_to_a_box(plan: Plan, box: Journey, charge: Charge, day: Day) {
  claim box_runs_up(plan, box, charge, day)
    == box_runs_up(plan, box, charge, day - 1) + for_box_on(plan, box, charge, day)
}

proof fn a_day_adds_to_boxes(plan: Plan, boxes: [Journey], charge: Charge, day: Day) {
  claim boxes.sum(box => box_runs_up(plan, box, charge, day))
    == boxes.sum(box => box_runs_up(plan, box, charge, day - 1))
      + boxes.sum(box => for_box_on(plan, box, charge, day))

  if boxes.last() is some(last) {
    a_day_adds_to_boxes(plan, boxes[..boxes.size - 1], charge, day)
    a_day_adds_to_a_box(plan, last, charge, day)
  }
}

pub proof fn a_day_adds_to_the_batch(schedule: Schedule, charge: Charge, day: Day) {
  require day >= schedule.first_day
  claim batch_runs_up(schedule, charge, day)
    == batch_runs_up(schedule, charge, day - 1) + for_day(schedule, charge, day)

  if charge != :haulage {
    a_day_adds_to_boxes(schedule.plan, schedule.journeys, charge, day)
  }
}
