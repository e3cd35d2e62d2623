// The proofs of what a waiver can and can't do to a plan. The code that works one out is in
// waiver.stet.
import ./bill { Bill, cost }
import ./charges { Charge }
import ./idle { idle_trucks_change_nothing }
import ./owing { batch_runs_up, box_runs_up }
import ./plan { Plan }
import ./schedule { Schedule }
import ./waiver { Share }

pub proof fn a_waiver_moves_no_box(plan: Plan, waiver: Share) {
  claim Schedule(Plan { ..plan, waiver }).journeys == Schedule(plan).journeys

  idle_trucks_change_nothing(Schedule(Plan { ..plan, waiver }), Schedule(plan))
}

pub proof fn only_demurrage_is_waived(plan: Plan, waiver: Share) {
  spec before = Bill(plan).owed
  spec after = Bill(Plan { ..plan, waiver }).owed
  claim after.detention == before.detention
    and after.storage == before.storage
    and after.haulage == before.haulage

  idle_trucks_change_nothing(Schedule(Plan { ..plan, waiver }), Schedule(plan))
}

pub proof fn a_larger_share_never_costs_more(plan: Plan, waiver: Share) {
  claim if waiver >= plan.waiver { 0 <= cost(Plan { ..plan, waiver }) <= cost(plan) }

  idle_trucks_change_nothing(Schedule(Plan { ..plan, waiver }), Schedule(plan))
}

pub proof fn with_nothing_waived_the_contract_is_paid(bill: Bill) {
  require bill.schedule.plan.waiver == 0

  spec schedule = bill.schedule
  claim every charge: Charge {
    bill.owed.get(charge) == batch_runs_up(schedule, charge, schedule.last_day)
  }

  claim every i, owed in bill.running {
    every charge: Charge {
      owed.get(charge) == batch_runs_up(schedule, charge, schedule.first_day + i)
    }
  }

  claim every i, box in schedule.journeys {
    bill.boxes[i].waived == 0
      and bill.boxes[i].total()
        == Charge.all.sum(charge => box_runs_up(schedule.plan, box, charge, box.returned))
  }
}
