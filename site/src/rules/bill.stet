// The figures that the plates show for one plan.
import ./agreement { days_agree_with_boxes }
import ./charges { Charge, box_total, for_batch, for_day }
import ./plan { Plan }
import ./schedule { Schedule }
import ./tariff { Cents }

pub data Amounts {
  demurrage: Cents = 0,
  detention: Cents = 0,
  storage: Cents = 0,
  haulage: Cents = 0,
}

fn amounts(of: fn(Charge) -> Cents) -> Amounts {
  Amounts {
    demurrage: of(:demurrage),
    detention: of(:detention),
    storage: of(:storage),
    haulage: of(:haulage),
  }
}

pub fn Amounts.get(self, charge: Charge) -> Cents {
  match charge {
    :demurrage => @demurrage
    :detention => @detention
    :storage => @storage
    :haulage => @haulage
  }
}

pub fn Amounts.total(self) -> Cents { @demurrage + @detention + @storage + @haulage }

pub fn owed_for(schedule: Schedule) -> Amounts { amounts(charge => for_batch(schedule, charge)) }

pub type Bill {
  pub readonly schedule: Schedule,
  pub readonly owed: Amounts,
  pub readonly running: List<Amounts>,  // What's owed by the end of each of the schedule's days.
}
  // The ribbons and the trucks add up to the bill, and the mounting bill ends at it.
  claim @schedule.journeys.sum(box => box_total(@schedule.plan, box)) + @owed.haulage
    == @owed.total()
  claim @running.last() == @owed
  claim @running.size == @schedule.last_day - @schedule.first_day + 1
  // The bill never falls from one day to the next.
  claim every i in 1..@running.size { @running[i - 1].total() <= @running[i].total() }

pub fn Bill.new(plan: Plan) -> Bill {
  claim identical(result.schedule, Schedule(plan)) and result.owed == owed_for(Schedule(plan))

  schedule = Schedule(plan)
  Bill { owed: owed_for(schedule), running: running_totals(schedule), schedule }
}

fn running_totals(schedule: Schedule) -> List<Amounts> {
  claim result.last() == owed_for(schedule)
  claim result.size == schedule.last_day - schedule.first_day + 1
  claim every i in 1..result.size { result[i - 1].total() <= result[i].total() }

  days = schedule.days()
  var running = List<Amounts>(), so_far = Amounts {}
  for at, day in days {
    invariant every charge: Charge {
      so_far.get(charge) == days[..at].sum(done => for_day(schedule, charge, done))
    }

    invariant at == 0 or running.last() == so_far

    so_far = amounts(charge => so_far.get(charge) + for_day(schedule, charge, day))
    running.push(so_far)
  }

  prove every charge: Charge { so_far.get(charge) == for_batch(schedule, charge) } by {
    days_agree_with_boxes(schedule, charge)
  }

  running
}

pub fn Bill.total(self) -> Cents { @owed.total() }
