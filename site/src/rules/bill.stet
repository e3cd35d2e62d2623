// The figures that the plates show for one plan.
import ./agreement { a_day_adds_to_the_batch, nothing_is_owed_before_discharge }
import ./charges { Charge, for_batch, for_box, for_day, terminal_days }
import ./owing { batch_owes, batch_runs_up, box_runs_up, is_within_a_cent, nearest_cent }
import ./plan { Plan, max_boxes }
import ./schedule { Journey, Schedule }
import ./tariff { Cents, leaving_sooner_never_costs_more, max_rate }
import ./waiver { Share, credit_note, share_out }

pub data Amounts {
  demurrage: Cents = 0,
  detention: Cents = 0,
  storage: Cents = 0,
  haulage: Cents = 0,
}

fn amounts(of: fn(Charge) -> Cents) -> Amounts {
  Amounts {
    demurrage: of(:demurrage),
    detention: of(:detention),
    storage: of(:storage),
    haulage: of(:haulage),
  }
}

pub fn Amounts.get(self, charge: Charge) -> Cents {
  match charge {
    :demurrage => @demurrage
    :detention => @detention
    :storage => @storage
    :haulage => @haulage
  }
}

pub fn Amounts.total(self) -> Cents { @demurrage + @detention + @storage + @haulage }

fn Amounts.after_waiver(self, share: Share) -> Amounts {
  Amounts { ..self, demurrage: @demurrage - credit_note(@demurrage, share) }
}

spec fn is_owed_by(owed: Amounts, schedule: Schedule, day: Int) -> Bool {
  owed.demurrage == batch_owes(schedule, :demurrage, day)
    and owed.detention == batch_owes(schedule, :detention, day)
    and owed.storage == batch_owes(schedule, :storage, day)
    and owed.haulage == batch_owes(schedule, :haulage, day)
}

pub fn owed_for(schedule: Schedule) -> Amounts {
  claim is_owed_by(result, schedule, schedule.last_day)
  claim never panics
  claim terminates

  amounts(charge => for_batch(schedule, charge)).after_waiver(schedule.plan.waiver)
}

// No box can run up more before the calendar ends.
pub type BoxCents = Int where 0 <= it <= 3_000_000_000_000

// What one box pays. Its part of the credit note, `waived`, is already off its demurrage.
pub data BoxBill { demurrage: BoxCents, detention: BoxCents, storage: BoxCents, waived: BoxCents }

pub fn BoxBill.total(self) -> Cents { @demurrage + @detention + @storage }

spec fn is_billed_for(owed: BoxBill, plan: Plan, box: Journey) -> Bool {
  demurrage = box_runs_up(plan, box, :demurrage, box.returned)
  owed.demurrage == demurrage - owed.waived
    and 0 <= owed.waived <= demurrage
    and is_within_a_cent(owed.waived, demurrage, plan.waiver)
    and owed.detention == box_runs_up(plan, box, :detention, box.returned)
    and owed.storage == box_runs_up(plan, box, :storage, box.returned)
}

spec fn credit_due(schedule: Schedule) -> Int {
  nearest_cent(batch_runs_up(schedule, :demurrage, schedule.last_day), schedule.plan.waiver)
}

fn box_bills(schedule: Schedule) -> List<BoxBill> {
  claim result.size == schedule.journeys.size
  claim every i, owed in result { is_billed_for(owed, schedule.plan, schedule.journeys[i]) }
  claim result.sum(box => box.waived) == credit_due(schedule)
  claim result.sum(box => box.demurrage) == batch_owes(schedule, :demurrage, schedule.last_day)
  claim result.sum(box => box.total()) + batch_owes(schedule, :haulage, schedule.last_day)
    == Charge.all.sum(charge => batch_owes(schedule, charge, schedule.last_day))
  claim every later in 0..result.size {
    every earlier in 0..later { result[earlier].demurrage <= result[later].demurrage }
  }

  (plan, boxes) = (schedule.plan, schedule.journeys)
  demurrage = boxes.map(box => for_box(plan, box, :demurrage))
  prove demurrage.sum() == batch_runs_up(schedule, :demurrage, schedule.last_day)
  prove every charge: Charge {
    charge == :haulage
      or batch_runs_up(schedule, charge, schedule.last_day)
        == boxes.sum(box => box_runs_up(plan, box, charge, box.returned))
  }

  prove every later in 0..boxes.size {
    every earlier in 0..later { demurrage[earlier] <= demurrage[later] }
  } by {
    leaving_sooner_never_costs_more(
      plan.demurrage,
      terminal_days(boxes[earlier]),
      terminal_days(boxes[later]),
    )
  }

  waived = share_out(demurrage, plan.waiver)
  bills = List.filled_by(boxes.size, i => BoxBill {
    demurrage: demurrage[i] - waived[i],
    detention: for_box(plan, boxes[i], :detention),
    storage: for_box(plan, boxes[i], :storage),
    waived: waived[i],
  })

  proof the_boxes_add_up(bills, waived, plan, boxes)
  bills
}

proof fn the_boxes_add_up(bills: [BoxBill], waived: [Cents], plan: Plan, boxes: [Journey]) {
  require bills.size == boxes.size and waived.size == boxes.size
  require every i, owed in bills {
    owed.waived == waived[i] and is_billed_for(owed, plan, boxes[i])
  }

  claim bills.sum(owed => owed.waived) == waived.sum()
  claim bills.sum(owed => owed.demurrage)
    == boxes.sum(box => box_runs_up(plan, box, :demurrage, box.returned)) - waived.sum()
  claim bills.sum(owed => owed.total())
    == bills.sum(owed => owed.demurrage)
      + boxes.sum(box => box_runs_up(plan, box, :detention, box.returned))
      + boxes.sum(box => box_runs_up(plan, box, :storage, box.returned))

  last = boxes.size - 1
  if last >= 0 {
    the_boxes_add_up(bills[..last], waived[..last], plan, boxes[..last])
  }
}

pub type Bill {
  pub readonly schedule: Schedule,
  pub readonly owed: Amounts,
  pub readonly boxes: List<BoxBill>,    // One for each of the schedule's journeys.
  pub readonly running: List<Amounts>,  // What's owed by the end of each of the schedule's days.
}
  // The ribbons and the trucks add up to the bill.
  claim @boxes.sum(box => box.total()) + @owed.haulage == @owed.total()
  claim @boxes.sum(box => box.demurrage) == @owed.demurrage
  // Each box pays its own charges, less its part of the credit note.
  claim @boxes.size == @schedule.journeys.size
  claim every i, owed in @boxes { is_billed_for(owed, @schedule.plan, @schedule.journeys[i]) }
  claim @boxes.sum(box => box.waived) == credit_due(@schedule)
  // Boxes leave in turn, and none pays more demurrage than one that stays as long or longer.
  claim every later in 0..@boxes.size {
    every earlier in 0..later { @boxes[earlier].demurrage <= @boxes[later].demurrage }
  }
  // The mounting bill ends at the bill.
  claim @running.last() == @owed
  claim @running.size == @schedule.last_day - @schedule.first_day + 1
  // Each day's figure is what's owed by the end of that day.
  claim every i, owed in @running { is_owed_by(owed, @schedule, @schedule.first_day + i) }
  // The bill never falls from one day to the next.
  claim every i in 1..@running.size { @running[i - 1].total() <= @running[i].total() }

pub fn Bill.new(plan: Plan) -> Bill {
  claim identical(result.schedule, Schedule(plan)) and result.owed == owed_for(Schedule(plan))
  claim never panics
  claim terminates

  schedule = Schedule(plan)
  Bill {
    owed: owed_for(schedule),
    boxes: box_bills(schedule),
    running: running_totals(schedule),
    schedule,
  }
}

fn running_totals(schedule: Schedule) -> List<Amounts> {
  claim result.last() == owed_for(schedule)
  claim result.size == schedule.last_day - schedule.first_day + 1
  claim every i, owed in result { is_owed_by(owed, schedule, schedule.first_day + i) }
  claim every i in 1..result.size { result[i - 1].total() <= result[i].total() }

  prove every charge: Charge { batch_runs_up(schedule, charge, schedule.first_day - 1) == 0 } by {
    nothing_is_owed_before_discharge(schedule, charge)
  }

  var running = List<Amounts>(), so_far = Amounts {}
  for at, day in schedule.days() {
    invariant every charge: Charge {
      so_far.get(charge) == batch_runs_up(schedule, charge, schedule.first_day + at - 1)
    }

    invariant running.size == at
    invariant every charge: Charge { 0 <= so_far.get(charge) <= at * max_boxes * max_rate }
    invariant every i, owed in running { is_owed_by(owed, schedule, schedule.first_day + i) }

    so_far = amounts(charge => so_far.get(charge) + for_day(schedule, charge, day))
    prove every charge: Charge { so_far.get(charge) == batch_runs_up(schedule, charge, day) } by {
      a_day_adds_to_the_batch(schedule, charge, day)
    }

    running.push(so_far.after_waiver(schedule.plan.waiver))
  }

  running
}

pub fn Bill.credit_note(self) -> Cents {
  claim result == credit_due(@schedule)
  claim @owed.demurrage == batch_runs_up(@schedule, :demurrage, @schedule.last_day) - result

  @boxes.sum(box => box.waived)
}

pub fn Bill.total(self) -> Cents {
  claim result == Charge.all.sum(charge => batch_owes(@schedule, charge, @schedule.last_day))

  @owed.total()
}

pub proof fn a_box_pays_every_charge(bill: Bill) {
  claim every i, box in bill.schedule.journeys {
    bill.boxes[i].total() + bill.boxes[i].waived
      == Charge.all.sum(charge => box_runs_up(bill.schedule.plan, box, charge, box.returned))
  }
}

// A plan's total, without the work of a whole Bill.
pub fn cost(plan: Plan) -> Cents {
  claim never panics
  claim terminates

  owed_for(Schedule(plan)).total()
}

pub proof fn the_cost_is_the_bills_total(plan: Plan) {
  claim if Bill(plan).total() returns billed { cost(plan) == billed }
}
