// A slow, plain version of the rules, written from README.md's words. It lives through the days
// one at a time, where the real rules go box by box and band by band. It must call none of their
// functions, or one slip would change both.
import time
import ./bill { Amounts }
import ./calendar { Closures }
import ./plan { Plan }
import ./tariff { Tariff }

pub data Container {
  collected: Int,
  unloaded: Int,
  returned: Int,
  demurrage: Int = 0,
  detention: Int = 0,
  storage: Int = 0,
  waived: Int = 0,
}

pub fn Container.total(self) -> Int { @demurrage + @detention + @storage }

// One day's trips, and all that's owed by the end of it.
pub data Entry { day: Int, trips: Int, owed: Amounts }

pub data Ledger { discharged: Int, lost_days: Int, boxes: List<Container>, entries: List<Entry> }

pub fn Ledger.new(plan: Plan) -> Ledger {
  var discharged = plan.due + plan.delay
  while is_closed(plan.calendar.terminal, discharged) { discharged += 1 }

  var lost_days = 0
  for day in discharged..discharged + plan.demurrage.free_days {
    if not can_drive(plan, day) { lost_days += 1 }
  }

  var boxes = move_boxes(plan, discharged)
  entries = charge_boxes(plan, discharged, edit boxes)
  credit_boxes(plan, edit boxes)
  Ledger { discharged, lost_days, boxes, entries }
}

pub fn Ledger.owed(self) -> Amounts { @entries[@entries.size - 1].owed }
pub fn Ledger.total(self) -> Int { sum_of(@owed()) }

pub fn sum_of(owed: Amounts) -> Int {
  owed.demurrage + owed.detention + owed.storage + owed.haulage
}

// The plan's ledger for each delay from 0 to 28 days.
pub fn at_every_delay(plan: Plan) -> List<Ledger> {
  List.filled_by(29, delay => Ledger(Plan { ..plan, delay }))
}

pub fn is_closed(closures: Closures, day: Int) -> Bool {
  weekday = time.Date.from_day_number(day).weekday()
  for closed in closures.weekdays {
    if Int(closed) + 1 == weekday { return true }
  }

  closures.dates.any(date => date == day)
}

pub fn can_drive(plan: Plan, day: Int) -> Bool {
  not is_closed(plan.calendar.terminal, day) and not is_closed(plan.calendar.warehouse, day)
}

pub fn trucks_booked(plan: Plan, day: Int) -> Int {
  for date, trucks in plan.bookings {
    if date == day { return trucks }
  }

  plan.trucks
}

// Moves all that it can on each day.
fn move_boxes(plan: Plan, discharged: Int) -> List<Container> {
  var collected = List<Int>(), unloaded = List<Int>(), returned = List<Int>()
  var day = discharged
  while returned.size < plan.boxes {
    if can_drive(plan, day) {
      trucks = trucks_booked(plan, day)
      returned.grow_by(min(trucks, unloaded.size - returned.size), day)
      room = plan.yard_places + plan.unloading - (collected.size - unloaded.size)
      collected.grow_by(min(min(trucks, room), plan.boxes - collected.size), day)
    }

    if not is_closed(plan.calendar.warehouse, day) {
      unloaded.grow_by(min(plan.unloading, collected.size - unloaded.size), day)
    }

    day += 1
  }

  List.filled_by(plan.boxes, i => Container {
    collected: collected[i],
    unloaded: unloaded[i],
    returned: returned[i],
  })
}

// Charges each box for where it is on each day, until the last one is back.
fn charge_boxes(plan: Plan, discharged: Int, edit boxes: List<Container>) -> List<Entry> {
  var entries = List<Entry>(), haulage = 0, day = discharged
  while boxes.any(box => box.returned >= day) {
    for edit box in boxes {
      if day <= box.collected {
        box.demurrage += daily_rate(plan.demurrage, day - discharged)
      }

      if box.collected <= day <= box.returned {
        box.detention += daily_rate(plan.detention, day - box.collected)
      }

      if box.collected <= day < box.unloaded { box.storage += plan.yard_rate }
    }

    trips = max(boxes.count(box => box.collected == day), boxes.count(box => box.returned == day))
    haulage += trips * plan.trip_rate
    demurrage = boxes.sum(box => box.demurrage)
    owed = Amounts {
      demurrage: demurrage - credit_for(plan, demurrage),
      detention: boxes.sum(box => box.detention),
      storage: boxes.sum(box => box.storage),
      haulage,
    }

    entries.push(Entry { day, trips, owed })
    day += 1
  }

  entries
}

fn credit_for(plan: Plan, demurrage: Int) -> Int {
  exact = demurrage * plan.waiver
  (below, above) = (exact.floor_div(10_000), exact.ceil_div(10_000))
  if exact - below * 10_000 < above * 10_000 - exact { below } else { above }
}

// Rounds each box's share down, and lines the boxes up for the spare cents by what they lost.
fn credit_boxes(plan: Plan, edit boxes: List<Container>) {
  exact = boxes.map(box => box.demurrage * plan.waiver)
  spare = credit_for(plan, boxes.sum(box => box.demurrage)) - exact.sum(it => it / 10_000)
  queue = List.filled_by(boxes.size, i => i).sorted_by(i => (-(exact[i] % 10_000), i))
  for place, i in queue {
    boxes[i].waived = exact[i] / 10_000 + if place < spare { 1 } else { 0 }
    boxes[i].demurrage -= boxes[i].waived
  }
}

fn daily_rate(tariff: Tariff, days_before: Int) -> Int {
  var left = days_before
  for (days, rate) in [
    (Int(tariff.free_days), 0),
    (Int(tariff.first_days), Int(tariff.first_rate)),
    (Int(tariff.second_days), Int(tariff.second_rate)),
  ] {
    if left < days { return rate }
    left -= days
  }

  tariff.last_rate
}
