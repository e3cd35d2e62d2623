// Proposes cheap bookings for search.stet, which checks each against the real rules. Those would
// take too long over the thousands that are tried here, so this file has a quicker way to price
// one.
import ./calendar { Day }
import ./order { hauling_days }
import ./plan { BookedDay, DayTrucks, Plan, max_trucks }
import ./schedule { Schedule }
import ./tariff { Cents }
import ./waiver { credit_note }

// A day on which the warehouse works.
data Workday { day: Day, can_haul: Bool }

// The trips on each day that's open to trucks, until the last box is back.
data Draft { trips: List<DayTrucks>, cost: Cents }

// Begins with the schedule's trips, and keeps making the change to one day that saves the most.
pub fn propose(start: Schedule) -> Map<BookedDay, DayTrucks> {
  var pricer = Pricer { plan: start.plan, discharged: start.first_day }
  var draft = pricer.price(hauling_days(start).map(day => DayTrucks(start.trips(day))))
  while pricer.best_change(draft) is some(cheaper) { draft = cheaper }

  var proposed = Map<BookedDay, DayTrucks>()
  open_days = pricer.workdays.filter(it => it.can_haul)
  for row, trips in draft.trips { proposed[BookedDay(open_days[row].day)] = trips }
  proposed
}

// `workdays` has as many as have been needed so far.
type Pricer { plan: Plan, discharged: Day, workdays: List<Workday> = [] }

fn Pricer.best_change(edit self, draft: Draft) -> Draft? {
  var best: Draft? = none, trucks = copy draft.trips
  for row, was in draft.trips {
    for other in 0..=max_trucks {
      if other == was { continue }
      trucks[row] = other
      changed = @price(trucks)

      // Once a truck stands idle, more would too.
      if changed.trips[row] < other { break }
      if changed.cost < (best?.cost else draft.cost) { best = changed }
    }

    trucks[row] = was
  }

  best
}

// Days beyond the end of `trucks` have the plan's usual number.
fn Pricer.price(edit self, trucks: [DayTrucks]) -> Draft {
  var trips = List<DayTrucks>(), cost = 0, demurrage = 0
  var collected = List<Day>(), unloaded = 0, returned = 0, at = 0
  while returned < @plan.boxes {
    if at == @workdays.size { @add_workday() }
    day = @workdays[at].day
    if @workdays[at].can_haul {
      booked = trucks.get(trips.size) else @plan.trucks
      room = @plan.yard_places + @plan.unloading - (collected.size - unloaded)
      out = min(booked, min(room, @plan.boxes - collected.size))
      back = min(booked, unloaded - returned)
      trips.push(max(out, back))
      cost += max(out, back) * @plan.trip_rate
      demurrage += out * @plan.demurrage.charge(day - @discharged + 1)
      for _ in 0..out { collected.push(day) }
      for _ in 0..back {
        cost += @plan.detention.charge(day - collected[returned] + 1)
        returned += 1
      }
    }

    for _ in 0..min(@plan.unloading, collected.size - unloaded) {
      cost += @plan.yard_rate * (day - collected[unloaded])
      unloaded += 1
    }

    at += 1
  }

  Draft { trips, cost: cost + demurrage - credit_note(demurrage, @plan.waiver) }
}

fn Pricer.add_workday(edit self) {
  var day = if @workdays.last() is some(last) { last.day + 1 } else { Int(@discharged) }
  while not @plan.calendar.allows(:unloading, day) { day += 1 }
  @workdays.push(Workday { day, can_haul: @plan.calendar.allows(:hauling, day) })
}
