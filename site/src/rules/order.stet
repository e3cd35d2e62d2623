// What the haulier is asked to do on each day.
import fields
import ./bill { cost }
import ./calendar { Day }
import ./charges { trip_count }
import ./idle { idle_trucks_change_nothing }
import ./owing { batch_owes }
import ./plan { BookedDay, DayTrucks, Plan }
import ./schedule { Journey, Schedule }

pub data OrderDay { day: Day, booked: DayTrucks, full_out: Int, empty_back: Int, trips: Int }

pub OrderDay is fields.Fields

// The days from discharge to the last return on which both places are open.
pub fn hauling_days(schedule: Schedule) -> List<Day> {
  spec calendar = schedule.plan.calendar
  claim every day: Day {
    result.has(day)
      == (schedule.first_day <= day <= schedule.last_day
        and calendar.terminal.is_open(day)
        and calendar.warehouse.is_open(day))
  }

  claim every later in 0..result.size {
    every earlier in 0..later { result[earlier] < result[later] }
  }

  days = schedule.days()
  prove every day in schedule.first_day..=schedule.last_day { days.has(day) } by {
    prove days[day - schedule.first_day] == day
  }

  days.filter(day => schedule.plan.calendar.allows(:hauling, day))
}

pub fn order_for(schedule: Schedule) -> List<OrderDay> {
  claim result.map(row => row.day) == hauling_days(schedule)
  claim every row in result {
    row.booked == schedule.plan.trucks_on(row.day)
      and row.full_out == schedule.journeys.count(box => box.collected == row.day)
      and row.empty_back == schedule.journeys.count(box => box.returned == row.day)
      and row.trips == max(row.full_out, row.empty_back)
      and row.trips <= row.booked
  }

  // No box is left behind or fetched twice, and the trips that are ordered are those that are
  // billed.
  claim result.sum(row => row.full_out) == schedule.journeys.size
  claim result.sum(row => row.empty_back) == schedule.journeys.size
  claim result.sum(row => row.trips) == trip_count(schedule)
  claim schedule.plan.trip_rate * result.sum(row => row.trips)
    == batch_owes(schedule, :haulage, schedule.last_day)

  proof the_rows_have_every_collection(schedule)
  proof the_rows_have_every_return(schedule)
  proof the_rows_have_every_trip(schedule)
  hauling_days(schedule).map(day => OrderDay {
    day,
    booked: schedule.plan.trucks_on(day),
    full_out: schedule.collections(day),
    empty_back: schedule.returns(day),
    trips: schedule.trips(day),
  })
}

// The booked dates that have no row in the order.
pub fn unused_dates(schedule: Schedule) -> List<BookedDay> {
  claim every day: BookedDay {
    result.has(day) == (schedule.plan.bookings.has(day) and not hauling_days(schedule).has(day))
  }

  used = hauling_days(schedule)
  schedule.plan.bookings.keys().filter(day => not used.has(day)).sorted()
}

// Whatever number a date outside the order is given, the boxes move as they did, at the same cost.
pub proof fn an_unused_booking_does_nothing(plan: Plan, day: BookedDay, trucks: DayTrucks) {
  claim if not hauling_days(Schedule(plan)).has(day) {
    Schedule(plan.with_booking(day, trucks)).journeys == Schedule(plan).journeys
      and cost(plan.with_booking(day, trucks)) == cost(plan)
  }

  if not hauling_days(Schedule(plan)).has(day) {
    idle_trucks_change_nothing(Schedule(plan.with_booking(day, trucks)), Schedule(plan))
  }
}

proof fn the_rows_have_every_collection(schedule: Schedule) {
  claim hauling_days(schedule).sum(day => schedule.collections(day)) == schedule.journeys.size

  each_box_counts_once(hauling_days(schedule), schedule.journeys, box => box.collected)
}

proof fn the_rows_have_every_return(schedule: Schedule) {
  claim hauling_days(schedule).sum(day => schedule.returns(day)) == schedule.journeys.size

  each_box_counts_once(hauling_days(schedule), schedule.journeys, box => box.returned)
}

proof fn the_rows_have_every_trip(schedule: Schedule) {
  claim hauling_days(schedule).sum(day => schedule.trips(day)) == trip_count(schedule)

  prove every day: Day {
    schedule.plan.calendar.allows(:hauling, day) or schedule.trips(day) == 0
  }

  filter_sum(
    schedule.days(),
    day => schedule.plan.calendar.allows(:hauling, day),
    day => schedule.trips(day),
  )
}

proof fn each_box_counts_once(days: [Day], boxes: [Journey], moved: fn(Journey) -> Day) {
  require every later in 0..days.size {
    every earlier in 0..later { days[earlier] < days[later] }
  }

  claim days.sum(day => boxes.count(box => moved(box) == day))
    == boxes.count(box => days.has(moved(box)))
  claim if every box in boxes { days.has(moved(box)) } {
    days.sum(day => boxes.count(box => moved(box) == day)) == boxes.size
  }

  if days.last() is some(last) {
    before = days[..days.size - 1]
    each_box_counts_once(before, boxes, moved)
  }
}
