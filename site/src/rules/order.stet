// What the haulier is asked to do on each day.
import fields
import ./calendar { Day }
import ./owing { batch_owes }
import ./plan { BookedDay, DayTrucks }
import ./schedule { Schedule }

pub data OrderDay { day: Day, booked: DayTrucks, full_out: Int, empty_back: Int, trips: Int }

pub OrderDay is fields.Fields

// The days from discharge to the last return on which both places are open.
pub fn hauling_days(schedule: Schedule) -> List<Day> {
  spec calendar = schedule.plan.calendar
  claim every day: Day {
    result.has(day)
      == (schedule.first_day <= day <= schedule.last_day
        and calendar.terminal.is_open(day)
        and calendar.warehouse.is_open(day))
  }

  claim every i in 1..result.size { result[i - 1] < result[i] }

  schedule.days().filter(day => schedule.plan.calendar.allows(:hauling, day))
}

pub fn order_for(schedule: Schedule) -> List<OrderDay> {
  claim result.map(row => row.day) == hauling_days(schedule)
  claim every row in result {
    row.booked == schedule.plan.trucks_on(row.day)
      and row.full_out == schedule.journeys.count(box => box.collected == row.day)
      and row.empty_back == schedule.journeys.count(box => box.returned == row.day)
      and row.trips == max(row.full_out, row.empty_back)
      and row.trips <= row.booked
  }

  // No box is left behind or fetched twice, and the trips that are ordered are those that are billed.
  claim result.sum(row => row.full_out) == schedule.journeys.size
  claim result.sum(row => row.empty_back) == schedule.journeys.size
  claim schedule.plan.trip_rate * result.sum(row => row.trips)
    == batch_owes(schedule, :haulage, schedule.last_day)

  hauling_days(schedule).map(day => OrderDay {
    day,
    booked: schedule.plan.trucks_on(day),
    full_out: schedule.collections(day),
    empty_back: schedule.returns(day),
    trips: schedule.trips(day),
  })
}

// The booked dates that have no row in the order.
pub fn unused_dates(schedule: Schedule) -> List<BookedDay> {
  claim every day: BookedDay {
    result.has(day) == (schedule.plan.bookings.has(day) and not hauling_days(schedule).has(day))
  }

  used = hauling_days(schedule)
  schedule.plan.bookings.keys().filter(day => not used.has(day)).sorted()
}
