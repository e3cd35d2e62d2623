// Everything that the forwarder can adjust.
import json { Json }
import ./calendar { Calendar, Closures, Day, PlanDay, day_of }
import ./tariff { Rate, Tariff }
import ./waiver { Share }

pub const max_delay = 28
pub const max_boxes = 40
pub const max_trucks = 8
pub const max_unloading = 12

pub type Delay = Int where 0 <= it <= max_delay
pub type Boxes = Int where 1 <= it <= max_boxes
pub type Trucks = Int where 1 <= it <= max_trucks
pub type Unloading = Int where 1 <= it <= max_unloading
pub type YardPlaces = Int where 0 <= it <= max_boxes

// The trucks go on past the last day on which a ship can be due, and each day that's booked with
// none puts the end off again. So a booking can be as late as the year 4707, which still leaves the
// calendar room for every box to go back.
pub const last_booked_day = 1_000_000

pub type BookedDay = Int where 0 <= it <= last_booked_day
pub type DayTrucks = Int where 0 <= it <= max_trucks

pub data Plan {
  due: PlanDay,
  delay: Delay,
  boxes: Boxes,
  trucks: Trucks,  // For each date that has no booking.
  bookings: Map<BookedDay, DayTrucks> = Map(),
  trip_rate: Rate,
  unloading: Unloading,  // Boxes a day.
  yard_places: YardPlaces,
  yard_rate: Rate,  // For one full box and one night.
  demurrage: Tariff,
  waiver: Share = 0,  // Of the demurrage.
  detention: Tariff,
  calendar: Calendar,
}

pub Plan is Json

pub spec fn differ_only_in_bookings(one: Plan, other: Plan) -> Bool {
  identical(Plan { ..one, bookings: other.bookings }, other)
}

pub spec fn differ_only_in_trucks(one: Plan, other: Plan) -> Bool {
  identical(Plan { ..one, trucks: other.trucks, bookings: other.bookings }, other)
}

pub fn Plan.arrival(self) -> Day { @due + @delay }

// A ship that finds the terminal closed waits for it to open.
pub fn Plan.discharge_day(self) -> Day {
  claim result >= @due + @delay and @calendar.terminal.is_open(result)
  claim every day in @due + @delay..result { not @calendar.terminal.is_open(day) }

  @calendar.first_day_for(:discharging, @arrival())
}

pub fn Plan.booking_on(self, day: Day) -> DayTrucks? { @bookings.get(try BookedDay.of(day)) }

pub fn Plan.trucks_on(self, day: Day) -> DayTrucks {
  // The other claims about a day's trucks ask this function, so here is what it has to answer.
  claim every date, booked in @bookings { date != day or result == booked }
  claim result == @trucks or any date, _ in @bookings { date == day }

  @booking_on(day) else @trucks
}

pub fn Plan.with_booking(self, day: BookedDay, trucks: DayTrucks) -> Plan {
  claim result.booking_on(day) == trucks
  claim every other: Day {
    other == day or result.booking_on(other) == @booking_on(other)
  }

  claim differ_only_in_bookings(result, self)
  claim never panics

  // There are too few dates to fill a Map.
  proof pigeonhole_in_range(@bookings.keys(), date => date, 0, last_booked_day + 1)
  var plan = self
  plan.bookings[day] = trucks
  plan
}

pub fn Plan.without_booking(self, day: BookedDay) -> Plan {
  claim result.booking_on(day) is none
  claim every other: Day {
    other == day or result.booking_on(other) == @booking_on(other)
  }

  claim differ_only_in_bookings(result, self)

  var plan = self
  plan.bookings.swap_remove(day)
  plan
}

// The plan with one number of trucks for every day.
pub fn Plan.flat(self, trucks: Trucks) -> Plan {
  claim every day: Day { result.trucks_on(day) == trucks }

  Plan { ..self, trucks, bookings: Map() }
}

const good_friday: PlanDay = day_of(2027, 3, 26)
const easter_monday: PlanDay = day_of(2027, 3, 29)

// The ship is due on a Monday and comes on the Friday. A longer delay runs into Easter.
pub const sample = Plan {
  due: day_of(2027, 3, 8),
  delay: 4,
  boxes: 14,
  trucks: 2,
  trip_rate: 110_00,
  unloading: 2,
  yard_places: 8,
  yard_rate: 22_50,
  demurrage: Tariff {
    free_days: 5,
    first_days: 3,
    first_rate: 120_00,
    second_days: 4,
    second_rate: 192_50,
    last_rate: 275_00,
  },
  detention: Tariff {
    free_days: 4,
    first_days: 3,
    first_rate: 75_00,
    second_days: 4,
    second_rate: 125_00,
    last_rate: 180_00,
  },
  calendar: Calendar {
    terminal: Closures { weekdays: [:sunday], dates: [good_friday] },
    warehouse: Closures { weekdays: [:saturday, :sunday], dates: [good_friday, easter_monday] },
  },
}
