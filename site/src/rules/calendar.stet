// The days on which the terminal and the warehouse work.
import time

// A day is counted from 1 January 1970, so that days can be added and compared as numbers.
// The last is 31 December 9999, where dates end.
pub type Day = Int where 0 <= it <= 2_932_896

// The days that a plan may name, which are those of the years 2000 to 2099.
pub type PlanDay = Int where 10_957 <= it <= 47_481

pub table Weekday | title: Str  | short: Str | initial: Str {
  monday          | "Monday"    | "Mon"      | "M"
  tuesday         | "Tuesday"   | "Tue"      | "T"
  wednesday       | "Wednesday" | "Wed"      | "W"
  thursday        | "Thursday"  | "Thu"      | "T"
  friday          | "Friday"    | "Fri"      | "F"
  saturday        | "Saturday"  | "Sat"      | "S"
  sunday          | "Sunday"    | "Sun"      | "S"
}

pub fn weekday(day: Day) -> Weekday {
  Weekday.all[(day + 3).floor_mod(7)]  // Day 0 was a Thursday.
}

pub fn day_of(year: Int, month: Int, day: Int) -> Day {
  date = time.Date.of(year, month, day) else panic("there's no such date")
  date.day_number()
}

pub fn date_of(day: Day) -> time.Date { time.Date.from_day_number(day) }

// When one place is closed: on some days of every week, and on some dates.
pub data Closures { weekdays: List<Weekday> = [], dates: List<PlanDay> = [] }

pub fn Closures.is_open(self, day: Day) -> Bool {
  not @weekdays.has(weekday(day)) and not @dates.any(date => date == day)
}

pub table Place | title: Str {
  terminal      | "Terminal"
  warehouse     | "Warehouse"
}

// A truck needs both places open, so without a weekday in common no box could ever move.
pub data Calendar { terminal: Closures, warehouse: Closures }
  where share_a_weekday(terminal, warehouse)

fn share_a_weekday(terminal: Closures, warehouse: Closures) -> Bool {
  Weekday.all.any(day => not terminal.weekdays.has(day) and not warehouse.weekdays.has(day))
}

pub type Work = discharging | hauling | unloading

pub fn Calendar.allows(self, work: Work, day: Day) -> Bool {
  match work {
    :discharging => @terminal.is_open(day)
    :hauling => @terminal.is_open(day) and @warehouse.is_open(day)
    :unloading => @warehouse.is_open(day)
  }
}

pub fn Calendar.first_day_for(self, work: Work, from: Day) -> Day {
  claim result >= from and @allows(work, result)
  claim every earlier in from..result { not @allows(work, earlier) }

  var day = from
  while not @allows(work, day) { day += 1 }
  day
}

// The days from `first` to `last`, with both ends.
pub fn days(first: Day, last: Day) -> List<Day> {
  claim result == range_list(first, last + 1)

  List.filled_by(max(last - first + 1, 0), i => Day(first + i))
}
