// The days on which the terminal and the warehouse work.
import time

// A day is counted from 1 January 1970, so that days can be added and compared as numbers.
// The last is 31 December 9999, where dates end.
pub type Day = Int where 0 <= it <= 2_932_896

// The days that a plan may name, which are those of the years 2000 to 2099.
pub type PlanDay = Int where 10_957 <= it <= 47_481

pub const last_plan_day = 47_481

// A search that starts by this day ends before the calendar does.
pub const latest_start = 2_000_000

pub table Weekday | title: Str  | short: Str | initial: Str {
  monday          | "Monday"    | "Mon"      | "M"
  tuesday         | "Tuesday"   | "Tue"      | "T"
  wednesday       | "Wednesday" | "Wed"      | "W"
  thursday        | "Thursday"  | "Thu"      | "T"
  friday          | "Friday"    | "Fri"      | "F"
  saturday        | "Saturday"  | "Sat"      | "S"
  sunday          | "Sunday"    | "Sun"      | "S"
}

pub fn weekday(day: Day) -> Weekday {
  claim Int(result) + 1 == date_of(day).weekday()

  Weekday.all[(day + 3).floor_mod(7)]  // Day 0 was a Thursday.
}

pub fn day_of(year: Int, month: Int, day: Int) -> Day {
  date = time.Date.of(year, month, day) else panic("there's no such date")
  date.day_number()
}

pub fn date_of(day: Day) -> time.Date { time.Date.from_day_number(day) }

// When one place is closed: on some days of every week, and on some dates.
pub data Closures { weekdays: List<Weekday> = [], dates: List<PlanDay> = [] }

pub fn Closures.is_open(self, day: Day) -> Bool {
  // The other claims about closed days ask this function, so here is what it has to answer.
  spec is_weekday_closed = any closed in @weekdays { closed == weekday(day) }
  spec is_date_closed = any closed in @dates { closed == day }
  claim result == not (is_weekday_closed or is_date_closed)

  not @weekdays.has(weekday(day)) and not @dates.any(date => date == day)
}

pub fn Closures.with_weekday_toggled(self, day: Weekday) -> Closures {
  claim result.weekdays.has(day) != @weekdays.has(day)
  claim every other: Weekday {
    other == day or result.weekdays.has(other) == @weekdays.has(other)
  }

  claim result.dates == @dates

  weekdays = Weekday.all.filter(other => @weekdays.has(other) != (other == day))
  Closures { ..self, weekdays }
}

pub fn Closures.without_date(self, day: PlanDay) -> Closures {
  claim every date: PlanDay { result.dates.has(date) == (@dates.has(date) and date != day) }
  claim result.weekdays == @weekdays

  Closures { ..self, dates: @dates.filter(other => other != day) }
}

pub fn Closures.with_date(self, day: PlanDay) -> Closures {
  claim every date: PlanDay { result.dates.has(date) == (@dates.has(date) or date == day) }
  claim result.weekdays == @weekdays

  Closures { ..self, dates: (@without_date(day).dates + [day]).sorted() }
}

pub table Place | title: Str {
  terminal      | "Terminal"
  warehouse     | "Warehouse"
}

// A truck needs both places open, so without a weekday in common no box could ever move.
pub data Calendar { terminal: Closures, warehouse: Closures }
  where share_a_weekday(terminal, warehouse)

fn share_a_weekday(terminal: Closures, warehouse: Closures) -> Bool {
  Weekday.all.any(day => not terminal.weekdays.has(day) and not warehouse.weekdays.has(day))
}

pub fn Calendar.closures(self, place: Place) -> read Closures {
  claim if place == :terminal { result == @terminal }
  claim if place == :warehouse { result == @warehouse }

  if place == :terminal { @terminal } else { @warehouse }
}

// Returns none if the trucks would be left with no weekday.
pub fn Calendar.with_closures(self, place: Place, closures: Closures) -> Calendar? {
  spec other = if place == :terminal { Place.warehouse } else { Place.terminal }
  claim (result is none) == every day: Weekday {
    closures.weekdays.has(day) or @closures(other).weekdays.has(day)
  }

  claim if result is some(changed) {
    changed.closures(place) == closures and changed.closures(other) == @closures(other)
  }

  terminal = if place == :terminal { closures } else { @terminal }
  warehouse = if place == :warehouse { closures } else { @warehouse }
  if not share_a_weekday(terminal, warehouse) { return none }
  Calendar { terminal, warehouse }
}

pub type Work = discharging | hauling | unloading

pub fn Calendar.allows(self, work: Work, day: Day) -> Bool {
  match work {
    :discharging => @terminal.is_open(day)
    :hauling => @terminal.is_open(day) and @warehouse.is_open(day)
    :unloading => @warehouse.is_open(day)
  }
}

// A day after `day` on which both places are sure to be open, so that no search goes past it. No
// date can be closed after `last_plan_day`, so from then on there's one in every week.
pub spec fn Calendar.open_day_after(self, day: Int) -> Int {
  require day <= latest_start
  claim day < result <= max(day, last_plan_day) + 7
  claim @terminal.is_open(result) and @warehouse.is_open(result)

  shared = Weekday.all.first_where(
    it => not @terminal.weekdays.has(it) and not @warehouse.weekdays.has(it)
  ) else :monday
  from = max(day, last_plan_day) + 1
  from + (Int(shared) - from - 3).floor_mod(7)
}

pub fn Calendar.first_day_for(self, work: Work, from: Day) -> Day {
  proved require from <= latest_start
  claim from <= result <= @open_day_after(from) and @allows(work, result)
  claim every earlier in from..result { not @allows(work, earlier) }

  var day = from
  while not @allows(work, day) {
    invariant day <= @open_day_after(from)

    day += 1
  }

  day
}

// The days from `first` to `last`, with both ends.
pub fn days(first: Day, last: Day) -> List<Day> {
  claim result == range_list(first, last + 1)

  List.filled_by(max(last - first + 1, 0), i => Day(first + i))
}
