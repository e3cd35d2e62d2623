// Says in words what has changed between two plans.
import ./rules/calendar { Calendar, Place }
import ./rules/plan { Plan }
import ./rules/tariff { Tariff }
import ./words { full_date, lateness, money, percent }

pub fn differences(from: Plan, to: Plan) -> List<Text> {
  var changes = List<Text>()
  before = settings(from)
  for i, (name, now) in settings(to) {
    was = before[i].1
    if was != now { changes.push("{name} {was} → {now}") }
  }

  changes += booking_changes(from, to)
  for place in Place.all {
    changes += closure_changes(place, from.calendar, to.calendar)
  }

  changes
}

fn settings(plan: Plan) -> List<(Text, Text)> {
  [
    ("Ship due", full_date(plan.due)),
    ("Ship", lateness(plan.delay)),
    ("Containers", "{plan.boxes}"),
    ("Trucks", "{plan.trucks}"),
    ("Unloaded a day", "{plan.unloading}"),
    ("Yard places", "{plan.yard_places}"),
    ("Yard rate", money(plan.yard_rate)),
    ("Round trip", money(plan.trip_rate)),
    ("Free days at the terminal", "{plan.demurrage.free_days}"),
    ("Demurrage", bands(plan.demurrage)),
    ("Share waived", percent(plan.waiver)),
    ("Free days outside", "{plan.detention.free_days}"),
    ("Detention", bands(plan.detention)),
  ]
}

fn bands(tariff: Tariff) -> Text {
  "{tariff.first_days} × {money(tariff.first_rate)}, "
    + "{tariff.second_days} × {money(tariff.second_rate)}, then {money(tariff.last_rate)}"
}

// A search books every row, mostly with the trucks that it had, so those dates are only counted.
fn booking_changes(from: Plan, to: Plan) -> List<Text> {
  var changes = List<Text>(), alike = 0
  for day in Set.of((from.bookings.keys() + to.bookings.keys()).sorted()) {
    if from.booking_on(day) == to.booking_on(day) { continue }
    (was, now) = (from.trucks_on(day), to.trucks_on(day))
    if was == now { alike += 1 } else { changes.push("Trucks on {full_date(day)}: {was} → {now}") }
  }

  if alike > 0 {
    noun = if changes.is_empty() { "date" } else { "other date" }
    changes.push("{alike.with_noun(noun, "{noun}s")} booked or cleared, with the same trucks")
  }

  changes
}

fn closure_changes(place: Place, from: Calendar, to: Calendar) -> List<Text> {
  (before, after) = (closed_days(from, place), closed_days(to, place))
  closed = after.filter(day => not before.has(day)).map(day => "{place.title} closed on {day}")
  opened = before.filter(day => not after.has(day)).map(day => "{place.title} reopened on {day}")
  closed + opened
}

fn closed_days(calendar: Calendar, place: Place) -> Set<Text> {
  closures = calendar.closures(place)
  Set.of(closures.weekdays.map(day => "{day.title}s") + closures.dates.map(day => full_date(day)))
}
