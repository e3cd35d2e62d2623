// The proof that a truck that doesn't run makes no difference. So the search can take such trucks
// off a booking, and an unused booking does nothing. It holds whatever share either plan waives.
import ./calendar { Day }
import ./charges { Charge }
import ./owing { batch_owes, batch_runs_up, trips_needed }
import ./plan { Plan, differ_only_in_trucks }
import ./schedule { Journey, Schedule }

spec fn differ_only_in_trucks_and_waiver(one: Plan, other: Plan) -> Bool {
  differ_only_in_trucks(Plan { ..one, waiver: other.waiver }, other)
}

// On each day of its order, `lean` has every truck that runs in `full`, and none that `full` lacks.
// It may have any number on other days.
pub spec fn lacks_only_idle_trucks(lean: Schedule, full: Schedule) -> Bool {
  differ_only_in_trucks_and_waiver(lean.plan, full.plan)
    and lean.journeys.size == full.journeys.size
    and every day: Day {
      if full.first_day <= day <= full.last_day and full.plan.calendar.allows(:hauling, day) {
        trips_needed(full.journeys, day) <= lean.plan.trucks_on(day) <= full.plan.trucks_on(day)
      }
    }
}

pub proof fn idle_trucks_change_nothing(lean: Schedule, full: Schedule) {
  require lacks_only_idle_trucks(lean, full)
  claim lean.journeys == full.journeys
  claim lean.first_day == full.first_day and lean.last_day == full.last_day
  claim every charge: Charge {
    batch_runs_up(lean, charge, lean.last_day) == batch_runs_up(full, charge, full.last_day)
  }

  claim every charge: Charge {
    lean.plan.waiver != full.plan.waiver
      or batch_owes(lean, charge, lean.last_day) == batch_owes(full, charge, full.last_day)
  }

  the_first_boxes_go_alike(lean, full, full.journeys.size)
}

proof fn the_first_boxes_go_alike(lean: Schedule, full: Schedule, count: Size) {
  require lacks_only_idle_trucks(lean, full) and count <= full.journeys.size
  decreases count
  claim lean.journeys[..count] == full.journeys[..count]

  if count > 0 {
    the_first_boxes_go_alike(lean, full, count - 1)
    the_next_box_goes_alike(lean, full, count - 1)
  }
}

// If the box moved sooner in either schedule, the other would have had room for it on that day too.
proof fn the_next_box_goes_alike(lean: Schedule, full: Schedule, at: Size) {
  require lacks_only_idle_trucks(lean, full) and at < full.journeys.size
  require lean.journeys[..at] == full.journeys[..at]
  claim lean.journeys[at] == full.journeys[at]

  (one, other) = (lean.journeys[at], full.journeys[at])
  prove lean.first_day == full.first_day
  prove one.collected == other.collected by {
    day = min(one.collected, other.collected)
    counts_in_turn(lean, at, day)
    counts_in_turn(full, at, day)
  }

  prove one.unloaded == other.unloaded by {
    day = min(one.unloaded, other.unloaded)
    counts_in_turn(lean, at, day)
    counts_in_turn(full, at, day)
  }

  prove one.returned == other.returned by {
    day = min(one.returned, other.returned)
    counts_in_turn(lean, at, day)
    counts_in_turn(full, at, day)
  }
}

// Until a box moves, only those ahead of it take up a day's room. On its own day, it does too.
proof fn counts_in_turn(schedule: Schedule, at: Size, day: Day) {
  require at < schedule.journeys.size

  spec all = schedule.journeys
  spec ahead = schedule.journeys[..at]
  spec next = schedule.journeys[at]
  claim if day < next.collected {
    all.count(box => box.collected == day) == ahead.count(box => box.collected == day)
  }

  claim if day == next.collected {
    all.count(box => box.collected == day) > ahead.count(box => box.collected == day)
  }

  claim if day < next.unloaded {
    all.count(box => box.unloaded == day) == ahead.count(box => box.unloaded == day)
  }

  claim if day == next.unloaded {
    all.count(box => box.unloaded == day) > ahead.count(box => box.unloaded == day)
  }

  claim if day < next.returned {
    all.count(box => box.returned == day) == ahead.count(box => box.returned == day)
  }

  claim if day == next.returned {
    all.count(box => box.returned == day) > ahead.count(box => box.returned == day)
  }

  claim if day < next.collected {
    all.count(box => box.is_in_yard(day)) == ahead.count(box => box.is_in_yard(day))
  }

  claim if next.is_in_yard(day) {
    all.count(box => box.is_in_yard(day)) > ahead.count(box => box.is_in_yard(day))
  }

  a_count_splits(schedule.journeys, at, box => box.collected == day)
  a_count_splits(schedule.journeys, at, box => box.unloaded == day)
  a_count_splits(schedule.journeys, at, box => box.returned == day)
  a_count_splits(schedule.journeys, at, box => box.is_in_yard(day))
}

proof fn a_count_splits(boxes: [Journey], at: Size, passes: fn(Journey) -> Bool) {
  require at < boxes.size
  claim if passes(boxes[at]) { boxes.count(passes) > boxes[..at].count(passes) }
  claim if every i in at..boxes.size { not passes(boxes[i]) } {
    boxes.count(passes) == boxes[..at].count(passes)
  }
}
