import ./calendar { date_of }
import ./plan { sample }
import ./trials { Trial }

// Each box's days of collection, unloading and return, as days of the month.
fn dates(plan: Plan) -> List<Text> {
  Schedule(plan).journeys.map(box => {
    "{date_of(box.collected).day} {date_of(box.unloaded).day} {date_of(box.returned).day}"
  })
}

test "a box that's unloaded on Friday goes back on Monday" {
  expect dates(Plan { ..sample, boxes: 3 }) == ["12 12 15", "12 12 15", "15 15 16"]
}

test "extra trucks fill the yard, and no more" {
  plan = Plan { ..sample, boxes: 5, trucks: 8, yard_places: 1 }
  expect dates(plan) == ["12 12 15", "12 12 15", "12 15 16", "15 15 16", "15 16 17"]
}

test "with no yard, a box is only collected on the day that it's unloaded" {
  plan = Plan { ..sample, boxes: 3, trucks: 8, yard_places: 0 }
  expect dates(plan) == ["12 12 15", "12 12 15", "15 15 16"]
}

test "a ship that comes on Good Friday is discharged on Saturday, and its box waits for Tuesday" {
  plan = Plan { ..sample, boxes: 1, delay: 18 }
  expect date_of(plan.discharge_day()).day == 27
  expect dates(plan) == ["30 30 31"]
}

// Lives through the days one at a time, and moves all that it can on each. The real schedule goes
// box by box instead, so the two share no reasoning.
fn day_by_day(plan: Plan) -> List<(Day, Day, Day)> {
  var collected = List<Day>(), unloaded = List<Day>(), returned = List<Day>()
  var day = plan.due + plan.delay
  while returned.size < plan.boxes {
    is_working = plan.calendar.warehouse.is_open(day)
    if is_working and plan.calendar.terminal.is_open(day) {
      returned.grow_by(min(plan.trucks, unloaded.size - returned.size), day)
      room = plan.yard_places + plan.unloading - (collected.size - unloaded.size)
      collected.grow_by(min(min(plan.trucks, room), plan.boxes - collected.size), day)
    }

    if is_working {
      unloaded.grow_by(min(plan.unloading, collected.size - unloaded.size), day)
    }

    day += 1
  }

  List.filled_by(plan.boxes, i => (collected[i], unloaded[i], returned[i]))
}

test "every box moves as early as it can" (trial: Trial) {
  plan = trial.plan()
  moves = Schedule(plan).journeys.map(box => (box.collected, box.unloaded, box.returned))
  expect moves == day_by_day(plan)
}
