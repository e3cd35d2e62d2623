import ./calendar { date_of }
import ./model { Ledger }
import ./plan { sample }
import ./trials { Trial, march }

// Each box's days of collection, unloading and return, as days of the month.
fn dates(plan: Plan) -> List<Text> {
  Schedule(plan).journeys.map(box => {
    "{date_of(box.collected).day} {date_of(box.unloaded).day} {date_of(box.returned).day}"
  })
}

test "a box that's unloaded on Friday goes back on Monday" {
  expect dates(Plan { ..sample, boxes: 3 }) == ["12 12 15", "12 12 15", "15 15 16"]
}

test "extra trucks fill the yard, and no more" {
  plan = Plan { ..sample, boxes: 5, trucks: 8, yard_places: 1 }
  expect dates(plan) == ["12 12 15", "12 12 15", "12 15 16", "15 15 16", "15 16 17"]
}

test "with no yard, a box is only collected on the day that it's unloaded" {
  plan = Plan { ..sample, boxes: 3, trucks: 8, yard_places: 0 }
  expect dates(plan) == ["12 12 15", "12 12 15", "15 15 16"]
}

test "a ship that comes on Good Friday is discharged on Saturday, and its box waits for Tuesday" {
  plan = Plan { ..sample, boxes: 1, delay: 18 }
  expect date_of(plan.discharge_day()).day == 27
  expect dates(plan) == ["30 30 31"]
}

test "a date's own trucks limit its returns as well as its collections" {
  plan = Plan { ..sample, boxes: 4 }.with_booking(march(15), 1)
  expect dates(plan) == ["12 12 15", "12 12 16", "15 15 16", "16 16 17"]
}

test "unloading goes on through a day with no trucks" {
  plan = Plan { ..sample, boxes: 3, trucks: 3 }.with_booking(march(15), 0)
  expect dates(plan) == ["12 12 16", "12 12 16", "12 15 16"]
}

test "every box moves as early as it can" (trial: Trial) {
  (journeys, ledger) = (Schedule(trial.plan()).journeys, Ledger(trial.plan()))
  expect journeys.all(box => box.discharged == ledger.discharged)
  expect journeys.map(box => (Int(box.collected), Int(box.unloaded), Int(box.returned)))
    == ledger.boxes.map(box => (box.collected, box.unloaded, box.returned))
}
