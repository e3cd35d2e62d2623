import ./model { Ledger, can_drive }
import ./plan { sample }
import ./trials {
  Trial, extreme_plan, march, random_booked_plan, random_waived_plan, six_on_tuesday,
}

test "the search reaches the least that the sample can cost" {
  expect [0, 4, 10, 17].map(delay => cost(search(Plan { ..sample, delay })))
    == [2965_00, 3925_00, 4680_00, 6950_00]
}

test "the search goes by what's paid after a waiver" {
  expect cost(search(Plan { ..sample, waiver: 40_00 })) <= 3414_00
}

test "a booking that can't be bettered keeps its idle trucks and its unused dates" {
  plan = six_on_tuesday().with_booking(march(23), 8).with_booking(march(1), 0)
  expect search(plan) == plan
}

// Holds the search to its rules, at the plain model's prices.
fn expect_sound_search(plan: Plan) {
  found = search(plan)
  ledger = Ledger(found)
  expect Plan { ..found, bookings: plan.bookings } == plan and search(found) == found
  if found != plan {
    expect ledger.total() < Ledger(plan).total()
    rows = ledger.entries.filter(entry => can_drive(plan, entry.day))
    expect found.bookings == Map.of(rows, row => (BookedDay(row.day), DayTrucks(row.trips)))
  }

  for trucks in 1..=8 {
    expect ledger.total() <= Ledger(Plan { ..copy plan, trucks, bookings: Map() }).total()
  }

  for day in ledger.discharged - 1..=ledger.discharged + ledger.entries.size {
    var other = copy found
    for trucks in 0..=8 {
      other.bookings[day] = trucks
      expect ledger.total() <= Ledger(other).total()
    }
  }
}

test "after a search, no flat number and no change to one date costs less" (trial: Trial) {
  set_time_limit(120s)
  expect_sound_search(trial.plan())
}

test "the search keeps its rules for evenly spread plans, and for the longest" {
  set_time_limit(120s)
  seed = each(0..=40)
  expect_sound_search(if seed == 40 { extreme_plan() } else { random_booked_plan(seed) })
}

test "the search keeps its rules with a share waived" {
  set_time_limit(120s)
  expect_sound_search(random_waived_plan(each(0..20)))
}
