import ./calendar { Calendar, Closures }
import ./model { at_every_delay }
import ./plan { sample }
import ./trials { Trial, march, six_on_tuesday }

test "the bill climbs as the weekend takes more of the free days" {
  week = by_delay(sample)[..8]
  expect week.map(outcome => outcome.owed.total() / 100)
    == [3585, 4065, 4305, 4305, 5075, 5845, 3585, 3585]
  expect week.map(outcome => outcome.lost_days) == [0, 1, 2, 2, 2, 2, 0, 0]
}

test "the steepest jump is the first delay that leaves boxes on the quay over Easter" {
  outcomes = by_delay(sample)
  expect steepest_jump(outcomes) == 10
  expect rise_at(outcomes, 10) == 1705_00
}

test "where nothing ever closes, there's no jump" {
  calendar = Calendar { terminal: Closures {}, warehouse: Closures {} }
  expect steepest_jump(by_delay(Plan { ..sample, calendar })) is none
}

test "a free day is lost whichever place is closed, and only once if both are" {
  // The free days are Friday to Tuesday. The warehouse is closed on Saturday, and both on Sunday.
  var plan = sample
  expect lost_free_days(plan) == 2
  plan.calendar.terminal.weekdays.push(:tuesday)
  expect lost_free_days(plan) == 3
  plan.calendar.terminal.weekdays.push(:wednesday)
  expect lost_free_days(plan) == 3
}

test "a day with no trucks isn't a lost free day" {
  expect lost_free_days(sample.with_booking(march(15), 0)) == 2
}

test "a booking stays on its date when the ship moves" {
  costs = totals(by_delay(six_on_tuesday()))
  expect [0, 4, 5, 8, 9].map(delay => costs[delay]) == [3585_00, 3925_00, 4405_00, 4255_00, 4605_00]
}

test "each delay has the plain model's bill and lost days" (trial: Trial) {
  plan = trial.plan()
  expect by_delay(plan).map(outcome => (outcome.owed, outcome.lost_days))
    == at_every_delay(plan).map(ledger => (ledger.owed(), ledger.lost_days))
}

test "of two jumps that are as steep, the first is marked" {
  // Far from Easter, every week is like the one before.
  outcomes = by_delay(Plan { ..sample, due: sample.due + 70 })
  expect steepest_jump(outcomes) == 4
  expect [4, 5, 11].map(delay => rise_at(outcomes, delay)) == [770_00, 770_00, 770_00]
}
