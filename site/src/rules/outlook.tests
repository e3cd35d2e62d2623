import ./calendar { Calendar, Closures }
import ./plan { sample }

test "the bill climbs as the weekend takes more of the free days" {
  week = by_delay(sample)[..8]
  expect week.map(outcome => outcome.owed.total() / 100)
    == [3585, 4065, 4305, 4305, 5075, 5845, 3585, 3585]
  expect week.map(outcome => outcome.lost_days) == [0, 1, 2, 2, 2, 2, 0, 0]
}

test "the steepest jump is the first delay that leaves boxes on the quay over Easter" {
  outcomes = by_delay(sample)
  expect steepest_jump(outcomes) == 10
  expect rise_at(outcomes, 10) == 1705_00
}

test "where nothing ever closes, there's no jump" {
  calendar = Calendar { terminal: Closures {}, warehouse: Closures {} }
  expect steepest_jump(by_delay(Plan { ..sample, calendar })) is none
}
