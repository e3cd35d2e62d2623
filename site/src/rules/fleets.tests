import ./model { at_every_delay }
import ./plan { sample }
import ./trials { Trial }

test "the cheapest fleet depends on the delay" {
  fleets = by_trucks(sample)
  expect [4, 9, 17].map(delay => Int(cheapest(fleets, delay).trucks)) == [3, 2, 4]
  expect fleets.map(fleet => wins(fleet, fleets)) == [0, 1, 25, 3, 0, 0, 0, 0]
}

test "with no yard, extra trucks save nothing, and the fewest that will do are advised" {
  fleets = by_trucks(Plan { ..sample, yard_places: 0 })
  expect fleets[7].total(4) == fleets[1].total(4)
  expect cheapest(fleets, 4).trucks == 2
}

test "the advice and the table's last two columns follow from the plain model" (trial: Trial) {
  set_time_limit(120s)
  plan = trial.plan()
  costs = List.filled_by(
    8,
    i => at_every_delay(Plan { ..plan, trucks: i + 1, bookings: Map() })
      .map(ledger => ledger.total()),
  )
  least = List.filled_by(29, delay => costs.map(row => row[delay]).sorted()[0])
  fleets = by_trucks(plan)
  expect costs.find_where(row => row[plan.delay] == least[plan.delay])
    == cheapest(fleets, plan.delay).trucks - 1
  for i, row in costs {
    expect row.max() == fleets[i].worst()
    expect List.filled_by(29, delay => row[delay] == least[delay]).count(it => it)
      == wins(fleets[i], fleets)
  }
}
