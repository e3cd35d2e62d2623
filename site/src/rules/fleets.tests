import ./plan { sample }

test "the cheapest fleet depends on the delay" {
  fleets = by_trucks(sample)
  expect [4, 9, 17].map(delay => Int(cheapest(fleets, delay).trucks)) == [3, 2, 4]
  expect fleets.map(fleet => wins(fleet, fleets)) == [0, 1, 25, 3, 0, 0, 0, 0]
}

test "with no yard, extra trucks save nothing, and the fewest that will do are advised" {
  fleets = by_trucks(Plan { ..sample, yard_places: 0 })
  expect fleets[7].total(4) == fleets[1].total(4)
  expect cheapest(fleets, 4).trucks == 2
}
