const steep = Tariff {
  free_days: 2,
  first_days: 2,
  first_rate: 1,
  second_days: 3,
  second_rate: 10,
  last_rate: 100,
}

test "a stay's charge rises through the bands" {
  charges = List.filled_by(10, stay => steep.charge(stay))
  expect charges == [0, 0, 0, 1, 2, 12, 22, 32, 132, 232]
}

test "with no free days, the first day is charged" {
  expect Tariff { ..steep, free_days: 0 }.charge(1) == 1
}

test "every day of a stay is in just one band" (tariff: Tariff, stay: u8) {
  bands = List.filled_by(stay, i => tariff.band(i + 1))
  for band in Band.all {
    expect tariff.days_in(band, stay) == bands.count(other => other == band)
  }
}
