import ./trials { march }

fn easter() -> Calendar {
  Calendar {
    terminal: Closures { weekdays: [:sunday], dates: [march(26)] },
    warehouse: Closures { weekdays: [:saturday, :sunday], dates: [march(29)] },
  }
}

test "a day's weekday is that of its date" (day: PlanDay) {
  expect Int(weekday(day)) + 1 == date_of(day).weekday()
}

test "a plan may name the days of this century" {
  expect PlanDay.of(day_of(1999, 12, 31)) is none and PlanDay.of(day_of(2000, 1, 1)) is not none
  expect PlanDay.of(day_of(2099, 12, 31)) is not none and PlanDay.of(day_of(2100, 1, 1)) is none
}

test "each kind of work waits for the places that it needs" {
  expect easter().first_day_for(:unloading, march(26)) == march(26)
  expect easter().first_day_for(:discharging, march(26)) == march(27)
  expect easter().first_day_for(:hauling, march(26)) == march(30)
}

test "every date of a long shutdown is closed, in whatever order they're listed" {
  dates = List.filled_by(20, i => PlanDay(march(1 + i * 7 % 20)))
  calendar = Calendar { terminal: Closures { dates }, warehouse: Closures {} }
  expect calendar.first_day_for(:discharging, march(1)) == march(21)
}

expect days(3, 5) == [3, 4, 5]
expect days(3, 2).is_empty()
