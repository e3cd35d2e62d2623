import ./rules/plan { sample }
import ./rules/trials { march, six_on_tuesday }

test "a plan doesn't differ from itself" (plan: Plan) { expect differences(plan, plan).is_empty() }

test "every setting that has changed is named" {
  var plan = Plan {
    ..sample,
    due: sample.due + 1,
    delay: 0,
    boxes: 9,
    trucks: 5,
    unloading: 3,
    yard_places: 1,
    yard_rate: 1,
    trip_rate: 2,
    waiver: 33_33,
  }

  plan.demurrage.free_days = 7
  plan.demurrage.first_days = 1
  plan.detention.free_days = 6
  plan.detention.last_rate = 200_00
  plan.calendar.terminal.weekdays.push(:monday)
  _ = plan.calendar.warehouse.dates.pop()
  expect differences(sample, plan) == [
    "Ship due Mon 8 Mar 2027 → Tue 9 Mar 2027",
    "Ship 4 days late → on time",
    "Containers 14 → 9",
    "Trucks 2 → 5",
    "Unloaded a day 2 → 3",
    "Yard places 8 → 1",
    "Yard rate $22.50 → $0.01",
    "Round trip $110.00 → $0.02",
    "Free days at the terminal 5 → 7",
    "Demurrage 3 × $120.00, 4 × $192.50, then $275.00 → 1 × $120.00, 4 × $192.50, then $275.00",
    "Share waived 0% → 33.33%",
    "Free days outside 4 → 6",
    "Detention 3 × $75.00, 4 × $125.00, then $180.00 → 3 × $75.00, 4 × $125.00, then $200.00",
    "Terminal closed on Mondays",
    "Warehouse reopened on Mon 29 Mar 2027",
  ]
}

test "a day that a saved plan closes twice is named once" {
  var plan = sample
  plan.calendar.terminal.weekdays += [:monday, :monday]
  expect differences(sample, plan) == ["Terminal closed on Mondays"]
}

test "each date whose trucks have changed is named with both numbers, in order" {
  from = six_on_tuesday().with_booking(march(18), 1).with_booking(march(19), 5)
  to = from.without_booking(march(18)).with_booking(march(16), 0).with_booking(march(1), 2)
  expect differences(from, to) == [
    "Trucks on Tue 16 Mar 2027: 6 → 0",
    "Trucks on Thu 18 Mar 2027: 1 → 2",
    "1 other date booked or cleared, with the same trucks",
  ]
}

test "dates that keep their trucks are still a change, so the plans can be swapped" {
  (from, to) = (sample.with_booking(march(15), 2), sample.with_booking(march(16), 2))
  expect differences(from, to) == ["2 dates booked or cleared, with the same trucks"]
}

test "a date without a booking has its own plan's number of trucks" {
  to = sample.flat(3).with_booking(march(15), 2).with_booking(march(16), 3)
  expect differences(sample, to) == [
    "Trucks 2 → 3",
    "Trucks on Tue 16 Mar 2027: 2 → 3",
    "1 other date booked or cleared, with the same trucks",
  ]
}
