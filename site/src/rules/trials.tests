// Plans for the tests, both fixed and generated.
import random
import ./calendar { Calendar, Closures, Day, PlanDay, Weekday, day_of }
import ./plan { DayTrucks, Plan, sample }
import ./tariff { Tariff }

type Offset = Int where 0 <= it <= 60

// A generated date is seldom near the ship's, so a trial adds closed and booked dates that are.
pub type Trial {
  base: Plan,
  terminal_closed: List<Offset>,
  warehouse_closed: List<Offset>,
  booked: List<(Offset, DayTrucks)>,
}

pub fn Trial.plan(self) -> Plan {
  var plan = copy @base
  plan.calendar.terminal.dates += @terminal_closed.filter_map(days => PlanDay.of(@base.due + days))
  plan.calendar.warehouse.dates += @warehouse_closed.filter_map(
    days => PlanDay.of(@base.due + days)
  )
  for (days, trucks) in @booked { plan.bookings[@base.due + days] = trucks }
  plan
}

pub fn march(day: Int) -> Day { day_of(2027, 3, day) }

// The sample, with six trucks on its last free day.
pub fn six_on_tuesday() -> Plan { sample.with_booking(march(16), 6) }

fn december(days: [Int]) -> List<PlanDay> { days.map(day => PlanDay(day_of(2031, 12, day))) }

// No setting is the sample's, every charge is run up, and each place closes while the other works.
pub const winter = Plan {
  due: day_of(2031, 12, 9),
  delay: 7,
  boxes: 23,
  trucks: 5,
  trip_rate: 97_31,
  unloading: 3,
  yard_places: 6,
  yard_rate: 41_07,
  demurrage: Tariff {
    free_days: 3,
    first_days: 2,
    first_rate: 88_13,
    second_days: 5,
    second_rate: 151_29,
    last_rate: 310_03,
  },
  waiver: 37_19,
  detention: Tariff {
    free_days: 2,
    first_days: 1,
    first_rate: 33_17,
    second_days: 3,
    second_rate: 64_41,
    last_rate: 119_09,
  },
  calendar: Calendar {
    terminal: Closures { weekdays: [:tuesday], dates: december([11, 19, 25, 26, 31]) },
    warehouse: Closures { weekdays: [:sunday], dates: december([13, 24, 25, 27, 29]) },
  },
}

// A page test can only afford a few plans, and generated ones lean toward zeros. These are spread
// evenly, with bands that are short enough for a box to reach them all.
pub fn random_plan(seed: Int) -> Plan {
  var rng = random.new(seed)
  due = day_of(2000, 1, 1) + rng.below(36_000)
  shared = Weekday.all[rng.below(7)]
  Plan {
    due,
    delay: rng.below(29),
    boxes: 1 + rng.below(40),
    trucks: 1 + rng.below(8),
    trip_rate: rng.below(500_00),
    unloading: 1 + rng.below(6),
    yard_places: rng.below(20),
    yard_rate: rng.below(100_00),
    demurrage: random_tariff(edit rng),
    detention: random_tariff(edit rng),
    calendar: Calendar {
      terminal: random_closures(edit rng, due, shared),
      warehouse: random_closures(edit rng, due, shared),
    },
  }
}

// A random plan in which about a third of the dates have trucks of their own.
pub fn random_booked_plan(seed: Int) -> Plan {
  var plan = random_plan(seed), rng = random.new(seed + 1)
  for day in plan.due..plan.due + 60 {
    if rng.below(3) == 0 { plan.bookings[day] = rng.below(9) }
  }

  plan
}

// A random plan with a share waived, and with bookings if its seed is odd.
pub fn random_waived_plan(seed: Int) -> Plan {
  var rng = random.new(seed + 2)
  plan = if seed % 2 == 1 { random_booked_plan(seed) } else { random_plan(seed) }
  Plan { ..plan, waiver: 1 + rng.below(100_00) }
}

fn random_tariff(edit rng: random.Rng) -> Tariff {
  Tariff {
    free_days: rng.below(8),
    first_days: 1 + rng.below(4),
    first_rate: rng.below(500_00),
    second_days: 1 + rng.below(4),
    second_rate: rng.below(500_00),
    last_rate: rng.below(500_00),
  }
}

fn random_closures(edit rng: random.Rng, due: Int, open_on: Weekday) -> Closures {
  var closures = Closures {}
  for day in Weekday.all {
    if day != open_on and rng.below(5) == 0 { closures.weekdays.push(day) }
  }

  for day in due..due + 60 {
    if rng.below(8) == 0 { closures.dates.push(day) }
  }

  closures
}

// The longest and dearest that the fields allow, short of closing dates one by one. It runs on
// into 2100.
pub fn extreme_plan() -> Plan {
  rate = 9_999_99
  tariff = Tariff {
    free_days: 0,
    first_days: 30,
    first_rate: rate,
    second_days: 30,
    second_rate: rate,
    last_rate: rate,
  }

  closures = Closures { weekdays: Weekday.all.filter(day => day != :wednesday) }
  Plan {
    due: day_of(2099, 12, 31),
    delay: 28,
    boxes: 40,
    trucks: 8,
    trip_rate: rate,
    unloading: 1,
    yard_places: 40,
    yard_rate: rate,
    demurrage: tariff,
    detention: tariff,
    calendar: Calendar { terminal: closures, warehouse: closures },
  }
}
