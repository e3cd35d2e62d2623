// A charge that starts after some free days, and whose daily rate rises in three bands.

// All money is in whole cents, so nothing is rounded but a waiver.
pub type Cents = Int
pub type Rate = Int where 0 <= it <= 999_999

pub const max_rate = 999_999
pub const max_days = 30

pub type FreeDays = Int where 0 <= it <= max_days
pub type BandDays = Int where 1 <= it <= max_days

// A number of days, which can't be more than the calendar has.
pub type Stay = Int where 0 <= it <= 3_000_000

pub type Band = free | first | second | last

pub data Tariff {
  free_days: FreeDays,
  first_days: BandDays,
  first_rate: Rate,
  second_days: BandDays,
  second_rate: Rate,
  last_rate: Rate,
}

// The band of a stay's `nth` day, where the day on which the stay begins is number 1.
pub fn Tariff.band(self, nth: Int) -> Band {
  over = nth - @free_days
  if over <= 0 { return :free }
  if over <= @first_days { return :first }
  if over <= @first_days + @second_days { :second } else { :last }
}

pub fn Tariff.rate(self, band: Band) -> Rate {
  match band {
    :free => 0
    :first => @first_rate
    :second => @second_rate
    :last => @last_rate
  }
}

// How many days of a stay fall in a band.
pub fn Tariff.days_in(self, band: Band, stay: Stay) -> Int {
  match band {
    :free => stay.clamp(0, @free_days)
    :first => (stay - @free_days).clamp(0, @first_days)
    :second => (stay - @free_days - @first_days).clamp(0, @second_days)
    :last => max(stay - @free_days - @first_days - @second_days, 0)
  }
}

// What a whole stay costs, worked out band by band, as an invoice does.
pub fn Tariff.charge(self, stay: Stay) -> Cents {
  @days_in(:first, stay) * @first_rate
    + @days_in(:second, stay) * @second_rate
    + @days_in(:last, stay) * @last_rate
}

pub proof fn free_days_cost_nothing(tariff: Tariff, stay: Stay) {
  claim if stay <= tariff.free_days { tariff.charge(stay) == 0 }
}

pub proof fn leaving_sooner_never_costs_more(tariff: Tariff, shorter: Stay, longer: Stay) {
  claim if shorter <= longer { 0 <= tariff.charge(shorter) <= tariff.charge(longer) }
}
