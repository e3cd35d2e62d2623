// How sums, dates and delays are written.
import ./rules/calendar { Day, date_of, weekday }
import ./rules/tariff { Cents }
import ./rules/waiver { Share }

const months: List<Text> = [
  "Jan", "Feb", "Mar", "Apr", "May", "Jun", "Jul", "Aug", "Sep", "Oct", "Nov", "Dec",
]

pub fn money(cents: Cents) -> Text {
  require cents >= 0

  "${(cents / 100).with_commas()}.{(cents % 100).zero_pad(2)}"
}

pub fn signed_money(cents: Cents) -> Text {
  if cents < 0 { "−{money(-cents)}" } else { "+{money(cents)}" }
}

pub fn percent(share: Share) -> Text {
  (whole, hundredths) = (share / 100, share % 100)
  if hundredths == 0 { return "{whole}%" }
  if hundredths % 10 == 0 {
    "{whole}.{hundredths / 10}%"
  } else {
    "{whole}.{hundredths.zero_pad(2)}%"
  }
}

pub fn month(day: Day) -> Text { months[date_of(day).month - 1] }

pub fn date(day: Day) -> Text { "{weekday(day).short} {date_of(day).day} {month(day)}" }

pub fn full_date(day: Day) -> Text { "{date(day)} {date_of(day).year}" }

pub fn truck_count(trucks: Int) -> Text { trucks.with_noun("truck", "trucks") }

pub fn lateness(delay: Int) -> Text {
  if delay == 0 { "on time" } else { "{delay.with_noun("day", "days")} late" }
}

expect lateness(0) == "on time" and lateness(1) == "1 day late"
expect money(0) == "$0.00"
expect money(1_234_05) == "$1,234.05"
expect percent(100_00) == "100%" and percent(12_50) == "12.5%" and percent(5) == "0.05%"
expect date(0) == "Thu 1 Jan"
