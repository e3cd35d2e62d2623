// Reads the page's figures back, and compares them with the plain model's. Sums and dates are
// written here without the page's words.stet, or one slip would change both.
import test_tabs { BrowserTab, css }
import time
import ../rules/model { Ledger, at_every_delay, can_drive, sum_of, trucks_booked }
import ../rules/plan { Plan }
import ../rules/tariff { Tariff }
import ./reading { axis_of, extent_of, number_of, plate_totals, text_of }

pub fn dollars(cents: Int) -> Text {
  "${(cents / 100).with_commas()}.{cents / 10 % 10}{cents % 10}"
}

fn day_text(day: Int) -> Text {
  date = time.Date.from_day_number(day)
  weekday = "Mon Tue Wed Thu Fri Sat Sun".words().list()[date.weekday() - 1]
  month = "Jan Feb Mar Apr May Jun Jul Aug Sep Oct Nov Dec".words().list()[date.month - 1]
  "{weekday} {date.day} {month}"
}

fn expect_totals(tab: BrowserTab, ledger: Ledger) {
  owed = ledger.owed()
  expect tab.texts(css("#reckoning .figure"))
    == [ledger.total(), owed.demurrage, owed.detention, owed.storage, owed.haulage].map(dollars)
  expect plate_totals(tab) == List.filled(3, dollars(ledger.total()))
  credit = ledger.boxes.sum(box => box.waived)
  expect text_of(tab, "#credit-note")
    == if credit > 0 { "after a credit note of {dollars(credit)}" } else { "" }
}

fn expect_ribbons(tab: BrowserTab, plan: Plan, ledger: Ledger) {
  expect tab.texts(css(".ribbon .sum")) == ledger.boxes.map(box => dollars(box.total()))
  expect text_of(tab, "#ribbons .trips .sum") == dollars(ledger.owed().haulage)
  expect tab.has_text(
    css("#ribbons .total"),
    "and {ledger.entries.sum(entry => entry.trips)} truck",
  )
  deadline =
    "The terminal’s free days end on {day_text(ledger.discharged + plan.demurrage.free_days - 1)}."
  expect tab.has_text(css("#ribbons .caption"), deadline) == (plan.demurrage.free_days > 0)
  closed_days = ledger.entries.count(entry => not can_drive(plan, entry.day))
  expect tab.count(css("#ribbons .drawing .closed-day")) == closed_days
  expect tab.count(css("#mounting .drawing .closed-day")) == closed_days
}

// The part of a stay that falls in one band, in days since the stay began.
data Spell { band: Text, rate: Int, from: Int, to: Int }

fn spells(tariff: Tariff, stay: Int) -> List<Spell> {
  second = tariff.free_days + tariff.first_days
  last = second + tariff.second_days
  all = [
    Spell { band: "free", rate: 0, from: 0, to: tariff.free_days },
    Spell { band: "first", rate: tariff.first_rate, from: tariff.free_days, to: second },
    Spell { band: "second", rate: tariff.second_rate, from: second, to: last },
    Spell { band: "last", rate: tariff.last_rate, from: last, to: stay },
  ]
  all
    .map(spell => Spell { ..spell, to: min(spell.to, stay) })
    .filter(spell => spell.from < spell.to)
}

// The last box waits longest, so its ribbon passes through the most bands.
fn expect_last_ribbon(tab: BrowserTab, plan: Plan, ledger: Ledger) {
  (box, ribbon, columns) =
    (ledger.boxes[plan.boxes - 1], "[data-box='{plan.boxes}']", ledger.entries.size)
  mark = number_of(tab, "{ribbon} .unloaded", "x") * F64(columns) / 100.0
  expect mark.to_fixed(1) == "{box.unloaded - ledger.discharged}.5"

  // The two stays meet in the middle of the day of collection.
  out = box.collected - ledger.discharged
  inside = spells(plan.demurrage, out + 1)
  outside = spells(plan.detention, box.returned - box.collected + 1)
  expect tab.count(css("{ribbon} .demurrage, {ribbon} .detention")) == inside.size + outside.size
  for spell in inside {
    end = if spell.to > out { "{out}.5" } else { "{spell.to}.0" }
    expect extent_of(tab, "{ribbon} .demurrage.{spell.band}", columns) == "{spell.from}.0 to {end}"
  }

  for spell in outside {
    start = if spell.from == 0 { "{out}.5" } else { "{out + spell.from}.0" }
    expect extent_of(tab, "{ribbon} .detention.{spell.band}", columns)
      == "{start} to {out + spell.to}.0"
  }

  tab.click(css(ribbon))
  working = text_of(tab, "#ribbons .caption").replace(" days", "").replace(" day", "")
  waived = if box.waived > 0 { ", less {dollars(box.waived)} waived" } else { "" }
  expect working.starts_with(
    "Box {plan.boxes} costs {dollars(box.total())}. Terminal: {written(inside)}{waived}. Outside: {written(outside)}."
  )
}

fn written(stay: [Spell]) -> Text {
  parts = stay.map(spell => {
    days = spell.to - spell.from
    if spell.band == "free" { "{days} free" } else { "{days} at {dollars(spell.rate)}" }
  })

  parts.join(", ")
}

fn expect_mounting_bill(tab: BrowserTab, ledger: Ledger) {
  days = tab.count(css("#mounting [data-day]"))
  expect axis_of(tab, "#mounting")
      .cents_by_column("y", days, day => "[data-day='{day}'] rect:last-of-type")
    == ledger.entries.map(entry => sum_of(entry.owed))

  var before = 0
  tab.press_in("Day of the bill", "home")
  for entry in ledger.entries[..min(days, 7)] {
    owed = sum_of(entry.owed)
    expect text_of(tab, "#mounting .reading") == dollars(owed)
    expect text_of(tab, "#mounting .caption")
      .starts_with("{day_text(entry.day)} adds {dollars(owed - before)},")
    before = owed
    tab.press("right")
  }
}

fn expect_delays(tab: BrowserTab, plan: Plan) {
  ledgers = at_every_delay(plan)
  expect axis_of(tab, "#delays").cents_by_column("cy", 29, delay => "[data-delay='{delay}'] .point")
    == ledgers.map(ledger => ledger.total())
  for delay, ledger in ledgers {
    share = number_of(tab, "[data-delay='{delay}'] .lost", "height") / 13.0
    expect (delay, (share * F64(plan.demurrage.free_days)).round())
      == (delay, F64(ledger.lost_days))
  }
}

fn expect_trucks(tab: BrowserTab, plan: Plan) {
  fleets = List.filled_by(8, i => at_every_delay(Plan { ..plan, trucks: i + 1, bookings: Map() }))
  least = List.filled_by(29, delay => fleets.map(fleet => fleet[delay].total()).sorted()[0])
  for i, fleet in fleets {
    owed = fleet[plan.delay].owed()
    worst = fleet.map(ledger => ledger.total()).sorted()[28]
    sums = [sum_of(owed), owed.demurrage, owed.detention, owed.storage, owed.haulage, worst]
    wins = List.filled_by(29, delay => fleet[delay].total() == least[delay]).count(it => it)
    cells = tab.texts(css("#trucks tbody tr:nth-child({i + 1}) > :not(:has(.bar))"))
    expect cells[1..] == sums.map(dollars) + [wins.with_noun("day", "days")]
  }

  best = fleets.find_where(fleet => fleet[plan.delay].total() == least[plan.delay])
    else panic("one fleet costs the least")
  saving = Ledger(plan).total() - least[plan.delay]
  expect text_of(tab, "#advice").starts_with("Book {best + 1} truck") == (saving >= 0)
  expect text_of(tab, "#advice").starts_with("Keep your booking.") == (saving < 0)
  expect tab.has_text(css("#advice"), ", by {dollars(saving.abs())}.") == (saving < 0)
  expect tab.has_text(css("#advice"), "that saves {dollars(saving)}.") == (saving > 0)

  // Whatever it calls cheapest, it says among which numbers.
  expect tab.has_text(css("#advice"), "no other number up to {fleets.size} costs less")
    == (best + 1 == plan.trucks and plan.bookings.is_empty())
  days = List.filled_by(29, delay => fleets[best][delay].total() == least[delay]).count(it => it)
  expect text_of(tab, "#advice a")
    == "Of 1 to {fleets.size} trucks, it’s cheapest on {days} of 29 arrival days."
}

fn expect_timetable(tab: BrowserTab, ledger: Ledger) {
  var cells = List<Text>()
  for i, box in ledger.boxes {
    cells.push("{i + 1}")
    cells += [box.collected, box.unloaded, box.returned].map(day_text)
    cells += [box.demurrage, box.detention, box.storage, box.total()].map(dollars)
  }

  expect tab.texts(css("#timetable tbody tr:not([aria-hidden]) > *")) == cells
}

fn expect_order(tab: BrowserTab, plan: Plan, ledger: Ledger) {
  var cells = List<Text>(), own = List<Text>()
  for entry in ledger.entries.filter(entry => can_drive(plan, entry.day)) {
    day = day_text(entry.day)
    out = ledger.boxes.count(box => box.collected == entry.day)
    back = ledger.boxes.count(box => box.returned == entry.day)
    cells += [day, "{out}", "{back}", "{entry.trips}"]
    if plan.bookings.has(entry.day) { own.push(day) }
    expect tab.value(css("input[aria-label='Trucks on {day}']"))
      == "{trucks_booked(plan, entry.day)}"
  }

  expect tab.texts(css("#order tbody tr:not([aria-hidden]) > :not(:has(input))")) == cells
  expect tab.texts(css("#order .own")) == own
  expect tab.count(css("#unused li")) == plan.bookings.size - own.size
}

pub fn expect_figures(tab: BrowserTab, plan: Plan) {
  ledger = Ledger(plan)
  expect_totals(tab, ledger)
  expect_ribbons(tab, plan, ledger)
  expect_last_ribbon(tab, plan, ledger)
  expect_mounting_bill(tab, ledger)
  expect_delays(tab, plan)
  expect_trucks(tab, plan)
  expect_timetable(tab, ledger)
  expect_order(tab, plan, ledger)
}
