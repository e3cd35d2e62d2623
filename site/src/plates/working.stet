// The caption of Plate I, which writes out a box's charges so that an invoice can be checked.
import ../rules/bill { Bill, BoxBill }
import ../rules/charges { outside_days, terminal_days, yard_nights }
import ../rules/plan { Plan }
import ../rules/schedule { Journey, Schedule }
import ../rules/tariff { Band, Tariff }
import ../words { date, money }

pub fn caption(bill: Bill, chosen: Int?) -> Text {
  schedule = bill.schedule
  if chosen is some(row) and schedule.journeys.get(row) is some(box) {
    return working(schedule.plan, row + 1, box, bill.boxes[row])
  }

  "{deadline(schedule)} {overstays(schedule)} Touch a ribbon to see its sums."
}

fn deadline(schedule: Schedule) -> Text {
  free_days = schedule.plan.demurrage.free_days
  if free_days == 0 { return "The terminal gives no free days." }
  "The terminal’s free days end on {date(schedule.first_day + free_days - 1)}."
}

fn overstays(schedule: Schedule) -> Text {
  (plan, boxes) = (schedule.plan, schedule.journeys)
  inside = boxes.count(box => terminal_days(box) > plan.demurrage.free_days)
  outside = boxes.count(box => outside_days(box) > plan.detention.free_days)
  "Of {boxes.size.with_noun("box", "boxes")}, {inside} will overstay there and {outside} outside."
}

fn working(plan: Plan, number: Int, box: Journey, owed: BoxBill) -> Text {
  var text = "Box {number} costs {money(owed.total())}. "
  text.add("Terminal: {stay(plan.demurrage, terminal_days(box))}")
  if owed.waived > 0 { text.add(", less {money(owed.waived)} waived") }
  text.add(". Outside: {stay(plan.detention, outside_days(box))}.")
  nights = yard_nights(box)
  if nights > 0 {
    text.add(" Yard: {nights.with_noun("night", "nights")} at {money(plan.yard_rate)}.")
  }

  text
}

fn stay(tariff: Tariff, length: Int) -> Text {
  var parts = List<Text>()
  for band in Band.all {
    days = tariff.days_in(band, length)
    if days == 0 { continue }
    count = if parts.is_empty() { days.with_noun("day", "days") } else { "{days}" }
    parts.push(if band == :free { "{count} free" } else { "{count} at {money(tariff.rate(band))}" })
  }

  parts.join(", ")
}
