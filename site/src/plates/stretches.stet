// A ribbon is cut into stretches, one for each band of each tariff that its box passes through.
import ../rules/charges { Charge, outside_days, terminal_days }
import ../rules/plan { Plan }
import ../rules/schedule { Journey }
import ../rules/tariff { Band, Tariff }

// `from` and `to` are in days since the day of discharge began.
pub data Stretch { charge: Charge, band: Band, from: F64, to: F64 }

// The day of collection counts in both stays, so each gets half of its column.
pub fn stretches(plan: Plan, box: Journey) -> List<Stretch> {
  var inside = cut(:demurrage, plan.demurrage, 0, terminal_days(box))
  var outside = cut(:detention, plan.detention, box.collected - box.discharged, outside_days(box))
  inside[inside.size - 1].to -= 0.5
  outside[0].from += 0.5
  inside + outside
}

fn cut(charge: Charge, tariff: Tariff, start: Int, stay: Int) -> List<Stretch> {
  var pieces = List<Stretch>(), from = start
  for band in Band.all {
    to = from + tariff.days_in(band, stay)
    if to > from {
      pieces.push(Stretch { charge, band, from: F64(from), to: F64(to) })
    }

    from = to
  }

  pieces
}
