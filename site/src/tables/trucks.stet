// Table I sets the numbers of trucks side by side, to show the bill moving between the charges.
import fields
import extra/data_table { column }
import ../plates/plate { Plate }
import ../plates/scale { Columns }
import ../rules/charges { Charge }
import ../rules/bill { Amounts }
import ../rules/fleets { Fleet, cheapest, wins }
import ../rules/plan { Plan, max_delay }
import ../words { lateness, money, truck_count }

data Row {
  trucks: Int,
  demurrage: Int,
  detention: Int,
  storage: Int,
  haulage: Int,
  total: Int,
  worst: Int,
  wins: Int,
}

Row is fields.Fields

fn row_for(fleet: Fleet, fleets: [Fleet], delay: Int) -> Row {
  Amounts { demurrage, detention, storage, haulage } = fleet.outcomes[delay].owed
  Row {
    trucks: fleet.trucks,
    demurrage,
    detention,
    storage,
    haulage,
    total: fleet.total(delay),
    worst: fleet.worst(),
    wins: wins(fleet, fleets),
  }
}

pub view TruckTable(plan: Plan, fleets: [Fleet], on.book: Int) {
  live columns = [
    column("trucks", "Trucks"),
    column("total", "Total", numeric: true),
    column("bar", "Where the bill falls", sortable: false, has_data: false),
    column("demurrage", "Demurrage", numeric: true),
    column("detention", "Detention", numeric: true),
    column("storage", "Yard", numeric: true),
    column("haulage", "Haulage", numeric: true),
    column("worst", "At worst", numeric: true),
    column("wins", "Cheapest on", numeric: true),
  ]
  live rows = fleets.map(fleet => row_for(fleet, fleets, plan.delay))
  live table = data_table.table(@rows, row => "{row.trucks}", @columns)
  live dearest = @rows.map(row => row.total).max() else 0
  live best = cheapest(fleets, plan.delay).trucks

  <Plate id="trucks" number="Table I" title="How Many Trucks?">
    <data_table.Table table={@table} label="Cost by number of trucks" cards={false}>
      view cell(row, field) {
        owed = fleets[row.trucks - 1].outcomes[plan.delay].owed
        match field {
          "trucks" => <button
            class="plain"
            aria-pressed={row.trucks == plan.trucks and plan.bookings.is_empty()}
            on.click={on.book(row.trucks)}
          >
            {truck_count(row.trucks)}
          </button>
          "bar" => <Bar owed={owed} longest={@dearest}/>
          "total" => <span class.best={row.trucks == @best}>{money(row.total)}</span>
          "worst" => "{money(row.worst)}"
          "wins" => "{row.wins.with_noun("day", "days")}"
          else => if Charge.from_name(field) is some(charge) { "{money(owed.get(charge))}" }
        }
      }
    </data_table.Table>
    <p class="caption">
      "The charges are for a ship that’s {lateness(plan.delay)}, and the hand points to the least. "
      "The last two columns look over every delay from 0 to {max_delay} days."
      if not plan.bookings.is_empty() {
        " The rows leave out your own dates, and choosing one clears them."
      }
    </p>
  </Plate>
}

view Bar(owed: Amounts, longest: Int) {
  scale = Columns { count: max(longest, 1) }

  <svg class="bar" height="13" aria-hidden="true">
    for layer, charge in Charge.all key layer {
      before = Charge.all[..layer].sum(earlier => owed.get(earlier))
      <rect
        class="inked {charge.name}"
        x={scale.left(before)}
        width={scale.left(owed.get(charge))}
        height="13"
      />
    }
  </svg>
}
