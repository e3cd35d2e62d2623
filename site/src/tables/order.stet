// The order has each day's trucks, which the forwarder books here.
import extra/data_table { Query, column }
import ../controls/fields { Counter }
import ../plates/plate { Plate }
import ../reckoning { RunningTotal }
import ../rules/bill { Bill }
import ../rules/order { OrderDay, order_for }
import ../rules/plan { BookedDay, Plan, max_trucks }
import ../words { date }

pub view Order(bill: Bill, edit plan: Plan) {
  // The rows can't be sorted, or they would move as they were edited.
  live columns = [
    column("date", "Day", sortable: false, has_data: false),
    column("trucks", "Trucks booked", sortable: false, has_data: false),
    column("full_out", "Full out", sortable: false),
    column("empty_back", "Empties back", sortable: false),
    column("trips", "Trips", sortable: false),
  ]
  live rows = order_for(bill.schedule)
  live table =
    data_table.table(@rows, row => "{row.day}", @columns, Query { page_size: @rows.size })

  <Plate id="order" number="The Order" title="Trucks, Day by Day">
    <RunningTotal bill={bill}/>
    <data_table.Table table={@table} label="Each day’s trucks" cards={false} class="days">
      view cell(row, field) {
        match field {
          "date" => <span class.own={@plan.booking_on(row.day) is not none}>{date(row.day)}</span>
          "trucks" => <Booking row={row} plan={edit @plan}/>
          else => "{@table.cell_text(row, field)}"
        }
      }
    </data_table.Table>
    <p class="caption">
      "Give any day from 0 to {max_trucks} trucks. A ▲ marks your own dates, and the others follow “Trucks”."
    </p>
  </Plate>
}

view Booking(row: OrderDay, edit plan: Plan) {
  <span class="booking">
    <Counter
      name="Trucks on {date(row.day)}"
      count={row.booked}
      low={0}
      high={max_trucks}
      on.change={@plan = @plan.with_booking(BookedDay(row.day), value)}
    />
  </span>
}
