// The order has each day's trucks, which the forwarder books here.
import icons { Icon }
import extra/data_table { Query, column }
import widgets/toasts
import ../controls/fields { Stepper }
import ../last_step { last_step, with_kept_line }
import ../plates/plate { Plate }
import ../reckoning { RunningTotal }
import ../rules/bill { Bill }
import ../rules/order { OrderDay, order_for, unused_dates }
import ../rules/plan { BookedDay, Plan, max_trucks }
import ../rules/schedule { Schedule }
import ../steady/marks { absorbs_taps }
import ../words { date, full_date, truck_count }
import ./copying { copy_for_haulier }

pub view Order(bill: Bill, edit plan: Plan, on.clear) {
  // The rows can't be sorted, or they would move as they were edited.
  live columns = [
    column("date", "Day", sortable: false, has_data: false),
    column("trucks", "Trucks booked", sortable: false, has_data: false),
    column("full_out", "Full out", sortable: false),
    column("empty_back", "Empties back", sortable: false),
    column("trips", "Trips", sortable: false),
  ]
  live rows = order_for(bill.schedule)
  live table =
    data_table.table(@rows, row => "{row.day}", @columns, Query { page_size: @rows.size })

  <Plate id="order" number="The Order" title="Trucks, Day by Day">
    <RunningTotal bill={bill}/>
    <data_table.Table table={@table} label="Each day’s trucks" cards={false} class="days">
      view cell(row, field) {
        match field {
          "date" => <span class="day" class.own={@plan.booking_on(row.day) is not none}>
            {date(row.day)}
          </span>
          "trucks" => <Booking row={row} plan={edit @plan}/>
          else => "{@table.cell_text(row, field)}"
        }
      }
    </data_table.Table>
    <p class="caption">
      "Give any day from 0 to {max_trucks} trucks. A ▲ marks your own dates, and the others follow “Trucks”."
    </p>
    <Unused schedule={bill.schedule} plan={edit @plan}/>
    <div class="actions">
      <button class="primary" on.click={copy_order(@rows)}>"Copy the order"</button>
      <button disabled={@plan.bookings.is_empty()} on.click={on.clear()}>"Clear all dates"</button>
    </div>
  </Plate>
}

action copy_order(rows: List<OrderDay>) {
  restart if running

  (news, kind) = await copy_for_haulier(rows)
  toasts.show(news, kind: kind)
}

view Booking(row: OrderDay, edit plan: Plan) {
  <span class="booking" tabindex={absorbs_taps}>
    <Stepper
      name="Trucks on {date(row.day)}"
      count={row.booked}
      low={0}
      high={max_trucks}
      on.change={@plan = @plan.with_booking(BookedDay(row.day), value)}
    />
    if @plan.booking_on(row.day) is not none {
      <Clear day={BookedDay(row.day)} on.clear={@plan = @plan.without_booking(BookedDay(row.day))}/>
    }
  </span>
}

view Clear(day: BookedDay, on.clear) {
  <button
    class="plain clear"
    aria-label="Clear {full_date(day)}"
    title="Clear this date"
    on.click={on.clear()}
  >
    <Icon name={icons.x}/>
  </button>
}

view Unused(schedule: Schedule, edit plan: Plan) {
  // The date that was cleared last keeps its line, or another would slide under a second press.
  live cleared = last_step<BookedDay>(@plan, :whenever_the_plan_is_as_left)

  fn clear(day: BookedDay) {
    @plan = @plan.without_booking(day)
    @cleared.remember(day, leaving: @plan)
  }

  <ul id="unused" aria-label="Unused bookings" tabindex={absorbs_taps}>
    for day in with_kept_line(unused_dates(schedule), @cleared.remembered) {
      <li tabindex={absorbs_taps}>
        if @cleared.remembered == day {
          <em>"Cleared: {full_date(day)}."</em>
        } else {
          <span>
            <strong>"Unused: "</strong>
            "{truck_count(schedule.plan.trucks_on(day))} on {full_date(day)}, {why_unused(schedule, day)}."
          </span>
          <Clear day={day} on.clear={clear(day)}/>
        }
      </li>
    }
  </ul>
}

fn why_unused(schedule: Schedule, day: BookedDay) -> Text {
  if day < schedule.first_day { return "before discharge" }
  if day > schedule.last_day { "after the last return" } else { "a closed day" }
}
