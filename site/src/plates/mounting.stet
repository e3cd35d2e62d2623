// Plate II shows what's owed by the end of each day.
import ../rules/bill { Bill }
import ../rules/calendar { Calendar, Day, Place }
import ../words { date, money }
import ./column_picker { ColumnPicker }
import ./day_axis { ClosedDays, DayLabels }
import ./money_axis { MoneyAxis, MoneyScale, PinnedSteps, Reading, Stack, plot_bottom, plot_top }
import ./plate { Key, KeyEntry, Plate }
import ./scale { Timeline }

pub view Mounting(bill: Bill, pinned: Bill?, timeline: Timeline) {
  var touched: Int? = none
  var tried: Int? = none
  live chosen = if @tried is none { @touched } else { @tried }

  // A day that was touched in one plan would be another date in the next.
  task forget_the_day {
    restart on bill.schedule.plan

    @touched = none
  }

  columns = timeline.columns
  last = bill.running.size - 1
  column = min(@chosen else last, last)
  pinned_totals = pinned?.running.map(owed => owed.total()) else []
  scale = MoneyScale(max(bill.total(), pinned_totals.last() else 0))

  <Plate id="mounting" number="Plate II" title="The Mounting Bill">
    <ColumnPicker
      aria-label="Day of the bill"
      aria-valuetext={day_account(bill, column)}
      count={columns.count}
      chosen={column}
      on.try_out={@tried = value}
      on.pick={@touched = value}
    >
      <svg class="drawing" height={plot_bottom + 44} aria-hidden="true">
        <ClosedDays
          timeline={timeline}
          calendar={bill.schedule.plan.calendar}
          top={plot_top}
          bottom={plot_bottom}
        />
        <MoneyAxis scale={scale}/>
        for day, owed in bill.running key day {
          <g data-day={day}>
            <Stack owed={owed} scale={scale} x={columns.left(day)} width={columns.span(1.0)}/>
          </g>
        }
        <PinnedSteps totals={pinned_totals} columns={columns} scale={scale}/>
        <DayLabels timeline={timeline} top={plot_bottom} room={20}/>
        <Reading
          columns={columns}
          column={column}
          scale={scale}
          cents={bill.running[column].total()}
        />
      </svg>
    </ColumnPicker>
    if pinned is not none {
      <Key>
        <KeyEntry label="Pinned, counted from its own day of discharge">
          <path class="pinned-line" d="M10 6h20"/>
        </KeyEntry>
      </Key>
    }
    <p class="caption">
      {if @chosen is none { summary(bill) } else { day_account(bill, column) }}
    </p>
  </Plate>
}

fn added_on(bill: Bill, column: Int) -> Int {
  before = if column == 0 { 0 } else { bill.running[column - 1].total() }
  bill.running[column].total() - before
}

fn summary(bill: Bill) -> Text {
  "The bill stops on {date(bill.schedule.last_day)}, when the last empty box is back. "
    + "Touch a day to see what it adds."
}

fn day_account(bill: Bill, column: Int) -> Text {
  schedule = bill.schedule
  day = schedule.first_day + column
  "{date(day)} adds {money(added_on(bill, column))}, with {schedule.collections(day)} collected, "
    + "{schedule.unloadings(day)} unloaded, {schedule.returns(day)} returned "
    + "and {schedule.boxes_in_yard(day)} left full in the yard."
    + closing_note(schedule.plan.calendar, day)
}

fn closing_note(calendar: Calendar, day: Day) -> Text {
  closed = Place.all.filter(place => not calendar.closures(place).is_open(day))
  closed.map(place => " {place.title} closed.").join("")
}
