// The calendar that the first two plates are drawn on.
import ../rules/calendar { Calendar, date_of, weekday }
import ../words
import ./scale { Timeline }

// Shades the days on which trucks can't run.
pub view ClosedDays(timeline: Timeline, calendar: Calendar, top: Int, bottom: Int) {
  for column, day in timeline.days() key column {
    if not calendar.allows(:hauling, day) {
      <rect
        class="closed-day"
        x={timeline.columns.left(column)}
        width={timeline.columns.span(1.0)}
        y={top}
        height={bottom - top}
      />
    }
  }
}

const phone_room = 14

// Three lines of labels from `top` down: the month where it changes, the date and the weekday.
pub view DayLabels(timeline: Timeline, top: Int, room: Int) {
  columns = timeline.columns

  for column, day in timeline.days() key column {
    if not columns.is_labeled(column, room) { continue }
    <g
      class="day-label"
      class.wide-only={not columns.is_labeled(column, phone_room)}
      text-anchor="middle"
    >
      <text class="date" x={columns.middle(column)} y={top + 26}>"{date_of(day).day}"</text>
      <text class="faded" x={columns.middle(column)} y={top + 39}>{weekday(day).initial}</text>
    </g>
  }
  for column in month_columns(timeline) {
    <text
      class="month"
      font-style="italic"
      text-anchor="middle"
      x={columns.middle(column)}
      y={top + 12}
    >
      {words.month(timeline.first_day + column)}
    </text>
  }
}

// The columns where a month's name goes. One that would run into the next is left out.
fn month_columns(timeline: Timeline) -> List<Int> {
  var starts = List<Int>()
  for column, day in reverse timeline.days() {
    is_crowded = starts.last() is some(next) and (next - column) * 9 < timeline.columns.count
    if (column == 0 or date_of(day).day == 1) and not is_crowded { starts.push(column) }
  }

  starts.reversed()
}
