// Where things go on a plate.
import ../rules/calendar { Day, days }

// A row of equal columns across a drawing. Positions are percentages of its width.
pub data Columns { count: Int }

pub fn Columns.span(self, columns: F64) -> Text { "{(100.0 * columns / F64(@count)).to_fixed(3)}%" }
pub fn Columns.left(self, column: Int) -> Text { @span(F64(column)) }
pub fn Columns.middle(self, column: Int) -> Text { @span(F64(column) + 0.5) }

// How to align a long label on a column, so that it stays on the plate.
pub fn Columns.anchor(self, column: Int) -> Literal {
  if column * 10 < @count { return "start" }
  if (column + 1) * 10 > @count * 9 { "end" } else { "middle" }
}

// Whether a column gets one of at most `room` labels. The step between labels is a power of two,
// so those that fit a narrow plate are among those that fit a wide one.
pub fn Columns.is_labeled(self, column: Int, room: Int) -> Bool {
  var step = 1
  while step * room < @count { step *= 2 }
  column % step == 0
}

// A column for each day, starting with the day of discharge.
pub data Timeline { first_day: Day, columns: Columns }

pub fn Timeline.days(self) -> List<Day> { days(@first_day, @first_day + @columns.count - 1) }

expect Columns { count: 8 }.middle(1) == "18.750%"

test "labels thin out to fit" (count: u8) {
  columns = Columns { count }
  labels = List.filled_by(count, column => columns.is_labeled(column, 10)).count(it => it)
  expect min(Int(count), 5) <= labels <= 10
}
