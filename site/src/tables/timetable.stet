// Table II has each box's dates, for the haulier and the warehouse.
import fields
import extra/data_table { Query, column }
import ../plates/plate { Plate }
import ../rules/bill { Bill }
import ../rules/plan { max_boxes }
import ../words { date, money }

data Row {
  box: Int,
  collected: Int,
  unloaded: Int,
  returned: Int,
  demurrage: Int,
  detention: Int,
  storage: Int,
  total: Int,
}

Row is fields.Fields

fn row_for(bill: Bill, index: Int) -> Row {
  (box, owed) = (bill.schedule.journeys[index], bill.boxes[index])
  Row {
    box: index + 1,
    collected: box.collected,
    unloaded: box.unloaded,
    returned: box.returned,
    demurrage: owed.demurrage,
    detention: owed.detention,
    storage: owed.storage,
    total: owed.total(),
  }
}

fn cell_text(row: Row, field: Str) -> Text {
  match field {
    "box" => "{row.box}"
    "collected" => date(row.collected)
    "unloaded" => date(row.unloaded)
    "returned" => date(row.returned)
    "demurrage" => money(row.demurrage)
    "detention" => money(row.detention)
    "storage" => money(row.storage)
    else => money(row.total)
  }
}

pub view Timetable(bill: Bill) {
  // Every batch fits on one page.
  var query = Query { page_size: max_boxes }

  live columns = [
    column("box", "Box"),
    column("collected", "Collected"),
    column("unloaded", "Unloaded"),
    column("returned", "Returned"),
    column("demurrage", "Demurrage"),
    column("detention", "Detention"),
    column("storage", "Yard"),
    column("total", "Box’s total"),
  ]
  live rows = List.filled_by(bill.boxes.size, index => row_for(bill, index))
  live table =
    data_table.table(@rows, row => "{row.box}", @columns, @query, on.query: @query = value)

  <Plate id="timetable" number="Table II" title="The Timetable">
    <data_table.Table table={@table} label="Each box’s dates and charges" cards={false}>
      view cell(row, field) { {cell_text(row, field)} }
    </data_table.Table>
  </Plate>
}
