// The order as plain text, to paste into a message.
import widgets/toasts
import ../rules/order { OrderDay }
import ../words { full_date, truck_count }

// Returns what to tell the forwarder.
pub fn copy_for_haulier(rows: List<OrderDay>) -> (Text, toasts.Kind) {
  if await Clipboard.write(for_haulier(rows)) { return ("The order is copied.", :success) }
  ("The order wasn’t copied, because this browser refused.", :error)
}

// The haulier is asked for the trucks that will run, which may be fewer than are booked.
fn for_haulier(rows: [OrderDay]) -> Text {
  lines = rows.filter(row => row.trips > 0).map(row => {
    "{full_date(row.day)}: {truck_count(row.trips)}, "
      + "{row.full_out} full out, {row.empty_back} empty back"
  })

  lines.join("\n")
}
