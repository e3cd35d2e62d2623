import ./model { Ledger, can_drive, trucks_booked }
import ./trials { Trial }

test "the quick price of a booking is the plain model's, and so are its trips" (trial: Trial) {
  plan = trial.plan()
  ledger = Ledger(plan)
  rows = ledger.entries.filter(entry => can_drive(plan, entry.day))
  var pricer = Pricer { plan, discharged: ledger.discharged }
  expect pricer.price(rows.map(row => DayTrucks(trucks_booked(plan, row.day))))
    == Draft { trips: rows.map(row => DayTrucks(row.trips)), cost: ledger.total() }
}

test "a proposal costs no more than the booking that it began with" (trial: Trial) {
  plan = trial.plan()
  expect Ledger(Plan { ..plan, bookings: propose(Schedule(plan)) }).total() <= Ledger(plan).total()
}
