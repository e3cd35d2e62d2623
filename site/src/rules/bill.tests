import ./model { Ledger }
import ./plan { sample }
import ./trials { Trial, march, six_on_tuesday }

test "two trucks leave the boxes to overstay at the terminal" {
  // The pairs leave on days 1, 4, 5, 6, 7, 8 and 11, and the trucks go out on eight days.
  demurrage = 2 * (120_00 + 240_00 + 360_00 + (360_00 + 3 * 192_50))
  expect Bill(sample).owed == Amounts { demurrage, haulage: 16 * 110_00 }
}

test "collecting early moves the bill from the terminal to the yard" {
  // All eight leave on Friday. They're out for 4, 5, 6 and 7 days, and wait 0, 3, 4 and 5 nights.
  bill = Bill(Plan { ..sample, boxes: 8, trucks: 8 })
  expect bill.owed
    == Amounts { detention: 2 * 6 * 75_00, storage: 2 * 12 * 22_50, haulage: 16 * 110_00 }
  expect bill.running.map(owed => owed.total())
    == [1015_00, 1150_00, 1285_00, 1595_00, 2310_00, 2830_00, 3200_00]
}

test "six trucks on the last free day save most of the demurrage" {
  expect Bill(six_on_tuesday()).owed
    == Amounts { demurrage: 720_00, detention: 600_00, storage: 405_00, haulage: 2200_00 }
}

test "the charges go on through a day with no trucks" {
  bill = Bill(sample.with_booking(march(15), 0))
  expect bill.owed == Amounts { demurrage: 5575_00, detention: 150_00, haulage: 1760_00 }
  expect bill.schedule.last_day == march(24)
}

test "a waiver comes off the demurrage alone" {
  expect Bill(Plan { ..six_on_tuesday(), waiver: 40_00 }).owed
    == Amounts { demurrage: 432_00, detention: 600_00, storage: 405_00, haulage: 2200_00 }
}

test "the boxes and the days come to the bill when a share falls between cents" {
  // Rounding each box by itself would waive $1,104.90, where the credit note is $1,104.89.
  bill = Bill(Plan { ..sample, waiver: 33_33 })
  expect bill.owed.demurrage == 3315_00 - 1104_89 and bill.running.last() == bill.owed
  expect bill.boxes[6..].map(box => box.waived)
    == [40_00, 39_99, 79_99, 79_99, 119_99, 119_99, 312_47, 312_47]
}

test "any plan gets a bill" (trial: Trial) {
  bill = Bill(trial.plan())
  expect bill.running.last() == bill.owed
}

test "each box and each day costs what the plain model charges" (trial: Trial) {
  plan = trial.plan()
  (bill, ledger) = (Bill(plan), Ledger(plan))
  expect bill.owed == ledger.owed() and bill.total() == ledger.total()
  expect bill.running == ledger.entries.map(entry => entry.owed)
  expect bill.boxes == ledger.boxes.map(box => BoxBill {
    demurrage: box.demurrage,
    detention: box.detention,
    storage: box.storage,
    waived: box.waived,
  })
}
