test "the credit note is to the nearest cent, and half a cent goes to the forwarder" {
  expect credit_note(3315_00, 40_00) == 1326_00
  expect credit_note(120_00, 33_33) == 40_00
  expect credit_note(120_01, 50_00) == 60_01
  expect credit_note(1, 49_99) == 0
  expect credit_note(3315_00, 0) == 0 and credit_note(3315_00, 100_00) == 3315_00
}

test "the spare cents go to the boxes that lost most, and in a tie to the earlier" {
  expect share_out([0, 120_01, 120_01, 120_01], 50_00) == [0, 60_01, 60_01, 60_00]
  expect share_out([1, 1, 4, 4], 40_00) == [0, 0, 2, 2]
}

test "a box whose share is a whole number of cents gets just that" {
  expect share_out([1, 1, 1, 1, 1, 120_00], 10_00) == [1, 0, 0, 0, 0, 12_00]
}

test "the parts add up to the credit note, and none is a cent from its share" (
  charges: List<u32>,
  share: Share,
) {
  demurrage = charges.map(cents => Int(cents))
  parts = share_out(demurrage, share)
  expect parts.sum() == credit_note(demurrage.sum(), share)
  for i, cents in demurrage { expect (parts[i] * 10_000 - cents * share).abs() < 10_000 }
}
