// The carrier's credit note for a share of the demurrage, and each box's part of it.
import ./tariff { Cents }

// A share is counted in hundredths of a percent.
pub const whole_share = 100_00

pub type Share = Int where 0 <= it <= whole_share

// To the nearest cent, with half a cent going to the forwarder.
pub fn credit_note(demurrage: Cents, share: Share) -> Cents {
  require demurrage >= 0

  (demurrage * share + whole_share / 2) / whole_share
}

// Each box gets its own share rounded down, and the cents that are left go to those that lost most
// by that. Splitting the rounded note by weight could put a box more than a cent from its share.
pub fn share_out(demurrage: [Cents], share: Share) -> List<Cents> {
  require every cents in demurrage { cents >= 0 }

  var parts = demurrage.map(cents => cents * share / whole_share)
  var losses = demurrage.map(cents => cents * share % whole_share)
  for _ in parts.sum()..credit_note(demurrage.sum(), share) {
    box = first_highest(losses)
    parts[box] += 1
    losses[box] -= whole_share
  }

  parts
}

fn first_highest(numbers: [Int]) -> Int {
  var best = 0
  for at, number in numbers {
    if number > numbers[best] { best = at }
  }

  best
}
