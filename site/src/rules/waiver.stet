// Works out the carrier's credit note for a share of the demurrage, and each box's part of it.
// waiver_proofs.stet proves what that does to a whole plan.
import ./owing { is_within_a_cent, nearest_cent }
import ./tariff { Cents }

// A share is counted in hundredths of a percent.
pub const whole_share = 100_00

pub type Share = Int where 0 <= it <= whole_share

// More than any batch can run up before the calendar ends, and little enough to take a share of.
const max_demurrage = 200_000_000_000_000

// To the nearest cent, with half a cent going to the forwarder.
pub fn credit_note(demurrage: Cents, share: Share) -> Cents {
  require 0 <= demurrage <= max_demurrage
  claim result == nearest_cent(demurrage, share)
  claim 0 <= result <= demurrage

  (demurrage * share + whole_share / 2) / whole_share
}

// Each box gets its own share rounded down, and the cents that are left go to those that lost most
// by that. Splitting the rounded note by weight could put a box more than a cent from its share.
pub fn share_out(demurrage: [Cents], share: Share) -> List<Cents> {
  require every cents in demurrage { 0 <= cents <= max_demurrage }
  require demurrage.sum() <= max_demurrage
  claim never panics
  claim terminates
  claim result.size == demurrage.size and result.sum() == nearest_cent(demurrage.sum(), share)
  claim every i, part in result {
    0 <= part <= demurrage[i] and is_within_a_cent(part, demurrage[i], share)
  }

  // No rounding leaves a box to pay more than a later one that ran up as much.
  claim every later in 0..result.size {
    every earlier in 0..later {
      demurrage[earlier] > demurrage[later]
        or demurrage[earlier] - result[earlier] <= demurrage[later] - result[later]
    }
  }

  proof rounding_down_adds_up(demurrage, share)
  var parts = demurrage.map(cents => cents * share / whole_share)
  var losses = demurrage.map(cents => cents * share % whole_share)
  for given in parts.sum()..credit_note(demurrage.sum(), share) {
    invariant parts.size == demurrage.size
      and losses.size == demurrage.size
      and parts.sum() == given
    invariant parts.sum() * whole_share + losses.sum() == demurrage.sum() * share
    invariant every i, loss in losses {
      parts[i] * whole_share + loss == demurrage[i] * share and -whole_share < loss < whole_share
    }

    invariant every later in 0..losses.size {
      every earlier in 0..later {
        -whole_share <= losses[earlier] - losses[later] < whole_share
      }
    }

    box = first_highest(losses)
    parts[box] += 1
    losses[box] -= whole_share
  }

  parts
}

fn first_highest(numbers: [Int]) -> Int {
  require not numbers.is_empty()
  claim 0 <= result < numbers.size
  claim every at, number in numbers {
    number <= numbers[result] and (at >= result or number < numbers[result])
  }

  var best = 0
  for at, number in numbers {
    if number > numbers[best] { best = at }
  }

  best
}

proof fn rounding_down_adds_up(demurrage: [Cents], share: Share) {
  claim demurrage.sum(cents => cents * share / whole_share) * whole_share
      + demurrage.sum(cents => cents * share % whole_share)
    == demurrage.sum() * share

  if demurrage.size > 0 {
    rounding_down_adds_up(demurrage[..demurrage.size - 1], share)
  }
}
