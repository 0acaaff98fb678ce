// Spreads a total over companies in proportion to their losses, in whole cents, by the Sainte-Laguë
// method. `Decimal.split_by_weights` won't do: a larger total can lower one of its parts, and so a
// claim, and its ties go by the order of the list.
import ./money { Amount, Money }

part proofs/spread

pub type Total = Amount where it > 0

// A company's loss in a scenario. Its name settles ties.
pub data Stake { name: Text, loss: Amount }

pub fn parts_of(total: Total, stakes: [Stake]) -> List<Amount> {
  require stakes.any(stake => stake.loss > 0)
  claim never panics
  claim terminates
  claim result.size == stakes.size and result.sum(part => part.units) == total.units
  claim is_in_turn(stakes, result.map(part => part.units))

  // A company with no loss gets none.
  claim every at, stake in stakes { stake.loss > 0 or result[at] == 0 }

  var cents = head_start(total, stakes)
  for given in cents.sum()..total.units {
    invariant cents.sum() == given and is_in_turn(stakes, cents)

    cents[next_in_line(stakes, cents)] += 1
  }

  parts: List<Amount> = cents.map(part => Money.units(part))
  prove parts.map(part => part.units) == cents
  parts
}

// A part is off its exact share by at most half a cent, and half a cent more for each stake.
pub proof fn parts_are_proportional(total: Total, stakes: [Stake], at: Size) {
  require stakes.any(stake => stake.loss > 0) and at < stakes.size
  claim 2
      * (
        parts_of(total, stakes)[at].units * sum_of(stakes) - total.units * stakes[at].loss.units
      ).abs()
    <= (stakes.size + 1) * sum_of(stakes)

  near_its_share(stakes, parts_of(total, stakes).map(part => part.units), at)
}

pub proof fn larger_total_lowers_no_part(smaller: Total, larger: Total, stakes: [Stake]) {
  require smaller <= larger and stakes.any(stake => stake.loss > 0) and names_differ(stakes)
  claim every at in 0..stakes.size {
    parts_of(smaller, stakes)[at] <= parts_of(larger, stakes)[at]
  }

  later_has_no_less(
    stakes,
    parts_of(smaller, stakes).map(part => part.units),
    parts_of(larger, stakes).map(part => part.units),
  )
}

// `places` says where each of the second list's stakes is in the first.
pub proof fn order_changes_no_part(total: Total, first: [Stake], second: [Stake], places: [Int]) {
  require first.any(stake => stake.loss > 0) and names_differ(second)
  require is_permutation(places, range_list(0, first.size)) and second.size == places.size
  require every at, place in places { first.get(place) == second[at] }
  claim every at, place in places { parts_of(total, first)[place] == parts_of(total, second)[at] }

  before = parts_of(total, first).map(part => part.units)
  after = parts_of(total, second).map(part => part.units)
  moved = places.map(place => before.get(place) else 0)
  later_has_no_less(second, moved, after)
  later_has_no_less(second, after, moved)
}

// Where handing out the cents one at a time would stand, shortly before the end. These are the
// rounded shares of a total that's a cent less for each stake, so rounding up can't overshoot.
fn head_start(total: Total, stakes: [Stake]) -> List<Int> {
  require stakes.any(stake => stake.loss > 0)
  claim result.sum() <= total.units and is_in_turn(stakes, result)

  most = i128(max(total.units - stakes.size, 0))
  all_losses = stakes.sum(stake => i128(stake.loss.units))
  cents = stakes.map(stake => Int((2 * most * stake.loss.units + all_losses) / (2 * all_losses)))
  proof rounding_is_in_turn(stakes, cents, most, all_losses)
  cents
}

// The position of the stake that gets the next cent.
fn next_in_line(stakes: [Stake], cents: [Int]) -> Size {
  require stakes.size > 0 and cents.size == stakes.size and cents.all(part => part >= 0)
  claim result < stakes.size
  claim every at, stake in stakes {
    not goes_first(stake, cents[at], stakes[result], cents[result])
  }

  var first: Size = 0
  for at, stake in stakes {
    invariant first < stakes.size
    invariant every seen in 0..at {
      not goes_first(stakes[seen], cents[seen], stakes[first], cents[first])
    }

    proof passes_all_behind(stakes, cents, at, first)
    if is_ahead(stake, cents[at], stakes[first], cents[first]) { first = at }
  }

  first
}

// Whether a stake that has `cents` gets its next one before another that has `other_cents`.
fn is_ahead(stake: Stake, cents: Int, other: Stake, other_cents: Int) -> Bool {
  ours = i128(stake.loss.units) * (2 * other_cents + 1)
  theirs = i128(other.loss.units) * (2 * cents + 1)
  ours > theirs or (ours == theirs and stake.name < other.name)
}

// ## Terms for the claims

// The higher loss / (2 * cents + 1) goes first, and on a tie the first name.
spec fn goes_first(stake: Stake, cents: Int, other: Stake, other_cents: Int) -> Bool {
  lead = stake.loss.units * (2 * other_cents + 1) - other.loss.units * (2 * cents + 1)
  if lead == 0 { stake.name < other.name } else { lead > 0 }
}

// No stake's next cent should have come before one that was handed out.
spec fn is_in_turn(stakes: [Stake], cents: [Int]) -> Bool {
  cents.size == stakes.size and cents.all(part => part >= 0) and every i, waiting in stakes {
    every j, served in stakes {
      cents[j] == 0 or not goes_first(waiting, cents[i], served, cents[j] - 1)
    }
  }
}

pub spec fn names_differ(stakes: [Stake]) -> Bool {
  every j, later in stakes {
    every i in 0..j { stakes[i].name != later.name }
  }
}

spec fn sum_of(stakes: [Stake]) -> Int { stakes.sum(stake => stake.loss.units) }
