// Spreads a total over companies in proportion to their losses, in whole cents, by the Sainte-Laguë
// method. `Decimal.split_by_weights` won't do: a larger total can lower one of its parts, and so a
// claim, and its ties go by the order of the list.
import ./money { Amount, Money }

pub type Total = Amount where it > 0

// A company's loss in a scenario. Its name settles ties.
pub data Stake { name: Text, loss: Amount }

pub fn parts_of(total: Total, stakes: [Stake]) -> List<Amount> {
  require stakes.any(stake => stake.loss > 0)

  var cents = head_start(total, stakes)
  for _ in cents.sum()..total.units { cents[next_in_line(stakes, cents)] += 1 }
  cents.map(part => Money.units(part))
}

// Where handing out the cents one at a time would stand, shortly before the end. These are the
// rounded shares of a total that's a cent less for each stake, so rounding up can't overshoot.
fn head_start(total: Total, stakes: [Stake]) -> List<Int> {
  most = i128(max(total.units - stakes.size, 0))
  all_losses = stakes.sum(stake => i128(stake.loss.units))
  stakes.map(stake => Int((2 * most * stake.loss.units + all_losses) / (2 * all_losses)))
}

// The position of the stake that gets the next cent.
fn next_in_line(stakes: [Stake], cents: [Int]) -> Size {
  var first: Size = 0
  for at, stake in stakes {
    if is_ahead(stake, cents[at], stakes[first], cents[first]) { first = at }
  }

  first
}

// Whether a stake that has `cents` gets its next one before another that has `other_cents`.
fn is_ahead(stake: Stake, cents: Int, other: Stake, other_cents: Int) -> Bool {
  ours = i128(stake.loss.units) * (2 * other_cents + 1)
  theirs = i128(other.loss.units) * (2 * cents + 1)
  ours > theirs or (ours == theirs and stake.name < other.name)
}
