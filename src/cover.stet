// The terms of one contract, and the rule for holding several at once.
import ./money { Amount, Fraction, Money, whole }

pub type Share = Fraction where it > 0
pub type Limit = Amount where it > 0

// Covers a share of whatever a company loses above the threshold, and pays no more than the limit.
// A quota share has no threshold, and a plain excess-of-loss layer has a share of 1.
pub data Cover { share: Share, threshold: Amount, limit: Limit }

// What a company can claim in all, once it has lost this much in all.
pub fn Cover.claim_for(self, loss: Money) -> Money {
  claim result.units == @exact_claim(loss.units) / whole
  claim 0 <= result <= @limit
  claim if loss <= @threshold { result == 0 }

  if loss <= @threshold { return 0 }
  min(money.part_of(loss - @threshold, @share), @limit)
}

// The claim for a loss of this many cents before it's rounded, in millionths of a cent.
pub spec fn Cover.exact_claim(self, cents: Int) -> Int {
  min(max(cents - @threshold.units, 0) * @share.units, @limit.units * whole)
}

// The share that this takes of the next cent, once a company has lost this much.
fn Cover.share_above(self, loss: Amount) -> Fraction {
  if @threshold <= loss and @claim_for(loss) < @limit { @share } else { 0 }
}

// Returns a loss above which one company's covers take more than 100% between them, if there is
// one. Their total share only rises at a threshold, so no other loss has to be tried.
pub fn find_overlap(covers: [Cover]) -> Amount? {
  for cover in covers {
    if covers.sum(other => other.share_above(cover.threshold).units) > whole {
      return cover.threshold
    }
  }

  none
}
