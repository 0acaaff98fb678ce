// The terms of one contract, and the rules for holding several side by side in one stage.
import json { Json }
import sql { Row }
import ./money { Amount, Fraction, Money, whole }

pub type Share = Fraction where it > 0
pub type Limit = Amount where it > 0

// Covers a share of whatever a company loses above the threshold, and pays no more than the limit.
// A quota share has no threshold, and a plain excess-of-loss layer has a share of 1.
pub data Cover { share: Share, threshold: Amount, limit: Limit }
pub Cover is Json
pub Cover is Row { limit as "max_payment" }

// What a company can claim in all, once it has lost this much in all.
pub fn Cover.claim_for(self, loss: Money) -> Money {
  claim never panics
  claim result.units == @cents_claimed(loss.units)
  claim 0 <= result <= @limit
  claim if loss <= @threshold { result == 0 }

  if loss <= @threshold { return 0 }
  min(money.part_of(loss - @threshold, @share), @limit)
}

pub spec fn Cover.cents_claimed(self, cents: Int) -> Int { @exact_claim(cents) / whole }

// The claim for a loss of this many cents before it's rounded, in millionths of a cent.
pub spec fn Cover.exact_claim(self, cents: Int) -> Int {
  min(max(cents - @threshold.units, 0) * @share.units, @limit.units * whole)
}

fn Cover.unrounded_claim(self, loss: Money) -> i128 {
  claim never panics
  claim result == @exact_claim(loss.units)

  if loss <= @threshold { return 0 }
  min(i128(loss.units - @threshold.units) * @share.units, i128(@limit.units) * whole)
}

// The share that this takes of the next cent, once a company has lost this much.
fn Cover.share_above(self, loss: Amount) -> Fraction {
  claim result.units == @slope(loss.units)

  // This runs for each pair of a company's covers, so it avoids the division in `claim_for`.
  if loss < @threshold { return 0 }
  covered = i128(loss.units - @threshold.units) * @share.units
  if covered < i128(@limit.units) * whole { @share } else { 0 }
}

// Returns a loss above which one stage's covers take more than 100% between them, if there is
// one. Their total share only rises at a threshold, so no other loss has to be tried.
pub fn find_overlap(covers: [Cover]) -> Amount? {
  claim (result is none) == fit_at_thresholds(covers)

  for cover in covers {
    if covers.sum(other => other.share_above(cover.threshold).units) > whole {
      return cover.threshold
    }
  }

  none
}

// What one stage's covers leave of its subject for the next. Their claims come off unrounded. Two
// rounded ones could both gain a cent from one more cent of loss, which would then leave less.
pub fn left_after(covers: [Cover], subject: Money) -> Money {
  proved require fit_at_thresholds(covers)
  claim never panics
  claim result.units == cents_left(covers, subject.units)

  if covers.is_empty() { return subject }  // This spares each round a slow division.
  var claimed: i128 = 0
  for at, cover in covers {
    invariant 0 <= claimed <= at * money.max_cents * whole

    claimed += cover.unrounded_claim(subject)
  }

  proof exact_claims_fit(covers, max(subject.units, 0))
  prove 0 <= claimed <= max(subject.units, 0) * whole
  Money.units(Int((i128(subject.units) * whole - claimed) / whole))
}

pub spec fn cents_left(covers: [Cover], cents: Int) -> Int {
  (cents * whole - covers.sum(cover => cover.exact_claim(cents))) / whole
}

// ## Why covers with no overlap never claim more than the loss

spec fn Cover.slope(self, cents: Int) -> Int {
  if @threshold.units <= cents and @exact_claim(cents) < @limit.units * whole {
    @share.units
  } else {
    0
  }
}

spec fn total_slope(covers: [Cover], cents: Int) -> Int { covers.sum(cover => cover.slope(cents)) }

pub spec fn fit_at_thresholds(covers: [Cover]) -> Bool {
  every cover in covers { total_slope(covers, cover.threshold.units) <= whole }
}

proof fn fit_everywhere(covers: [Cover], cents: Int) {
  require fit_at_thresholds(covers)
  claim total_slope(covers, cents) <= whole

  // Between thresholds, the total share can only fall.
  if cents >= 0 and not covers.any(cover => cover.threshold.units == cents) {
    fit_everywhere(covers, cents - 1)
  }
}

// Each further cent of loss adds at most a cent to the claims.
proof fn one_more_cent(covers: [Cover], cents: Int) {
  require fit_at_thresholds(covers)
  claim covers.sum(cover => cover.exact_claim(cents))
    <= covers.sum(cover => cover.exact_claim(cents - 1)) + whole

  fit_everywhere(covers, cents - 1)
  sum_le(
    covers,
    cover => cover.exact_claim(cents),
    cover => cover.exact_claim(cents - 1) + cover.slope(cents - 1),
  )
}

proof fn exact_claims_fit(covers: [Cover], cents: Int) {
  require fit_at_thresholds(covers), cents >= 0
  claim covers.sum(cover => cover.exact_claim(cents)) <= cents * whole

  if cents > 0 {
    exact_claims_fit(covers, cents - 1)
    one_more_cent(covers, cents)
  }
}

pub proof fn claims_fit(covers: [Cover], cents: Int) {
  require fit_at_thresholds(covers), cents >= 0
  claim covers.sum(cover => cover.cents_claimed(cents)) <= cents
  claim 0 <= cents_left(covers, cents) <= cents - covers.sum(cover => cover.cents_claimed(cents))

  exact_claims_fit(covers, cents)
}

pub proof fn more_leaves_more(covers: [Cover], smaller: Int, larger: Int) {
  require fit_at_thresholds(covers), smaller <= larger
  claim cents_left(covers, smaller) <= cents_left(covers, larger)
  decreases larger - smaller

  if smaller < larger {
    more_leaves_more(covers, smaller, larger - 1)
    one_more_cent(covers, larger)
  }
}
