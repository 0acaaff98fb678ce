// Passes a scenario's losses through a network of contracts.
//
// In each round, every company claims on all of its contracts at once, for all that it has lost so
// far. What a reinsurer pays adds to its own loss in the next round. A claim is always worked out
// from the running total, so a threshold and a limit apply once, however often a loss comes around.
//
// A company's contracts apply in stages. Each stage has a subject, which is what the stages below
// it leave of that running total.

import ./cover { Cover }
import ./money { Amount, Fraction, Money, whole }

part proofs/market

// `pays` is the part of each claim that the company pays, which is 1 unless it has failed.
pub data Company { loss: Amount, pays: Fraction = 1 }

pub const max_stage = 9
pub type Stage = Int where 1 <= it <= max_stage

// The cedent passes losses to the reinsurer. Each is a position in the market's companies.
pub data Contract { cedent: Size, reinsurer: Size, stage: Stage, cover: Cover }

// With each limit an Amount, this keeps every total far from overflowing.
pub const max_contracts = 2000

pub type Market {
  pub readonly companies: List<Company>,
  pub readonly contracts: List<Contract>,
  // one for each company, so that a round needn't search the contracts
  programmes: List<Programme>,
}
  claim @contracts.size <= max_contracts
  claim every contract in @contracts {
    contract.cedent < @companies.size and contract.reinsurer < @companies.size
  }
  claim every company in 0..@companies.size { has_no_overlap(@contracts, company) }
  claim every company in 0..@companies.size { never_overclaims(@contracts, company) }
  claim @programmes.size == @companies.size
  claim every company, programme in @programmes { programme.is_of(@contracts, company) }

pub spec fn has_no_overlap(contracts: [Contract], company: Int) -> Bool {
  every stage in 1..max_stage + 1 {
    cover.fit_at_thresholds(covers_held(contracts, company, stage))
  }
}

// Whatever a company loses, its claims add up to no more than that.
pub spec fn never_overclaims(contracts: [Contract], company: Int) -> Bool {
  every cents: Int {
    if cents >= 0 { total_claim(contracts, company, cents) <= cents }
  }
}

pub spec fn total_claim(contracts: [Contract], company: Int, cents: Int) -> Int {
  contracts.sum(contract => if contract.cedent == company {
    contract.cents_claimed(contracts, cents)
  } else {
    0
  })
}

pub spec fn covers_held(contracts: [Contract], company: Int, stage: Int) -> [Cover] {
  contracts
    .filter(contract => contract.cedent == company and contract.stage == stage)
    .map(contract => contract.cover)
}

// The subject of one of a company's stages, once it has lost this much. A stage that has no
// contracts leaves all of its own.
pub spec fn subject_in(contracts: [Contract], company: Int, stage: Int, cents: Int) -> Int {
  decreases max(stage, 0)

  if stage <= 1 { return cents }
  below = subject_in(contracts, company, stage - 1, cents)
  cover.cents_left(covers_held(contracts, company, stage - 1), below)
}

// The claim under one of the contracts, once its cedent has lost this much.
pub spec fn Contract.cents_claimed(self, contracts: [Contract], cents: Int) -> Int {
  @cover.cents_claimed(subject_in(contracts, @cedent, @stage, cents))
}

// Returns none if there are too many contracts, one names no company, or a company's covers overlap
// within a stage.
pub fn Market.of(take companies: List<Company>, take contracts: List<Contract>) -> Market? {
  claim never panics
  claim (result is not none)
    == (contracts.size <= max_contracts
      and contracts.all(
        contract => contract.cedent < companies.size and contract.reinsurer < companies.size
      )
      and every company in 0..companies.size { has_no_overlap(contracts, company) })

  claim if result is some(made) { made.companies == companies and made.contracts == contracts }

  if contracts.size > max_contracts { return none }
  if contracts.any(contract => max(contract.cedent, contract.reinsurer) >= companies.size) {
    return none
  }

  var programmes = List<Programme>()
  for company in 0..companies.size {
    programmes.push(try Programme.of(contracts, company))
    proof stages_never_overclaim(contracts, company)
  }

  Market { companies, contracts, programmes }
}

// The same market, if one company had bought no cover.
pub fn Market.without_cover_for(self, company: Size) -> Market {
  claim never panics
  claim result.companies == @companies and result.contracts == ceded_by_others(@contracts, company)

  contracts = @contracts.filter(contract => contract.cedent != company)
  var programmes = copy @programmes
  if company < programmes.size { programmes[company] = Programme { inuring: [] } }
  proof others_keep_their_covers(@contracts, company)
  prove every other in 0..@companies.size { never_overclaims(contracts, other) } by {
    stages_never_overclaim(contracts, other)
  }

  Market { companies: @companies, contracts, programmes }
}

// ## Stages

// A company's covers in each stage from the first. Its highest is left out, since no subject
// depends on that one. So a company that uses one stage adds almost nothing to a round.
type Programme { inuring: List<List<Cover>> }
  claim @inuring.size < max_stage
  claim every covers in @inuring { cover.fit_at_thresholds(covers) }

spec fn Programme.is_of(self, contracts: [Contract], company: Int) -> Bool {
  (every at, covers in @inuring { covers == covers_held(contracts, company, at + 1) })
    and every contract in contracts {
      if contract.cedent == company { contract.stage <= @inuring.size + 1 }
    }
}

// Returns none if the covers of a stage overlap.
fn Programme.of(contracts: [Contract], company: Int) -> Programme? {
  proved require contracts.size <= max_contracts
  claim never panics
  claim (result is not none) == has_no_overlap(contracts, company)
  claim if result is some(made) { made.is_of(contracts, company) }

  var stages = List.filled_by(max_stage, at => covers_of(contracts, company, at + 1))
  if stages.any(covers => cover.find_overlap(covers) is not none) { return none }
  stages.truncate(stages.find_last_where(covers => not covers.is_empty()) else 0)
  Programme { inuring: stages }
}

fn covers_of(contracts: [Contract], company: Int, stage: Int) -> List<Cover> {
  claim result == covers_held(contracts, company, stage)

  contracts
    .filter(contract => contract.cedent == company and contract.stage == stage)
    .map(contract => contract.cover)
}

// The subjects of one company's stages, from the first. Those past its highest mean nothing.
type Subjects = [Money; max_stage]

fn Market.subjects(self, company: Size, loss: Money) -> Subjects {
  proved require company < @companies.size
  claim never panics
  claim every contract in @contracts {
    if contract.cedent == company {
      result[contract.stage - 1].units
        == subject_in(@contracts, company, contract.stage, loss.units)
    }
  }

  var subjects = [loss; max_stage]
  for at, covers in @programmes[company].inuring {
    invariant every done in 0..at + 1 {
      subjects[done].units == subject_in(@contracts, company, done + 1, loss.units)
    }

    subjects[at + 1] = cover.left_after(covers, subjects[at])
  }

  subjects
}

// The loss to which a contract's terms apply, once its cedent has lost its entry in `losses`.
pub fn Market.subject(self, contract: Contract, losses: [Money]) -> Money {
  proved require @contracts.has(contract) and losses.size == @companies.size
  claim never panics
  claim result.units
    == subject_in(@contracts, contract.cedent, contract.stage, cents_at(losses, contract.cedent))

  @subjects(contract.cedent, losses[contract.cedent])[contract.stage - 1]
}

// ## Rounds

// What has been paid under a contract, once its cedent has claimed on this subject.
pub fn Market.payment(self, contract: Contract, subject: Money) -> Money {
  proved require contract.reinsurer < @companies.size
  claim never panics
  claim result.units == contract.cents_paid_on(@companies, subject.units)

  money.part_of(contract.cover.claim_for(subject), @companies[contract.reinsurer].pays)
}

// Each company's own loss plus what it has paid to others, once all have claimed for `losses`.
fn Market.losses_after(self, losses: [Money]) -> List<Money> {
  proved require losses.size == @companies.size
  claim never panics
  claim @leads_to(losses, result)

  subjects = List.filled_by(losses.size, company => @subjects(company, losses[company]))
  var totals: List<Money> = @companies.map(company => company.loss)
  for at, contract in @contracts {
    invariant every total in totals { 0 <= total.units <= (at + 1) * money.max_cents }
    invariant totals.size == @companies.size and every company, total in totals {
      total.units
        == @companies[company].loss.units
          + @contracts[..at].sum(done => if done.reinsurer == company {
            @cents_paid(done, losses)
          } else {
            0
          })
    }

    paid = @payment(contract, subjects[contract.cedent][contract.stage - 1])
    totals[contract.reinsurer] += paid
  }

  totals
}

// For each company, the loss that it has claimed for, and all that it has lost. They differ only if
// the rounds ran out.
pub data Losses { claimed_for: List<Money>, gross: List<Money> }

// Runs rounds until one changes nothing, or there have been `max_rounds` of them. It starts from
// nothing paid, so a circle of contracts can't make a loss out of nothing.
pub fn Market.pass_on(self, max_rounds: Size) -> Losses {
  claim never panics
  claim @is_consistent(result)
  claim @is_after(max_rounds - 1, result.claimed_for) and @is_after(max_rounds, result.gross)

  var claimed_for = List.filled(@companies.size, Money.units(0))
  var gross = @losses_after(claimed_for)
  proof next_round(self, -1, claimed_for, gross)
  for round in 0..max_rounds {
    invariant @leads_to(claimed_for, gross) and is_at_most(claimed_for, gross)
    invariant @is_after(round - 1, claimed_for) and @is_after(round, gross)

    if gross == claimed_for {
      proof stays_at_rest(self, round, max_rounds, gross)
      break
    }

    proof payments_only_grow(self, claimed_for, gross)
    claimed_for = gross
    gross = @losses_after(claimed_for)
    proof next_round(self, round, claimed_for, gross)
  }

  Losses { claimed_for, gross }
}

// ## What the rounds keep true

// What the reinsurer pays under this contract, on a subject of this many cents.
pub spec fn Contract.cents_paid_on(self, companies: [Company], subject: Int) -> Int {
  claim 0 <= result <= @cover.limit.units

  reinsurer = companies.get(@reinsurer) else return 0
  @cover.cents_claimed(subject) * reinsurer.pays.units / whole
}

// What the reinsurer pays under this contract, once the cedent has lost this much.
pub spec fn Contract.cents_payable(
  self,
  companies: [Company],
  contracts: [Contract],
  cents: Int,
) -> Int {
  claim 0 <= result <= @cover.limit.units

  @cents_paid_on(companies, subject_in(contracts, @cedent, @stage, cents))
}

// All that a company has lost after this many rounds, in cents. The scenario strikes in round 0.
pub spec fn lost_after(
  companies: [Company],
  contracts: [Contract],
  rounds: Int,
  company: Int,
) -> Int {
  decreases max(rounds + 1, 0)

  if rounds < 0 or company < 0 or company >= companies.size { return 0 }
  companies[company].loss.units + contracts.sum(contract => if contract.reinsurer == company {
    contract.cents_payable(
      companies,
      contracts,
      lost_after(companies, contracts, rounds - 1, contract.cedent),
    )
  } else {
    0
  })
}

// What a contract pays on all that its cedent has lost after this many rounds. It has been paid by
// the end of the next one.
pub spec fn payable_after(
  companies: [Company],
  contracts: [Contract],
  rounds: Int,
  contract: Contract,
) -> Int {
  lost = lost_after(companies, contracts, rounds, contract.cedent)
  contract.cents_payable(companies, contracts, lost)
}

pub spec fn Market.is_after(self, rounds: Int, losses: [Money]) -> Bool {
  losses.size == @companies.size and every company, loss in losses {
    loss.units == lost_after(@companies, @contracts, rounds, company)
  }
}

// Whether nobody paid anything in this round.
pub spec fn Market.rests_in(self, round: Int) -> Bool {
  every company in 0..@companies.size {
    lost_after(@companies, @contracts, round, company)
      == lost_after(@companies, @contracts, round - 1, company)
  }
}

pub spec fn cents_at(losses: [Money], company: Int) -> Int {
  if 0 <= company < losses.size { losses[company].units } else { 0 }
}

pub spec fn Market.cents_paid(self, contract: Contract, losses: [Money]) -> Int {
  contract.cents_payable(@companies, @contracts, cents_at(losses, contract.cedent))
}

pub spec fn Market.paid_by(self, company: Int, losses: [Money]) -> Int {
  @contracts.sum(contract => if contract.reinsurer == company {
    @cents_paid(contract, losses)
  } else {
    0
  })
}

pub spec fn Market.leads_to(self, losses: [Money], gross: [Money]) -> Bool {
  gross.size == @companies.size and every at, company in @companies {
    gross[at].units == company.loss.units + @paid_by(at, losses)
  }
}

pub spec fn is_at_most(smaller: [Money], larger: [Money]) -> Bool {
  smaller.size == larger.size and every at, loss in smaller { loss <= larger[at] }
}

pub spec fn Market.is_consistent(self, losses: Losses) -> Bool {
  @leads_to(losses.claimed_for, losses.gross) and is_at_most(losses.claimed_for, losses.gross)
}

// Whether the other market differs only in that some companies' own losses are larger.
pub spec fn Market.loses_no_more_than(self, other: Market) -> Bool {
  @contracts == other.contracts
    and @companies.size == other.companies.size
    and every at, company in @companies {
      company.loss <= other.companies[at].loss and company.pays == other.companies[at].pays
    }
}

// Whether every contract leads to a company in a higher tier. Such tiers exist unless there's a
// circle.
pub spec fn Market.flows_upward(self, tiers: [Size]) -> Bool {
  tiers.size == @companies.size
    and every contract in @contracts { tiers[contract.cedent] < tiers[contract.reinsurer] }
}

pub spec fn ceded_by_others(contracts: [Contract], company: Int) -> [Contract] {
  contracts.filter(contract => contract.cedent != company)
}

// How much less a company would have lost after this many rounds, had it passed nothing on.
pub spec fn Market.cents_spared(self, rounds: Int, company: Int) -> Int {
  lost_after(@companies, @contracts, rounds, company)
    - lost_after(@companies, ceded_by_others(@contracts, company), rounds, company)
}

// Whether `reached` has everyone to whom the sender's contracts lead, however indirectly, and
// doesn't have the sender. There's such a list unless the sender is on a circle.
pub spec fn Market.leads_away(self, sender: Int, reached: [Int]) -> Bool {
  not reached.has(sender) and every contract in @contracts {
    if contract.cedent == sender or reached.has(contract.cedent) { reached.has(contract.reinsurer) }
  }
}
