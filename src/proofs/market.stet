// Why the rounds give what `lost_after` says, and what follows from that.
part of market

// ## Stages

pub spec fn stage_claim(contracts: [Contract], company: Int, stage: Int, cents: Int) -> Int {
  contracts.sum(contract => if contract.cedent == company and contract.stage == stage {
    contract.cents_claimed(contracts, cents)
  } else {
    0
  })
}

spec fn claims_below(contracts: [Contract], company: Int, stage: Int, cents: Int) -> Int {
  contracts.sum(contract => if contract.cedent == company and contract.stage < stage {
    contract.cents_claimed(contracts, cents)
  } else {
    0
  })
}

// A stage's claims and any later subject come out of its own subject.
pub proof fn stage_fits(contracts: [Contract], company: Int, stage: Int, later: Int, cents: Int) {
  require has_no_overlap(contracts, company), 1 <= stage < later <= max_stage + 1, cents >= 0
  claim 0
    <= subject_in(contracts, company, later, cents)
    <= subject_in(contracts, company, stage, cents) - stage_claim(contracts, company, stage, cents)
  decreases later

  if later > 2 {
    stage_fits(contracts, company, min(stage, later - 2), later - 1, cents)
  }

  covers = covers_held(contracts, company, later - 1)
  subject = subject_in(contracts, company, later - 1, cents)
  cover.claims_fit(covers, subject)
  prove covers.sum(terms => terms.cents_claimed(subject))
    == stage_claim(contracts, company, later - 1, cents)
  prove stage_claim(contracts, company, later - 1, cents) >= 0
}

proof fn lower_stages_fit(contracts: [Contract], company: Int, stage: Int, cents: Int) {
  require has_no_overlap(contracts, company), 1 <= stage <= max_stage + 1, cents >= 0
  claim 0
    <= subject_in(contracts, company, stage, cents)
    <= cents - claims_below(contracts, company, stage, cents)

  if stage > 1 {
    lower_stages_fit(contracts, company, stage - 1, cents)
    stage_fits(contracts, company, stage - 1, stage, cents)
  }
}

proof fn stages_never_overclaim(contracts: [Contract], company: Int) {
  require has_no_overlap(contracts, company)
  claim never_overclaims(contracts, company)

  prove every cents: Int {
    if cents >= 0 { total_claim(contracts, company, cents) <= cents }
  } by {
    lower_stages_fit(contracts, company, max_stage + 1, cents)
  }
}

pub proof fn lowest_stage_sees_all(contracts: [Contract], company: Int, stage: Int, cents: Int) {
  require every contract in contracts { contract.cedent != company or contract.stage >= stage }
  claim subject_in(contracts, company, stage, cents) == cents
  decreases max(stage, 0)

  if stage > 1 { lowest_stage_sees_all(contracts, company, stage - 1, cents) }
}

proof fn subjects_only_grow(
  contracts: [Contract],
  company: Int,
  stage: Int,
  smaller: Int,
  larger: Int,
) {
  require has_no_overlap(contracts, company), 1 <= stage <= max_stage, smaller <= larger
  claim subject_in(contracts, company, stage, smaller)
    <= subject_in(contracts, company, stage, larger)

  if stage > 1 {
    subjects_only_grow(contracts, company, stage - 1, smaller, larger)
    cover.more_leaves_more(
      covers_held(contracts, company, stage - 1),
      subject_in(contracts, company, stage - 1, smaller),
      subject_in(contracts, company, stage - 1, larger),
    )
  }
}

pub proof fn Market.claim_only_grows(self, contract: Contract, smaller: Int, larger: Int) {
  require contract.cedent < @companies.size, smaller <= larger
  claim contract.cents_claimed(@contracts, smaller) <= contract.cents_claimed(@contracts, larger)
  claim contract.cents_payable(@companies, @contracts, smaller)
    <= contract.cents_payable(@companies, @contracts, larger)

  subjects_only_grow(@contracts, contract.cedent, contract.stage, smaller, larger)
}

proof fn others_keep_their_covers(contracts: [Contract], sender: Int) {
  claim every company: Int {
    every stage: Int {
      covers_held(ceded_by_others(contracts, sender), company, stage)
        == if company == sender { [] } else { covers_held(contracts, company, stage) }
    }
  }
}

proof fn others_keep_their_subjects(
  contracts: [Contract],
  sender: Int,
  company: Int,
  stage: Int,
  cents: Int,
) {
  require company != sender, stage >= 1
  claim subject_in(ceded_by_others(contracts, sender), company, stage, cents)
    == subject_in(contracts, company, stage, cents)

  if stage > 1 {
    others_keep_their_subjects(contracts, sender, company, stage - 1, cents)
  }
}

// ## Rounds

proof fn payments_only_grow(market: Market, smaller: [Money], larger: [Money]) {
  require is_at_most(smaller, larger)
  claim every company: Int {
    market.paid_by(company, smaller) <= market.paid_by(company, larger)
  }

  prove every contract in market.contracts {
    market.cents_paid(contract, smaller) <= market.cents_paid(contract, larger)
  } by {
    market.claim_only_grows(
      contract,
      cents_at(smaller, contract.cedent),
      cents_at(larger, contract.cedent),
    )
  }
}

proof fn next_round(market: Market, round: Int, losses: [Money], gross: [Money]) {
  require round >= -1, market.is_after(round, losses), market.leads_to(losses, gross)
  claim market.is_after(round + 1, gross)
}

// Once a round has changed nothing, no later one does.
pub proof fn Market.rests_from_then_on(self, round: Int, later: Int) {
  require 0 <= round <= later, @rests_in(round)
  claim @rests_in(later)
  claim every company in 0..@companies.size {
    lost_after(@companies, @contracts, later, company)
      == lost_after(@companies, @contracts, round, company)
  }

  if round < later { @rests_from_then_on(round, later - 1) }
}

proof fn stays_at_rest(market: Market, round: Int, later: Int, losses: [Money]) {
  require 0 <= round <= later, market.is_after(round - 1, losses), market.is_after(round, losses)
  claim market.is_after(later - 1, losses) and market.is_after(later, losses)

  market.rests_from_then_on(round, later)
}

// A loss climbs at least one tier in each round.
pub proof fn Market.chains_come_to_rest(self, tiers: [Size], round: Int) {
  require @flows_upward(tiers), round >= 0
  claim every company, tier in tiers {
    if tier < round {
      lost_after(@companies, @contracts, round, company)
        == lost_after(@companies, @contracts, round - 1, company)
    }
  }

  if round > 0 { @chains_come_to_rest(tiers, round - 1) }
}

// Larger losses at the start leave nobody with less in any round.
pub proof fn Market.worse_stays_worse(self, worse: Market, rounds: Int) {
  require @loses_no_more_than(worse), rounds >= -1
  claim every company in 0..@companies.size {
    lost_after(@companies, @contracts, rounds, company)
      <= lost_after(worse.companies, worse.contracts, rounds, company)
  }

  if rounds >= 0 {
    @worse_stays_worse(worse, rounds - 1)
    prove every contract in @contracts {
      payable_after(@companies, @contracts, rounds - 1, contract)
        <= payable_after(worse.companies, worse.contracts, rounds - 1, contract)
    } by {
      @claim_only_grows(
        contract,
        lost_after(@companies, @contracts, rounds - 1, contract.cedent),
        lost_after(worse.companies, worse.contracts, rounds - 1, contract.cedent),
      )
    }
  }
}

// The rounds start below any losses that honor every contract, and can't climb past them.
pub proof fn Market.rounds_lose_least(self, other: [Money], rounds: Int) {
  require @leads_to(other, other), rounds >= -1
  claim every company, loss in other {
    lost_after(@companies, @contracts, rounds, company) <= loss.units
  }

  if rounds >= 0 {
    @rounds_lose_least(other, rounds - 1)
    prove every contract in @contracts {
      payable_after(@companies, @contracts, rounds - 1, contract) <= @cents_paid(contract, other)
    } by {
      lost = lost_after(@companies, @contracts, rounds - 1, contract.cedent)
      @claim_only_grows(contract, lost, cents_at(other, contract.cedent))
    }
  }
}

// Nobody loses more because one company passes nothing on.
pub proof fn Market.ceding_only_adds(self, sender: Int, rounds: Int) {
  require rounds >= -1
  claim every company in 0..@companies.size {
    lost_after(@companies, ceded_by_others(@contracts, sender), rounds, company)
      <= lost_after(@companies, @contracts, rounds, company)
  }

  if rounds >= 0 {
    @ceding_only_adds(sender, rounds - 1)
    others = ceded_by_others(@contracts, sender)
    prove every contract in @contracts {
      if contract.cedent != sender {
        payable_after(@companies, others, rounds - 1, contract)
          <= payable_after(@companies, @contracts, rounds - 1, contract)
      }
    } by {
      lost = lost_after(@companies, others, rounds - 1, contract.cedent)
      others_keep_their_subjects(@contracts, sender, contract.cedent, contract.stage, lost)
      @claim_only_grows(
        contract,
        lost,
        lost_after(@companies, @contracts, rounds - 1, contract.cedent),
      )
    }
  }
}

// A company's contracts make no difference to those whom they don't lead to.
pub proof fn Market.ceding_only_reaches(self, sender: Int, reached: [Int], rounds: Int) {
  require rounds >= -1, @leads_away(sender, reached)
  claim every company in 0..@companies.size {
    if not reached.has(company) {
      lost_after(@companies, ceded_by_others(@contracts, sender), rounds, company)
        == lost_after(@companies, @contracts, rounds, company)
    }
  }

  if rounds >= 0 {
    @ceding_only_reaches(sender, reached, rounds - 1)
    others = ceded_by_others(@contracts, sender)
    prove every contract in @contracts {
      if not reached.has(contract.reinsurer) {
        payable_after(@companies, others, rounds - 1, contract)
          == payable_after(@companies, @contracts, rounds - 1, contract)
      }
    } by {
      lost = lost_after(@companies, others, rounds - 1, contract.cedent)
      others_keep_their_subjects(@contracts, sender, contract.cedent, contract.stage, lost)
    }
  }
}
