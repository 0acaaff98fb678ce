// Why the rounds give what `lost_after` says, and what follows from that.
part of market

proof fn payments_only_grow(market: Market, smaller: [Money], larger: [Money]) {
  require is_at_most(smaller, larger)
  claim every company: Int {
    market.paid_by(company, smaller) <= market.paid_by(company, larger)
  }
}

proof fn next_round(market: Market, round: Int, losses: [Money], gross: [Money]) {
  require round >= -1, market.is_after(round, losses), market.leads_to(losses, gross)
  claim market.is_after(round + 1, gross)
}

// Once a round has changed nothing, no later one does.
pub proof fn Market.rests_from_then_on(self, round: Int, later: Int) {
  require 0 <= round <= later, @rests_in(round)
  claim @rests_in(later)
  claim every company in 0..@companies.size {
    lost_after(@companies, @contracts, later, company)
      == lost_after(@companies, @contracts, round, company)
  }

  if round < later { @rests_from_then_on(round, later - 1) }
}

proof fn stays_at_rest(market: Market, round: Int, later: Int, losses: [Money]) {
  require 0 <= round <= later, market.is_after(round - 1, losses), market.is_after(round, losses)
  claim market.is_after(later - 1, losses) and market.is_after(later, losses)

  market.rests_from_then_on(round, later)
}

// A loss climbs at least one tier in each round.
pub proof fn Market.chains_come_to_rest(self, tiers: [Size], round: Int) {
  require @flows_upward(tiers), round >= 0
  claim every company, tier in tiers {
    if tier < round {
      lost_after(@companies, @contracts, round, company)
        == lost_after(@companies, @contracts, round - 1, company)
    }
  }

  if round > 0 { @chains_come_to_rest(tiers, round - 1) }
}

// The rounds start below any losses that honor every contract, and can't climb past them.
pub proof fn Market.rounds_lose_least(self, other: [Money], rounds: Int) {
  require @leads_to(other, other), rounds >= -1
  claim every company, loss in other {
    lost_after(@companies, @contracts, rounds, company) <= loss.units
  }

  if rounds >= 0 { @rounds_lose_least(other, rounds - 1) }
}

// Nobody loses more because one company passes nothing on.
pub proof fn Market.ceding_only_adds(self, sender: Int, rounds: Int) {
  require rounds >= -1
  claim every company in 0..@companies.size {
    lost_after(@companies, ceded_by_others(@contracts, sender), rounds, company)
      <= lost_after(@companies, @contracts, rounds, company)
  }

  if rounds >= 0 {
    @ceding_only_adds(sender, rounds - 1)
    others = ceded_by_others(@contracts, sender)
    prove every contract in @contracts {
      contract.cents_payable(
        @companies,
        others,
        lost_after(@companies, others, rounds - 1, contract.cedent),
      )
        <= contract.cents_payable(
          @companies,
          @contracts,
          lost_after(@companies, @contracts, rounds - 1, contract.cedent),
        )
    }
  }
}

// A company's contracts make no difference to those whom they don't lead to.
pub proof fn Market.ceding_only_reaches(self, sender: Int, reached: [Int], rounds: Int) {
  require rounds >= -1, @leads_away(sender, reached)
  claim every company in 0..@companies.size {
    if not reached.has(company) {
      lost_after(@companies, ceded_by_others(@contracts, sender), rounds, company)
        == lost_after(@companies, @contracts, rounds, company)
    }
  }

  if rounds >= 0 { @ceding_only_reaches(sender, reached, rounds - 1) }
}
