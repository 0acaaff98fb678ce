// Passes a scenario's losses through a network of contracts.
//
// In each round, every company claims on all of its contracts at once, for all that it has lost so
// far. What a reinsurer pays adds to its own loss in the next round. A claim is always worked out
// from the running total, so a threshold and a limit apply once, however often a loss comes around.

import ./cover { Cover }
import ./money { Amount, Fraction, Money, whole }

// `pays` is the part of each claim that the company pays, which is 1 unless it has failed.
pub data Company { loss: Amount, pays: Fraction = 1 }

// The cedent passes losses to the reinsurer. Each is a position in the market's companies.
pub data Contract { cedent: Size, reinsurer: Size, cover: Cover }

pub type Market { pub readonly companies: List<Company>, pub readonly contracts: List<Contract> }

// Returns none if a contract names no company, or a company's covers overlap.
pub fn Market.of(take companies: List<Company>, take contracts: List<Contract>) -> Market? {
  if contracts.any(contract => max(contract.cedent, contract.reinsurer) >= companies.size) {
    return none
  }

  for company in 0..companies.size {
    if cover.find_overlap(covers_of(contracts, company)) is not none { return none }
  }

  Market { companies, contracts }
}

fn covers_of(contracts: [Contract], company: Int) -> List<Cover> {
  contracts.filter(contract => contract.cedent == company).map(contract => contract.cover)
}

// The same market, if one company had bought no cover.
pub fn Market.without_cover_for(self, company: Size) -> Market {
  contracts = @contracts.filter(contract => contract.cedent != company)
  Market { companies: @companies, contracts }
}

// ## Rounds

// What has been paid under a contract, once its cedent has claimed for its entry in `losses`.
pub fn Market.payment(self, contract: Contract, losses: [Money]) -> Money {
  claimed = contract.cover.claim_for(losses[contract.cedent])
  money.part_of(claimed, @companies[contract.reinsurer].pays)
}

// Each company's own loss plus what it has paid to others, once all have claimed for `losses`.
fn Market.losses_after(self, losses: [Money]) -> List<Money> {
  var totals: List<Money> = @companies.map(company => company.loss)
  for contract in @contracts { totals[contract.reinsurer] += @payment(contract, losses) }
  totals
}

// For each company, the loss that it has claimed for, and all that it has lost. They differ only if
// the rounds ran out.
pub data Losses { claimed_for: List<Money>, gross: List<Money> }

// Runs rounds until one changes nothing, or there have been `max_rounds` of them. It starts from
// nothing paid, so a circle of contracts can't make a loss out of nothing.
pub fn Market.pass_on(self, max_rounds: Size) -> Losses {
  var claimed_for = List.filled(@companies.size, Money.units(0))
  var gross = @losses_after(claimed_for)
  for _ in 0..max_rounds {
    if gross == claimed_for { break }
    claimed_for = gross
    gross = @losses_after(claimed_for)
  }

  Losses { claimed_for, gross }
}
