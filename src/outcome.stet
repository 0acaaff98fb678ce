// Where a scenario's losses end up, for each contract and each company.
import ./market { Contract, Losses, Market }
import ./money { Money }

// What became of the claim under one contract.
pub data Recovery {
  claimed: Money,  // the next three together
  paid: Money,
  unpaid: Money,       // what a failed reinsurer couldn't pay
  unsettled: Money,    // what was still due when the rounds ran out
  is_exhausted: Bool,  // whether the claim has reached the limit, even if it wasn't all paid
}

// What came to one company, and where it went: loss + assumed = recovered + unsettled + retained.
pub data Burden {
  loss: Money,       // its own, from the scenario
  assumed: Money,    // what it paid to others
  recovered: Money,  // what others paid to it
  unsettled: Money,  // what others were still due to pay it
  retained: Money,   // its final burden
  unpaid: Money,     // the part of that burden which failed reinsurers owed it
  returned: Money,   // the part of `assumed` that it had passed on itself
}

// Each list is in the market's order.
pub data Outcome { burdens: List<Burden>, recoveries: List<Recovery> }

pub fn settle(market: Market, max_rounds: Size) -> Outcome {
  losses = market.pass_on(max_rounds)
  Outcome {
    burdens: List.filled_by(market.companies.size, company => {
      burden_of(market, losses, company, max_rounds)
    }),
    recoveries: market.contracts.map(contract => recovery_of(market, losses, contract)),
  }
}

fn recovery_of(market: Market, losses: Losses, contract: Contract) -> Recovery {
  claimed = contract.cover.claim_for(losses.gross[contract.cedent])
  payable = market.payment(contract, losses.gross)
  paid = market.payment(contract, losses.claimed_for)
  Recovery {
    claimed,
    paid,
    unpaid: claimed - payable,
    unsettled: payable - paid,
    is_exhausted: claimed == contract.cover.limit,
  }
}

fn burden_of(market: Market, losses: Losses, company: Size, max_rounds: Size) -> Burden {
  var recovered: Money = 0, unsettled: Money = 0, unpaid: Money = 0
  for contract in market.contracts {
    if contract.cedent != company { continue }
    recovery = recovery_of(market, losses, contract)
    recovered += recovery.paid
    unsettled += recovery.unsettled
    unpaid += recovery.unpaid
  }

  loss = market.companies[company].loss
  gross = losses.gross[company]
  Burden {
    loss,
    assumed: gross - loss,
    recovered,
    unsettled,
    retained: gross - recovered - unsettled,
    unpaid,
    returned: returned_to(market, company, gross, recovered, max_rounds),
  }
}

// What has returned to a company is the loss that it would have been spared, had it passed nothing
// on. That counts a loss each time that it comes around.
fn returned_to(
  market: Market,
  company: Size,
  gross: Money,
  recovered: Money,
  max_rounds: Size,
) -> Money {
  // Finding out takes a whole run, so skip a company that only cedes or only assumes.
  if recovered == 0 or gross == market.companies[company].loss { return 0 }
  spared = gross - market.without_cover_for(company).pass_on(max_rounds).gross[company]

  // One cent can release others that rounding had held back, but those were never this company's.
  min(spared, recovered)
}
