// Why the claims of `settle` hold.
part of outcome

spec fn is_recovery(
  market: Market,
  losses: Losses,
  contract: Contract,
  recovery: Recovery,
) -> Bool {
  recovery.subject.units == subject_in(
    market.contracts,
    contract.cedent,
    contract.stage,
    cents_at(losses.gross, contract.cedent),
  )
    and recovery.claimed.units
      == contract.cents_claimed(market.contracts, cents_at(losses.gross, contract.cedent))
    and recovery.paid.units == market.cents_paid(contract, losses.claimed_for)
    and recovery.paid.units + recovery.unsettled.units == market.cents_paid(contract, losses.gross)
    and recovery.unpaid.units == recovery.claimed.units - market.cents_paid(contract, losses.gross)
    and recovery.paid >= 0
    and recovery.unsettled >= 0
    and recovery.unpaid >= 0
    and recovery.is_exhausted == (recovery.claimed == contract.cover.limit)
}

spec fn paid_to(market: Market, company: Int, losses: [Money]) -> Int {
  market.contracts.sum(contract => if contract.cedent == company {
    market.cents_paid(contract, losses)
  } else {
    0
  })
}

spec fn is_burden(market: Market, losses: Losses, company: Int, burden: Burden) -> Bool {
  gross = cents_at(losses.gross, company)
  payable = paid_to(market, company, losses.gross)
  burden.loss.units + burden.assumed.units == gross
    and burden.assumed.units == market.paid_by(company, losses.claimed_for)
    and burden.recovered.units == paid_to(market, company, losses.claimed_for)
    and burden.recovered.units + burden.unsettled.units == payable
    and burden.retained.units == gross - payable
    and burden.unpaid.units == total_claim(market.contracts, company, gross) - payable
    and burden.unpaid >= 0
}

// Every payment leaves one company and reaches another, so they cancel out.
proof fn nothing_is_lost(market: Market, losses: Losses, burdens: [Burden]) {
  require market.is_consistent(losses), burdens.size == market.companies.size
  require every company, burden in burdens { is_burden(market, losses, company, burden) }
  claim burdens.sum(burden => burden.retained.units + burden.unsettled.units)
    == market.companies.sum(company => company.loss.units)

  companies = range_list(0, market.companies.size)
  prove every contract in market.contracts {
    companies.sum(company => if contract.cedent == company {
      market.cents_paid(contract, losses.claimed_for)
    } else {
      0
    }) == market.cents_paid(contract, losses.claimed_for)
  } by {
    counted_once(
      market.companies.size,
      contract.cedent,
      market.cents_paid(contract, losses.claimed_for),
    )
  }

  prove every contract in market.contracts {
    companies.sum(company => if contract.reinsurer == company {
      market.cents_paid(contract, losses.claimed_for)
    } else {
      0
    }) == market.cents_paid(contract, losses.claimed_for)
  } by {
    counted_once(
      market.companies.size,
      contract.reinsurer,
      market.cents_paid(contract, losses.claimed_for),
    )
  }

  sum_by_rows_or_columns(
    companies,
    market.contracts,
    (company, contract) => if contract.cedent == company {
      market.cents_paid(contract, losses.claimed_for)
    } else {
      0
    },
    company => paid_to(market, company, losses.claimed_for),
    contract => market.cents_paid(contract, losses.claimed_for),
  )
  sum_by_rows_or_columns(
    companies,
    market.contracts,
    (company, contract) => if contract.reinsurer == company {
      market.cents_paid(contract, losses.claimed_for)
    } else {
      0
    },
    company => market.paid_by(company, losses.claimed_for),
    contract => market.cents_paid(contract, losses.claimed_for),
  )
}

proof fn counted_once(count: Int, chosen: Int, cents: Int) {
  require 0 <= chosen < count
  claim range_list(0, count).sum(at => if chosen == at { cents } else { 0 }) == cents
}

proof fn settled_at_rest(market: Market, rounds: Int, losses: Losses, outcome: Outcome) {
  require market.is_after(rounds - 1, losses.claimed_for), market.is_after(rounds, losses.gross)
  require every company, burden in outcome.burdens { is_burden(market, losses, company, burden) }
  require outcome.recoveries.size == market.contracts.size
  require every at, recovery in outcome.recoveries {
    is_recovery(market, losses, market.contracts[at], recovery)
  }

  claim if market.rests_in(rounds) { outcome.is_settled() }

  if market.rests_in(rounds) { prove losses.claimed_for == losses.gross }
}

// Each column of a company's lines adds up to what the rounds give.
proof fn lines_add_up(market: Market, losses: Losses, recoveries: [Recovery]) {
  require recoveries.size == market.contracts.size
  require every at, recovery in recoveries {
    is_recovery(market, losses, market.contracts[at], recovery)
  }

  claim every company in 0..market.companies.size {
    paid_out(market.contracts, recoveries, company) == market.paid_by(company, losses.claimed_for)
  }

  claim every company in 0..market.companies.size {
    recovered_by(market.contracts, recoveries, company)
      == paid_to(market, company, losses.claimed_for)
  }

  claim every company in 0..market.companies.size {
    due_to(market.contracts, recoveries, company)
      == paid_to(market, company, losses.gross) - paid_to(market, company, losses.claimed_for)
  }

  claim every company in 0..market.companies.size {
    unpaid_to(market.contracts, recoveries, company)
      == total_claim(market.contracts, company, cents_at(losses.gross, company))
        - paid_to(market, company, losses.gross)
  }
}

proof fn nothing_is_claimed_twice(market: Market, losses: Losses, recoveries: [Recovery]) {
  require market.is_consistent(losses), recoveries.size == market.contracts.size
  require every at, recovery in recoveries {
    is_recovery(market, losses, market.contracts[at], recovery)
  }

  claim every at, contract in market.contracts {
    is_claimed_once(market.contracts, recoveries, at)
  } by {
    (cedent, stage) = (contract.cedent, contract.stage)
    gross = cents_at(losses.gross, cedent)
    prove gross >= 0
    claimed = stage_claim(market.contracts, cedent, stage, gross)
    prove claimed_in(market.contracts, recoveries, cedent, stage) == claimed
    stage_fits(market.contracts, cedent, stage, stage + 1, gross)
    prove every later_at, later in market.contracts {
      if later.cedent == cedent and later.stage > stage {
        recoveries[later_at].subject.units <= recoveries[at].subject.units - claimed
      }
    } by {
      stage_fits(market.contracts, cedent, stage, later.stage, gross)
    }
  }
}
