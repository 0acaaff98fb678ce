// Why the order of entry changes nothing: every figure is a sum over the contracts.
part of outcome

spec fn receivable_after(market: Market, rounds: Int, company: Int) -> Int {
  market.contracts.sum(contract => if contract.cedent == company {
    payable_after(market.companies, market.contracts, rounds, contract)
  } else {
    0
  })
}

spec fn claimed_after(market: Market, rounds: Int, contract: Contract) -> Int {
  contract.cents_claimed(
    market.contracts,
    lost_after(market.companies, market.contracts, rounds, contract.cedent),
  )
}

spec fn claims_after(market: Market, rounds: Int, company: Int) -> Int {
  market.contracts.sum(contract => if contract.cedent == company {
    claimed_after(market, rounds, contract)
  } else {
    0
  })
}

spec fn are_lines_after(market: Market, rounds: Int, recoveries: [Recovery]) -> Bool {
  recoveries.size == market.contracts.size and every at, contract in market.contracts {
    claimed = claimed_after(market, rounds, contract)
    payable = payable_after(market.companies, market.contracts, rounds, contract)
    paid = payable_after(market.companies, market.contracts, rounds - 1, contract)
    recoveries[at].claimed.units == claimed
      and recoveries[at].paid.units == paid
      and recoveries[at].unsettled.units == payable - paid
      and recoveries[at].unpaid.units == claimed - payable
      and recoveries[at].is_exhausted == (recoveries[at].claimed == contract.cover.limit)
  }
}

proof fn totals_of_lines(market: Market, rounds: Int, recoveries: [Recovery], company: Int) {
  require are_lines_after(market, rounds, recoveries)
  claim recovered_by(market.contracts, recoveries, company)
    == receivable_after(market, rounds - 1, company)
  claim due_to(market.contracts, recoveries, company)
    == receivable_after(market, rounds, company) - receivable_after(market, rounds - 1, company)
  claim unpaid_to(market.contracts, recoveries, company)
    == claims_after(market, rounds, company) - receivable_after(market, rounds, company)
}

spec fn is_burden_after(market: Market, rounds: Int, company: Int, burden: Burden) -> Bool {
  gross = lost_after(market.companies, market.contracts, rounds, company)
  receivable = receivable_after(market, rounds, company)
  burden.loss.units + burden.assumed.units == gross
    and burden.recovered.units == receivable_after(market, rounds - 1, company)
    and burden.unsettled.units == receivable - burden.recovered.units
    and burden.retained.units == gross - receivable
    and burden.unpaid.units == claims_after(market, rounds, company) - receivable
    and burden.returned.units == min(market.cents_spared(rounds, company), burden.recovered.units)
}

proof fn totals_by_contract(market: Market, rounds: Size, company: Int) {
  require 0 <= company < market.companies.size
  claim is_burden_after(market, rounds, company, settle(market, rounds).burdens[company])

  totals_of_lines(market, rounds, settle(market, rounds).recoveries, company)
}

proof fn same_sum(
  contracts: [Contract],
  others: [Contract],
  places: [Size],
  term: fn(Contract) -> Int,
  other_term: fn(Contract) -> Int,
) {
  require is_permutation(contracts.map(contract => moved(contract, places)), others)
  require every contract in contracts { term(contract) == other_term(moved(contract, places)) }
  claim contracts.sum(term) == others.sum(other_term)

  permutation_sum(contracts.map(contract => moved(contract, places)), others, other_term)
}

// Whether `others` are the same contracts in any order, with each company moved to its own place.
spec fn is_renumbering(contracts: [Contract], others: [Contract], places: [Size]) -> Bool {
  is_permutation(contracts.map(contract => moved(contract, places)), others)
    and contracts.all(
      contract => contract.cedent < places.size and contract.reinsurer < places.size
    )
    and every j, later in places {
      every i in 0..j { places[i] != later }
    }
}

proof fn same_subject(
  contracts: [Contract],
  others: [Contract],
  places: [Size],
  company: Int,
  stage: Int,
  cents: Int,
) {
  require is_renumbering(contracts, others, places), 0 <= company < places.size, stage >= 1
  claim subject_in(contracts, company, stage, cents)
    == subject_in(others, places[company], stage, cents)

  if stage > 1 {
    same_subject(contracts, others, places, company, stage - 1, cents)
    (place, below) = (places[company], subject_in(contracts, company, stage - 1, cents))
    same_sum(
      contracts,
      others,
      places,
      contract => if contract.cedent == company and contract.stage == stage - 1 {
        contract.cover.exact_claim(below)
      } else {
        0
      },
      contract => if contract.cedent == place and contract.stage == stage - 1 {
        contract.cover.exact_claim(below)
      } else {
        0
      },
    )
    prove covers_held(contracts, company, stage - 1).sum(terms => terms.exact_claim(below))
      == covers_held(others, place, stage - 1).sum(terms => terms.exact_claim(below))
  }
}

proof fn same_payments(
  companies: [Company],
  contracts: [Contract],
  other_companies: [Company],
  others: [Contract],
  places: [Size],
  rounds: Int,
) {
  require is_reordering(companies, other_companies, places),
    is_renumbering(contracts, others, places)
  require every company, place in places {
    lost_after(companies, contracts, rounds, company)
      == lost_after(other_companies, others, rounds, place)
  }

  claim every contract in contracts {
    lost = lost_after(companies, contracts, rounds, contract.cedent)
    other = moved(contract, places)
    other_lost = lost_after(other_companies, others, rounds, other.cedent)
    contract.cents_claimed(contracts, lost) == other.cents_claimed(others, other_lost)
      and contract.cents_payable(companies, contracts, lost)
        == other.cents_payable(other_companies, others, other_lost)
  } by {
    cents = lost_after(companies, contracts, rounds, contract.cedent)
    same_subject(contracts, others, places, contract.cedent, contract.stage, cents)
  }
}

proof fn same_losses(
  companies: [Company],
  contracts: [Contract],
  other_companies: [Company],
  other_contracts: [Contract],
  places: [Size],
  rounds: Int,
) {
  require rounds >= -1, is_reordering(companies, other_companies, places)
  require is_renumbering(contracts, other_contracts, places)
  claim every company, place in places {
    lost_after(companies, contracts, rounds, company)
      == lost_after(other_companies, other_contracts, rounds, place)
  }

  if rounds >= 0 {
    same_losses(companies, contracts, other_companies, other_contracts, places, rounds - 1)
    same_payments(companies, contracts, other_companies, other_contracts, places, rounds - 1)
    prove every company, place in places {
      lost_after(companies, contracts, rounds, company)
        == lost_after(other_companies, other_contracts, rounds, place)
    } by {
      same_sum(
        contracts,
        other_contracts,
        places,
        contract => if contract.reinsurer == company {
          payable_after(companies, contracts, rounds - 1, contract)
        } else {
          0
        },
        contract => if contract.reinsurer == place {
          payable_after(other_companies, other_contracts, rounds - 1, contract)
        } else {
          0
        },
      )
    }
  }
}

proof fn same_totals(first: Market, second: Market, places: [Size], rounds: Int, company: Int) {
  require rounds >= -1,
    0 <= company < places.size,
    is_reordering(first.companies, second.companies, places)
  require is_renumbering(first.contracts, second.contracts, places)
  claim lost_after(first.companies, first.contracts, rounds, company)
    == lost_after(second.companies, second.contracts, rounds, places[company])
  claim receivable_after(first, rounds, company)
    == receivable_after(second, rounds, places[company])
  claim claims_after(first, rounds, company) == claims_after(second, rounds, places[company])

  same_losses(first.companies, first.contracts, second.companies, second.contracts, places, rounds)
  same_payments(
    first.companies, first.contracts, second.companies, second.contracts, places, rounds,
  )
  place = places[company]
  same_sum(
    first.contracts,
    second.contracts,
    places,
    contract => if contract.cedent == company {
      payable_after(first.companies, first.contracts, rounds, contract)
    } else {
      0
    },
    contract => if contract.cedent == place {
      payable_after(second.companies, second.contracts, rounds, contract)
    } else {
      0
    },
  )
  same_sum(
    first.contracts,
    second.contracts,
    places,
    contract => if contract.cedent == company { claimed_after(first, rounds, contract) } else { 0 },
    contract => if contract.cedent == place { claimed_after(second, rounds, contract) } else { 0 },
  )
}

proof fn same_spared(first: Market, second: Market, places: [Size], rounds: Int, company: Int) {
  require rounds >= -1,
    0 <= company < places.size,
    is_reordering(first.companies, second.companies, places)
  require is_renumbering(first.contracts, second.contracts, places)
  claim first.cents_spared(rounds, company) == second.cents_spared(rounds, places[company])

  same_losses(first.companies, first.contracts, second.companies, second.contracts, places, rounds)
  same_losses(
    first.companies,
    ceded_by_others(first.contracts, company),
    second.companies,
    ceded_by_others(second.contracts, places[company]),
    places,
    rounds,
  )
}
