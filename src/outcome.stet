// Where a scenario's losses end up, for each contract and each company.
import json { Json }
import sql { Row }
import ./cover { Cover }
import ./market {
  Company, Contract, Losses, Market, ceded_by_others, cents_at, covers_held, lost_after,
  lowest_stage_sees_all, payable_after, stage_claim, stage_fits, subject_in, total_claim,
}
import ./money { Money, whole }

part proofs/order, proofs/outcome

// What became of the claim under one contract.
pub data Recovery is Json, Row {
  subject: Money,  // the loss to which its threshold and share were applied
  claimed: Money,  // the next three together
  paid: Money,
  unpaid: Money,       // what a failed reinsurer couldn't pay
  unsettled: Money,    // what was still due when the rounds ran out
  is_exhausted: Bool,  // whether the claim has reached the limit, even if it wasn't all paid
}

// What came to one company, and where it went: loss + assumed = recovered + unsettled + retained.
pub data Burden is Json, Row {
  loss: Money,       // its own, from the scenario
  assumed: Money,    // what it paid to others
  recovered: Money,  // what others paid to it
  unsettled: Money,  // what others were still due to pay it
  retained: Money,   // its final burden
  unpaid: Money,     // the part of that burden which failed reinsurers owed it
  returned: Money,   // how much less it would have assumed had it ceded nothing, up to `recovered`
}

// Each list is in the market's order.
pub data Outcome { burdens: List<Burden>, recoveries: List<Recovery> }

pub fn settle(market: Market, max_rounds: Size) -> Outcome {
  // Every market has an outcome.
  claim never panics
  claim terminates

  claim result.burdens.size == market.companies.size
  claim result.recoveries.size == market.contracts.size

  // What's kept and what's unsettled add up to the original loss.
  claim result.burdens.sum(burden => burden.retained.units + burden.unsettled.units)
    == market.companies.sum(company => company.loss.units)

  // No contract pays beyond its limit, even once what's unsettled has been paid.
  claim every at, recovery in result.recoveries {
    recovery.paid >= 0
      and recovery.unsettled >= 0
      and recovery.paid + recovery.unsettled <= market.contracts[at].cover.limit
  }

  // Each claim follows its contract's terms, and its reinsurer pays just the part that it can.
  claim every at, contract in market.contracts {
    follows_terms(
      result.recoveries[at],
      contract.cover,
      subject_of(market.contracts, contract, result.burdens[contract.cedent]),
      market.companies[contract.reinsurer],
    )
  }

  // A company's lowest stage sees its whole loss. So if it uses just one, all its contracts do.
  claim every at, contract in market.contracts {
    if market.contracts.all(
      other => other.cedent != contract.cedent or other.stage >= contract.stage
    ) {
      result.recoveries[at].subject.units
        == result.burdens[contract.cedent].loss.units
          + result.burdens[contract.cedent].assumed.units
    }
  } by {
    lost = lost_after(market.companies, market.contracts, max_rounds, contract.cedent)
    lowest_stage_sees_all(market.contracts, contract.cedent, contract.stage, lost)
  }

  // No part of a loss is claimed twice.
  claim every at in 0..market.contracts.size {
    is_claimed_once(market.contracts, result.recoveries, at)
  }

  // A company's loss is its own plus what it has paid under contracts.
  claim every company, burden in result.burdens {
    burden.loss == market.companies[company].loss
      and burden.assumed.units == paid_out(market.contracts, result.recoveries, company)
  }

  // What a company has recovered, and is still due, is the total of the contracts that it bought.
  claim every company, burden in result.burdens {
    burden.recovered.units == recovered_by(market.contracts, result.recoveries, company)
  }

  claim every company, burden in result.burdens {
    burden.unsettled.units == due_to(market.contracts, result.recoveries, company)
  }

  // All that came to a company was recovered, is still due to it, or stays with it.
  claim every burden in result.burdens {
    burden.loss.units + burden.assumed.units
      == burden.recovered.units + burden.unsettled.units + burden.retained.units
  }

  // A company keeps what it had no cover for, and all that failed reinsurers couldn't pay it.
  claim every company, burden in result.burdens {
    keeps_what_is_unpaid(market.contracts, result.recoveries, company, burden)
  }

  // Nobody profits from a loss, or makes up for a failed reinsurer elsewhere.
  claim every burden in result.burdens { burden.retained >= burden.unpaid >= 0 }

  // The run goes as far as all of its rounds take it, and no further.
  claim every company, burden in result.burdens {
    burden.loss.units + burden.assumed.units
      == lost_after(market.companies, market.contracts, max_rounds, company)
  }

  claim every at, contract in market.contracts {
    result.recoveries[at].paid.units
      == payable_after(market.companies, market.contracts, max_rounds - 1, contract)
  }

  // An amount is unsettled only if the rounds ran out, with a payment in every one of them.
  claim every round in 0..max_rounds + 1 {
    if market.rests_in(round) { result.is_settled() }
  } by {
    market.rests_from_then_on(round, max_rounds)
  }

  // Without a circle nothing is unsettled, as long as the rounds outnumber the longest chain.
  claim every tiers: List<Size> {
    if market.flows_upward(tiers) and tiers.all(tier => tier < max_rounds) { result.is_settled() }
  } by {
    market.chains_come_to_rest(tiers, max_rounds)
  }

  // A circle pays no more than the loss forces it to. Of all the ways to honor every contract, none
  // costs any company less.
  claim every other: List<Money> {
    if market.leads_to(other, other) {
      every company, burden in result.burdens {
        burden.loss.units + burden.assumed.units <= other[company].units
      }
    }
  } by {
    market.rounds_lose_least(other, max_rounds)
  }

  // What returned to a company is what it would have been spared, up to what it recovered.
  claim every company, burden in result.burdens {
    burden.returned.units == min(market.cents_spared(max_rounds, company), burden.recovered.units)
  }

  // No more returns to a company than it paid to others, or than it passed on.
  claim every burden in result.burdens {
    0 <= burden.returned <= burden.assumed and burden.returned <= burden.recovered
  }

  // Nothing returns to a company that isn't on a circle.
  claim every company, burden in result.burdens {
    every reached: List<Int> {
      if market.leads_away(company, reached) { burden.returned == 0 }
    }
  } by {
    market.ceding_only_reaches(company, reached, max_rounds)
  }

  losses = market.pass_on(max_rounds)
  recoveries = market.contracts.map(contract => recovery_of(market, losses, contract))
  burdens = List.filled_by(market.companies.size, company => {
    burden_of(market, losses, company, max_rounds)
  })

  proof lines_add_up(market, losses, recoveries)
  proof nothing_is_claimed_twice(market, losses, recoveries)
  proof nothing_is_lost(market, losses, burdens)
  outcome = Outcome { burdens, recoveries }
  proof settled_at_rest(market, max_rounds, losses, outcome)
  outcome
}

// A larger loss, of any of the companies, never lowers any contract's claim.
pub proof fn larger_loss_lowers_no_claim(mild: Market, severe: Market, max_rounds: Size) {
  require mild.loses_no_more_than(severe)
  claim every at, contract in mild.contracts {
    settle(mild, max_rounds).recoveries[at].claimed
      <= settle(severe, max_rounds).recoveries[at].claimed
  } by {
    mild.worse_stays_worse(severe, max_rounds)
    mild.claim_only_grows(
      contract,
      lost_after(mild.companies, mild.contracts, max_rounds, contract.cedent),
      lost_after(severe.companies, severe.contracts, max_rounds, contract.cedent),
    )
  }
}

// The order in which companies and contracts were entered changes no figure. `places` says where
// each of the first market's companies is in the second.
pub proof fn order_changes_nothing(
  first: Market,
  second: Market,
  places: [Size],
  max_rounds: Size,
) {
  require is_reordering(first.companies, second.companies, places)
  require is_permutation(first.contracts.map(contract => moved(contract, places)), second.contracts)
  claim every company, place in places {
    settle(first, max_rounds).burdens[company] == settle(second, max_rounds).burdens[place]
  } by {
    same_totals(first, second, places, max_rounds - 1, company)
    same_totals(first, second, places, max_rounds, company)
    same_spared(first, second, places, max_rounds, company)
    totals_by_contract(first, max_rounds, company)
    totals_by_contract(second, max_rounds, place)
  }

  claim every at, contract in first.contracts {
    every other_at, other in second.contracts {
      if other == moved(contract, places) {
        settle(first, max_rounds).recoveries[at] == settle(second, max_rounds).recoveries[other_at]
      }
    }
  } by {
    same_totals(first, second, places, max_rounds - 1, contract.cedent)
    lost = lost_after(first.companies, first.contracts, max_rounds, contract.cedent)
    same_subject(first.contracts, second.contracts, places, contract.cedent, contract.stage, lost)
    before = lost_after(first.companies, first.contracts, max_rounds - 1, contract.cedent)
    same_subject(first.contracts, second.contracts, places, contract.cedent, contract.stage, before)
  }
}

fn recovery_of(market: Market, losses: Losses, contract: Contract) -> Recovery {
  proved require market.is_consistent(losses)
  proved require market.contracts.has(contract)
  claim never panics
  claim is_recovery(market, losses, contract, result)

  proof market.claim_only_grows(
    contract,
    cents_at(losses.claimed_for, contract.cedent),
    cents_at(losses.gross, contract.cedent),
  )

  subject = market.subject(contract, losses.gross)
  claimed = contract.cover.claim_for(subject)
  payable = market.payment(contract, subject)
  paid = market.payment(contract, market.subject(contract, losses.claimed_for))
  Recovery {
    subject,
    claimed,
    paid,
    unpaid: claimed - payable,
    unsettled: payable - paid,
    is_exhausted: claimed == contract.cover.limit,
  }
}

fn burden_of(market: Market, losses: Losses, company: Size, max_rounds: Size) -> Burden {
  proved require market.is_consistent(losses) and market.is_after(max_rounds, losses.gross)
  proved require company < market.companies.size
  claim never panics
  claim is_burden(market, losses, company, result)
  claim result.returned.units
    == min(market.cents_spared(max_rounds, company), result.recovered.units)
  claim 0 <= result.returned <= result.assumed

  var recovered: Money = 0, unsettled: Money = 0, unpaid: Money = 0
  for at, contract in market.contracts {
    invariant recovered >= 0 and unsettled >= 0 and unpaid >= 0
    invariant recovered.units + unsettled.units + unpaid.units <= at * money.max_cents
    invariant recovered.units + unsettled.units + unpaid.units
      == market.contracts[..at].sum(done => if done.cedent == company {
        done.cents_claimed(market.contracts, cents_at(losses.gross, company))
      } else {
        0
      })

    if contract.cedent != company { continue }
    recovery = recovery_of(market, losses, contract)
    recovered += recovery.paid
    unsettled += recovery.unsettled
    unpaid += recovery.unpaid
  }

  loss = market.companies[company].loss
  gross = losses.gross[company]
  Burden {
    loss,
    assumed: gross - loss,
    recovered,
    unsettled,
    retained: gross - recovered - unsettled,
    unpaid,
    returned: returned_to(market, company, gross, recovered, max_rounds),
  }
}

// What has returned to a company is the loss that it would have been spared, had it passed nothing
// on. That counts a loss each time that it comes around.
fn returned_to(
  market: Market,
  company: Size,
  gross: Money,
  recovered: Money,
  max_rounds: Size,
) -> Money {
  proved require company < market.companies.size and recovered >= 0
  proved require gross.units == lost_after(market.companies, market.contracts, max_rounds, company)
  claim never panics
  claim result.units == min(market.cents_spared(max_rounds, company), recovered.units)
  claim 0 <= result.units <= gross.units - market.companies[company].loss.units

  proof market.ceding_only_adds(company, max_rounds)

  // Finding out takes a whole run, so skip a company that only cedes or only assumes.
  if recovered == 0 or gross == market.companies[company].loss { return 0 }
  spared = gross - market.without_cover_for(company).pass_on(max_rounds).gross[company]

  // One cent can release others that rounding had held back, but those were never this company's.
  min(spared, recovered)
}

// ## Terms for the claims

spec fn Outcome.is_settled(self) -> Bool {
  @burdens.all(burden => burden.unsettled == 0)
    and @recoveries.all(recovery => recovery.unsettled == 0)
}

spec fn subject_of(contracts: [Contract], contract: Contract, cedent: Burden) -> Int {
  subject_in(contracts, contract.cedent, contract.stage, cedent.loss.units + cedent.assumed.units)
}

spec fn follows_terms(recovery: Recovery, terms: Cover, subject: Int, reinsurer: Company) -> Bool {
  recovery.subject.units == subject
    and recovery.claimed.units == terms.cents_claimed(subject)
    and recovery.paid.units + recovery.unsettled.units
      == recovery.claimed.units * reinsurer.pays.units / whole
    and recovery.paid.units + recovery.unsettled.units + recovery.unpaid.units
      == recovery.claimed.units
    and recovery.is_exhausted == (recovery.claimed == terms.limit)
}

// The claims in this contract's stage fit within its subject, even with any later stage's subject.
spec fn is_claimed_once(contracts: [Contract], recoveries: [Recovery], at: Int) -> Bool {
  if recoveries.size != contracts.size { return false }
  contract = contracts.get(at) else return false
  left = recoveries[at].subject.units
    - claimed_in(contracts, recoveries, contract.cedent, contract.stage)
  left >= 0 and every later_at, later in contracts {
    if later.cedent == contract.cedent and later.stage > contract.stage {
      recoveries[later_at].subject.units <= left
    }
  }
}

// One figure of the lines of the contracts that are picked, added up in cents.
spec fn total_of(
  contracts: [Contract],
  recoveries: [Recovery],
  is_picked: fn(Contract) -> Bool,
  figure: fn(Recovery) -> Money,
) -> Int {
  count = min(contracts.size, recoveries.size)
  range_list(0, count).sum(at => {
    if 0 <= at < count and is_picked(contracts[at]) { figure(recoveries[at]).units } else { 0 }
  })
}

spec fn claimed_in(contracts: [Contract], recoveries: [Recovery], company: Int, stage: Int) -> Int {
  total_of(
    contracts,
    recoveries,
    each => each.cedent == company and each.stage == stage,
    line => line.claimed,
  )
}

spec fn paid_out(contracts: [Contract], recoveries: [Recovery], company: Int) -> Int {
  total_of(contracts, recoveries, each => each.reinsurer == company, line => line.paid)
}

spec fn recovered_by(contracts: [Contract], recoveries: [Recovery], company: Int) -> Int {
  total_of(contracts, recoveries, each => each.cedent == company, line => line.paid)
}

spec fn due_to(contracts: [Contract], recoveries: [Recovery], company: Int) -> Int {
  total_of(contracts, recoveries, each => each.cedent == company, line => line.unsettled)
}

spec fn unpaid_to(contracts: [Contract], recoveries: [Recovery], company: Int) -> Int {
  total_of(contracts, recoveries, each => each.cedent == company, line => line.unpaid)
}

spec fn keeps_what_is_unpaid(
  contracts: [Contract],
  recoveries: [Recovery],
  company: Int,
  burden: Burden,
) -> Bool {
  gross = burden.loss.units + burden.assumed.units
  unpaid = unpaid_to(contracts, recoveries, company)
  burden.unpaid.units == unpaid
    and burden.retained.units == gross - total_claim(contracts, company, gross) + unpaid
}

spec fn is_reordering(first: [Company], second: [Company], places: [Size]) -> Bool {
  first.size == places.size
    and second.size == places.size
    and (every at, place in places { place < second.size and second[place] == first[at] })
    and every j, later in places {
      every i in 0..j { places[i] != later }
    }
}

spec fn moved(contract: Contract, places: [Size]) -> Contract {
  Contract {
    cedent: places.get(contract.cedent) else 0,
    reinsurer: places.get(contract.reinsurer) else 0,
    stage: contract.stage,
    cover: contract.cover,
  }
}
