import random
import ./cover { Cover }
import ./examples { figures, layer, market_of, quota }
import ./market { Company, Stage }
import ./model
import ./money { Fraction }

fn Outcome.retained(self) -> List<Money> { @burdens.map(burden => burden.retained) }

test "a tower of layers is used from the bottom up" {
  tower = [layer(0, 1, 50, above: 100), layer(0, 2, 100, above: 150)]
  outcome = settle(market_of([180, 0, 0], tower), 99)
  expect outcome.retained() == [100, 50, 30]
  expect outcome.recoveries.map(recovery => recovery.is_exhausted) == [true, false]
}

test "a cent that can't be shared stays with the cedent" {
  halves = [quota(0, 1, 0.5, limit: 10), quota(0, 2, 0.5, limit: 10)]
  expect settle(market_of([0.03, 0, 0], halves), 99).retained() == [0.01, 0.01, 0.01]
}

test "a spiral ends with the company whose cover runs out first" {
  spiral = [layer(0, 1, 500, above: 10), layer(1, 0, 1000, above: 10)]
  outcome = settle(market_of([100, 0], spiral), 99)
  expect outcome.retained() == [90, 10]
  expect outcome.recoveries.map(recovery => recovery.paid) == [500, 490]
}

test "what is still going around when the rounds run out is unsettled" {
  circle = [quota(0, 1, 1, limit: 1_000_000), quota(1, 0, 1, limit: 1_000_000)]
  outcome = settle(market_of([7, 0], circle), 5)
  expect outcome.retained() == [0, 0]
  expect outcome.burdens.map(burden => burden.unsettled) == [0, 7]
  expect outcome.recoveries.map(recovery => recovery.paid) == [21, 14]
}

test "a loss that comes to rest in the last round is settled" {
  chain = market_of([7, 0, 0], [quota(0, 1, 1, limit: 10), quota(1, 2, 1, limit: 10)])
  expect settle(chain, 1).burdens.map(burden => burden.unsettled) == [0, 7, 0]
  expect settle(chain, 2).retained() == [0, 0, 7]
}

test "what a failed company can't pay stays with the claimant, and goes to no other layer" {
  tower = [layer(0, 1, 50, above: 100), layer(0, 2, 100, above: 150)]
  outcome = settle(market_of([180, 0, 0], tower, failures: [(1, 0.4)]), 99)
  expect outcome.retained() == [130, 20, 30]
  expect outcome.burdens[0].unpaid == 30
  expect outcome.recoveries[0] == Recovery {
    subject: 180,
    claimed: 50,
    paid: 20,
    unpaid: 30,
    unsettled: 0,
    is_exhausted: true,
  }
}

test "a failed company passes on only what it paid" {
  chain = [quota(0, 1, 1, limit: 1000), quota(1, 2, 0.5, limit: 1000)]
  expect settle(market_of([100, 0, 0], chain, failures: [(1, 0.4)]), 99).retained() == [60, 20, 20]
  expect settle(market_of([100, 0, 0], chain, failures: [(1, 0)]), 99).retained() == [100, 0, 0]
}

test "an empty market has an empty outcome" {
  expect settle(market_of([], []), 99) == Outcome { burdens: [], recoveries: [] }
}

// ## Stages

test "a layer applies to what a share leaves, or the share to what the layer leaves" {
  excess = layer(0, 2, 100, above: 50, stage: 2)
  expect settle(market_of([120, 0, 0], [quota(0, 1, 0.3, 1000), excess]), 99).retained()
    == [50, 36, 34]
  expect settle(market_of([120, 0, 0], [quota(0, 1, 0.3, 1000, stage: 7), excess]), 99).retained()
    == [35, 15, 70]
}

// ## Losses that return

fn Outcome.returned(self) -> List<Money> { @burdens.map(burden => burden.returned) }

test "nothing returns along a chain" {
  chain = [quota(0, 1, 1, limit: 1000), quota(1, 2, 0.5, limit: 1000)]
  expect settle(market_of([100, 40, 0], chain), 99).returned() == [0, 0, 0]
}

test "a loss returns through a third company" {
  circle = [layer(0, 1, 80, above: 20), quota(1, 2, 0.5, limit: 99), quota(2, 0, 0.5, limit: 99)]
  outcome = settle(market_of([100, 0, 0], circle), 99)
  expect outcome.retained() == [40, 40, 20]
  expect outcome.returned() == [20, 0, 0]
}

test "another company's own loss doesn't count as returned" {
  swap = [layer(0, 1, 80, above: 20), quota(1, 0, 0.5, limit: 1000)]
  outcome = settle(market_of([100, 60], swap), 99)
  expect outcome.burdens[0].assumed == 70
  expect outcome.burdens[0].returned == 40
}

test "a loss counts each time that it returns" {
  spiral = [layer(0, 1, 500, above: 10), layer(1, 0, 1000, above: 10)]
  expect settle(market_of([100, 0], spiral), 99).returned() == [490, 410]
}

test "no more returns than was passed on, even if it frees a cent of rounding" {
  half_back = quota(1, 0, 0.5, limit: 10)
  swap = [quota(0, 1, 1, limit: 0.01), half_back, half_back]
  burden = settle(market_of([0.01, 0.01], swap), 99).burdens[0]
  expect burden.assumed == 0.02 and burden.returned == 0.01
}

// ## Generated markets

type FewRounds = Int where 0 <= it <= 12
type Seat = Int where 0 <= it <= 3
type Quarters = Int where 0 <= it <= 4
type Cents = Int where 0 <= it <= 60

// These are small, so that ties are common and a failure shrinks well. snapshot.tests has large
// ones.
data Deal {
  cedent: Seat,
  reinsurer: Seat,
  stage: Stage,
  share: Quarters,
  threshold: Cents,
  limit: Cents,
}

data World { losses: [Cents; 4], pays: [Quarters; 4], deals: List<Deal> }

fn quarters(count: Quarters) -> Fraction { Fraction.units(count * 250_000) }

fn market_for(world: World) -> Market? {
  companies = List.filled_by(4, seat => {
    Company { loss: Money.units(world.losses[seat]), pays: quarters(world.pays[seat]) }
  })

  contracts = world.deals.map(deal => {
    (threshold, limit) = (Money.units(deal.threshold), Money.units(deal.limit))
    terms = Cover { share: quarters(deal.share), threshold, limit }
    Contract { cedent: deal.cedent, reinsurer: deal.reinsurer, stage: deal.stage, cover: terms }
  })

  Market.of(companies, contracts)
}

// Leaves out the deals that the service would refuse.
fn accepted(wanted: World) -> (World, Market) {
  var world = World { ..wanted, deals: [] }
  for deal in wanted.deals {
    if deal.share == 0 or deal.limit == 0 { continue }
    world.deals.push(deal)
    if market_for(world) is none { _ = world.deals.pop() }
  }

  (world, market_for(world) else panic("each deal was tried"))
}

fn expect_as_in_model(wanted: World, rounds: Size) {
  (world, market) = accepted(wanted)
  plain = model.World {
    losses: world.losses.map(loss => Int(loss)),
    pays: world.pays.map(count => count * 250_000),
    deals: world.deals.map(deal => model.Deal {
      cedent: deal.cedent,
      reinsurer: deal.reinsurer,
      stage: deal.stage,
      share: deal.share * 250_000,
      threshold: deal.threshold,
      limit: deal.limit,
    }),
  }

  outcome = settle(market, rounds)
  expect figures(outcome) == model.report(plain, rounds)
  expect outcome.burdens.all(burden => 0 <= burden.returned <= burden.assumed)
}

test "a run that's cut short agrees with the model" (world: World, rounds: FewRounds) {
  expect_as_in_model(world, rounds)
}

// Generated markets are often quiet, so these have many deals and low thresholds.
test "a busy market agrees with the model" (seed: u64) {
  var rng = random.new(seed)
  stages = each(1, 3, 9)
  deals = List.filled_by(12, _ => Deal {
    cedent: rng.below(4),
    reinsurer: rng.below(4),
    stage: 1 + rng.below(stages),
    share: 1 + rng.below(4),
    threshold: rng.below(3) * 10,
    limit: 1 + rng.below(60),
  })

  losses: [Cents; 4] = [rng.below(61), rng.below(61), rng.below(10), 0]
  for rounds in [2, 100] {
    expect_as_in_model(World { losses, pays: [4, 4, 4, rng.below(5)], deals }, rounds)
  }
}

test "a larger loss lowers no claim" (wanted: World, seat: Seat, rounds: FewRounds) {
  (_, market) = accepted(wanted)
  var companies = copy market.companies
  companies[seat].loss += 0.01
  larger = Market.of(companies, market.contracts) else panic("the covers are the same")
  after = settle(larger, rounds).recoveries
  for at, before in settle(market, rounds).recoveries { expect before.claimed <= after[at].claimed }
}

test "if each company uses one stage, it doesn't matter which" (
  wanted: World,
  stages: [Stage; 4],
  rounds: FewRounds,
) {
  (_, first) =
    accepted(World { ..wanted, deals: wanted.deals.map(deal => Deal { ..deal, stage: 1 }) })
  (_, second) = accepted(World {
    ..wanted,
    deals: wanted.deals.map(deal => Deal { ..deal, stage: stages[deal.cedent] }),
  })

  expect settle(first, rounds) == settle(second, rounds)
}

test "the order of entry changes nothing" (wanted: World, rounds: FewRounds) {
  (_, market) = accepted(wanted)
  mirrored = market.contracts.reversed().map(contract => {
    Contract { ..contract, cedent: 3 - contract.cedent, reinsurer: 3 - contract.reinsurer }
  })

  reversed = Market.of(market.companies.reversed(), mirrored) else panic("the covers are the same")
  (first, second) = (settle(market, rounds), settle(reversed, rounds))
  expect first.burdens == second.burdens.reversed()
  expect first.recoveries == second.recoveries.reversed()
}
