import random
import ./cover { Cover }
import ./examples { figures, layer, market_of, quota }
import ./market { Company, Stage }
import ./model { Deal, World }
import ./money { Fraction }

fn Outcome.retained(self) -> List<Money> { @burdens.map(burden => burden.retained) }

test "a tower of layers is used from the bottom up" {
  tower = [layer(0, 1, 50, above: 100), layer(0, 2, 100, above: 150)]
  outcome = settle(market_of([180, 0, 0], tower), 99)
  expect outcome.retained() == [100, 50, 30]
  expect outcome.recoveries.map(recovery => recovery.is_exhausted) == [true, false]
}

test "a cent that can't be shared stays with the cedent" {
  halves = [quota(0, 1, 0.5, limit: 10), quota(0, 2, 0.5, limit: 10)]
  expect settle(market_of([0.03, 0, 0], halves), 99).retained() == [0.01, 0.01, 0.01]
}

test "a spiral ends with the company whose cover runs out first" {
  spiral = [layer(0, 1, 500, above: 10), layer(1, 0, 1000, above: 10)]
  outcome = settle(market_of([100, 0], spiral), 99)
  expect outcome.retained() == [90, 10]
  expect outcome.recoveries.map(recovery => recovery.paid) == [500, 490]
}

test "what is still going around when the rounds run out is unsettled" {
  circle = [quota(0, 1, 1, limit: 1_000_000), quota(1, 0, 1, limit: 1_000_000)]
  outcome = settle(market_of([7, 0], circle), 5)
  expect outcome.retained() == [0, 0]
  expect outcome.burdens.map(burden => burden.unsettled) == [0, 7]
  expect outcome.recoveries.map(recovery => recovery.paid) == [21, 14]
}

test "a loss that comes to rest in the last round is settled" {
  chain = market_of([7, 0, 0], [quota(0, 1, 1, limit: 10), quota(1, 2, 1, limit: 10)])
  expect settle(chain, 1).burdens.map(burden => burden.unsettled) == [0, 7, 0]
  expect settle(chain, 2).retained() == [0, 0, 7]
}

test "what a failed company can't pay stays with the claimant, and goes to no other layer" {
  tower = [layer(0, 1, 50, above: 100), layer(0, 2, 100, above: 150)]
  outcome = settle(market_of([180, 0, 0], tower, failures: [(1, 0.4)]), 99)
  expect outcome.retained() == [130, 20, 30]
  expect outcome.burdens[0].unpaid == 30
  expect outcome.recoveries[0] == Recovery {
    subject: 180,
    claimed: 50,
    paid: 20,
    unpaid: 30,
    unsettled: 0,
    is_exhausted: true,
  }
}

test "a failed company passes on only what it paid" {
  chain = [quota(0, 1, 1, limit: 1000), quota(1, 2, 0.5, limit: 1000)]
  expect settle(market_of([100, 0, 0], chain, failures: [(1, 0.4)]), 99).retained() == [60, 20, 20]
  expect settle(market_of([100, 0, 0], chain, failures: [(1, 0)]), 99).retained() == [100, 0, 0]
}

test "an empty market has an empty outcome" {
  expect settle(market_of([], []), 99) == Outcome { burdens: [], recoveries: [] }
}

// ## Stages

test "a layer applies to what a share leaves, or the share to what the layer leaves" {
  excess = layer(0, 2, 100, above: 50, stage: 2)
  expect settle(market_of([120, 0, 0], [quota(0, 1, 0.3, 1000), excess]), 99).retained()
    == [50, 36, 34]
  expect settle(market_of([120, 0, 0], [quota(0, 1, 0.3, 1000, stage: 7), excess]), 99).retained()
    == [35, 15, 70]
}

// ## Losses that return

fn Outcome.returned(self) -> List<Money> { @burdens.map(burden => burden.returned) }

test "nothing returns along a chain" {
  chain = [quota(0, 1, 1, limit: 1000), quota(1, 2, 0.5, limit: 1000)]
  expect settle(market_of([100, 40, 0], chain), 99).returned() == [0, 0, 0]
}

test "a loss returns through a third company" {
  circle = [layer(0, 1, 80, above: 20), quota(1, 2, 0.5, limit: 99), quota(2, 0, 0.5, limit: 99)]
  outcome = settle(market_of([100, 0, 0], circle), 99)
  expect outcome.retained() == [40, 40, 20]
  expect outcome.returned() == [20, 0, 0]
}

test "another company's own loss doesn't count as returned" {
  swap = [layer(0, 1, 80, above: 20), quota(1, 0, 0.5, limit: 1000)]
  outcome = settle(market_of([100, 60], swap), 99)
  expect outcome.burdens[0].assumed == 70
  expect outcome.burdens[0].returned == 40
}

test "a loss counts each time that it returns" {
  spiral = [layer(0, 1, 500, above: 10), layer(1, 0, 1000, above: 10)]
  expect settle(market_of([100, 0], spiral), 99).returned() == [490, 410]
}

test "no more returns than was passed on, even if it frees a cent of rounding" {
  half_back = quota(1, 0, 0.5, limit: 10)
  swap = [quota(0, 1, 1, limit: 0.01), half_back, half_back]
  burden = settle(market_of([0.01, 0.01], swap), 99).burdens[0]
  expect burden.assumed == 0.02 and burden.returned == 0.01
}

// ## Generated markets

type FewRounds = Int where 0 <= it <= 12
type Seat = Int where 0 <= it <= 3
type Quarters = Int where 0 <= it <= 4
type Cents = Int where 0 <= it <= 60

// What a test generates, to make a World from. Its values are small, so that ties are common and a
// failure shrinks well. snapshot.tests has large ones.
data Sketch { losses: [Cents; 4], quarters_paid: [Quarters; 4], links: List<Link> }

data Link {
  cedent: Seat,
  reinsurer: Seat,
  stage: Stage,
  quarters_ceded: Quarters,
  threshold: Cents,
  limit: Cents,
}

const quarter = 250_000

// Leaves out the deals that the service would refuse.
fn Sketch.world(self) -> World {
  deals = @links.map(link => Deal {
    cedent: link.cedent,
    reinsurer: link.reinsurer,
    stage: link.stage,
    share: link.quarters_ceded * quarter,
    threshold: link.threshold,
    limit: link.limit,
  })

  World {
    losses: @losses.map(loss => Int(loss)),
    pays: @quarters_paid.map(count => count * quarter),
    deals: deals.filter(deal => deal.share > 0 and deal.limit > 0),
  }.accepted()
}

fn market_for(world: World) -> Market {
  companies = List.filled_by(world.losses.size, at => {
    Company { loss: Money.units(world.losses[at]), pays: Fraction.units(world.pays[at]) }
  })

  contracts = world.deals.map(deal => {
    (threshold, limit) = (Money.units(deal.threshold), Money.units(deal.limit))
    terms = Cover { share: Fraction.units(deal.share), threshold, limit }
    Contract { cedent: deal.cedent, reinsurer: deal.reinsurer, stage: deal.stage, cover: terms }
  })

  Market.of(companies, contracts) else panic("the model accepted each deal")
}

fn expect_as_in_model(world: World, rounds: Size) {
  outcome = settle(market_for(world), rounds)
  expect figures(outcome) == model.report(world, rounds)
  expect outcome.burdens.all(burden => 0 <= burden.returned <= burden.assumed)
}

test "a run that's cut short agrees with the model" (sketch: Sketch, rounds: FewRounds) {
  expect_as_in_model(sketch.world(), rounds)
}

// Generated markets are often quiet, so these have many deals and low thresholds.
test "a busy market agrees with the model" (seed: u64) {
  var rng = random.new(seed)
  stages = each(1, 3, 9)
  links = List.filled_by(12, _ => Link {
    cedent: rng.below(4),
    reinsurer: rng.below(4),
    stage: 1 + rng.below(stages),
    quarters_ceded: 1 + rng.below(4),
    threshold: rng.below(3) * 10,
    limit: 1 + rng.below(60),
  })

  losses: [Cents; 4] = [rng.below(61), rng.below(61), rng.below(10), 0]
  for rounds in [2, 100] {
    expect_as_in_model(
      Sketch { losses, quarters_paid: [4, 4, 4, rng.below(5)], links }.world(),
      rounds,
    )
  }
}

test "a larger loss lowers no claim" (sketch: Sketch, seat: Seat, rounds: FewRounds) {
  market = market_for(sketch.world())
  var companies = copy market.companies
  companies[seat].loss += 0.01
  larger = Market.of(companies, market.contracts) else panic("the covers are the same")
  after = settle(larger, rounds).recoveries
  for at, before in settle(market, rounds).recoveries { expect before.claimed <= after[at].claimed }
}

test "if each company uses one stage, it doesn't matter which" (
  sketch: Sketch,
  stages: [Stage; 4],
  rounds: FewRounds,
) {
  in_first = sketch.links.map(link => Link { ..link, stage: 1 })
  in_any = sketch.links.map(link => Link { ..link, stage: stages[link.cedent] })
  first = market_for(Sketch { ..sketch, links: in_first }.world())
  second = market_for(Sketch { ..sketch, links: in_any }.world())
  expect settle(first, rounds) == settle(second, rounds)
}

test "the order of entry changes nothing" (sketch: Sketch, rounds: FewRounds) {
  market = market_for(sketch.world())
  mirrored = market.contracts.reversed().map(contract => {
    Contract { ..contract, cedent: 3 - contract.cedent, reinsurer: 3 - contract.reinsurer }
  })

  reversed = Market.of(market.companies.reversed(), mirrored) else panic("the covers are the same")
  (first, second) = (settle(market, rounds), settle(reversed, rounds))
  expect first.burdens == second.burdens.reversed()
  expect first.recoveries == second.recoveries.reversed()
}
