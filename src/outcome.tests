import ./examples { layer, market_of, quota }

fn Outcome.retained(self) -> List<Money> { @burdens.map(burden => burden.retained) }

test "a tower of layers is used from the bottom up" {
  tower = [layer(0, 1, 50, above: 100), layer(0, 2, 100, above: 150)]
  outcome = settle(market_of([180, 0, 0], tower), 99)
  expect outcome.retained() == [100, 50, 30]
  expect outcome.recoveries.map(recovery => recovery.is_exhausted) == [true, false]
}

test "a cent that can't be shared stays with the cedent" {
  halves = [quota(0, 1, 0.5, limit: 10), quota(0, 2, 0.5, limit: 10)]
  expect settle(market_of([0.03, 0, 0], halves), 99).retained() == [0.01, 0.01, 0.01]
}

test "a spiral ends with the company whose cover runs out first" {
  spiral = [layer(0, 1, 500, above: 10), layer(1, 0, 1000, above: 10)]
  outcome = settle(market_of([100, 0], spiral), 99)
  expect outcome.retained() == [90, 10]
  expect outcome.recoveries.map(recovery => recovery.paid) == [500, 490]
}

test "what is still going around when the rounds run out is unsettled" {
  circle = [quota(0, 1, 1, limit: 1_000_000), quota(1, 0, 1, limit: 1_000_000)]
  outcome = settle(market_of([7, 0], circle), 5)
  expect outcome.retained() == [0, 0]
  expect outcome.burdens.map(burden => burden.unsettled) == [0, 7]
  expect outcome.recoveries.map(recovery => recovery.paid) == [21, 14]
}

test "what a failed company can't pay stays with the claimant, and goes to no other layer" {
  tower = [layer(0, 1, 50, above: 100), layer(0, 2, 100, above: 150)]
  outcome = settle(market_of([180, 0, 0], tower, failures: [(1, 0.4)]), 99)
  expect outcome.retained() == [130, 20, 30]
  expect outcome.burdens[0].unpaid == 30
  expect outcome.recoveries[0]
    == Recovery { claimed: 50, paid: 20, unpaid: 30, unsettled: 0, is_exhausted: true }
}

test "a failed company passes on only what it paid" {
  chain = [quota(0, 1, 1, limit: 1000), quota(1, 2, 0.5, limit: 1000)]
  expect settle(market_of([100, 0, 0], chain, failures: [(1, 0.4)]), 99).retained() == [60, 20, 20]
  expect settle(market_of([100, 0, 0], chain, failures: [(1, 0)]), 99).retained() == [100, 0, 0]
}

test "an empty market has an empty outcome" {
  expect settle(market_of([], []), 99) == Outcome { burdens: [], recoveries: [] }
}

// ## Losses that return

fn Outcome.returned(self) -> List<Money> { @burdens.map(burden => burden.returned) }

test "nothing returns along a chain" {
  chain = [quota(0, 1, 1, limit: 1000), quota(1, 2, 0.5, limit: 1000)]
  expect settle(market_of([100, 40, 0], chain), 99).returned() == [0, 0, 0]
}

test "a loss returns through a third company" {
  circle = [layer(0, 1, 80, above: 20), quota(1, 2, 0.5, limit: 99), quota(2, 0, 0.5, limit: 99)]
  outcome = settle(market_of([100, 0, 0], circle), 99)
  expect outcome.retained() == [40, 40, 20]
  expect outcome.returned() == [20, 0, 0]
}

test "another company's own loss doesn't count as returned" {
  swap = [layer(0, 1, 80, above: 20), quota(1, 0, 0.5, limit: 1000)]
  outcome = settle(market_of([100, 60], swap), 99)
  expect outcome.burdens[0].assumed == 70
  expect outcome.burdens[0].returned == 40
}

test "a loss counts each time that it returns" {
  spiral = [layer(0, 1, 500, above: 10), layer(1, 0, 1000, above: 10)]
  expect settle(market_of([100, 0], spiral), 99).returned() == [490, 410]
}

test "no more returns than was passed on, even if it frees a cent of rounding" {
  half_back = quota(1, 0, 0.5, limit: 10)
  swap = [quota(0, 1, 1, limit: 0.01), half_back, half_back]
  burden = settle(market_of([0.01, 0.01], swap), 99).burdens[0]
  expect burden.assumed == 0.02 and burden.returned == 0.01
}
