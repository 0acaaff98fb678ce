import ./examples { layer, market_of, quota }

test "a loss goes one contract further in each round" {
  chain = market_of([100, 0, 0], [quota(0, 1, 0.5, limit: 1000), layer(1, 2, 1000, above: 20)])
  expect chain.pass_on(0).gross == [100, 0, 0]
  expect chain.pass_on(1).gross == [100, 50, 0]
  expect chain.pass_on(2).gross == [100, 50, 30]
  expect chain.pass_on(99).claimed_for == [100, 50, 30]
}

test "a loss goes around a circle until a limit stops it" {
  circle = market_of([100, 0], [quota(0, 1, 1, limit: 1000), quota(1, 0, 1, limit: 450)])
  expect circle.pass_on(99).gross == [550, 550]
}

test "a circle makes no loss out of nothing" {
  circle = market_of([0, 0], [quota(0, 1, 1, limit: 1000), quota(1, 0, 1, limit: 1000)])
  expect circle.pass_on(99).gross == [0, 0]
}

test "a market has no contract with a stranger, and no overlap" {
  companies: List<Company> = [Company { loss: 1 }, Company { loss: 0 }]
  most = quota(0, 1, 0.6, limit: 10)
  expect Market.of(companies, [quota(0, 2, 1, limit: 10)]) is none
  expect Market.of(companies, [most, most]) is none
  expect Market.of(companies, [most, quota(1, 0, 0.6, limit: 10)]) is not none
}

test "contracts overlap only within a stage" {
  companies: List<Company> = [Company { loss: 1 }, Company { loss: 0 }]
  (first, second) = (each(1..=9), each(1..=9))
  made =
    Market.of(companies, [quota(0, 1, 0.6, 10, stage: first), quota(0, 1, 0.6, 10, stage: second)])
  expect (made is none) == (first == second)
}

test "a company claims in all of its stages in one round" {
  halves = List.filled_by(9, at => quota(0, 1, 0.5, limit: 1000, stage: 9 - at))
  expect market_of([512, 0], halves).pass_on(1).gross == [512, 511]
}

test "a market holds up to 2,000 contracts" {
  companies: List<Company> = [Company { loss: 1 }, Company { loss: 0 }]
  sliver = quota(0, 1, 0.000001, limit: 10)
  expect Market.of(companies, List.filled(2000, sliver)) is not none
  expect Market.of(companies, List.filled(2001, sliver)) is none
}
