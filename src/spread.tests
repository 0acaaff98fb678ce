import random
import ./model

fn stakes_of(losses: [Amount]) -> List<Stake> {
  List.filled_by(losses.size, at => Stake { name: "Company {at}", loss: losses[at] })
}

test "shares that are whole cents aren't rounded" {
  expect parts_of(400, stakes_of([120, 40, 0])) == [300, 100, 0]
  expect parts_of(1_000_000_000_000, stakes_of([0.03, 0.01])) == [750_000_000_000, 250_000_000_000]
  expect parts_of(100, stakes_of(List.filled(200, 1_000_000_000_000))) == List.filled(200, 0.50)
}

test "a tie goes to the first name, wherever it's listed, unless that has no loss" {
  stakes = stakes_of([0, 5, 5, 5])
  expect parts_of(0.01, stakes) == [0, 0.01, 0, 0]
  expect parts_of(100, stakes) == [0, 33.34, 33.33, 33.33]
  expect parts_of(100, stakes.reversed()) == [33.33, 33.33, 33.34, 0]
}

// By largest remainders, the first would have 0.02 of 0.10, and only 0.01 of 0.11.
test "one more cent in the total takes none from a company" {
  expect parts_of(0.10, stakes_of([2, 6, 6])) == [0.02, 0.04, 0.04]
  expect parts_of(0.11, stakes_of([2, 6, 6])) == [0.02, 0.05, 0.04]
}

test "one large loss makes up for the rounding of many small ones" {
  var losses = List<Amount>.filled(200, 0.01)
  losses[0] = 1_000_000
  parts = parts_of(510_000, stakes_of(losses))
  expect parts[0] == 509_998.01  // Its exact share is about 509,998.99.
  expect parts[1..].all(part => part == 0.01)
}

test "the parts are those of handing out each cent in turn" (seed: u64) {
  var rng = random.new(seed)
  losses = model.draw_world(seed, 12, stages: 1).losses + [1 + rng.below(60)]
  stakes = stakes_of(losses.map(cents => Money.units(cents)))
  total = 1 + rng.below(each(20, 2000))
  expect parts_of(Money.units(total), stakes).map(part => part.units)
    == model.spread(total, losses, stakes.map(stake => stake.name))
}
