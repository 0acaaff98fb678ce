// Why the cents of a total are handed out in turn, and what follows from that.
part of spread

// A stake that goes before the `first` isn't behind any that the `first` wasn't behind.
proof fn passes_all_behind(stakes: [Stake], cents: [Int], at: Int, first: Int) {
  require cents.size == stakes.size and cents.all(part => part >= 0)
  require 0 <= at < stakes.size and 0 <= first < stakes.size
  claim every i, stake in stakes {
    if goes_first(stake, cents[i], stakes[at], cents[at])
        and goes_first(stakes[at], cents[at], stakes[first], cents[first]) {
      goes_first(stake, cents[i], stakes[first], cents[first])
    }
  } by {
    ratios_chain(
      stake.loss.units,
      2 * cents[i] + 1,
      stakes[at].loss.units,
      2 * cents[at] + 1,
      stakes[first].loss.units,
      2 * cents[first] + 1,
    )
  }
}

// If a / x >= b / y >= c / z, then a / x >= c / z, and they're equal only if all three are.
proof fn ratios_chain(a: Int, x: Int, b: Int, y: Int, c: Int, z: Int) {
  require x > 0 and y > 0 and z > 0
  claim if a * y >= b * x and b * z >= c * y {
    a * z >= c * x and (a * z > c * x or (a * y == b * x and b * z == c * y))
  }

  prove y * (a * z - c * x) == z * (a * y - b * x) + x * (b * z - c * y)
}

proof fn rounding_is_in_turn(stakes: [Stake], cents: [Int], most: Int, all_losses: Int) {
  require cents.size == stakes.size
    and most >= 0
    and all_losses == sum_of(stakes)
    and all_losses > 0
  require every at, stake in stakes {
    cents[at] == (2 * most * stake.loss.units + all_losses) / (2 * all_losses)
  }

  claim is_in_turn(stakes, cents)
  claim cents.sum() <= if most == 0 { 0 } else { most + stakes.size }

  prove every at, stake in stakes {
    cents[at] >= 0
      and (2 * cents[at] - 1) * all_losses
        <= 2 * most * stake.loss.units
        < (2 * cents[at] + 1) * all_losses
  }

  if most == 0 {
    prove cents.all(part => part == 0)
    return
  }

  prove every i, waiting in stakes {
    every j, served in stakes {
      if cents[j] > 0 { not goes_first(waiting, cents[i], served, cents[j] - 1) }
    }
  } by {
    ratios_chain(
      served.loss.units,
      2 * cents[j] - 1,
      all_losses,
      2 * most,
      waiting.loss.units,
      2 * cents[i] + 1,
    )
  }

  add_up(stakes, cents, 2 * all_losses, 2 * most, all_losses)
}

// What's true of each stake and its cents is true of their sums.
proof fn add_up(stakes: [Stake], cents: [Int], a: Int, b: Int, c: Int) {
  require cents.size == stakes.size
  require every at, stake in stakes { a * cents[at] <= b * stake.loss.units + c }
  claim a * cents.sum() <= b * sum_of(stakes) + c * stakes.size

  if stakes.size > 0 {
    add_up(stakes[..stakes.size - 1], cents[..cents.size - 1], a, b, c)
  }
}

proof fn near_its_share(stakes: [Stake], cents: [Int], at: Int) {
  require is_in_turn(stakes, cents) and 0 <= at < stakes.size
  claim 2 * (cents[at] * sum_of(stakes) - cents.sum() * stakes[at].loss.units).abs()
    <= (stakes.size + 1) * sum_of(stakes)

  loss = stakes[at].loss.units
  add_up(stakes, cents, 2 * loss, 2 * cents[at] + 1, loss)
  add_up(stakes, cents, -2 * loss, 1 - 2 * cents[at], loss)
  prove loss <= sum_of(stakes)
  prove loss * stakes.size <= sum_of(stakes) * stakes.size
}

// If one stake had less, another would have more, and each of the two would go before the other.
proof fn later_has_no_less(stakes: [Stake], earlier: [Int], later: [Int]) {
  require names_differ(stakes) and is_in_turn(stakes, earlier) and is_in_turn(stakes, later)
  require earlier.sum() <= later.sum()
  claim every at in 0..stakes.size { earlier[at] <= later[at] }

  prove every i in 0..stakes.size {
    every j in 0..stakes.size { earlier[i] <= later[i] or later[j] <= earlier[j] }
  } by {
    none_trade_cents(stakes, earlier, later, i, j)
  }

  some_has_more(earlier, later)
}

proof fn none_trade_cents(stakes: [Stake], earlier: [Int], later: [Int], i: Int, j: Int) {
  require names_differ(stakes) and is_in_turn(stakes, earlier) and is_in_turn(stakes, later)
  require 0 <= i < stakes.size and 0 <= j < stakes.size
  claim earlier[i] <= later[i] or later[j] <= earlier[j]

  if earlier[i] <= later[i] or later[j] <= earlier[j] { return }
  prove stakes[i].name != stakes[j].name
  prove not goes_first(stakes[j], earlier[j], stakes[i], earlier[i] - 1)
  prove not goes_first(stakes[i], later[i], stakes[j], later[j] - 1)
  prove stakes[j].loss.units * later[i] <= stakes[j].loss.units * (earlier[i] - 1)
  prove stakes[i].loss.units * earlier[j] <= stakes[i].loss.units * (later[j] - 1)
}

proof fn some_has_more(earlier: [Int], later: [Int]) {
  require earlier.size == later.size
  claim if every at, part in later { part <= earlier[at] } {
    later.sum() < earlier.sum() or later == earlier
  }

  if later.size > 0 {
    some_has_more(earlier[..earlier.size - 1], later[..later.size - 1])
  }
}
