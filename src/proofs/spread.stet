// Why the cents of a total are handed out in turn, and what follows from that.
part of spread

// A stake that goes before the `first` isn't behind any that the `first` wasn't behind.
proof fn passes_all_behind(stakes: [Stake], cents: [Int], at: Int, first: Int) {
  require cents.size == stakes.size and cents.all(part => part >= 0)
  require 0 <= at < stakes.size and 0 <= first < stakes.size
  claim every i, stake in stakes {
    if goes_first(stake, cents[i], stakes[at], cents[at])
        and goes_first(stakes[at], cents[at], stakes[first], cents[first]) {
      goes_first(stake, cents[i], stakes[first], cents[first])
    }
  }
}

proof fn rounding_is_in_turn(stakes: [Stake], cents: [Int], most: Int, all_losses: Int) {
  require cents.size == stakes.size
    and most >= 0
    and all_losses == sum_of(stakes)
    and all_losses > 0
  require every at, stake in stakes {
    cents[at] == (2 * most * stake.loss.units + all_losses) / (2 * all_losses)
  }

  claim is_in_turn(stakes, cents)
  claim cents.sum() <= if most == 0 { 0 } else { most + stakes.size }

  // Each part is within half a cent of its exact share of `most`.
  prove every at, stake in stakes {
    cents[at] >= 0
      and (2 * cents[at] - 1) * all_losses
        <= 2 * most * stake.loss.units
        < (2 * cents[at] + 1) * all_losses
  }

  if most == 0 { return }

  // Rounding adds at most half a cent for each stake.
  add_up(stakes, cents, 2 * all_losses, 2 * most, all_losses)
}

// What's true of each stake and its cents is true of their sums.
proof fn add_up(stakes: [Stake], cents: [Int], a: Int, b: Int, c: Int) {
  require cents.size == stakes.size
  require every at, stake in stakes { a * cents[at] <= b * stake.loss.units + c }
  claim a * cents.sum() <= b * sum_of(stakes) + c * stakes.size

  if stakes.size > 0 {
    add_up(stakes[..stakes.size - 1], cents[..cents.size - 1], a, b, c)
  }
}

proof fn near_its_share(stakes: [Stake], cents: [Int], at: Int) {
  require is_in_turn(stakes, cents) and 0 <= at < stakes.size
  claim 2 * (cents[at] * sum_of(stakes) - cents.sum() * stakes[at].loss.units).abs()
    <= (stakes.size + 1) * sum_of(stakes)

  loss = stakes[at].loss.units
  add_up(stakes, cents, 2 * loss, 2 * cents[at] + 1, loss)
  add_up(stakes, cents, -2 * loss, 1 - 2 * cents[at], loss)
}

// If one stake had less, another would have more, and each of the two would go before the other.
proof fn later_has_no_less(stakes: [Stake], earlier: [Int], later: [Int]) {
  require names_differ(stakes) and is_in_turn(stakes, earlier) and is_in_turn(stakes, later)
  require earlier.sum() <= later.sum()
  claim every at in 0..stakes.size { earlier[at] <= later[at] }

  prove every i in 0..stakes.size {
    every j in 0..stakes.size { earlier[i] <= later[i] or later[j] <= earlier[j] }
  }
}
