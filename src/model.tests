// A slow, plain version of the rules in whole cents, which calls nothing of the real one. It keeps
// books, and moves each payment from one company's to another's.

pub type Seat = Int where 0 <= it <= 3
pub type Quarters = Int where 0 <= it <= 4
pub type Cents = Int where 0 <= it <= 60

pub data Deal { cedent: Seat, reinsurer: Seat, share: Quarters, threshold: Cents, limit: Cents }
pub data World { losses: [Cents; 4], pays: [Quarters; 4], deals: List<Deal> }

pub data Books {
  held: [Int; 4],   // the loss that's with each company now
  gross: [Int; 4],  // all that has ever come to it
  claimed: List<Int>,
  paid: List<Int>,
}

pub fn books_after(world: World, rounds: Int) -> Books {
  losses: [Int; 4] = [world.losses[0], world.losses[1], world.losses[2], world.losses[3]]
  zeros = List.filled(world.deals.size, 0)
  var books = Books { held: losses, gross: losses, claimed: zeros, paid: zeros }
  for _ in 0..rounds {
    at_start = books.gross
    for at, deal in world.deals {
      covered = max(at_start[deal.cedent] - deal.threshold, 0) * deal.share / 4
      books.claimed[at] = min(covered, deal.limit)
      payment = books.claimed[at] * world.pays[deal.reinsurer] / 4 - books.paid[at]
      books.paid[at] += payment
      books.held[deal.cedent] -= payment
      books.held[deal.reinsurer] += payment
      books.gross[deal.reinsurer] += payment
    }
  }

  books
}
