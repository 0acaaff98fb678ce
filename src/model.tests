// A slow, plain version of the rules, which calls nothing of the real one. It keeps books, and
// moves each payment from one company's to another's. Amounts are in cents, and parts in
// millionths.
import random

pub data Deal { cedent: Int, reinsurer: Int, share: Int, threshold: Int, limit: Int, stage: Int }

pub data World { losses: List<Int>, pays: List<Int>, deals: List<Deal> }

fn part(cents: Int, millionths: Int) -> Int { Int(i128(cents) * millionths / 1_000_000) }

data Books {
  held: List<Int>,   // the loss that's with each company now
  gross: List<Int>,  // all that has ever come to it
  claimed: List<Int>,
  paid: List<Int>,
}

// Each deal's subject, once the companies have lost this much.
fn subjects(deals: [Deal], losses: [Int]) -> List<Int> {
  var found = List.filled(deals.size, 0)
  var left = losses.map(cents => i128(cents) * 1_000_000)
  for stage in 1..=9 {
    for at, deal in deals {
      if deal.stage == stage { found[at] = Int(left[deal.cedent] / 1_000_000) }
    }

    for at, deal in deals {
      if deal.stage != stage { continue }
      covered = i128(max(found[at] - deal.threshold, 0)) * deal.share
      left[deal.cedent] -= min(covered, i128(deal.limit) * 1_000_000)
    }

    for edit amount in left { amount -= amount % 1_000_000 }
  }

  found
}

fn books_after(world: World, rounds: Int) -> Books {
  zeros = List.filled(world.deals.size, 0)
  var books = Books { held: world.losses, gross: world.losses, claimed: zeros, paid: zeros }
  for _ in 0..rounds {
    at_start = subjects(world.deals, books.gross)
    for at, deal in world.deals {
      covered = part(max(at_start[at] - deal.threshold, 0), deal.share)
      books.claimed[at] = min(covered, deal.limit)
      payment = part(books.claimed[at], world.pays[deal.reinsurer]) - books.paid[at]
      books.paid[at] += payment
      books.held[deal.cedent] -= payment
      books.held[deal.reinsurer] += payment
      books.gross[deal.reinsurer] += payment
    }
  }

  books
}

// ## Reports

pub const company_columns: List<Text> = [
  "loss", "assumed", "recovered", "unsettled", "retained", "unpaid", "returned",
]

pub const contract_columns: List<Text> = ["subject", "claimed", "paid", "unpaid", "unsettled"]

// Each line has a figure for each of the columns above.
pub data Report { companies: List<List<Int>>, contracts: List<List<Int>>, exhausted: List<Bool> }

pub fn report(world: World, rounds: Int) -> Report {
  (books, next) = (books_after(world, rounds), books_after(world, rounds + 1))
  subject = subjects(world.deals, books.gross)
  var lines = Report { companies: [], contracts: [], exhausted: [] }
  var due = List.filled(world.losses.size, 0), owed = List.filled(world.losses.size, 0)
  for at, deal in world.deals {
    (unpaid, unsettled) = (next.claimed[at] - next.paid[at], next.paid[at] - books.paid[at])
    lines.contracts.push([subject[at], next.claimed[at], books.paid[at], unpaid, unsettled])
    lines.exhausted.push(next.claimed[at] == deal.limit)
    due[deal.cedent] += unsettled
    owed[deal.cedent] += unpaid
  }

  for at, loss in world.losses {
    (gross, held) = (books.gross[at], books.held[at])
    uncovered = World { ..world, deals: world.deals.filter(deal => deal.cedent != at) }
    returned = min(gross - books_after(uncovered, rounds).gross[at], gross - held)
    lines.companies.push([
      loss,
      gross - loss,
      gross - held,
      due[at],
      held - due[at],
      owed[at],
      returned,
    ])
  }

  lines
}

// ## Another total

// Hands out the cents one at a time, each to the highest loss / (2 * cents so far + 1), and on a
// tie to the first name.
pub fn spread(total: Int, losses: [Int], names: [Text]) -> List<Int> {
  by_name = List.filled_by(names.size, at => at).sorted_by(at => names[at])
  var parts = List.filled(losses.size, 0)
  for _ in 0..total {
    var best = by_name[0]
    for at in by_name {
      if losses[at] * (2 * parts[best] + 1) > losses[best] * (2 * parts[at] + 1) { best = at }
    }

    parts[best] += 1
  }

  parts
}

// ## Overlaps

// Whether the deal takes its share of the next cent, on a subject of this much.
fn Deal.is_open(self, loss: Int) -> Bool {
  loss >= @threshold and part(loss - @threshold, @share) < @limit
}

pub fn overlap(deals: [Deal]) -> Bool {
  deals.any(deal => {
    open = deals.filter(
      other => other.cedent == deal.cedent
        and other.stage == deal.stage
        and other.is_open(deal.threshold)
    )
    open.sum(other => other.share) > 1_000_000
  })
}

// Leaves out the deals that the service should refuse, if they're entered in order.
pub fn World.accepted(self) -> World {
  var deals = List<Deal>()
  for deal in @deals {
    if not overlap(deals + [deal]) { deals.push(deal) }
  }

  World { ..self, deals }
}

// ## Generated worlds

// Amounts are of one scale in a world, so that its losses reach its thresholds and limits. But some
// limits are the largest allowed, so that a spiral can outlast the rounds. Deals may overlap.
pub fn draw_world(seed: u64, max_companies: Size, stages: Size) -> World {
  var rng = random.new(seed)
  largest = 100_000_000_000_000
  scale = [60, 1_000_000, 10_000_000_000, largest][rng.below(4)]
  count = 2 + rng.below(max_companies - 1)

  var world = World { losses: [], pays: [], deals: [] }
  for _ in 0..count {
    world.losses.push([0, scale, rng.below(scale), rng.below(scale)][rng.below(4)])
    dividend = [0, 999_999, rng.below(1_000_000)][rng.below(3)]
    world.pays.push(if rng.below(4) == 0 { dividend } else { 1_000_000 })
  }

  for _ in 0..3 * count {
    cedent = rng.below(count)
    world.deals.push(Deal {
      cedent,
      reinsurer: (cedent + 1 + rng.below(count - 1)) % count,
      share: [1, 333_333, 1_000_000, 1_000_000, 1 + rng.below(1_000_000)][rng.below(5)],
      threshold: [0, rng.below(scale + 1)][rng.below(2)],
      limit: [largest, 1 + rng.below(scale)][rng.below(2)],
      stage: 1,
    })
  }

  for edit deal in world.deals { deal.stage += rng.below(stages) }

  world
}
