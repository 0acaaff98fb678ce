import random
import server/row_ids { Id }
import ./access { Companies, Contracts, Scenarios }
import ./examples { figures }
import ./model { World }
import ./money { Fraction, Money }
import ./outcome { Outcome }

// Ids fall as positions rise, and have gaps, so neither can pass for the other.
fn id_of(position: Int) -> Int { 1000 - 7 * position }

fn snapshot_of(world: World) -> Snapshot {
  var scenario = Scenario { id: Id<Scenarios>(1), name: "Storm", losses: [], failures: [] }
  for at, cents in world.losses {
    if cents > 0 {
      scenario.losses.push(Loss { company_id: id_of(at), amount: Money.units(cents) })
    }

    if world.pays[at] < 1_000_000 {
      scenario.failures.push(Failure {
        company_id: id_of(at),
        pays: Fraction.units(world.pays[at]),
      })
    }
  }

  Snapshot {
    as_of: Moment.epoch(),
    network: 1,
    scenario,
    companies: List.filled_by(world.losses.size, at => {
      companies.Company { id: Id<Companies>(id_of(at)), name: "Company {at}" }
    }),
    contracts: List.filled_by(world.deals.size, at => contracts.Contract {
      id: Id<Contracts>(id_of(at)),
      name: "Contract {at}",
      cedent_id: id_of(world.deals[at].cedent),
      reinsurer_id: id_of(world.deals[at].reinsurer),
      stage: world.deals[at].stage,
      share: Fraction.units(world.deals[at].share),
      threshold: Money.units(world.deals[at].threshold),
      limit: Money.units(world.deals[at].limit),
    }),
  }
}

test "a saved network's report agrees with the model" (seed: u64) {
  world = model.draw_world(seed, 12, stages: each(1, 2, 9)).accepted()
  draft = snapshot_of(world).draft()
  burdens = draft.companies.map(line => line.burden.value)
  recoveries = draft.contracts.map(line => line.recovery.value)
  expect figures(Outcome { burdens, recoveries }) == model.report(world, 2000)
}

test "the order of the saved rows changes no line" (seed: u64) {
  saved = snapshot_of(model.draw_world(seed, 12, stages: each(1, 9)).accepted())
  var rng = random.new(seed), shuffled = copy saved
  rng.shuffle(edit shuffled.companies)
  rng.shuffle(edit shuffled.contracts)
  rng.shuffle(edit shuffled.scenario.losses)
  rng.shuffle(edit shuffled.scenario.failures)

  (first, second) = (saved.draft(), shuffled.draft())
  expect first.companies == second.companies.sorted_by(line => -line.company_id)
  expect first.contracts == second.contracts.sorted_by(line => -line.contract_id)
}

// Its first and last companies have the same loss, so they tie for a cent of a total.
fn world_with_tie(seed: u64) -> World {
  var world = model.draw_world(seed, 12, stages: 3).accepted()
  world.losses[0] = max(world.losses[0], 1)
  world.losses[world.losses.size - 1] = world.losses[0]
  world
}

fn draw_total(edit rng: random.Rng) -> Total {
  Money.units(1 + rng.below(10.pow(1 + rng.below(14)) - 1))
}

test "a report at another total agrees with the model" (seed: u64, size: u8) {
  (world, cents) = (world_with_tie(seed), 1 + 7 * Int(size))
  draft = snapshot_of(world).draft_at(Money.units(cents))
  losses = model.spread(cents, world.losses, draft.companies.map(line => line.name))
  burdens = draft.companies.map(line => line.burden.value)
  recoveries = draft.contracts.map(line => line.recovery.value)
  expect figures(Outcome { burdens, recoveries }) == model.report(World { ..world, losses }, 2000)
}

test "the order in which companies were entered changes no part of a total" (seed: u64) {
  var rng = random.new(seed)
  (world, total) = (World { ..world_with_tie(seed), deals: [] }, draw_total(edit rng))
  saved = snapshot_of(world)

  // Each name keeps its loss, and gets another position and id.
  var mirrored = snapshot_of(World { ..world, losses: world.losses.reversed() })
  for at, company in saved.companies.reversed() { mirrored.companies[at].name = company.name }
  expect saved.draft_at(total).companies.map(line => (line.name, line.burden))
    == mirrored.draft_at(total).companies.map(line => (line.name, line.burden)).reversed()
}

test "one more cent in the total lowers no loss and no claim" (seed: u64) {
  var rng = random.new(seed)
  (saved, total) = (snapshot_of(world_with_tie(seed)), draw_total(edit rng))
  (smaller, larger) = (saved.draft_at(total), saved.draft_at(total + 0.01))
  for at, line in smaller.companies {
    expect line.burden.value.loss <= larger.companies[at].burden.value.loss
  }

  for at, line in smaller.contracts {
    expect line.recovery.value.claimed <= larger.contracts[at].recovery.value.claimed
  }
}

test "generated worlds have spirals, failures, exhausted contracts and huge totals" {
  stages = each(1, 2, 9)
  drafts = List.filled_by(
    100,
    seed => snapshot_of(model.draw_world(u64(seed), 12, stages).accepted()).draft(),
  )
  burdens = drafts.flat_map(draft => draft.companies.map(line => line.burden.value))
  expect burdens.count(burden => burden.unsettled > 0) >= 3
  expect burdens.count(burden => burden.returned > 0) >= 30
  expect burdens.count(burden => burden.unpaid > 0) >= 30
  expect burdens.any(burden => burden.assumed > 1_000_000_000_000)
  expect drafts.count(draft => draft.contracts.any(line => line.recovery.value.is_exhausted)) >= 30
}
