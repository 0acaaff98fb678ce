import random
import server/row_ids { Id }
import ./access { Companies, Contracts, Scenarios }
import ./examples { figures }
import ./model { World }
import ./money { Fraction, Money }
import ./outcome { Outcome }

// Ids fall as positions rise, and have gaps, so neither can pass for the other.
fn id_of(position: Int) -> Int { 1000 - 7 * position }

fn snapshot_of(world: World) -> Snapshot {
  var scenario = Scenario { id: Id<Scenarios>(1), name: "Storm", losses: [], failures: [] }
  for at, cents in world.losses {
    if cents > 0 {
      scenario.losses.push(Loss { company_id: id_of(at), amount: Money.units(cents) })
    }

    if world.pays[at] < 1_000_000 {
      scenario.failures.push(Failure {
        company_id: id_of(at),
        pays: Fraction.units(world.pays[at]),
      })
    }
  }

  Snapshot {
    as_of: Moment.epoch(),
    network: 1,
    scenario,
    companies: List.filled_by(world.losses.size, at => {
      companies.Company { id: Id<Companies>(id_of(at)), name: "Company {at}" }
    }),
    contracts: List.filled_by(world.deals.size, at => contracts.Contract {
      id: Id<Contracts>(id_of(at)),
      name: "Contract {at}",
      cedent_id: id_of(world.deals[at].cedent),
      reinsurer_id: id_of(world.deals[at].reinsurer),
      stage: world.deals[at].stage,
      share: Fraction.units(world.deals[at].share),
      threshold: Money.units(world.deals[at].threshold),
      limit: Money.units(world.deals[at].limit),
    }),
  }
}

test "a saved network's report agrees with the model" (seed: u64) {
  world = model.draw_world(seed, 12, stages: each(1, 2, 9)).accepted()
  draft = snapshot_of(world).draft()
  burdens = draft.companies.map(line => line.burden.value)
  recoveries = draft.contracts.map(line => line.recovery.value)
  expect figures(Outcome { burdens, recoveries }) == model.report(world, 2000)
}

test "the order of the saved rows changes no line" (seed: u64) {
  saved = snapshot_of(model.draw_world(seed, 12, stages: each(1, 9)).accepted())
  var rng = random.new(seed), shuffled = copy saved
  rng.shuffle(edit shuffled.companies)
  rng.shuffle(edit shuffled.contracts)
  rng.shuffle(edit shuffled.scenario.losses)
  rng.shuffle(edit shuffled.scenario.failures)

  (first, second) = (saved.draft(), shuffled.draft())
  expect first.companies == second.companies.sorted_by(line => -line.company_id)
  expect first.contracts == second.contracts.sorted_by(line => -line.contract_id)
}

test "generated worlds have spirals, failures, exhausted contracts and huge totals" {
  stages = each(1, 2, 9)
  drafts = List.filled_by(
    100,
    seed => snapshot_of(model.draw_world(u64(seed), 12, stages).accepted()).draft(),
  )
  burdens = drafts.flat_map(draft => draft.companies.map(line => line.burden.value))
  expect burdens.count(burden => burden.unsettled > 0) >= 3
  expect burdens.count(burden => burden.returned > 0) >= 30
  expect burdens.count(burden => burden.unpaid > 0) >= 30
  expect burdens.any(burden => burden.assumed > 1_000_000_000_000)
  expect drafts.count(draft => draft.contracts.any(line => line.recovery.value.is_exhausted)) >= 30
}
