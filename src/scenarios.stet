// A scenario says which companies suffer a loss, and which fail.
import error
import json { Json }
import sql { Row }
import server/db { Page, Tx }
import server/http { Created }
import server/row_ids { Id }
import server/verbs { Verbs }
import ./access { Bearer, Modeler, Reader, Scenarios }
import ./companies
import ./inputs { Name, Paging }
import ./money { Amount, Fraction }
import ./names
import ./networks

pub fn add_routes(edit router: http.Router<Bearer>) {
  router.change("POST /networks/:network/scenarios", add_scenario)
  router.query("GET /networks/:network/scenarios", list_scenarios)
  router.query("GET /networks/:network/scenarios/:id", find)
  router.change("DELETE /networks/:network/scenarios/:id", delete_scenario)
}

pub data Loss is Json, Row { company_id: Int, amount: Amount }

// The part of each claim that a failed company still pays.
pub type Dividend = Fraction where it < 1
pub data Failure is Json, Row { company_id: Int, pays: Dividend = 0 }

pub data Scenario is Json {
  id: Id<Scenarios>,
  name: Text,
  losses: List<Loss>,
  failures: List<Failure>,
}

pub fn Scenario.has_loss(self) -> Bool { @losses.any(loss => loss.amount > 0) }

data Heading is Json, Row { id: Id<Scenarios>, name: Text }

type Losses = List<Loss> where not it.is_empty(), "needs at least one loss"
data NewScenario is Json { name: Name, losses: Losses, failures: List<Failure> = [] }

data LossRow is Row { network_id: Int, scenario_id: Int, loss: Loss }
data FailureRow is Row { network_id: Int, scenario_id: Int, failure: Failure }

fn add_scenario(
  modeler: Modeler,
  edit tx: Tx,
  network: Int,
  new: NewScenario,
) -> Created<Scenario> {
  networks.check_exists(edit tx, modeler.caller, network)
  check_companies(edit tx, modeler.caller, network, new.losses.map(loss => loss.company_id))
  check_companies(edit tx, modeler.caller, network, new.failures.map(failure => failure.company_id))

  rows = access.scenarios_to_edit(modeler, network)
  id = names.add_with_key<Scenarios, Int>(edit tx, :scenario, new.name, rows, """
    insert into {rows} (network_id, name, name_key)
    values ({network}, {new.name}, {new.name.key()}) on conflict do nothing returning id
    """)

  _ = tx.insert_all(
    access.losses_to_edit(modeler),
    new.losses.map(loss => LossRow { network_id: network, scenario_id: id, loss }),
  )
  _ = tx.insert_all(
    access.failures_to_edit(modeler),
    new.failures.map(failure => FailureRow { network_id: network, scenario_id: id, failure }),
  )
  Created(find(modeler.caller, edit tx, network, id))
}

fn check_companies(edit tx: Tx, reader: Reader, network: Int, ids: [Int]) {
  if Set.of(ids).size < ids.size {
    fail error.bad_request("A company is in one list twice.", code: "repeated_company")
  }

  companies.check_known(edit tx, reader, network, ids)
}

fn list_scenarios(reader: Reader, edit tx: Tx, network: Int, paging: Paging) -> Page<Heading> {
  networks.check_exists(edit tx, reader, network)
  tx.page<Heading>(access.scenarios(reader, network), "id", paging.page())
}

// Fails with 404 if the network has no such scenario.
pub fn find(reader: Reader, edit tx: Tx, network: Int, id: Int) -> Scenario {
  heading = error.found(tx.find<Heading>(access.scenarios(reader, network), id))
  Scenario {
    id: heading.id,
    name: heading.name,
    losses: tx.all<Loss>("select * from {access.losses(reader, id)} order by company_id"),
    failures: tx.all<Failure>("select * from {access.failures(reader, id)} order by company_id"),
  }
}

fn delete_scenario(modeler: Modeler, edit tx: Tx, network: Int, id: Int) {
  tx.must_change("delete from {access.scenarios_to_edit(modeler, network)} where id = {id}")
}
