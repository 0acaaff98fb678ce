// Runs a scenario against its network's contracts as they stand, and saves the report.
import format { Flat }
import server/db { Tx }
import server/http { Created }
import server/verbs { Verbs }
import ./access { Modeler, Reader }
import ./companies
import ./contracts
import ./market { Market }
import ./outcome
import ./reports { CompanyLine, ContractLine, Draft, Run }
import ./scenarios { Scenario }

// A run can take seconds, so it's worked out between two transactions and not inside one.
pub fn add_routes(edit router: http.Router<Text>) {
  router.with(http.Options { time_limit: 5m }, group => {
    group.change_after("POST /networks/:network/scenarios/:id/runs", work_out, save)
  })
}

// What is still moving after this many rounds is reported as unsettled.
const max_rounds = 2000

// A scenario and its network, as they were at one moment.
data Snapshot {
  network: Int,
  scenario: Scenario,
  companies: List<companies.Company>,
  contracts: List<contracts.Contract>,
}

fn work_out(
  modeler: Modeler,
  take _key: http.CallKey,
  request: http.Request,
  network: Int,
  id: Int,
) -> Draft {
  snapshot = db.snapshot(tx => Snapshot {
    network,
    scenario: scenarios.find(modeler.caller, edit tx, network, id),
    companies: companies.all_in(edit tx, modeler.caller, network),
    contracts: contracts.all_in(edit tx, modeler.caller, network),
  })

  request.compute(() => snapshot.draft())
}

fn save(modeler: Modeler, edit tx: Tx, draft: Draft) -> Created<Run> {
  Created(reports.save(modeler, edit tx, draft))
}

fn Snapshot.position_of(self, id: Int) -> Size {
  @companies.find_where(company => company.id.value == id)
    else panic("foreign keys only name the network's own companies")
}

// The market's companies and contracts are in the snapshot's order.
fn Snapshot.market(self) -> Market {
  var members = List.filled(@companies.size, market.Company { loss: 0 })
  for loss in @scenario.losses { members[@position_of(loss.company_id)].loss = loss.amount }
  for failure in @scenario.failures {
    members[@position_of(failure.company_id)].pays = failure.pays
  }

  links = @contracts.map(contract => market.Contract {
    cedent: @position_of(contract.cedent_id),
    reinsurer: @position_of(contract.reinsurer_id),
    cover: contract.cover(),
  })

  Market.of(members, links) else panic("a contract that overlaps is refused when it's entered")
}

fn Snapshot.draft(self) -> Draft {
  network = @market()
  settled = outcome.settle(network, max_rounds)
  Draft {
    network: @network,
    scenario: @scenario,
    companies: List.filled_by(@companies.size, at => CompanyLine {
      company_id: @companies[at].id.value,
      name: @companies[at].name,
      pays: network.companies[at].pays,
      burden: Flat(settled.burdens[at]),
    }),
    contracts: List.filled_by(@contracts.size, at => ContractLine {
      contract_id: @contracts[at].id.value,
      name: @contracts[at].name,
      cedent: @companies[network.contracts[at].cedent].name,
      reinsurer: @companies[network.contracts[at].reinsurer].name,
      cover: Flat(network.contracts[at].cover),
      recovery: Flat(settled.recoveries[at]),
    }),
  }
}
