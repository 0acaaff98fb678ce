// Runs a scenario against its network's contracts as they stand, and saves the report.
import server/db { Tx }
import server/http { Created }
import server/row
import server/verbs { Verbs }
import ./access { Bearer, Modeler, Reader }
import ./companies
import ./contracts
import ./reports { Draft, Run }
import ./scenarios
import ./snapshot { Snapshot }

// A run can take seconds, so it's worked out between two transactions and not inside one.
pub fn add_routes(edit router: http.Router<Bearer>) {
  router.with(http.Options { time_limit: 5m }, group => {
    group.change_after("POST /networks/:network/scenarios/:id/runs", work_out, save)
  })
}

fn work_out(
  modeler: Modeler,
  take _key: http.CallKey,
  request: http.Request,
  network: Int,
  id: Int,
) -> Draft {
  snapshot = db.snapshot(tx => Snapshot {
    // The database's clock is the one that all copies of the server share.
    as_of: row.required(tx.one<Moment>("select now()")),
    network,
    scenario: scenarios.find(modeler.caller, edit tx, network, id),
    companies: companies.all_in(edit tx, modeler.caller, network),
    contracts: contracts.all_in(edit tx, modeler.caller, network),
  })

  request.compute(() => snapshot.draft())
}

fn save(modeler: Modeler, edit tx: Tx, draft: Draft) -> Created<Run> {
  Created(reports.save(modeler, edit tx, draft))
}
