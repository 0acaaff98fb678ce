// Runs a scenario against its network's contracts as they stand, and saves the report.
import error
import json { Json }
import url
import server/db { Tx }
import server/http { Created }
import server/row
import server/verbs { Verbs }
import ./access { Bearer, Modeler, Reader }
import ./companies
import ./contracts
import ./reports { Draft, Run }
import ./scenarios
import ./snapshot { Snapshot }
import ./spread { Total }

// A run can take seconds, so it's worked out between two transactions and not inside one.
pub fn add_routes(edit router: http.Router<Bearer>) {
  router.with(http.Options { time_limit: 5m }, group => {
    group.change_after("POST /networks/:network/scenarios/:id/runs", work_out, save)
  })
}

// `change_after` passes a key for calls to other services, and a run makes none. The last three
// parameters are for `read_total`.
fn work_out(
  modeler: Modeler,
  take _key: http.CallKey,
  request: http.Request,
  network: Int,
  id: Int,
  query: http.Later<RunQuery>,
  body: http.Body,
  fields: http.Later<NoFields>,
) -> Draft {
  // This comes first, so a bad request gets its 400 even if there's no such scenario.
  asked = read_total(request, query, body, fields)

  snapshot = db.snapshot(tx => Snapshot {
    // The database's clock is the one that all copies of the server share.
    as_of: row.required(tx.one<Moment>("select now()")),
    network,
    scenario: scenarios.find(modeler.caller, edit tx, network, id),
    companies: companies.all_in(edit tx, modeler.caller, network),
    contracts: contracts.all_in(edit tx, modeler.caller, network),
  })

  total = asked else return request.compute(() => snapshot.draft())
  if not snapshot.scenario.has_loss() {
    fail error.conflict("This scenario has no loss to spread a total over.", code: "no_loss")
  }

  request.compute(() => snapshot.draft_at(total))
}

fn save(modeler: Modeler, edit tx: Tx, draft: Draft) -> Created<Run> {
  Created(reports.save(modeler, edit tx, draft))
}

// ## What a run may be sent

// An empty `total` is refused, and isn't taken for one that was left out.
data RunQuery { total: Total? }
RunQuery is http.Query { null_is_none = false }

// This reads `{}` and nothing else, since an unknown field is refused.
data NoFields is Json {}

// Returns the total that was asked for, if any, and fails if anything else was sent. A report is
// kept for good, so a total that's misspelled or in the body must not be skipped.
//
// The order matters: a caller is told of anything stray before a bad total. That's why the inputs
// are `Later`s, or the library would refuse them before this ran, and in its own words.
fn read_total(
  request: http.Request,
  query: http.Later<RunQuery>,
  body: http.Body,
  fields: http.Later<NoFields>,
) -> Total? {
  // `query` skips the parameters that it doesn't know, so look for those in the request itself.
  (_, sent) = request.target().cut('?')
  if url.parse_query(sent else "").any(param => param.name != "total") { fail only_total() }

  // `fields` refuses an empty body, and only the bytes show that a chunked one is empty. Decoding
  // those here wouldn't do, since the generated tests make up a body from the type of `fields`.
  if not body.bytes.is_empty() {
    _ = fields.read() catch _ { fail only_total() }
  }

  query.read().total
}

fn only_total() -> error.Error {
  error.bad_request("A run takes only ?total=, with no other parameter and no body.")
}
