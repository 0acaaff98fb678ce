// The contracts in a network. Under each, a cedent passes part of its losses to a reinsurer.
import error
import json { Json }
import sql { Row }
import server/db { Page, Tx }
import server/http { Created }
import server/row
import server/row_ids { Id }
import server/verbs { Verbs }
import ./access { Bearer, Contracts, Modeler, Reader }
import ./companies
import ./cover { Cover, Limit, Share }
import ./inputs { Name, Paging }
import ./market { Stage, max_contracts }
import ./money { Amount }
import ./names
import ./networks

pub fn add_routes(edit router: http.Router<Bearer>) {
  router.change("POST /networks/:network/contracts", add_contract)
  router.query("GET /networks/:network/contracts", list_contracts)
  router.change("PUT /networks/:network/contracts/:id", replace_contract)
  router.change("DELETE /networks/:network/contracts/:id", delete_contract)
}

pub data Contract is Json {
  id: Id<Contracts>,
  name: Text,
  cedent_id: Int,
  reinsurer_id: Int,
  stage: Stage,
  share: Share,
  threshold: Amount,
  limit: Limit,
}

pub Contract is Row { limit as "max_payment" }

pub fn Contract.cover(self) -> Cover {
  Cover { share: @share, threshold: @threshold, limit: @limit }
}

pub fn all_in(edit tx: Tx, reader: Reader, network: Int) -> List<Contract> {
  tx.all<Contract>("select * from {access.contracts(reader, network)} order by id")
}

// What's sent to add a contract or to edit one. A term that's left out takes its default.
data ContractBody {
  name: Name,
  cedent_id: Int,
  reinsurer_id: Int,
  stage: Stage? = none,
  share: Share? = none,
  threshold: Amount? = none,
  limit: Limit,
}

// A null is refused, and isn't taken for a term that was left out.
ContractBody is Json { null_is_none = false }

const default_stage: Stage = 1
const default_share: Share = 1
const default_threshold: Amount = 0

fn ContractBody.stage_or_default(self) -> Stage { @stage else default_stage }

fn ContractBody.cover(self) -> Cover {
  Cover {
    share: @share else default_share,
    threshold: @threshold else default_threshold,
    limit: @limit,
  }
}

fn check_has_terms(body: ContractBody) {
  if body.share is none and body.threshold is none {
    fail error.bad_request("A contract needs a share, a threshold or both.", code: "no_terms")
  }
}

// The first term that an edit would reset to its default by leaving it out.
fn ContractBody.missing_term(self, saved: Contract) -> Literal? {
  if @share is none and saved.share != default_share { return "share" }
  if @threshold is none and saved.threshold != default_threshold { return "threshold" }
  if @stage is none and saved.stage != default_stage { return "stage" }
  none
}

fn add_contract(
  modeler: Modeler,
  edit tx: Tx,
  network: Int,
  body: ContractBody,
) -> Created<Contract> {
  networks.check_exists(edit tx, modeler.caller, network)
  rows = access.contracts_to_edit(modeler, network)
  if row.required(tx.one<Int>("select count(*) from {rows}")) >= max_contracts {
    fail error.conflict("A network holds up to {max_contracts} contracts.", code: "network_full")
  }

  check_has_terms(body)
  check_fits(edit tx, modeler.caller, network, body, replaces: none)
  terms = body.cover()

  // Without `on conflict`, the loser of a race for the very same name could get another error.
  added = tx.execute_one<Contract>("""
    insert into {rows}
      (network_id, name, cedent_id, reinsurer_id, stage, share, threshold, max_payment)
    values ({network}, {body.name}, {body.cedent_id}, {body.reinsurer_id}, {body.stage_or_default()},
      {terms.share}, {terms.threshold}, {terms.limit})
    on conflict (network_id, name) do nothing returning *
    """)
  Created(added else fail names.taken(:contract))
}

fn replace_contract(
  modeler: Modeler,
  edit tx: Tx,
  network: Int,
  id: Int,
  body: ContractBody,
) -> Contract {
  // An edit saves each term as it states it, or else as it was.
  claim before Tx.save<Contracts, sql.Everyone, Contract>(_, _, saved, edited) {
    edited.share == (body.share else saved.share)
      and edited.threshold == (body.threshold else saved.threshold)
      and edited.stage == (body.stage else saved.stage)
  }

  rows = access.contracts_to_edit(modeler, network)
  before = error.found(tx.find<Contract>(rows, id))
  check_has_terms(body)
  if body.missing_term(before) is some(field) { fail needed(field) }
  check_fits(edit tx, modeler.caller, network, body, replaces: id)

  terms = body.cover()
  after = Contract {
    id: before.id,
    name: Text(body.name),
    cedent_id: body.cedent_id,
    reinsurer_id: body.reinsurer_id,
    stage: body.stage_or_default(),
    share: terms.share,
    threshold: terms.threshold,
    limit: terms.limit,
  }

  tx.save(rows, before, after)
  after
}

fn needed(field: Str) -> error.Error {
  error.with_field(error.bad_request("is needed, since this contract's isn't the default"), field)
}

// Fails if a contract can't stand beside the network's other contracts.
fn check_fits(edit tx: Tx, reader: Reader, network: Int, body: ContractBody, replaces: Int?) {
  if body.cedent_id == body.reinsurer_id {
    fail error.bad_request("A company can't reinsure itself.", code: "same_company")
  }

  companies.check_known(edit tx, reader, network, [body.cedent_id, body.reinsurer_id])
  others = access.contracts(reader, network).where("id is distinct from {replaces}")
  names.check_free(:contract, body.name, tx.all<Text>("select name from {others}"))

  stage = body.stage_or_default()
  held = tx.all<Contract>(
    "select * from {others} where cedent_id = {body.cedent_id} and stage = {stage}"
  )
  if cover.find_overlap(held.map(contract => contract.cover()) + [body.cover()]) is some(loss) {
    fail error.conflict(
      "The cedent's contracts in stage {stage} would cover more than 100% of that stage's subject just above {loss}.",
      code: "overlap",
    )
  }
}

fn list_contracts(reader: Reader, edit tx: Tx, network: Int, paging: Paging) -> Page<Contract> {
  networks.check_exists(edit tx, reader, network)
  tx.page<Contract>(access.contracts(reader, network), "id", paging.page())
}

fn delete_contract(modeler: Modeler, edit tx: Tx, network: Int, id: Int) {
  tx.must_change("delete from {access.contracts_to_edit(modeler, network)} where id = {id}")
}
