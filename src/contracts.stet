// The contracts in a network. Under each, a cedent passes part of its losses to a reinsurer.
import error
import json { Json }
import sql { Row }
import server/db { Page, Tx }
import server/http { Created }
import server/row
import server/row_ids { Id }
import server/verbs { Verbs }
import ./access { Bearer, Contracts, Modeler, Reader }
import ./companies
import ./cover { Cover, Limit, Share }
import ./inputs { Name, Paging }
import ./market { Stage, max_contracts }
import ./money { Amount }
import ./names
import ./networks

pub fn add_routes(edit router: http.Router<Bearer>) {
  router.change("POST /networks/:network/contracts", add_contract)
  router.query("GET /networks/:network/contracts", list_contracts)
  router.change("PUT /networks/:network/contracts/:id", replace_contract)
  router.change("DELETE /networks/:network/contracts/:id", delete_contract)
}

pub data Contract is Json {
  id: Id<Contracts>,
  name: Text,
  cedent_id: Int,
  reinsurer_id: Int,
  stage: Stage,
  share: Share,
  threshold: Amount,
  limit: Limit,
}

pub Contract is Row { limit as "max_payment" }

pub fn Contract.cover(self) -> Cover {
  Cover { share: @share, threshold: @threshold, limit: @limit }
}

pub fn all_in(edit tx: Tx, reader: Reader, network: Int) -> List<Contract> {
  tx.all<Contract>("select * from {access.contracts(reader, network)} order by id")
}

data NewContract {
  name: Name,
  cedent_id: Int,
  reinsurer_id: Int,
  stage: Stage? = none,
  share: Share? = none,
  threshold: Amount? = none,
  limit: Limit,
}

// A null is refused, and isn't taken for a term that was left out.
NewContract is Json { null_is_none = false }

data Terms { stage: Stage, cover: Cover }

// Fills in the default of each term that was left out.
fn NewContract.terms(self) -> Terms {
  if @share is none and @threshold is none {
    fail error.bad_request("A contract needs a share, a threshold or both.", code: "no_terms")
  }

  Terms {
    stage: @stage else 1,
    cover: Cover { share: @share else 1, threshold: @threshold else 0, limit: @limit },
  }
}

fn add_contract(
  modeler: Modeler,
  edit tx: Tx,
  network: Int,
  new: NewContract,
) -> Created<Contract> {
  networks.check_exists(edit tx, modeler.caller, network)
  rows = access.contracts_to_edit(modeler, network)
  if row.required(tx.one<Int>("select count(*) from {rows}")) >= max_contracts {
    fail error.conflict("A network holds up to {max_contracts} contracts.", code: "network_full")
  }

  terms = new.terms()
  check_fits(edit tx, modeler.caller, network, new, terms, replaces: none)

  // Without `on conflict`, the loser of a race for the very same name could get another error.
  added = tx.execute_one<Contract>("""
    insert into {rows}
      (network_id, name, cedent_id, reinsurer_id, stage, share, threshold, max_payment)
    values ({network}, {new.name}, {new.cedent_id}, {new.reinsurer_id}, {terms.stage},
      {terms.cover.share}, {terms.cover.threshold}, {terms.cover.limit})
    on conflict (network_id, name) do nothing returning *
    """)
  Created(added else fail names.taken(:contract))
}

fn replace_contract(
  modeler: Modeler,
  edit tx: Tx,
  network: Int,
  id: Int,
  new: NewContract,
) -> Contract {
  // An edit saves each term as it states it, or else as it was.
  claim before Tx.save<Contracts, sql.Everyone, Contract>(_, _, saved, edited) {
    edited.share == (new.share else saved.share)
      and edited.threshold == (new.threshold else saved.threshold)
      and edited.stage == (new.stage else saved.stage)
  }

  rows = access.contracts_to_edit(modeler, network)
  before = error.found(tx.find<Contract>(rows, id))
  terms = new.terms()
  if new.share is none and terms.cover.share != before.share { fail needed("share") }
  if new.threshold is none and terms.cover.threshold != before.threshold {
    fail needed("threshold")
  }

  if new.stage is none and terms.stage != before.stage { fail needed("stage") }

  check_fits(edit tx, modeler.caller, network, new, terms, replaces: id)
  after = Contract {
    id: before.id,
    name: Text(new.name),
    cedent_id: new.cedent_id,
    reinsurer_id: new.reinsurer_id,
    stage: terms.stage,
    share: terms.cover.share,
    threshold: terms.cover.threshold,
    limit: terms.cover.limit,
  }

  tx.save(rows, before, after)
  after
}

fn needed(field: Str) -> error.Error {
  error.with_field(error.bad_request("is needed, since this contract's isn't the default"), field)
}

// Fails if a contract can't stand beside the network's other contracts.
fn check_fits(
  edit tx: Tx,
  reader: Reader,
  network: Int,
  new: NewContract,
  terms: Terms,
  replaces: Int?,
) {
  if new.cedent_id == new.reinsurer_id {
    fail error.bad_request("A company can't reinsure itself.", code: "same_company")
  }

  companies.check_known(edit tx, reader, network, [new.cedent_id, new.reinsurer_id])
  others = access.contracts(reader, network).where("id is distinct from {replaces}")
  names.check_free(:contract, new.name, tx.all<Text>("select name from {others}"))

  held = tx.all<Contract>(
    "select * from {others} where cedent_id = {new.cedent_id} and stage = {terms.stage}"
  )
  if cover.find_overlap(held.map(contract => contract.cover()) + [terms.cover]) is some(loss) {
    fail error.conflict(
      "The cedent's contracts in stage {terms.stage} would cover more than 100% of that stage's subject just above {loss}.",
      code: "overlap",
    )
  }
}

fn list_contracts(reader: Reader, edit tx: Tx, network: Int, paging: Paging) -> Page<Contract> {
  networks.check_exists(edit tx, reader, network)
  tx.page<Contract>(access.contracts(reader, network), "id", paging.page())
}

fn delete_contract(modeler: Modeler, edit tx: Tx, network: Int, id: Int) {
  tx.must_change("delete from {access.contracts_to_edit(modeler, network)} where id = {id}")
}
