// The report of a run. It has its own copy of every name and term, so it still reads the same after
// the network has changed.
import error
import format { Flat }
import json { Json }
import sql { Row }
import server/db { Page, Tx }
import server/http
import server/row
import server/row_ids { Id }
import server/verbs { Verbs }
import ./access { Bearer, Modeler, Reader, Runs }
import ./cover { Cover }
import ./inputs { Paging }
import ./market { Stage }
import ./money { Fraction, Money }
import ./networks
import ./outcome { Burden, Recovery }
import ./scenarios { Scenario }
import ./spread { Total }

pub fn add_routes(edit router: http.Router<Bearer>) {
  router.query("GET /networks/:network/runs", list_runs)
  router.query("GET /runs/:id", show_report)
  router.query("GET /runs/:id/contracts", list_contract_lines)
}

pub data Run is Json, Row {
  id: Id<Runs>,
  network_id: Int,
  scenario_id: Int,
  scenario_name: Text,
  created_by: Int,
  created_at: Moment,
  as_of: Moment,         // when it read its network
  scenario_loss: Money,  // the sum of the scenario's own losses
  loss: Money,
  retained: Money,
  unsettled: Money,
}

// Older runs may have no saved `as_of` or `scenario_loss`, and show their `created_at` and `loss`.
fn all_runs(reader: Reader) -> sql.Rows<Run> {
  """
    select id, network_id, scenario_id, scenario_name, created_by, created_at,
      coalesce(as_of, created_at) as as_of, coalesce(scenario_loss, loss) as scenario_loss,
      loss, retained, unsettled
    from {access.runs(reader)}
    """
}

pub data CompanyLine is Json, Row {
  company_id: Int,
  name: Text,
  pays: Fraction,
  burden: Flat<Burden>,
}

pub data ContractLine is Json, Row {
  contract_id: Int,
  name: Text,
  cedent: Text,
  reinsurer: Text,
  stage: Stage,
  cover: Flat<Cover>,
  recovery: Flat<Recovery>,
}

// A line from before there were stages has no saved subject, and shows its cedent's whole loss.
// With a join, Postgres compares each line with each company, which is ten times slower.
fn contract_lines(reader: Reader, run: Int) -> sql.Rows<ContractLine> {
  """
    select contract_id, name, cedent, reinsurer, stage, share, threshold, max_payment,
      claimed, paid, unpaid, unsettled, is_exhausted,
      coalesce(subject, ((
        select jsonb_object_agg(name, loss + assumed) from {access.company_lines(reader, run)}
      ) ->> cedent)::numeric) as subject
    from {access.contract_lines(reader, run)}
    """
}

// A report that hasn't been saved yet.
pub data Draft {
  as_of: Moment,
  network: Int,
  scenario: Scenario,
  total: Total? = none,  // what the scenario's losses were resized to
  companies: List<CompanyLine>,
  contracts: List<ContractLine>,
}

data CompanyRow is Row { run_id: Id<Runs>, line: CompanyLine }
data ContractRow is Row { run_id: Id<Runs>, line: ContractLine }

pub fn save(modeler: Modeler, edit tx: Tx, draft: Draft) -> Run {
  // The loss is what was asked for, and isn't from the outcome, so the database can compare them.
  scenario_loss: Money = draft.scenario.losses.sum(each => each.amount)
  loss: Money = draft.total else scenario_loss
  retained = draft.companies.sum(line => line.burden.value.retained)
  unsettled = draft.companies.sum(line => line.burden.value.unsettled)

  // The `least` is for a clock that was set back during the run.
  run = row.required(tx.execute_one<Run>("""
    insert into {access.runs_to_add(modeler)}
      (network_id, scenario_id, scenario_name, created_by, as_of,
        scenario_loss, loss, retained, unsettled)
    values ({draft.network}, {draft.scenario.id}, {draft.scenario.name}, {modeler.account},
      least({draft.as_of}, now()), {scenario_loss}, {loss}, {retained}, {unsettled})
    returning *
    """))

  _ = tx.insert_all(
    access.company_lines_to_add(modeler),
    draft.companies.map(line => CompanyRow { run_id: run.id, line }),
  )
  _ = tx.insert_all(
    access.contract_lines_to_add(modeler),
    draft.contracts.map(line => ContractRow { run_id: run.id, line }),
  )
  run
}

// One of a company's steps from gross to net. It isn't saved, but totaled from the contracts'
// lines.
data StageLine is Json, Row {
  stage: Stage,
  subject: Money,
  claimed: Money,
  paid: Money,
  unpaid: Money,
  unsettled: Money,
}

data StageRow is Row { cedent: Text, line: StageLine }
data StagedCompany is Json { line: Flat<CompanyLine>, stages: List<StageLine> }

// The heaviest burden comes first.
fn staged_companies(reader: Reader, edit tx: Tx, run: Int) -> List<StagedCompany> {
  lines = tx.all<CompanyLine>(
    "select * from {access.company_lines(reader, run)} order by retained desc, company_id"
  )
  stages = tx.all<StageRow>("""
    select cedent, stage, subject, sum(claimed) as claimed, sum(paid) as paid,
      sum(unpaid) as unpaid, sum(unsettled) as unsettled
    from {contract_lines(reader, run)} group by cedent, stage, subject order by stage
    """)

  lines.map(line => StagedCompany {
    line: Flat(line),
    stages: stages.filter(each => each.cedent == line.name).map(each => each.line),
  })
}

data Report is Json {
  run: Flat<Run>,
  companies: List<StagedCompany>,
  exhausted_contracts: List<ContractLine>,
}

fn show_report(reader: Reader, edit tx: Tx, id: Int) -> Report {
  Report {
    run: Flat(error.found(tx.find<Run>(all_runs(reader), id))),
    companies: staged_companies(reader, edit tx, id),
    exhausted_contracts: tx.all<ContractLine>(
      "select * from {contract_lines(reader, id)} where is_exhausted order by contract_id"
    ),
  }
}

// The run that read the network last comes first, whichever was saved last.
fn list_runs(reader: Reader, edit tx: Tx, network: Int, paging: Paging) -> Page<Run> {
  networks.check_exists(edit tx, reader, network)
  rows = all_runs(reader).where("network_id = {network}")
  tx.page<Run>(rows, "as_of desc, id desc", paging.page())
}

fn list_contract_lines(reader: Reader, edit tx: Tx, id: Int, paging: Paging) -> Page<ContractLine> {
  _ = error.found(tx.find<Run>(all_runs(reader), id))
  tx.page<ContractLine>(contract_lines(reader, id), "contract_id", paging.page())
}
