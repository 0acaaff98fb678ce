// Who is calling, and which rows they may reach. Everyone works for one insurer and sees the same
// data, so roles only decide who may write. A statement has to take each table from a function
// here, and those that allow a write ask for a caller who may make it.

import json { Json }
import keys
import sql { Row }
import server/auth
import server/http { SignedIn, Staff }
import server/row_ids
import server/tables
import server/verbs

// ## Callers

// In order of rank, since the library knows a role by its number.
pub type Role = risk_officer | modeler | admin
pub Role is Json
pub Role is Row

// Anyone who has a token.
pub type Reader = SignedIn<Text>

const modeler_rank = 1
expect modeler_rank == Int(Role.modeler)

// A modeler or an admin.
pub type Modeler = verbs.HasRole<Text, modeler_rank>

pub type Admin = Staff<Text>

// A migration adds this account.
const admin_id: Str = "1"

data TokenOwner is Row { id: Int, role: Role }

// The first admin's token is a setting. Every other is stored, as its hash.
pub fn sign_in(request: http.SignInRequest, admin_token: keys.Key) -> auth.SignIn<Text> {
  proof = auth.verify_key("ADMIN_TOKEN", request.bearer(), admin_token) catch e {
    return auth.key_unavailable(e)
  }

  if proof is not none {
    return auth.by_proof_lookup(proof, _ => :found(copy admin_id, Int(Role.admin)))
  }

  auth.by_hash(request.bearer(), hash => {
    owner = Accounts.whole().find_by_token<TokenOwner>("token_hash", hash) else return :unknown
    :found("{owner.id}", Int(owner.role))
  })
}

pub fn account_id(modeler: Modeler) -> Int {
  modeler.caller.id.to_int() else panic("sign_in gives each caller their account's number")
}

// ## Tables

pub type Accounts {}
Accounts is tables.Shared { name = "account" }

pub fn accounts(_: Admin) -> sql.Writable<Accounts, sql.Everyone> { Accounts.rows() }

pub type Networks {}
Networks is tables.Shared { name = "network" }

pub Networks is row_ids.Table {
  Key = Int
  fn column() -> row_ids.Column { Networks.whole().ids_in("id") }
}

pub fn networks(_: Reader) -> sql.Rows<Networks> { Networks.rows().read_only() }
pub fn networks_to_edit(_: Modeler) -> sql.Writable<Networks, sql.Everyone> { Networks.rows() }

pub type Companies {}

Companies is tables.Shared {
  name = "company"
  fixed = ["network_id"]
}

pub Companies is row_ids.Table {
  Key = Int
  fn column() -> row_ids.Column { Companies.whole().ids_in("id") }
}

pub fn companies(_: Reader, network: Int) -> sql.Rows<Companies> {
  Companies.rows().where("network_id = {network}").read_only()
}

pub fn companies_to_edit(_: Modeler, network: Int) -> sql.Writable<Companies, sql.Everyone> {
  Companies.rows().restrict_to("network_id = {network}")
}

pub type Contracts {}

Contracts is tables.Shared {
  name = "contract"
  fixed = ["network_id"]
}

pub Contracts is row_ids.Table {
  Key = Int
  fn column() -> row_ids.Column { Contracts.whole().ids_in("id") }
}

pub fn contracts(_: Reader, network: Int) -> sql.Rows<Contracts> {
  Contracts.rows().where("network_id = {network}").read_only()
}

pub fn contracts_to_edit(_: Modeler, network: Int) -> sql.Writable<Contracts, sql.Everyone> {
  Contracts.rows().restrict_to("network_id = {network}")
}

pub type Scenarios {}

Scenarios is tables.Shared {
  name = "scenario"
  fixed = ["network_id"]
}

pub Scenarios is row_ids.Table {
  Key = Int
  fn column() -> row_ids.Column { Scenarios.whole().ids_in("id") }
}

pub fn scenarios(_: Reader, network: Int) -> sql.Rows<Scenarios> {
  Scenarios.rows().where("network_id = {network}").read_only()
}

pub fn scenarios_to_edit(_: Modeler, network: Int) -> sql.Writable<Scenarios, sql.Everyone> {
  Scenarios.rows().restrict_to("network_id = {network}")
}

pub type Losses {}
Losses is tables.Shared { name = "scenario_loss" }

pub fn losses(_: Reader, scenario: Int) -> sql.Rows<Losses> {
  Losses.rows().where("scenario_id = {scenario}").read_only()
}

pub fn losses_to_edit(_: Modeler) -> sql.Writable<Losses, sql.Everyone> { Losses.rows() }

pub type Failures {}
Failures is tables.Shared { name = "scenario_failure" }

pub fn failures(_: Reader, scenario: Int) -> sql.Rows<Failures> {
  Failures.rows().where("scenario_id = {scenario}").read_only()
}

pub fn failures_to_edit(_: Modeler) -> sql.Writable<Failures, sql.Everyone> { Failures.rows() }

pub type Runs {}
Runs is tables.Shared { name = "run" }

pub Runs is row_ids.Table {
  Key = Int
  fn column() -> row_ids.Column { Runs.whole().ids_in("id") }
}

pub fn runs(_: Reader) -> sql.Rows<Runs> { Runs.rows().read_only() }
pub fn runs_to_add(_: Modeler) -> sql.Writable<Runs, sql.Everyone> { Runs.rows() }

pub type CompanyLines {}
CompanyLines is tables.Shared { name = "run_company" }

pub fn company_lines(_: Reader, run: Int) -> sql.Rows<CompanyLines> {
  CompanyLines.rows().where("run_id = {run}").read_only()
}

pub fn company_lines_to_add(_: Modeler) -> sql.Writable<CompanyLines, sql.Everyone> {
  CompanyLines.rows()
}

pub type ContractLines {}
ContractLines is tables.Shared { name = "run_contract" }

pub fn contract_lines(_: Reader, run: Int) -> sql.Rows<ContractLines> {
  ContractLines.rows().where("run_id = {run}").read_only()
}

pub fn contract_lines_to_add(_: Modeler) -> sql.Writable<ContractLines, sql.Everyone> {
  ContractLines.rows()
}
