// Who is calling, and which rows they may reach. Everyone works for one insurer and sees the same
// data, so roles only decide who may write. A statement has to take each table from a function
// here, and those that allow a write ask for a caller who may make it.

import error
import json { Json }
import keys
import sql { Row }
import server/auth
import server/db { Tx }
import server/http { SignedIn, Staff }
import server/row_ids
import server/tables
import server/verbs

// ## Callers

// In order of rank, since the library knows a role by its number.
pub type Role = risk_officer | modeler | admin
pub Role is Json
pub Role is Row

// Who sent a request, and with which token. ADMIN_TOKEN isn't stored, so it has no hash.
pub type Bearer { account: Int, token_hash: [u8; 32]? }

// A migration adds this account. Its only token is ADMIN_TOKEN.
pub const admin_id = 1

data TokenOwner is Row { id: Int, role: Role }

// The first admin's token is a setting. Every other is stored, as its hash.
pub fn sign_in(request: http.SignInRequest, admin_token: keys.Key) -> auth.SignIn<Bearer> {
  proof = auth.verify_key("ADMIN_TOKEN", request.bearer(), admin_token) catch e {
    return auth.key_unavailable(e)
  }

  if proof is not none {
    admin = Bearer { account: admin_id, token_hash: none }
    return auth.by_proof_lookup_with_id(proof, _ => :found(admin, Int(Role.admin)), account_name)
  }

  auth.by_hash_with_id(request.bearer(), find_bearer, account_name)
}

fn find_bearer(take hash: [u8; 32]) -> auth.LookupResult<Bearer> {
  owner = Accounts.whole().find_by_token<TokenOwner>("token_hash", hash) else return :unknown
  :found(Bearer { account: owner.id, token_hash: hash }, Int(owner.role))
}

// Idempotency keys go by this, so they outlast a change of token.
fn account_name(bearer: Bearer) -> Text { "{bearer.account}" }

// A token can end between the sign-in and the transaction, while a body arrives or a run is worked
// out. So each caller below checks it again there. A role never changes.
fn Bearer.check_token(self, edit tx: Tx) {
  hash = @token_hash else return
  if tx.one<Int>("select id from {Accounts.rows()} where token_hash = {hash}") is none {
    fail error.new(401, "This token has been withdrawn or replaced.", code: "token_ended")
  }
}

// Anyone who has a token.
pub check Reader {}

pub Reader is verbs.Caller<Bearer> {
  checks = ["token"]
  may_write = false

  fn admit(take by: SignedIn<Bearer>, _given: (), edit tx: Tx) -> Reader {
    by.id.check_token(edit tx)
    Reader {}
  }
}

// A modeler or an admin.
pub check Modeler { pub readonly account: Int, pub readonly caller: Reader }

pub Modeler is verbs.Caller<Bearer> {
  checks = ["token", "modeler"]
  role = Int(Role.modeler)

  fn admit(take by: SignedIn<Bearer>, _given: (), edit tx: Tx) -> Modeler {
    by.id.check_token(edit tx)
    Modeler { account: by.id.account, caller: Reader {} }
  }
}

pub check Admin {}

pub Admin is verbs.Caller<Bearer> {
  checks = ["token", "admin"]

  fn admit(take by: Staff<Bearer>, _given: (), edit tx: Tx) -> Admin {
    by.id.check_token(edit tx)
    Admin {}
  }
}

// ## Tables

pub type Accounts {}
Accounts is tables.Shared { name = "account" }

pub fn accounts(_: Admin) -> sql.Writable<Accounts, sql.Everyone> { Accounts.rows() }

pub type Networks {}
Networks is tables.Shared { name = "network" }

pub Networks is row_ids.Table {
  Key = Int
  fn column() -> row_ids.Column { Networks.whole().ids_in("id") }
}

pub fn networks(_: Reader) -> sql.Rows<Networks> { Networks.rows().read_only() }
pub fn networks_to_edit(_: Modeler) -> sql.Writable<Networks, sql.Everyone> { Networks.rows() }

pub type Companies {}

Companies is tables.Shared {
  name = "company"
  fixed = ["network_id"]
}

pub Companies is row_ids.Table {
  Key = Int
  fn column() -> row_ids.Column { Companies.whole().ids_in("id") }
}

pub fn companies(_: Reader, network: Int) -> sql.Rows<Companies> {
  Companies.rows().where("network_id = {network}").read_only()
}

pub fn companies_to_edit(_: Modeler, network: Int) -> sql.Writable<Companies, sql.Everyone> {
  Companies.rows().restrict_to("network_id = {network}")
}

pub type Contracts {}

Contracts is tables.Shared {
  name = "contract"
  fixed = ["network_id"]
}

pub Contracts is row_ids.Table {
  Key = Int
  fn column() -> row_ids.Column { Contracts.whole().ids_in("id") }
}

pub fn contracts(_: Reader, network: Int) -> sql.Rows<Contracts> {
  Contracts.rows().where("network_id = {network}").read_only()
}

pub fn contracts_to_edit(_: Modeler, network: Int) -> sql.Writable<Contracts, sql.Everyone> {
  Contracts.rows().restrict_to("network_id = {network}")
}

pub type Scenarios {}

Scenarios is tables.Shared {
  name = "scenario"
  fixed = ["network_id"]
}

pub Scenarios is row_ids.Table {
  Key = Int
  fn column() -> row_ids.Column { Scenarios.whole().ids_in("id") }
}

pub fn scenarios(_: Reader, network: Int) -> sql.Rows<Scenarios> {
  Scenarios.rows().where("network_id = {network}").read_only()
}

pub fn scenarios_to_edit(_: Modeler, network: Int) -> sql.Writable<Scenarios, sql.Everyone> {
  Scenarios.rows().restrict_to("network_id = {network}")
}

// These have no caller, so package.stet lets only src/name_keys use them.
pub fn accounts_at_startup() -> sql.Writable<Accounts, sql.Everyone> { Accounts.rows() }
pub fn networks_at_startup() -> sql.Writable<Networks, sql.Everyone> { Networks.rows() }
pub fn scenarios_at_startup() -> sql.Writable<Scenarios, sql.Everyone> { Scenarios.rows() }

pub type Losses {}
Losses is tables.Shared { name = "scenario_loss" }

pub fn losses(_: Reader, scenario: Int) -> sql.Rows<Losses> {
  Losses.rows().where("scenario_id = {scenario}").read_only()
}

pub fn losses_to_edit(_: Modeler) -> sql.Writable<Losses, sql.Everyone> { Losses.rows() }

pub type Failures {}
Failures is tables.Shared { name = "scenario_failure" }

pub fn failures(_: Reader, scenario: Int) -> sql.Rows<Failures> {
  Failures.rows().where("scenario_id = {scenario}").read_only()
}

pub fn failures_to_edit(_: Modeler) -> sql.Writable<Failures, sql.Everyone> { Failures.rows() }

pub type Runs {}
Runs is tables.Shared { name = "run" }

pub Runs is row_ids.Table {
  Key = Int
  fn column() -> row_ids.Column { Runs.whole().ids_in("id") }
}

pub fn runs(_: Reader) -> sql.Rows<Runs> { Runs.rows().read_only() }
pub fn runs_to_add(_: Modeler) -> sql.Writable<Runs, sql.Everyone> { Runs.rows() }

pub type CompanyLines {}
CompanyLines is tables.Shared { name = "run_company" }

pub fn company_lines(_: Reader, run: Int) -> sql.Rows<CompanyLines> {
  CompanyLines.rows().where("run_id = {run}").read_only()
}

pub fn company_lines_to_add(_: Modeler) -> sql.Writable<CompanyLines, sql.Everyone> {
  CompanyLines.rows()
}

pub type ContractLines {}
ContractLines is tables.Shared { name = "run_contract" }

pub fn contract_lines(_: Reader, run: Int) -> sql.Rows<ContractLines> {
  ContractLines.rows().where("run_id = {run}").read_only()
}

pub fn contract_lines_to_add(_: Modeler) -> sql.Writable<ContractLines, sql.Everyone> {
  ContractLines.rows()
}
