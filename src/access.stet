// Who is calling, and which rows they may reach. Everyone works for one insurer and sees the same
// data, so roles only decide who may write. A statement has to take each table from a function
// here, and those that allow a write ask for a caller who may make it.

import keys
import sql
import server/auth
import server/http { SignedIn }
import server/row_ids
import server/tables
import server/verbs

// ## Callers

// In order of rank, since the library knows a role by its number.
pub type Role = risk_officer | modeler | admin

// Anyone who has a token.
pub type Reader = SignedIn<Text>

const modeler_rank = 1
expect modeler_rank == Int(Role.modeler)

// A modeler or an admin.
pub type Modeler = verbs.HasRole<Text, modeler_rank>

const admin_id: Str = "1"

// The admin's token is a setting.
pub fn sign_in(request: http.SignInRequest, admin_token: keys.Key) -> auth.SignIn<Text> {
  proof = auth.verify_key("ADMIN_TOKEN", request.bearer(), admin_token) catch e {
    return auth.key_unavailable(e)
  }

  auth.by_proof_lookup(proof, _ => :found(copy admin_id, Int(Role.admin)))
}

// ## Tables

pub type Networks {}
Networks is tables.Shared { name = "network" }

pub Networks is row_ids.Table {
  Key = Int
  fn column() -> row_ids.Column { Networks.whole().ids_in("id") }
}

pub fn networks_to_edit(_: Modeler) -> sql.Writable<Networks, sql.Everyone> { Networks.rows() }
