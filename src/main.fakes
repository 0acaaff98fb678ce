// Runs the real server for a test, beside its own database, on a simulated network and clock. A
// file of such tests says `with main`.
import keys { FakeKeys }
import sql
import server/db { Schema }
import server/scenarios as scenes
import server/test_db

with scenes

pub const admin_token: Str = "the admin's token for tests"

// The test database accepts any client, so its password is empty.
with Keys, KeyChecks =
  FakeKeys.with_keys([("DATABASE_URL", "".bytes), ("ADMIN_TOKEN", admin_token.bytes)])

pub fn with_server(scene: fn()) { test_db.run(main, database.Migrations.steps, scene) }

// The databases that earlier versions left, and how many of the migrations each had run. A comment
// names the first that it hadn't.
pub table Older        | steps: Size {
  before_line_checks   | 15  // check_contract_lines
  before_name_keys     | 26  // add_network_name_key
  before_stages        | 31  // add_contract_stage
  before_totals        | 36  // add_run_scenario_loss
  before_account_rules | 37  // refuse_first_admin_token
}

// Starts today's server on an older database that has these rows.
pub fn with_older(older: Older, rows: [Sql], scene: fn()) {
  test_db.run(main, database.Migrations.steps[..older.steps], inserts: rows, scene)
}
