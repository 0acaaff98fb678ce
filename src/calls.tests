// The callers, bodies and requests that the server's tests share. Unless a helper says otherwise,
// it works in network 1, where Alpina, Boreal and Corsair are companies 1 to 3.
import json { Json }
import server/access_test { Customer }
import server/scenarios { Reply, TestClient, as_user }
import ./main { admin_token }
import ./money { Fraction, Money }

// ## Callers

pub fn with_token(name: Str, token: Str) -> TestClient {
  as_user(name).with_header("authorization", "Bearer {token}")
}

pub fn admin() -> TestClient { with_token("admin", admin_token) }

pub fn account(name: Str, role: Str) -> Text {
  json.object().put("name", name).put("role", role).finish()
}

pub fn open_account(name: Str, role: Str) -> Reply {
  admin().post("/accounts", account(name, role))
}

// Opens an account, and returns a client who has its token.
pub fn add_user(name: Str, role: Str) -> TestClient {
  id = open_account(name, role).int_at("id")
  with_token(name, admin().post("/accounts/{id}/token", "").text_at("token"))
}

// ## Companies and contracts

pub fn named(name: Str) -> Text { json.object().put("name", name).finish() }

pub fn contract(name: Str, cedent: Int, reinsurer: Int, terms: Str) -> Text {
  "\{\"name\":{json.quote(name)},\"cedent_id\":{cedent},\"reinsurer_id\":{reinsurer},{terms}\}"
}

pub fn in_stage(stage: Int, terms: Str) -> Text { "\"stage\":{stage},{terms}" }

pub fn cede(client: TestClient, name: Str, cedent: Int, reinsurer: Int, terms: Str) -> Reply {
  client.post("/networks/1/contracts", contract(name, cedent, reinsurer, terms))
}

// ## Scenarios

pub data Lost is Json { company_id: Int, amount: Money }
pub data Failed is Json { company_id: Int, pays: Fraction? = none }

pub fn scenario(name: Str, losses: [Lost], failures: [Failed] = []) -> Text {
  json.object().put("name", name).put("losses", losses).put("failures", failures).finish()
}

// A loss for each of the first companies.
pub fn losses_of(amounts: [Money]) -> List<Lost> {
  List.filled_by(amounts.size, at => Lost { company_id: at + 1, amount: amounts[at] })
}

// Alpina loses 100, and Corsair fails, paying 40% of each claim.
pub fn storm(name: Str = "Storm") -> Text {
  scenario(name, losses_of([100]), [Failed { company_id: 3, pays: 0.4 }])
}

// Adds a scenario with a loss for each of the first companies, and returns its id.
pub fn add_losses(mia: TestClient, name: Str, amounts: [Money], failures: [Failed] = []) -> Int {
  mia.post("/networks/1/scenarios", scenario(name, losses_of(amounts), failures)).int_at("id")
}

// ## Runs

pub fn run(client: TestClient) -> Reply { client.post("/networks/1/scenarios/1/runs", "") }

pub fn run_at(client: TestClient, id: Int, total: Str) -> Reply {
  client.post("/networks/1/scenarios/{id}/runs?total={total}", "")
}

pub fn report_of(made: Reply) -> Reply { admin().get("/runs/{made.int_at("id")}") }

pub fn lines_of(made: Reply) -> Reply { admin().get("/runs/{made.int_at("id")}/contracts") }

// Runs a new scenario in which only Alpina has a loss, and returns its report and contracts' lines.
pub fn run_loss(mia: TestClient, loss: Money, failures: [Failed] = []) -> (Reply, Reply) {
  name = "Loss {mia.get("/networks/1/scenarios").int_at("items.size")}"
  added = add_losses(mia, name, [loss], failures)
  id = mia.post("/networks/1/scenarios/{added}/runs", "").int_at("id")
  (mia.get("/runs/{id}"), mia.get("/runs/{id}/contracts"))
}

// A run's `loss` and `scenario_loss`, which have to be the same wherever it's shown.
pub fn sizes_of(made: Reply) -> List<Money> {
  listed = admin().get("/networks/1/runs")
  report = report_of(made)
  ["loss", "scenario_loss"].map(name => {
    expect listed.json_at("items.0.{name}") == made.json_at(name)
    expect report.json_at(name) == made.json_at(name)
    json.decode<Money>(made.json_at(name))
  })
}

// Reads network 1's runs a page at a time, and calls `between` before each page but the first.
pub fn paged_runs(limit: Int, between: fn()) -> List<Int> {
  var ids = List<Int>(), after = ""
  loop {
    page = admin().get("/networks/1/runs?limit={limit}&after={after}")
    for at in 0..page.int_at("items.size") { ids.push(page.int_at("items.{at}.id")) }
    after = json.parse(page.body).at("next").opt_text() else return ids
    between()
  }
}

// ## Networks to start from

// Makes network 1, with companies 1 to 3, and returns its modeler.
pub fn set_up_network() -> TestClient {
  mia = add_user("mia", "modeler")
  expect mia.post("/networks", named("2027")).int_at("id") == 1
  for at, name in ["Alpina", "Boreal", "Corsair"] {
    expect mia.post("/networks/1/companies", named(name)).int_at("id") == at + 1
  }

  mia
}

// Alpina's layer goes to Boreal, which passes half to Corsair, which passes half back to Alpina.
pub fn set_up_circle() -> TestClient {
  mia = set_up_network()
  expect cede(mia, "Layer", 1, 2, `"threshold":20,"limit":80`).status() == 201
  expect cede(mia, "Retro", 2, 3, `"share":0.5,"limit":500`).status() == 201
  expect cede(mia, "Back", 3, 1, `"share":0.5,"limit":500`).status() == 201
  expect mia.post("/networks/1/scenarios", storm()).status() == 201
  mia
}

pub const share_terms: Str = `"share":0.3,"limit":1000`
pub const layer_terms: Str = `"threshold":50,"limit":100`

// Alpina cedes a share to Boreal, and has a layer with Corsair on what's left.
pub fn set_up_programme() -> TestClient {
  mia = set_up_network()
  expect cede(mia, "Share", 1, 2, share_terms).int_at("stage") == 1
  expect cede(mia, "Layer", 1, 3, in_stage(2, layer_terms)).int_at("stage") == 2
  mia
}

pub fn edit_share(client: TestClient, terms: Str) -> Reply {
  client.put("/networks/1/contracts/1", contract("Share", 1, 2, terms))
}

pub fn edit_layer(client: TestClient, terms: Str) -> Reply {
  client.put("/networks/1/contracts/2", contract("Layer", 1, 3, terms))
}

// A network with one of everything, for the tests that try every route by themselves.
pub fn set_up_team(name: Str) -> Customer {
  modeler = add_user("{name} modeler", "modeler")
  officer = add_user("{name} officer", "risk_officer")
  network = "/networks/{modeler.post("/networks", named(name)).int_at("id")}"
  ids = ["a", "b", "spare"].map(each => {
    modeler.post("{network}/companies", named("{name} {each}")).int_at("id")
  })

  terms = contract(name, ids[0], ids[1], `"share":0.1,"limit":5`)
  _ = modeler.put(
    "{network}/contracts/{modeler.post("{network}/contracts", terms).int_at("id")}",
    terms,
  )
  losses = ids[..2].map(id => Lost { company_id: id, amount: 100 })
  failures = ids[..2].map(id => Failed { company_id: id, pays: 0 })
  added = modeler.post("{network}/scenarios", scenario(name, losses, failures))
  _ = modeler.post("{network}/scenarios/{added.int_at("id")}/runs", "")

  Customer {
    people: [modeler, officer],
    staff: [admin()],
    staff_only: ["/accounts/*"],
    refused: [(officer, "POST PUT PATCH DELETE /*")],
  }
}
