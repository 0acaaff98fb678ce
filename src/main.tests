// These tests run the real server beside an empty database, on a simulated network and clock.
import json
import keys { FakeKeys }
import server/db { Schema }
import server/scenarios { Reply, TestClient, anonymous, as_user }
import server/test_db

with scenarios

const admin_token: Str = "the admin's token for tests"

// The test database accepts any client, so its password is empty.
with Keys, KeyChecks =
  FakeKeys.with_keys([("DATABASE_URL", "".bytes), ("ADMIN_TOKEN", admin_token.bytes)])

fn with_server(scene: fn()) { test_db.run(main, database.Migrations.steps, scene) }

fn with_token(name: Str, token: Str) -> TestClient {
  as_user(name).with_header("authorization", "Bearer {token}")
}

fn admin() -> TestClient { with_token("admin", admin_token) }

fn named(name: Str) -> Text { json.object().put("name", name).finish() }

fn add_account(name: Str, role: Str) -> TestClient {
  id = admin()
    .post("/accounts", json.object().put("name", name).put("role", role).finish())
    .int_at("id")
  with_token(name, admin().post("/accounts/{id}/token", "").text_at("token"))
}

// ## Accounts

test "only an admin hands out tokens, and a token can be replaced or withdrawn" {
  with_server(() => {
    mia = add_account("mia", "modeler")
    expect mia.get("/networks").status() == 200
    expect mia.get("/accounts").status() == 403
    expect mia.post("/accounts", `{"name":"me","role":"admin"}`).status() == 403
    expect mia.post("/accounts/1/token", "").status() == 403
    expect mia.delete("/accounts/1/token").status() == 403

    renewed = with_token("mia", admin().post("/accounts/2/token", "").text_at("token"))
    expect mia.get("/networks").status() == 401 and renewed.get("/networks").status() == 200

    expect admin().delete("/accounts/2/token").status() == 204
    expect renewed.get("/networks").status() == 401
    expect admin().get("/accounts").json_at("items.1")
      == `{"id":2,"name":"mia","role":"modeler","has_token":false}`
  })
}

// ## Networks

test "a risk officer sees the networks that a modeler adds, and can't add one" {
  with_server(() => {
    (mia, rolf) = (add_account("mia", "modeler"), add_account("rolf", "risk_officer"))
    expect mia.post("/networks", named("2027")).status() == 201
    expect rolf.post("/networks", named("2028")).status() == 403
    expect rolf.get("/networks").json_at("items") == `[{"id":1,"name":"2027"}]`
  })
}

test "a network needs a token and a name of its own" {
  with_server(() => {
    expect anonymous().post("/networks", named("2027")).status() == 401
    expect with_token("eve", "a guess").post("/networks", named("2027")).status() == 401
    expect admin().post("/networks", named("2027")).text_at("name") == "2027"
    expect admin().post("/networks", named("2027")).text_at("code") == "name_taken"
    for name in ["", " 2027", "a\0b"] {
      expect admin().post("/networks", named(name)).status() == 400
    }
  })
}

// ## Companies

// Makes network 1, with companies 1 to 3, and returns its modeler.
fn set_up_network() -> TestClient {
  mia = add_account("mia", "modeler")
  expect mia.post("/networks", named("2027")).int_at("id") == 1
  for at, name in ["Alpina", "Boreal", "Corsair"] {
    expect mia.post("/networks/1/companies", named(name)).int_at("id") == at + 1
  }

  mia
}

test "a company has a name of its own in its network, and can be renamed or deleted" {
  with_server(() => {
    mia = set_up_network()
    expect mia.post("/networks/1/companies", named("Alpina")).text_at("code") == "name_taken"
    expect mia.put("/networks/1/companies/2", named("Alpina")).text_at("code") == "name_taken"
    expect mia.put("/networks/1/companies/2", named("Bündner Rück")).status() == 200
    expect mia.delete("/networks/1/companies/3").status() == 204
    expect mia.get("/networks/1/companies").json_at("items")
      == `[{"id":1,"name":"Alpina"},{"id":2,"name":"Bündner Rück"}]`
  })
}

test "a company is only found through its own network" {
  with_server(() => {
    mia = set_up_network()
    expect mia.get("/networks/2/companies").status() == 404
    expect mia.post("/networks/2/companies", named("Alpina")).status() == 404

    _ = mia.post("/networks", named("2028"))
    expect mia.post("/networks/2/companies", named("Alpina")).status() == 201
    expect mia.get("/networks/2/companies").int_at("items.size") == 1
    expect mia.put("/networks/2/companies/1", named("Other")).status() == 404
    expect mia.delete("/networks/2/companies/1").status() == 404
  })
}
