// These tests run the real server beside an empty database, on a simulated network and clock.
import json
import keys { FakeKeys }
import server/db { Schema }
import server/scenarios { Reply, TestClient, anonymous, as_user }
import server/test_db

with scenarios

const admin_token: Str = "the admin's token for tests"

// The test database accepts any client, so its password is empty.
with Keys, KeyChecks =
  FakeKeys.with_keys([("DATABASE_URL", "".bytes), ("ADMIN_TOKEN", admin_token.bytes)])

fn with_server(scene: fn()) { test_db.run(main, database.Migrations.steps, scene) }

fn with_token(name: Str, token: Str) -> TestClient {
  as_user(name).with_header("authorization", "Bearer {token}")
}

fn admin() -> TestClient { with_token("admin", admin_token) }

fn named(name: Str) -> Text { json.object().put("name", name).finish() }

// ## Networks

test "a network needs a token and a name of its own" {
  with_server(() => {
    expect anonymous().post("/networks", named("2027")).status() == 401
    expect with_token("eve", "a guess").post("/networks", named("2027")).status() == 401
    expect admin().post("/networks", named("2027")).text_at("name") == "2027"
    expect admin().post("/networks", named("2027")).text_at("code") == "name_taken"
    for name in ["", " 2027", "a\0b"] {
      expect admin().post("/networks", named(name)).status() == 400
    }
  })
}
