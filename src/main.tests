// These tests run the real server beside an empty database, on a simulated network and clock.
import tasks
import server/access_test
import server/request_search
import server/scenarios as scenes { Reply, TestClient, anonymous, kill, start, wait }
import server/two_worlds
import ./calls {
  add_losses, add_user, admin, cede, contract, open_account, run, run_at, set_up_circle,
  set_up_programme, set_up_team, with_token,
}
import ./replies { is_refused }

with main

// ## Accounts

test "only an admin hands out tokens, and a token can be replaced or withdrawn" {
  with_server(() => {
    mia = add_user("mia", "modeler")
    expect mia.get("/networks").status() == 200
    expect mia.get("/accounts").status() == 403
    expect mia.post("/accounts", `{"name":"me","role":"admin"}`).status() == 403
    expect mia.post("/accounts/1/token", "").status() == 403
    expect mia.delete("/accounts/1/token").status() == 403

    renewed = with_token("mia", admin().post("/accounts/2/token", "").text_at("token"))
    expect mia.get("/networks").status() == 401 and renewed.get("/networks").status() == 200

    expect admin().delete("/accounts/2/token").status() == 204
    expect renewed.get("/networks").status() == 401
    expect admin().get("/accounts").json_at("items.1")
      == `{"id":2,"name":"mia","role":"modeler","has_token":false}`
  })
}

test "an admin who is losing their token can't hold a request open to get another" {
  with_server(() => {
    eve = add_user("eve", "admin")
    (held, _) = tasks.all(
      () => eve.with_slow_body(2s).post("/accounts/2/token", "\{    \}"),
      () => {
        wait(1s)
        expect admin().delete("/accounts/2/token").status() == 204
      },
    )

    expect held.status() == 401
    expect admin().get("/accounts").json_at("items.1.has_token") == "false"
  })
}

fn restart_with(token: Str) {
  kill()
  Keys.put("ADMIN_TOKEN", token.bytes)
  start([])
}

test "the first admin's token can only be changed by its setting" {
  with_server(() => {
    (eve, mia) = (add_user("eve", "admin"), add_user("mia", "modeler"))
    for method in ["POST", "DELETE"] {
      for caller in [admin(), eve] {
        reply = caller.call(method, "/accounts/1/token", "")
        expect is_refused(reply, 409, "admin_token", saying: "Change that setting")
      }

      expect mia.call(method, "/accounts/1/token", "").status() == 403
    }

    expect admin().get("/accounts").json_at("items.0")
      == `{"id":1,"name":"admin","role":"admin","has_token":true}`

    restart_with("the token after a leak")
    expect admin().get("/accounts").status() == 401
    expect with_token("admin", "the token after a leak").get("/accounts").status() == 200
    expect eve.get("/accounts").status() == 200
  })
}

type AccountId = Int where 1 <= it <= 3
type TokenStep = issue(AccountId) | withdraw(AccountId) | change_setting
type TokenSteps = List<TokenStep> where it.size <= 8

test "an account has one working token if the list says so, and otherwise none" (
  steps: TokenSteps,
) {
  set_time_limit(120s)
  with_server(() => {
    _ = (open_account("eve", "admin"), open_account("mia", "modeler"))
    var setting = Text(admin_token), handed_out = List.filled(1, setting)
    var current: List<Text?> = [setting, none, none]
    for at, step in steps {
      boss = with_token("admin", setting)
      match step {
        :issue(id) => {
          reply = boss.post("/accounts/{id}/token", "")
          if reply.status() == 201 {
            handed_out.push(reply.text_at("token"))
            current[id - 1] = reply.text_at("token")
          }
        }
        :withdraw(id) => if boss.delete("/accounts/{id}/token").status() == 204 {
          current[id - 1] = none
        }
        :change_setting => {
          setting = "the admin's token from step {at}"
          restart_with(setting)
          handed_out.push(setting)
          current[0] = setting
        }
      }

      for token in handed_out {
        status = with_token("holder", token).get("/networks").status()
        expect status == if current.has(token) { 200 } else { 401 }
      }

      listed = with_token("admin", setting).get("/accounts")
      for row, token in current {
        expect listed.json_at("items.{row}.has_token") == "{token is not none}"
      }
    }
  })
}

// ## Another total

test "a retry gets the first reply, and its key can't be used for another total" {
  with_server(() => {
    mia = set_up_programme()
    (flood, keyed) = (add_losses(mia, "Flood", [120, 40]), mia.with_header("idempotency-key", "a"))
    first = run_at(keyed, flood, "400")
    expect run_at(keyed, flood, "400").body == first.body
    expect is_refused(run_at(keyed, flood, "800"), 409, "key_reused")
    expect mia.get("/networks/1/runs").json_at("items") == "[{first.body}]"
  })
}

// ## The health check

fn health() -> Reply { anonymous().get("/healthz") }

test "the health check fails while the database is stopped, and says nothing about it" {
  with_server(() => {
    expect health().status() == 200
    scenes.set_peer("sql", :down)
    wait(10s)
    expect health().status() == 503 and health().body == `{"error":"it can't be done now"}`

    scenes.set_peer("sql", :ok)
    wait(10s)
    expect health().status() == 200 and admin().get("/networks").status() == 200
  })
}

// A monitor asks every second. From 10 seconds after the change, each reply has to have this
// status.
fn expect_health_becomes(status: Int, until: Duration) {
  changed = Clock.monotonic()
  while Clock.monotonic() - changed < until {
    reply = anonymous().with_timeout(10s).get("/healthz")
    if Clock.monotonic() - changed >= 10s { expect reply.status() == status }
    wait(1s)
  }
}

test "the health check follows the database, however it goes away and for however long" {
  with_server(() => {
    // The pool has idle connections when the outage begins.
    _ = tasks.map_index(32, _ => admin().get("/networks"))
    outage = each(scenes.PeerResponse.down, :stall, :drop)
    (loses_connections, length) = (each(false, true), each(15s, 2m))
    if loses_connections { scenes.silence_connections("sql") }

    scenes.set_peer("sql", outage)
    _ = tasks.all(
      () => expect_health_becomes(503, until: length),
      () => tasks.map_index(each(0, 32), _ => admin().with_timeout(length).get("/networks")),
    )

    scenes.set_peer("sql", :ok)
    expect_health_becomes(200, until: 40s)
    expect admin().get("/networks").status() == 200
  })
}

// ## Races, retries and roles

test "a retry adds no second contract or run, even if a reply is lost" {
  set_time_limit(5m)
  with_server(() => {
    mia = set_up_circle()
    (first, second) =
      (mia.with_header("idempotency-key", "a"), mia.with_header("idempotency-key", "b"))
    terms = `"share":0.1,"limit":5`
    simulate(only: [:lost_reply], () => {
      _ = cede(first, "Extra", 2, 1, terms)
      _ = run(second)
    })

    expect cede(first, "Extra", 2, 1, terms).status() == 201 and run(second).status() == 201
    expect mia.get("/networks/1/contracts").int_at("items.size") == 4
    expect mia.get("/networks/1/runs").int_at("items.size") == 1
  })
}

test "a crash leaves a whole report or none" {
  set_time_limit(120s)
  with_server(() => {
    mia = set_up_circle()
    _ = simulate(only: [:crash], () => run(mia))
    listed = mia.get("/networks/1/runs")
    for at in 0..listed.int_at("items.size") {
      id = listed.int_at("items.{at}.id")
      expect mia.get("/runs/{id}").int_at("companies.size") == 3
      expect mia.get("/runs/{id}/contracts").int_at("items.size") == 3
    }
  })
}

// This finds each route by itself, including any that are added later.
test "each route needs a token, and refuses a risk officer's writes" {
  set_time_limit(5m)
  access_test.run(with_server, set_up_team, [:shared("/*")])
}

// This too finds each route by itself. Every id in a path is 1.
test "no route serves a request whose token ends while it's arriving" {
  set_time_limit(120s)
  with_server(() => {
    _ = run(set_up_circle())
    eve = add_user("eve", "admin").with_slow_body(2s)
    routes = scenes.served_routes().filter(((_, pattern)) => pattern != "/healthz")
    expect routes.size >= 22

    // One withdraws her token, and the other replaces it.
    ending = each("DELETE", "POST")
    (statuses, _) = tasks.all(
      () => tasks.map(routes, ((method, pattern)) => {
        eve.call(method, pattern.replace(":network", "1").replace(":id", "1"), "\{    \}").status()
      }),
      () => {
        wait(1s)
        expect admin().call(ending, "/accounts/3/token", "").status() < 300
      },
    )

    expect statuses == List.filled(routes.size, 401)
  })
}

test "no request breaks one of the database's rules, or gets a 500" (seed: request_search.Seed) {
  set_time_limit(5m)
  request_search.run(with_server, seed, set_up_team, requests: 150)
}

// The edits that `two_worlds` makes up don't state all the terms that this contract needs.
fn try_edit(outsiders: [TestClient]) {
  body = contract("Layer", 1, 2, `"threshold":20,"limit":40`)
  for outsider in outsiders { _ = outsider.put("/networks/1/contracts/1", body) }
}

test "without a working token, nobody can tell that a scenario was run" {
  set_time_limit(5m)
  two_worlds.run(with_server, worlds => {
    (mia, leaver) = (set_up_circle(), add_user("max", "modeler"))
    expect admin().delete("/accounts/3/token").status() == 204
    _ = worlds.secretly(owner: mia, outsiders: [leaver, anonymous()], () => run(mia))
    try_edit([leaver, anonymous()])
  })
}

test "only an admin can tell who has an account" {
  set_time_limit(5m)
  two_worlds.run(with_server, worlds => {
    (mia, rolf) = (set_up_circle(), add_user("rolf", "risk_officer"))
    _ = worlds.secretly(owner: admin(), outsiders: [mia, rolf], () => {
      admin().post("/accounts", `{"name":"Auditor","role":"risk_officer"}`)
    })

    try_edit([mia, rolf])
  })
}
