// Tests of the server as a whole. Those of each route are beside its module.
import tasks
import server/request_search
import server/scenarios as scenes { Reply, anonymous, wait }
import ./calls {
  add_losses, admin, cede, run, run_at, set_up_circle, set_up_programme, set_up_team,
}
import ./replies { is_refused }

with main

// ## The health check

fn health() -> Reply { anonymous().get("/healthz") }

test "the health check fails while the database is stopped, and says nothing about it" {
  with_server(() => {
    expect health().status() == 200
    scenes.set_peer("sql", :down)
    wait(10s)
    expect health().status() == 503 and health().body == `{"error":"it can't be done now"}`

    scenes.set_peer("sql", :ok)
    wait(10s)
    expect health().status() == 200 and admin().get("/networks").status() == 200
  })
}

// A monitor asks every second. From 10 seconds after the change, each reply has to have this
// status.
fn expect_health_becomes(status: Int, until: Duration) {
  changed = Clock.monotonic()
  while Clock.monotonic() - changed < until {
    reply = anonymous().with_timeout(10s).get("/healthz")
    if Clock.monotonic() - changed >= 10s { expect reply.status() == status }
    wait(1s)
  }
}

test "the health check follows the database, however it goes away and for however long" {
  with_server(() => {
    // The pool has idle connections when the outage begins.
    _ = tasks.map_index(32, _ => admin().get("/networks"))
    outage = each(scenes.PeerResponse.down, :stall, :drop)
    (loses_connections, length) = (each(false, true), each(15s, 2m))
    if loses_connections { scenes.silence_connections("sql") }

    scenes.set_peer("sql", outage)
    _ = tasks.all(
      () => expect_health_becomes(503, until: length),
      () => tasks.map_index(each(0, 32), _ => admin().with_timeout(length).get("/networks")),
    )

    scenes.set_peer("sql", :ok)
    expect_health_becomes(200, until: 40s)
    expect admin().get("/networks").status() == 200
  })
}

// ## Retries, crashes and generated requests

test "a retry gets the first reply, and its key can't be used for another total" {
  with_server(() => {
    mia = set_up_programme()
    (flood, keyed) = (add_losses(mia, "Flood", [120, 40]), mia.with_header("idempotency-key", "a"))
    first = run_at(keyed, flood, "400")
    expect run_at(keyed, flood, "400").body == first.body
    expect is_refused(run_at(keyed, flood, "800"), 409, "key_reused")
    expect mia.get("/networks/1/runs").json_at("items") == "[{first.body}]"
  })
}

test "a retry adds no second contract or run, even if a reply is lost" {
  set_time_limit(5m)
  with_server(() => {
    mia = set_up_circle()
    (first, second) =
      (mia.with_header("idempotency-key", "a"), mia.with_header("idempotency-key", "b"))
    terms = `"share":0.1,"limit":5`
    simulate(only: [:lost_reply], () => {
      _ = cede(first, "Extra", 2, 1, terms)
      _ = run(second)
    })

    expect cede(first, "Extra", 2, 1, terms).status() == 201 and run(second).status() == 201
    expect mia.get("/networks/1/contracts").int_at("items.size") == 4
    expect mia.get("/networks/1/runs").int_at("items.size") == 1
  })
}

test "a crash leaves a whole report or none" {
  set_time_limit(120s)
  with_server(() => {
    mia = set_up_circle()
    _ = simulate(only: [:crash], () => run(mia))
    listed = mia.get("/networks/1/runs")
    for at in 0..listed.int_at("items.size") {
      id = listed.int_at("items.{at}.id")
      expect mia.get("/runs/{id}").int_at("companies.size") == 3
      expect mia.get("/runs/{id}/contracts").int_at("items.size") == 3
    }
  })
}

test "no request breaks one of the database's rules, or gets a 500" (seed: request_search.Seed) {
  set_time_limit(5m)
  request_search.run(with_server, seed, set_up_team, requests: 150)
}
