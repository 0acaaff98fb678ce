import server/scenarios as scenes { Reply, anonymous, wait }
import ./calls { admin }
import ./main { with_server }

with main

fn ask_health() -> Reply { anonymous().get("/healthz") }

test "the health check fails while the database is stopped, and says nothing about it" {
  with_server(() => {
    expect ask_health().status() == 200
    scenes.set_peer("sql", :down)
    wait(10s)
    expect ask_health().status() == 503 and ask_health().body == `{"error":"it can't be done now"}`

    scenes.set_peer("sql", :ok)
    wait(10s)
    expect ask_health().status() == 200 and admin().get("/networks").status() == 200
  })
}

// A monitor asks every second. From 10 seconds after the change, each reply has to have this
// status.
fn expect_health_becomes(status: Int, until: Duration) {
  changed = Clock.monotonic()
  while Clock.monotonic() - changed < until {
    reply = anonymous().with_timeout(10s).get("/healthz")
    if Clock.monotonic() - changed >= 10s { expect reply.status() == status }
    wait(1s)
  }
}

test "the health check follows the database, however it goes away and for however long" {
  with_server(() => {
    // The pool has idle connections when the outage begins.
    _ = tasks.map_index(32, _ => admin().get("/networks"))
    outage = each(scenes.PeerResponse.down, :stall, :drop)
    (loses_connections, length) = (each(false, true), each(15s, 2m))
    if loses_connections { scenes.silence_connections("sql") }

    scenes.set_peer("sql", outage)
    _ = tasks.all(
      () => expect_health_becomes(503, until: length),
      () => tasks.map_index(each(0, 32), _ => admin().with_timeout(length).get("/networks")),
    )

    scenes.set_peer("sql", :ok)
    expect_health_becomes(200, until: 40s)
    expect admin().get("/networks").status() == 200
  })
}
