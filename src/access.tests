import tasks
import server/access_test
import server/scenarios as scenes { TestClient, anonymous, wait }
import server/two_worlds
import ./calls { add_user, admin, contract, run, set_up_circle, set_up_team }
import ./main { with_server }

with main

// This finds each route by itself, including any that are added later.
test "each route needs a token, and refuses a risk officer's writes" {
  set_time_limit(5m)
  access_test.run(with_server, set_up_team, [:shared("/*")])
}

// This too finds each route by itself. Every id in a path is 1.
test "no route serves a request whose token ends while it's arriving" {
  set_time_limit(120s)
  with_server(() => {
    _ = run(set_up_circle())
    eve = add_user("eve", "admin").with_slow_body(2s)
    routes = scenes.served_routes().filter(((_, pattern)) => pattern != "/healthz")
    expect routes.size >= 22

    // One withdraws her token, and the other replaces it.
    ending = each("DELETE", "POST")
    (statuses, _) = tasks.all(
      () => tasks.map(routes, ((method, pattern)) => {
        eve.call(method, pattern.replace(":network", "1").replace(":id", "1"), "\{    \}").status()
      }),
      () => {
        wait(1s)
        expect admin().call(ending, "/accounts/3/token", "").status() < 300
      },
    )

    expect statuses == List.filled(routes.size, 401)
  })
}

// The edits that `two_worlds` makes up don't state all the terms that this contract needs.
fn try_edit(outsiders: [TestClient]) {
  body = contract("Layer", 1, 2, `"threshold":20,"limit":40`)
  for outsider in outsiders { _ = outsider.put("/networks/1/contracts/1", body) }
}

test "without a working token, nobody can tell that a scenario was run" {
  set_time_limit(5m)
  two_worlds.run(with_server, worlds => {
    (mia, leaver) = (set_up_circle(), add_user("max", "modeler"))
    expect admin().delete("/accounts/3/token").status() == 204
    _ = worlds.secretly(owner: mia, outsiders: [leaver, anonymous()], () => run(mia))
    try_edit([leaver, anonymous()])
  })
}

test "only an admin can tell who has an account" {
  set_time_limit(5m)
  two_worlds.run(with_server, worlds => {
    (mia, rolf) = (set_up_circle(), add_user("rolf", "risk_officer"))
    _ = worlds.secretly(owner: admin(), outsiders: [mia, rolf], () => {
      admin().post("/accounts", `{"name":"Auditor","role":"risk_officer"}`)
    })

    try_edit([mia, rolf])
  })
}
