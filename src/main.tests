// Tests of the server as a whole. Those of each route are beside its module.
import server/request_search
import ./calls { add_losses, cede, run, run_at, set_up_circle, set_up_programme, set_up_team }
import ./replies { is_refused }

with main

test "a retry gets the first reply, and its key can't be used for another total" {
  with_server(() => {
    mia = set_up_programme()
    (flood, keyed) = (add_losses(mia, "Flood", [120, 40]), mia.with_header("idempotency-key", "a"))
    first = run_at(keyed, flood, "400")
    expect run_at(keyed, flood, "400").body == first.body
    expect is_refused(run_at(keyed, flood, "800"), 409, "key_reused")
    expect mia.get("/networks/1/runs").json_at("items") == "[{first.body}]"
  })
}

test "a retry adds no second contract or run, even if a reply is lost" {
  set_time_limit(5m)
  with_server(() => {
    mia = set_up_circle()
    (first, second) =
      (mia.with_header("idempotency-key", "a"), mia.with_header("idempotency-key", "b"))
    terms = `"share":0.1,"limit":5`
    simulate(only: [:lost_reply], () => {
      _ = cede(first, "Extra", 2, 1, terms)
      _ = run(second)
    })

    expect cede(first, "Extra", 2, 1, terms).status() == 201 and run(second).status() == 201
    expect mia.get("/networks/1/contracts").int_at("items.size") == 4
    expect mia.get("/networks/1/runs").int_at("items.size") == 1
  })
}

test "a crash leaves a whole report or none" {
  set_time_limit(120s)
  with_server(() => {
    mia = set_up_circle()
    _ = simulate(only: [:crash], () => run(mia))
    listed = mia.get("/networks/1/runs")
    for at in 0..listed.int_at("items.size") {
      id = listed.int_at("items.{at}.id")
      expect mia.get("/runs/{id}").int_at("companies.size") == 3
      expect mia.get("/runs/{id}/contracts").int_at("items.size") == 3
    }
  })
}

test "no request breaks one of the database's rules, or gets a 500" (seed: request_search.Seed) {
  set_time_limit(5m)
  request_search.run(with_server, seed, set_up_team, requests: 150)
}
