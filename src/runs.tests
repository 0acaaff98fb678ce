import tasks
import server/scenarios as scenes { Reply, TestClient, anonymous, wait }
import server/test_db
import ./calls {
  Failed, add_losses, add_user, admin, cede, contract, lines_of, named, paged_runs, report_of, run,
  run_at, set_up_circle, set_up_network, set_up_programme, sizes_of,
}
import ./main { with_server }
import ./money { Money }
import ./replies { by_company, column, is_refused }

with main

// ## Another total

fn expect_same_lines(made: Reply, other: Reply) {
  expect report_of(made).json_at("companies") == report_of(other).json_at("companies")
  expect lines_of(made).body == lines_of(other).body
}

test "a scenario runs at a larger or a smaller total, and stays as it was" {
  with_server(() => {
    mia = set_up_programme()
    flood = add_losses(mia, "Flood", [120, 40])

    larger = run_at(mia, flood, "400")
    expect larger.status() == 201 and sizes_of(larger) == [400, 160]
    report = report_of(larger)
    expect by_company(report, "loss") == [300, 100, 0]
    expect by_company(report, "retained") == [110, 190, 100]
    expect report.text_at("exhausted_contracts.0.name") == "Layer"

    smaller = report_of(run_at(mia, flood, "80.00"))
    expect by_company(smaller, "loss") == [60, 20, 0]
    expect by_company(smaller, "retained") == [42, 38, 0]

    expect mia.get("/networks/1/scenarios/{flood}").json_at("losses")
      == `[{"company_id":1,"amount":120.00},{"company_id":2,"amount":40.00}]`
    plain = run(mia)
    expect sizes_of(plain) == [160, 160]
      and by_company(report_of(plain), "retained") == [50, 76, 34]
    same = run_at(mia, flood, "160")
    expect sizes_of(same) == [160, 160]
    expect_same_lines(same, plain)

    expect mia.delete("/networks/1/scenarios/{flood}").status() == 204
    expect report_of(larger).body == report.body
  })
}

test "a total scales no failure, and gives nothing to a company whose loss is 0" {
  with_server(() => {
    mia = set_up_programme()
    failures = [Failed { company_id: 2, pays: 0.25 }]
    _ = add_losses(mia, "By hand", [300, 100, 0], failures)
    made = run_at(mia, add_losses(mia, "Flood", [120, 40, 0], failures), "400")
    expect lines_of(made).contains(`"claimed":90.00,"paid":22.50`)
    expect by_company(report_of(made), "loss") == [300, 100, 0]
    expect by_company(report_of(made), "retained") == [177.50, 122.50, 100]
    expect_same_lines(made, run(mia))
  })
}

test "the smallest losses run at the largest total, and the largest at a small one" {
  with_server(() => {
    mia = set_up_programme()
    grown = run_at(mia, add_losses(mia, "Drizzle", [0.03, 0.01]), "1000000000000")
    expect sizes_of(grown) == [1_000_000_000_000, 0.04]
    expect by_company(report_of(grown), "loss") == [750_000_000_000, 250_000_000_000, 0]

    shrunk = run_at(mia, add_losses(mia, "Deluge", [1_000_000_000_000, 1_000_000_000_000]), "100")
    expect sizes_of(shrunk) == [100, 2_000_000_000_000]
    expect by_company(report_of(shrunk), "loss") == [50, 50, 0]
  })
}

test "an odd cent goes to the same company, in whatever order they were entered" {
  with_server(() => {
    _ = admin().post("/networks", named("2027"))
    for name in each(["A", "B", "C"], ["C", "A", "B"], ["B", "C", "A"]) {
      _ = admin().post("/networks/1/companies", named(name))
    }

    report = report_of(run_at(admin(), add_losses(admin(), "Even", [5, 5, 5]), "100"))
    expect report.text_at("companies.0.name") == "A"
      and report.json_at("companies.0.loss") == "33.34"
  })
}

test "renaming a company can move an odd cent, but only in later runs" {
  with_server(() => {
    mia = set_up_network()
    _ = cede(mia, "All", 1, 2, `"share":1,"limit":1000`)
    even = add_losses(mia, "Even", [1, 1, 1])
    first = run_at(mia, even, "100")
    (report, lines) = (report_of(first), lines_of(first))
    expect by_company(report, "loss") == [33.34, 33.33, 33.33]
    expect column(lines, "claimed") == [33.34]
    expect by_company(report, "retained") == [0, 66.67, 33.33]

    expect mia.put("/networks/1/companies/1", named("Zermatt")).status() == 200
    second = run_at(mia, even, "100")
    expect by_company(report_of(second), "loss") == [33.33, 33.34, 33.33]
    expect column(lines_of(second), "claimed") == [33.33]
    expect by_company(report_of(second), "retained") == [0, 66.67, 33.33]
    expect report_of(first).body == report.body and lines_of(first).body == lines.body
  })
}

test "a loss in a circle is unsettled until it's large enough to exhaust a contract in time" {
  with_server(() => {
    mia = set_up_network()
    _ = cede(mia, "There", 1, 2, `"share":1,"limit":1000000`)
    _ = cede(mia, "Back", 2, 1, `"share":1,"limit":2000000`)
    alone = add_losses(mia, "Alone", [1])

    circling = report_of(run_at(mia, alone, "999"))
    expect by_company(circling, "retained") == [0, 0, 0]
    expect circling.json_at("unsettled") == "999.00"
    expect circling.int_at("exhausted_contracts.size") == 0
    expect by_company(circling, "returned")[0] == 999_000

    landed = report_of(run_at(mia, alone, "1000"))
    expect by_company(landed, "retained") == [1000, 0, 0]
    expect landed.json_at("unsettled") == "0.00"
    expect landed.int_at("exhausted_contracts.size") == 1
    expect landed.text_at("exhausted_contracts.0.name") == "There"
    expect by_company(landed, "returned")[0] == 1_000_000
  })
}

// ## What a run may be sent

test "a total has to be an amount above 0, and needs a loss to spread it over" {
  with_server(() => {
    mia = set_up_programme()
    (calm, flood) = (add_losses(mia, "Calm", [0]), add_losses(mia, "Flood", [120, 40]))
    for total in ["0", "-1", "1.001", "1000000000000.01", "abc", "", "null", "1,000", "4&total=8"] {
      reply = run_at(mia, flood, total)
      expect is_refused(reply, 400, field: "total")
    }

    refused = run_at(mia, calm, "400")
    expect is_refused(refused, 409, "no_loss")
    expect run_at(mia, 9, "400").status() == 404
    expect run_at(add_user("rolf", "risk_officer"), flood, "400").status() == 403
    expect mia.get("/networks/1/runs").int_at("items.size") == 0
    expect sizes_of(run(mia)) == [0, 0]
  })
}

const total_hint: Str = "A run takes only ?total="

test "a total in the wrong place is refused, and isn't ignored" {
  with_server(() => {
    (mia, rolf) = (set_up_programme(), add_user("rolf", "risk_officer"))
    path = "/networks/1/scenarios/{add_losses(mia, "Flood", [120, 40])}/runs"
    for (query, body) in [
      ("", `{"total": 400}`),
      ("", "total=400"),
      ("?Total=400", ""),
      ("?totl=400", ""),
      ("?total=400&x=1", ""),
      ("?total=400", `{"total": 800}`),
    ] {
      expect is_refused(mia.post(path + query, body), 400, saying: total_hint)
      expect rolf.post(path + query, body).status() == 403
      expect anonymous().post(path + query, body).status() == 401
    }

    expect is_refused(mia.post(path, "total=400", :form), 400, saying: total_hint)
    expect mia.get("/networks/1/runs?x=1").int_at("items.size") == 0
    for body in ["", `{}`] {
      (resized, plain) = (mia.post("{path}?total=400", body), mia.post(path, body))
      expect resized.status() == 201 and resized.json_at("loss") == "400.00"
      expect plain.status() == 201 and plain.json_at("loss") == "160.00"
    }
  })
}

test "a run is told of a stray parameter, then a bad total, and then an unknown scenario" {
  with_server(() => {
    mia = set_up_circle()
    expect is_refused(run_at(mia, 9, "abc&x=1"), 400, saying: total_hint)
    expect is_refused(run_at(mia, 9, "abc"), 400, field: "total")
    expect run_at(mia, 9, "400").status() == 404

    expect mia.post("/networks/1/scenarios/1/runs", "\{{" ".repeat(70_000)}\}").status() == 413
    expect mia.get("/networks/1/runs").int_at("items.size") == 0
  })
}

// Each has a query, and the loss that it asks Flood to be run at, if it says nothing else.
const run_queries: List<(Text, Money?)> = [
  ("", 160),
  ("?", 160),
  ("?total=400", 400),
  ("?&total=400&", 400),
  ("?%74otal=4%300", 400),
  ("?TOTAL=400", none),
  ("?total+=400", none),
  ("?total%3D400", none),
  ("?total%5B%5D=400", none),
  ("?%2574otal=400", none),
  ("?%ff=400", none),
  ("??total=400", none),
  ("?400", none),
  ("?=400", none),
  ("?x=1;total=400", none),
  ("?limit=&total=400", none),
  ("?total=400&dry_run", none),
  ("?total=abc&x=1", none),
]

// Each has a body, and whether that's empty or an empty JSON object.
const run_bodies: List<(Text, Bool)> = [
  ("", true),
  (`{}`, true),
  (" \{ \}\r\n", true),
  (" ", false),
  ("400", false),
  ("null", false),
  ("[]", false),
  (`"{}"`, false),
  (`{"total":null}`, false),
  (`{"":{}}`, false),
  (`{}{"total":400}`, false),
  ("\{", false),
]

test "a run is saved at the total that was asked for, and only if nothing else was sent" {
  with_server(() => {
    mia = set_up_programme()
    path = "/networks/1/scenarios/{add_losses(mia, "Flood", [120, 40])}/runs"
    body_type = each(scenes.BodyType.json, :form, :text, :bytes)
    var asked = List<Money>()
    for (query, loss) in run_queries {
      for (body, is_empty) in run_bodies {
        reply = mia.post(path + query, body, body_type)
        if loss is some(amount) and is_empty {
          expect reply.status() == 201
          asked.push(amount)
        } else {
          expect is_refused(reply, 400, saying: total_hint)
        }
      }
    }

    expect column(mia.get("/networks/1/runs"), "loss") == asked.reversed()
  })
}

// ## Runs that overlap

test "runs of one scenario at once each have their own total" {
  with_server(() => {
    mia = set_up_programme()
    flood = add_losses(mia, "Flood", [120, 40])
    (larger, plain, smaller) =
      tasks.all(() => run_at(mia, flood, "400"), () => run(mia), () => run_at(mia, flood, "80"))
    expect by_company(report_of(larger), "loss") == [300, 100, 0]
    expect by_company(report_of(plain), "loss") == [120, 40, 0]
    expect by_company(report_of(smaller), "loss") == [60, 20, 0]
  })
}

test "a run sees a contract either before or after a change that's made at the same time" {
  with_server(() => {
    mia = set_up_circle()
    smaller = contract("Layer", 1, 2, `"threshold":20,"limit":40`)
    statuses = simulate(only: [], () => tasks.map_index(3, at => {
      if at == 1 { mia.put("/networks/1/contracts/1", smaller).status() } else { run(mia).status() }
    }))

    expect statuses == [201, 200, 201]

    listed = mia.get("/networks/1/runs")
    expect listed.int_at("items.size") == 2
    for at in 0..2 {
      report = mia.get("/runs/{listed.int_at("items.{at}.id")}")
      saw_change = report.json_at("exhausted_contracts.0.limit") == "40.00"
      expect report.text_at("companies.0.name") == if saw_change { "Alpina" } else { "Boreal" }
      expect report.contains(if saw_change { `"returned":4.00` } else { `"returned":8.00` })
    }
  })
}

fn moment_at(reply: Reply, path: Str) -> Moment { json.decode<Moment>(reply.json_at(path)) }

// A calculation takes none of a test's time. So this holds up Mia's run as it's about to be saved,
// until `meanwhile` has saved another. Its transaction then begins again.
fn run_slowly(mia: TestClient, meanwhile: concurrent fn() -> Reply) -> (Reply, Reply) {
  with db.Pool = db.new_pool(), db.Db = test_db.of_scene() {
    db.transaction(tx => {
      tx.execute("""
        create function hold_up() returns trigger language plpgsql as $$ begin
          if exists (select 1 from run) then return new; end if;
          perform pg_advisory_xact_lock(1);
          raise serialization_failure;
        end $$
        """)
      tx.execute("""
        create trigger hold_up before insert on run
        for each row when (new.created_by = 2) execute function hold_up()
        """)
    })

    (_, slow, other) = tasks.all(
      () => db.snapshot(tx => {
        _ = tx.one<Bool>("select pg_try_advisory_xact_lock(1)")
        _ = tasks.sleep(2s)
      }),
      () => {
        wait(500ms)
        run(mia)
      },
      () => {
        wait(1s)
        meanwhile()
      },
    )

    (slow, other)
  }
}

test "a slow run is listed below a quick one that was asked for while it was being worked out" {
  with_server(() => {
    mia = set_up_circle()
    (slow, quick) = run_slowly(mia, () => {
      smaller = contract("Layer", 1, 2, `"threshold":20,"limit":40`)
      expect admin().put("/networks/1/contracts/1", smaller).status() == 200
      run(admin())
    })

    expect slow.int_at("id") > quick.int_at("id")
    expect moment_at(slow, "as_of") < moment_at(quick, "as_of")
    expect moment_at(quick, "as_of") <= moment_at(quick, "created_at")
    expect moment_at(quick, "created_at") < moment_at(slow, "created_at")
    expect mia.get("/networks/1/runs").json_at("items") == "[{quick.body},{slow.body}]"
    expect paged_runs(1, () => {}) == [quick.int_at("id"), slow.int_at("id")]

    for (made, limit) in [(slow, "80.00"), (quick, "40.00")] {
      report = mia.get("/runs/{made.int_at("id")}")
      expect report.text_at("as_of") == made.text_at("as_of")
      expect report.json_at("exhausted_contracts.0.limit") == limit
    }
  })
}

test "a run is saved, and isn't as of later than that, if the clock is set back meanwhile" {
  with_server(() => {
    mia = set_up_circle()
    began = Clock.now()
    (slow, _) = run_slowly(mia, () => {
      scenes.move_clock(-1h)
      run(admin())
    })

    expect moment_at(slow, "as_of") <= moment_at(slow, "created_at") < began
  })
}
