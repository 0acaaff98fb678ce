import server/scenarios as scenes { Reply, TestClient, kill, start }
import ./calls {
  Failed, Lost, add_losses, add_user, cede, contract, edit_share, in_stage, lines_of, named,
  report_of, run, run_loss, scenario, set_up_circle, set_up_network, set_up_programme, share_terms,
  storm,
}
import ./main { with_server }
import ./model
import ./replies { by_company, column, is_refused, stages_of }

with main

fn expect_figures(reply: Reply, path: Str, columns: [Text], cents: [Int]) {
  for at, column in columns {
    expect reply.json_at("{path}.{column}") == "{Money.units(cents[at])}"
  }
}

test "a risk officer sees final burdens, exhausted contracts and what came back" {
  with_server(() => {
    (mia, rolf) = (set_up_circle(), add_user("rolf", "risk_officer"))
    expect run(rolf).status() == 403 and rolf.get("/runs/1").status() == 404
    expect mia.post("/networks/2/scenarios/1/runs", "").status() == 404

    made = run(mia)
    expect made.status() == 201 and made.int_at("created_by") == 2
    expect made.contains(`"loss":100.00,"retained":100.00,"unsettled":0.00`)

    // Corsair pays 16 of the 40 that Boreal claims, and passes 8 of that back to Alpina.
    report = rolf.get("/runs/1")
    expect report.json_at("companies.0")
      == `{"company_id":2,"name":"Boreal","pays":1.000000,"loss":0.00,"assumed":80.00,`
        + `"recovered":16.00,"unsettled":0.00,"retained":64.00,"unpaid":24.00,"returned":0.00,`
        + `"stages":[{"stage":1,"subject":80.00,`
        + `"claimed":40.00,"paid":16.00,"unpaid":24.00,"unsettled":0.00}]}`
    expect report.json_at("companies.1")
      == `{"company_id":1,"name":"Alpina","pays":1.000000,"loss":100.00,"assumed":8.00,`
        + `"recovered":80.00,"unsettled":0.00,"retained":28.00,"unpaid":0.00,"returned":8.00,`
        + `"stages":[{"stage":1,"subject":108.00,`
        + `"claimed":80.00,"paid":80.00,"unpaid":0.00,"unsettled":0.00}]}`
    expect report.json_at("companies.2")
      == `{"company_id":3,"name":"Corsair","pays":0.400000,"loss":0.00,"assumed":16.00,`
        + `"recovered":8.00,"unsettled":0.00,"retained":8.00,"unpaid":0.00,"returned":0.00,`
        + `"stages":[{"stage":1,"subject":16.00,`
        + `"claimed":8.00,"paid":8.00,"unpaid":0.00,"unsettled":0.00}]}`
    expect report.json_at("exhausted_contracts")
      == `[{"contract_id":1,"name":"Layer","cedent":"Alpina","reinsurer":"Boreal",`
        + `"stage":1,"share":1.000000,"threshold":20.00,"limit":80.00,"subject":108.00,`
        + `"claimed":80.00,"paid":80.00,"unpaid":0.00,"unsettled":0.00,"is_exhausted":true}]`
  })
}

test "a spiral that outlasts the rounds is reported as unsettled" {
  with_server(() => {
    mia = set_up_network()
    _ = cede(mia, "There", 1, 2, `"share":1,"limit":1000000000000`)
    _ = cede(mia, "Back", 2, 1, `"share":1,"limit":1000000000000`)
    _ = mia.post("/networks/1/scenarios", storm())
    expect run(mia).contains(`"loss":100.00,"retained":0.00,"unsettled":100.00`)
    expect mia.get("/runs/1").json_at("companies.0.returned") == "100000.00"
  })
}

test "nothing returns on a circle through a contract that another loss exhausts anyway" {
  with_server(() => {
    mia = set_up_network()
    _ = cede(mia, "There", 1, 2, `"share":0.5,"limit":1000`)
    _ = cede(mia, "Back", 2, 1, `"share":0.5,"limit":40`)
    _ = add_losses(mia, "Both", [100, 100])
    report = mia.get("/runs/{run(mia).int_at("id")}")

    columns: List<Text> = ["assumed", "retained", "returned"]
    expect report.text_at("companies.0.name") == "Boreal"
    expect_figures(report, "companies.0", columns, [70_00, 130_00, 20_00])
    expect report.text_at("companies.1.name") == "Alpina"
    expect_figures(report, "companies.1", columns, [40_00, 70_00, 0])
  })
}

test "a network lists its runs, and a run lists every contract" {
  with_server(() => {
    mia = set_up_circle()
    for _ in 0..2 { _ = run(mia) }
    _ = mia.post("/networks", named("2028"))
    listed = mia.get("/networks/1/runs")
    expect listed.int_at("items.size") == 2 and listed.int_at("items.0.id") == 2
    expect mia.get("/networks/2/runs").int_at("items.size") == 0

    first = mia.get("/runs/1/contracts?limit=2")
    expect first.contains(`"claimed":40.00,"paid":16.00,"unpaid":24.00`)
    rest = mia.get("/runs/1/contracts?after={first.text_at("next")}")
    expect rest.int_at("items.size") == 1 and rest.text_at("items.0.name") == "Back"
    expect mia.get("/runs/3/contracts").status() == 404
  })
}

test "a report outlasts changes to its network, and a restart" {
  with_server(() => {
    mia = set_up_circle()
    _ = run(mia)
    (report, lines) = (mia.get("/runs/1").body, mia.get("/runs/1/contracts").body)

    expect mia.put("/networks/1/companies/1", named("Alpina Re")).status() == 200
    expect mia.delete("/networks/1/contracts/2").status() == 204
    expect mia.delete("/networks/1/contracts/3").status() == 204
    expect mia.get("/runs/{run(mia).int_at("id")}").json_at("companies.0.retained") == "80.00"
    expect mia.delete("/networks/1/scenarios/1").status() == 204
    expect mia.delete("/networks/1/companies/3").status() == 204

    kill()
    start([])
    expect mia.get("/runs/1").body == report and mia.get("/runs/1/contracts").body == lines
  })
}

// ## Stages

test "a layer applies to what a share leaves, and moving the share changes only later reports" {
  with_server(() => {
    mia = set_up_programme()
    (middling, lines) = run_loss(mia, 120)
    expect column(lines, "subject") == [120, 84] and column(lines, "paid") == [36, 34]
    expect by_company(middling, "retained") == [50, 36, 34]
    expect stages_of(middling, 1) == [[1, 120, 36, 36, 0, 0], [2, 84, 34, 34, 0, 0]]
    expect stages_of(middling, 2).is_empty()

    (large, _) = run_loss(mia, 300)
    expect by_company(large, "retained") == [110, 90, 100]
    expect large.int_at("exhausted_contracts.size") == 1
    expect large.int_at("exhausted_contracts.0.stage") == 2
    expect large.json_at("exhausted_contracts.0.subject") == "210.00"

    (small, _) = run_loss(mia, 60)
    expect by_company(small, "retained") == [42, 18, 0]
    expect stages_of(small, 1) == [[1, 60, 18, 18, 0, 0], [2, 42, 0, 0, 0, 0]]

    expect edit_share(mia, in_stage(7, share_terms)).status() == 200
    (moved, moved_lines) = run_loss(mia, 120)
    expect column(moved_lines, "subject") == [50, 120]
      and column(moved_lines, "claimed") == [15, 70]
    expect by_company(moved, "retained") == [35, 15, 70]
    expect stages_of(moved, 1) == [[2, 120, 70, 70, 0, 0], [7, 50, 15, 15, 0, 0]]
    for at, report in [middling, large, small] {
      expect mia.get("/runs/{at + 1}").body == report.body
    }

    expect mia.get("/runs/1/contracts").body == lines.body
  })
}

test "a later stage sees the loss beyond an exhausted limit, but not what was left unpaid" {
  with_server(() => {
    mia = set_up_programme()
    (failed, lines) = run_loss(mia, 120, failures: [Failed { company_id: 2, pays: 0.25 }])
    expect column(lines, "subject") == [120, 84] and column(lines, "paid") == [9, 34]
    expect by_company(failed, "retained") == [77, 9, 34]
    expect stages_of(failed, 1) == [[1, 120, 36, 9, 27, 0], [2, 84, 34, 34, 0, 0]]

    _ = edit_share(mia, `"share":0.3,"limit":20`)
    (limited, limited_lines) = run_loss(mia, 120)
    expect limited.text_at("exhausted_contracts.0.name") == "Share"
    expect column(limited_lines, "subject") == [120, 100]
      and column(limited_lines, "paid") == [20, 50]
    expect by_company(limited, "retained") == [50, 20, 50]
  })
}

test "a failed company pays nothing by default, and equal burdens are listed as they were entered" {
  with_server(() => {
    mia = add_user("mia", "modeler")
    _ = mia.post("/networks", named("2027"))
    for name in ["Corsair", "Boreal", "Alpina"] {
      _ = mia.post("/networks/1/companies", named(name))
    }

    (corsair, boreal, alpina) = (1, 2, 3)
    _ = cede(mia, "Share", alpina, boreal, `"share":0.5,"limit":30`)
    _ = cede(mia, "Layer", alpina, corsair, in_stage(2, `"threshold":20,"limit":50`))
    loss = Lost { company_id: alpina, amount: 100 }
    body = scenario("Storm", [loss], [Failed { company_id: boreal }])
    expect not body.contains("pays") and mia.post("/networks/1/scenarios", body).status() == 201

    made = run(mia)
    (report, lines) = (report_of(made), lines_of(made))
    expect column(lines, "subject") == [100, 70]
    expect column(lines, "claimed") == [30, 50] and column(lines, "paid") == [0, 50]
    expect report.json_at("exhausted_contracts") == lines.json_at("items")

    expect report.json_at("companies.2.pays") == "0.000000"
    expect by_company(report, "retained") == [50, 0, 50]
    expect by_company(report, "unpaid") == [0, 0, 30]
    for rank, name in ["Corsair", "Alpina", "Boreal"] {
      expect report.text_at("companies.{rank}.name") == name
    }
  })
}

test "what rounding takes from a stage's claims stays with the cedent, and isn't passed on" {
  with_server(() => {
    mia = set_up_network()
    _ = mia.post("/networks/1/companies", named("Delta"))
    for reinsurer in [2, 3] {
      _ = cede(mia, "Share {reinsurer}", 1, reinsurer, share_terms)
    }

    _ = cede(mia, "Rest", 1, 4, in_stage(2, `"share":1,"limit":1000`))

    (first, lines) = run_loss(mia, 100.03)
    expect column(lines, "subject") == [100.03, 100.03, 40.01]
    expect column(lines, "claimed") == [30, 30, 40.01] and by_company(first, "retained")[0] == 0.02

    (second, larger) = run_loss(mia, 100.04)
    expect column(larger, "claimed") == [30.01, 30.01, 40.01]
      and by_company(second, "retained")[0] == 0.01
  })
}

test "a loss that comes around enters the lowest stage again" {
  with_server(() => {
    mia = set_up_programme()
    _ = cede(mia, "Back", 3, 1, `"share":0.5,"limit":1000`)
    (report, lines) = run_loss(mia, 120)
    expect column(lines, "subject") == [146.14, 102.29, 52.29]
    expect column(lines, "paid") == [43.84, 52.29, 26.14]
    expect by_company(report, "retained") == [50.01, 43.84, 26.15]
    expect by_company(report, "returned") == [26.14, 0, 18.29]
    expect report.json_at("unsettled") == "0.00"
  })
}

test "stages use up no rounds of a spiral" {
  with_server(() => {
    mia = set_up_network()
    _ = cede(mia, "First", 1, 3, `"share":1,"limit":10`)
    _ = cede(mia, "There", 1, 2, in_stage(2, `"share":1,"limit":1000000`))
    _ = cede(mia, "Back", 2, 1, in_stage(9, `"share":1,"limit":1000000`))
    (report, lines) = run_loss(mia, 11)
    expect column(lines, "subject") == [1011, 1001, 1000]
      and column(lines, "unsettled") == [0, 1, 0]
    expect by_company(report, "retained") == [0, 0, 10]
    expect stages_of(report, 1) == [[1, 1011, 10, 10, 0, 0], [2, 1001, 1001, 1000, 0, 1]]
  })
}

// ## Generated networks

// Enters a world as network 2, whose companies follow network 1's three.
fn enter_world(mia: TestClient, world: model.World) {
  _ = mia.post("/networks", named("Generated"))
  var losses = List<Lost>(), failures = List<Failed>()
  for at, cents in world.losses {
    expect mia.post("/networks/2/companies", named("Company {at}")).int_at("id") == at + 4
    losses.push(Lost { company_id: at + 4, amount: Money.units(cents) })
    pays = Fraction.units(world.pays[at])
    if pays < 1 { failures.push(Failed { company_id: at + 4, pays }) }
  }

  expect mia.post("/networks/2/scenarios", scenario("Any", losses, failures)).int_at("id") == 2

  var held = List<model.Deal>()
  for at, deal in world.deals {
    terms = "\"share\":{Fraction.units(deal.share)},\"threshold\":{Money.units(deal.threshold)},"
      + "\"limit\":{Money.units(deal.limit)},\"stage\":{deal.stage}"
    body = contract("Contract {at}", deal.cedent + 4, deal.reinsurer + 4, terms)
    reply = mia.post("/networks/2/contracts", body)
    if model.overlap(held + [deal]) {
      expect is_refused(reply, 409, "overlap")
    } else {
      expect reply.status() == 201
      held.push(deal)
    }
  }
}

// Totals the model's lines for one cedent, in the form of `stages_of`.
fn expected_stages(deals: [model.Deal], lines: [List<Int>], cedent: Int) -> List<List<Money>> {
  var stages = List<List<Money>>()
  for stage in 1..=9 {
    var held = List<List<Int>>()
    for at, deal in deals {
      if deal.cedent == cedent and deal.stage == stage { held.push(lines[at]) }
    }

    if held.is_empty() { continue }
    var entry: List<Money> = [Money(stage), Money.units(held[0][0])]
    for at in 1..=4 { entry.push(Money.units(held.sum(line => line[at]))) }
    stages.push(entry)
  }

  stages
}

test "a network that's entered, run and read back agrees with the model" (seed: u64) {
  set_time_limit(120s)
  with_server(() => {
    // Nothing of this other network and its report may get mixed in.
    mia = set_up_circle()
    _ = run(mia)

    wanted = model.draw_world(seed, 6, stages: each(1, 9))
    enter_world(mia, wanted)
    expect mia.post("/networks/2/scenarios/2/runs", "").int_at("id") == 2
    (report, lines) = (mia.get("/runs/2"), mia.get("/runs/2/contracts"))

    world = wanted.accepted()
    expected = model.report(world, 2000)
    expect report.json_at("loss") == "{Money.units(world.losses.sum())}"
    expect report.int_at("companies.size") == world.losses.size
    for rank in 0..world.losses.size {
      at = report.int_at("companies.{rank}.company_id") - 4
      expect report.text_at("companies.{rank}.name") == "Company {at}"
      expect_figures(report, "companies.{rank}", model.company_columns, expected.companies[at])
      expect stages_of(report, at + 4) == expected_stages(world.deals, expected.contracts, at)
    }

    var exhausted = List<Text>()
    expect lines.int_at("items.size") == world.deals.size
    for at, deal in world.deals {
      expect lines.text_at("items.{at}.cedent") == "Company {deal.cedent}"
      expect lines.text_at("items.{at}.reinsurer") == "Company {deal.reinsurer}"
      expect lines.int_at("items.{at}.stage") == deal.stage
      expect_figures(lines, "items.{at}", model.contract_columns, expected.contracts[at])
      if expected.exhausted[at] { exhausted.push(lines.json_at("items.{at}")) }
    }

    expect report.json_at("exhausted_contracts") == "[{exhausted.join(",")}]"
  })
}
