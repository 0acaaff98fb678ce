// Starts the server on the databases that earlier versions left. All that they saved still opens.
import sql
import server/scenarios { TestClient }
import server/test_db
import ./calls { admin, named, open_account, paged_runs, run, sizes_of, storm, with_token }
import ./database { expect_breaks, refusal }
import ./main { with_older }
import ./names { Named, editable_kinds }
import ./replies { by_company, column, is_refused, stages_of }

with main

// ## Names

test "an older database's names stay taken, and any that it has twice can be renamed" {
  saved: Sql = `
    insert into network (name) values (U&'u\0308'), (U&'e\0301'), (U&'\00e9');
    insert into company (network_id, name) select 1, name from network order by id;
    insert into scenario (network_id, name) select 1, name from network order by id;
    insert into contract select id, 1, name, 1, 2, 0.1, 0, 5 from network
    `
  with_older(:before_line_checks, [saved], () => {
    for name in ["u\u{308}", "e\u{301}"] {
      for kind in Named.all {
        if kind is not :account {
          expect is_refused(kind.add(admin(), name), 409, "name_taken")
        }
      }
    }

    expect admin().put("/networks/1/companies/2", named("Twin")).status() == 200
  })
}

test "an older database's look-alike names are listed, run and taken, until they're edited" {
  saved: Sql = `
    insert into network (name) values ('2026');
    insert into company (network_id, name) values (1, 'Alpina'), (1, 'alpina'), (1, U&'Boreal\200b');
    insert into contract (network_id, name, cedent_id, reinsurer_id, share, threshold, max_payment)
      select 1, name, 1, 2, 0.1, 500, 5 from company order by id;
    insert into scenario (network_id, name) values (1, U&'Old\00a0storm');
    insert into scenario_loss values (1, 1, 1, 30), (1, 1, 2, 20), (1, 1, 3, 10)
    `
  with_older(:before_name_keys, [saved], () => {
    names = ["Alpina", "alpina", "Boreal\u{200b}"]
    report = admin().get("/runs/{run(admin()).int_at("id")}")
    for at, name in names {
      expect report.text_at("companies.{at}.name") == name
      expect report.json_at("companies.{at}.retained") == ["30.00", "20.00", "10.00"][at]
      expect report.int_at("companies.{at}.stages.size") == [1, 0, 0][at]
    }

    for kind in editable_kinds() {
      for at, name in names {
        expect admin().get(kind.path).text_at("items.{at}.name") == name
      }

      expect is_refused(kind.add(admin(), "ALPINA"), 409, "name_taken")
      expect is_refused(kind.rename(admin(), 2, "alpina"), 409, "name_taken")
      expect kind.rename(admin(), 3, "Boreal\u{200b}").status() == 400

      expect kind.rename(admin(), 2, "Alpina Life").status() == 200
      expect kind.rename(admin(), 3, "Boreal").status() == 200
      expect is_refused(kind.add(admin(), "alpina"), 409, "name_taken")
    }
  })
}

test "an older database's twin networks and scenarios keep their name taken, while either is left" {
  saved: Sql = `
    insert into network (name) values ('Gießen'), ('GIESSEN');
    insert into company (network_id, name) values (1, 'A'), (1, 'B'), (1, 'C');
    insert into scenario (network_id, name) select 1, name from network order by id
    `
  with_older(:before_name_keys, [saved], () => {
    for path in ["/networks", "/networks/1/scenarios"] {
      expect admin().get(path).json_at("items")
        == `[{"id":1,"name":"Gießen"},{"id":2,"name":"GIESSEN"}]`
    }

    // Only the second twins are left for each request to compare.
    keyless = test_db.rows(
      "select name from network where name_key is null union all select name from scenario where name_key is null"
    )
    expect keyless == [["GIESSEN"], ["GIESSEN"]]

    expect is_refused(admin().post("/networks", named("giessen")), 409, "name_taken")
    again = storm("giessen")
    for id in each([1, 2], [2, 1]) {
      expect is_refused(admin().post("/networks/1/scenarios", again), 409, "name_taken")
      expect admin().delete("/networks/1/scenarios/{id}").status() == 204
    }

    expect admin().post("/networks/1/scenarios", again).status() == 201
  })
}

test "older scenarios all get keys, however many there are and whatever other networks have" {
  saved: Sql = """
    insert into network (name) values ('2025'), ('2026');
    insert into scenario (network_id, name) select id, 'Storm ' || n from network, generate_series(1, 300) n
    """
  with_older(:before_name_keys, [saved], () => {
    expect test_db.rows("select count(*) from scenario where name_key = lower(name)") == [["600"]]
  })
}

// ## Reports

test "a report that was saved before its lines were checked is kept, and closed" {
  saved: Sql = """
    insert into network (name) values ('2026');
    insert into company (network_id, name) values (1, 'A'), (1, 'B');
    insert into contract values (1, 1, 'Quota', 1, 2, 0.5, 0, 50);
    with heading as (insert into run values (1, 1, 1, 'Storm', 1, now(), 100, 100, 0))
    insert into run_company values
      (1, 1, 'A', 1, 100, 0, 20, 0, 80, 30, 0), (1, 2, 'B', 0.4, 0, 20, 0, 0, 20, 0, 0);
    insert into run_contract values (1, 1, 'Quota', 'A', 'B', 0.5, 0, 50, 50, 20, 30, 0, true)
    """
  with_older(:before_line_checks, [saved], () => {
    expect admin().get("/runs/1").json_at("companies.0.unpaid") == "30.00"
    late: sql.Statement = "insert into run_company values (1, 9, 'X', 1, 0, 0, 0, 0, 0, 0, 0)"
    expect_breaks("run_company_comes_with_run", [late])
  })
}

// Reports 2 to 4 were saved in one microsecond, 5 in the one before, and 1 in the one after.
const older_reports: Sql = """
  insert into network (name) values ('2026');
  insert into company (network_id, name) values (1, 'A');
  insert into scenario (network_id, name) values (1, 'Storm');
  insert into scenario_loss values (1, 1, 1, 100);
  with heading as (
    insert into run (network_id, scenario_id, scenario_name, created_by, created_at, loss, retained, unsettled)
    select 1, 1, 'Storm', 1, timestamptz '2026-05-01 12:00Z' + n * interval '1 microsecond', 100, 100, 0
    from unnest(array[3, 2, 2, 2, 1]) n returning id)
  insert into run_company select id, 1, 'A', 1, 100, 0, 0, 0, 100, 0, 0 from heading
  """

test "an older report is as of when it was saved, and a new run is listed above it" {
  with_older(:before_line_checks, [older_reports], () => {
    expect admin().get("/runs/1").body
      == `{"id":1,"network_id":1,"scenario_id":1,"scenario_name":"Storm","created_by":1,`
        + `"created_at":"2026-05-01T12:00:00.000003Z","as_of":"2026-05-01T12:00:00.000003Z",`
        + `"scenario_loss":100.00,"loss":100.00,"retained":100.00,"unsettled":0.00,"companies":[`
        + `{"company_id":1,"name":"A","pays":1.000000,"loss":100.00,"assumed":0.00,`
        + `"recovered":0.00,"unsettled":0.00,"retained":100.00,"unpaid":0.00,"returned":0.00,`
        + `"stages":[]}],"exhausted_contracts":[]}`

    made = run(admin())
    expect admin().get("/networks/1/runs").json_at("items.0") == made.body
  })
}

test "pages show each run once, with ties by the higher id, while more runs are made" {
  with_older(:before_line_checks, [older_reports], () => {
    _ = run(admin())
    listed = paged_runs(each(1..=4), () => { expect run(admin()).status() == 201 })
    expect listed == [6, 1, 4, 3, 2, 5]
  })
}

// README.md's example and its report, as they were saved before there were stages. Boreal has since
// been renamed.
const older_example: Sql = """
  insert into network (name) values ('2027');
  insert into company (network_id, name) values (1, 'Alpina'), (1, 'Boreal Re'), (1, 'Corsair');
  insert into contract (network_id, name, cedent_id, reinsurer_id, share, threshold, max_payment) values
    (1, 'Layer', 1, 2, 1, 20, 80), (1, 'Retro', 2, 3, 0.5, 0, 500), (1, 'Back', 3, 1, 0.5, 0, 500);
  insert into scenario (network_id, name) values (1, 'Storm');
  insert into scenario_loss values (1, 1, 1, 100);
  insert into scenario_failure values (1, 1, 3, 0.4);
  with heading as (insert into run values (default, 1, 1, 'Storm', 1, now(), 100, 100, 0)),
  burdens as (insert into run_company values (1, 1, 'Alpina', 1, 100, 8, 80, 0, 28, 0, 8),
    (1, 2, 'Boreal', 1, 0, 80, 16, 0, 64, 24, 0), (1, 3, 'Corsair', 0.4, 0, 16, 8, 0, 8, 0, 0))
  insert into run_contract values (1, 1, 'Layer', 'Alpina', 'Boreal', 1, 20, 80, 80, 80, 0, 0, true),
    (1, 2, 'Retro', 'Boreal', 'Corsair', 0.5, 0, 500, 40, 16, 24, 0, false),
    (1, 3, 'Back', 'Corsair', 'Alpina', 0.5, 0, 500, 8, 8, 0, 0, false)
  """

test "older contracts and reports are in stage 1, whatever has become of their companies" {
  with_older(:before_stages, [older_example], () => {
    listed = admin().get("/networks/1/contracts")
    (report, lines) = (admin().get("/runs/1"), admin().get("/runs/1/contracts"))
    expect column(listed, "stage") == [1, 1, 1] and column(lines, "stage") == [1, 1, 1]
    expect column(lines, "subject") == [108, 80, 16]
    expect stages_of(report, 2) == [[1, 80, 40, 16, 24, 0]]
    expect report.json_at("exhausted_contracts") == "[{lines.json_at("items.0")}]"

    expect run(admin()).int_at("id") == 2
    expect admin().get("/runs/2/contracts").body == lines.body.replace("Boreal", "Boreal Re")
    expect admin().get("/runs/2").json_at("companies")
      == report.json_at("companies").replace("Boreal", "Boreal Re")

    // Boreal is deleted, and another company takes its old name.
    for row in ["contracts/1", "contracts/2", "companies/2"] {
      expect admin().delete("/networks/1/{row}").status() == 204
    }

    expect admin().put("/networks/1/companies/1", named("Boreal")).status() == 200
    expect admin().get("/runs/1").body == report.body
    expect admin().get("/runs/1/contracts").body == lines.body
  })
}

// A run of Flood through the programme, as it was saved before a run could take a total.
const older_flood: Sql = """
  insert into network (name) values ('Programme');
  with heading as (insert into run values (default, 1, 1, 'Flood', 1, now(), 160, 160, 0, now())),
  burdens as (insert into run_company values (1, 1, 'Alpina', 1, 120, 0, 70, 0, 50, 0, 0),
    (1, 2, 'Boreal', 1, 40, 36, 0, 0, 76, 0, 0), (1, 3, 'Corsair', 1, 0, 34, 0, 0, 34, 0, 0))
  insert into run_contract values
    (1, 1, 'Share', 'Alpina', 'Boreal', 0.3, 0, 1000, 36, 36, 0, 0, false, 1, 120),
    (1, 2, 'Layer', 'Alpina', 'Corsair', 1, 50, 100, 34, 34, 0, 0, false, 2, 84)
  """

test "an older run shows its loss as its scenario's" {
  with_older(:before_totals, [older_flood], () => {
    report = admin().get("/runs/1")
    expect sizes_of(report) == [160, 160]
    expect by_company(report, "loss") == [120, 40, 0]
    expect by_company(report, "retained") == [50, 76, 34]
  })
}

// ## Accounts

// Each account's token is made of its id, 64 times.
const older_accounts: Sql = """
  insert into account (name, role) values ('Rolf', 'risk_officer'), ('rolf', 'admin');
  update account set token_hash = sha256(repeat(id::text, 64)::bytea)
  """

fn older_client(id: Int) -> TestClient { with_token("account {id}", "{id}".repeat(64)) }

test "a token that an earlier version issued for the first admin has ended, and no other has" {
  with_older(:before_account_rules, [older_accounts, older_flood], () => {
    for id in [2, 3] {
      expect by_company(older_client(id).get("/runs/1"), "retained") == [50, 76, 34]
    }

    expect older_client(1).get("/runs/1").status() == 401
    expect admin().get("/accounts").json_at("items.0.has_token") == "true"
  })
}

test "an older database's twin accounts keep their names and tokens, and count as taken" {
  with_older(:before_account_rules, [older_accounts], () => {
    expect is_refused(open_account("ROLF", "modeler"), 409, "name_taken")
    expect admin().get("/accounts").json_at("items")
      == `[{"id":1,"name":"admin","role":"admin","has_token":true},`
        + `{"id":2,"name":"Rolf","role":"risk_officer","has_token":true},`
        + `{"id":3,"name":"rolf","role":"admin","has_token":true}]`
    for id in [2, 3] { expect older_client(id).get("/networks").status() == 200 }

    // Only the second twin is left for each request to compare.
    expect test_db.rows("select name from account where name_key is null") == [["rolf"]]

    // An older build that's still serving adds accounts with no key.
    expect refusal(["insert into account (name, role) values ('Mia', 'modeler')"]) is none
    expect is_refused(open_account("MIA", "modeler"), 409, "name_taken")
  })
}
