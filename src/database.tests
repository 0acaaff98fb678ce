// The rules that the database enforces by itself, tried with SQL that a faulty route might send.
import random
import sql
import tasks
import server/test_db
import ./calls {
  Failed, add_losses, admin, cede, in_stage, named, run, run_loss, set_up_circle, set_up_network,
  set_up_programme,
}
import ./cover { Cover }
import ./main { with_server }
import ./money { Fraction, Money }
import ./replies { is_refused }

with main

// Sends these in one transaction, as a faulty route might, and returns why they were refused.
pub fn refusal(statements: [sql.Statement]) -> Text? {
  with db.Pool = db.new_pool(), db.Db = test_db.of_scene() {
    db.transaction(tx => for statement in statements { tx.execute(statement) }) catch e {
      return "{e.detail()}"
    }
  }

  none
}

pub fn expect_breaks(rule: Str, statements: [sql.Statement]) {
  reason = refusal(statements) else "it was accepted"
  expect reason.contains(rule)
}

test "the database refuses a stored token for the first admin" {
  with_server(() => {
    expect_breaks("first_admin_stores_no_token", ["update account set token_hash = 'any'"])
  })
}

// ## Reports

// Saves a copy of the first report, after an edit to its `heading`, `burdens` or `claims`.
fn copy_of_report(change: sql.Statement) -> List<sql.Statement> {
  [
    "create temp table heading on commit drop as select * from run",
    "create temp table burdens on commit drop as select * from run_company",
    "create temp table claims on commit drop as select * from run_contract",
    "update heading set id = 2, created_at = now()",
    "update burdens set run_id = 2",
    "update claims set run_id = 2",
    change,
    "insert into run select * from heading",
    "insert into run_company select * from burdens",
    "insert into run_contract select * from claims",
  ]
}

test "the database refuses a report that breaks a rule" {
  with_server(() => {
    _ = run(set_up_circle())
    faults: List<(Str, sql.Statement)> = [
      ("read_before_saved", "update heading set as_of = now() + interval '1 microsecond'"),
      ("run_adds_up", "update heading set loss = 100.01"),
      ("run_totals_its_companies", "update burdens set loss = loss + 5, retained = retained + 5"),
      ("run_totals_its_companies", "update heading set loss = 101, unsettled = 1"),
      ("company_adds_up", "update burdens set loss = loss + 0.01"),
      ("unpaid_is_retained", "update burdens set unpaid = retained + 0.01"),
      ("no_negative_amount", "update burdens set loss = loss - 1, assumed = assumed + 1"),
      ("returned_was_passed_on", "update burdens set returned = -0.01"),
      ("returned_was_passed_on", "update burdens set returned = assumed"),
      ("returned_was_passed_on", "update burdens set returned = recovered"),
      ("claim_adds_up", "update claims set claimed = 40.01 where name = 'Retro'"),
      ("no_negative_part", "update claims set paid = 41, unpaid = -1 where name = 'Retro'"),
      ("within_limit", "update claims set claimed = 81, paid = 81 where name = 'Layer'"),
      ("claim_within_limit", "update claims set max_payment = 39 where name = 'Retro'"),
      ("exhausted_at_limit", "update claims set is_exhausted = false"),
      ("exhausted_at_limit", "update claims set is_exhausted = true"),
      ("total_their_contracts", "delete from claims where name = 'Back'"),
      ("total_their_contracts", "update claims set cedent = 'Boreal' where name = 'Back'"),
      ("total_their_contracts", "update claims set reinsurer = 'Boreal' where name = 'Back'"),
      ("total_their_contracts", "update claims set claimed = 9, unsettled = 1 where name = 'Back'"),
      ("total_their_contracts", "update burdens set unpaid = 0"),
    ]

    for (rule, fault) in faults { expect_breaks(rule, copy_of_report(fault)) }
    expect refusal(copy_of_report("update heading set scenario_name = 'Copy'")) is none
  })
}

test "the database refuses a report whose stages don't fit together" {
  with_server(() => {
    mia = set_up_programme()
    _ = cede(mia, "Top", 1, 2, in_stage(2, `"threshold":150,"limit":100`))
    _ = run_loss(mia, 120)
    faults: List<(Str, sql.Statement)> = [
      ("line_stage_in_range", "update claims set stage = stage - 1"),
      ("line_stage_in_range", "update claims set stage = stage + 8"),
      ("later_stage_has_subject", "update claims set subject = null"),
      ("claimed_twice", "update claims set subject = 84.01 where stage = 2"),
      ("claimed_twice", "update claims set subject = 33.99 where stage = 2"),
      ("claimed_twice", "update claims set subject = 83.99 where name = 'Top'"),
      ("claimed_twice", "update claims set subject = 120.01 where stage = 1"),
    ]

    for (rule, fault) in faults { expect_breaks(rule, copy_of_report(fault)) }
    expect refusal(copy_of_report("update claims set stage = 3 * stage")) is none
  })
}

test "the database refuses to change a report" {
  with_server(() => {
    mia = set_up_circle()
    _ = mia.post("/networks/1/companies", named("Bystander"))
    _ = cede(mia, "Unused", 4, 1, `"share":1,"limit":5`)
    _ = run(mia)
    expect_breaks("run_is_final", ["update run set scenario_name = 'Calm'"])
    expect_breaks("run_company_is_final", ["update run_company set pays = 0"])
    expect_breaks("run_contract_is_final", ["update run_contract set name = 'Other'"])
    expect refusal(["delete from run_company where retained = 8"]) is not none
    expect refusal(["delete from run_contract"]) is not none

    // The bystander's lines are all zeros, so no total would miss them.
    expect_breaks("run_company_is_kept", ["delete from run_company where company_id = 4"])
    expect_breaks("run_contract_is_kept", ["delete from run_contract where contract_id = 4"])
    expect refusal(["truncate run cascade"]) is not none
  })
}

test "the database refuses new lines for a finished report, even if they change no total" {
  with_server(() => {
    _ = run(set_up_circle())
    company: sql.Statement = "insert into run_company values (1, 9, 'X', 1, 0, 0, 0, 0, 0, 0, 0)"
    unused: sql.Statement = "insert into run_contract values (1, 9, 'X', 'Alpina', 'Boreal', 1, 500, 10, 0, 0, 0, 0, false)"
    expect_breaks("run_company_comes_with_run", [company])
    expect_breaks("run_contract_comes_with_run", [unused])

    // Nor can they ride along with another report.
    expect_breaks("run_company_comes_with_run", copy_of_report(company))
    expect_breaks("run_contract_comes_with_run", copy_of_report(unused))
  })
}

// ## Overlaps

fn insert_contract(name: Str, share: Fraction, threshold: Money, limit: Money) -> sql.Statement {
  """
    insert into contract (network_id, name, cedent_id, reinsurer_id, share, threshold, max_payment)
    values (1, {name}, 1, 2, {share}, {threshold}, {limit})
    """
}

test "the database refuses an overlap that a route didn't check for" {
  with_server(() => {
    mia = set_up_circle()
    rule = "stage_cedes_at_most_all"
    expect_breaks(rule, [insert_contract("Sliver", 0.000001, 99.99, 5)])
    expect_breaks(rule, ["update contract set cedent_id = 1 where name = 'Retro'"])

    // This one runs out between 133.33 and 133.34.
    expect refusal([insert_contract("Second", 0.3, 100, 10)]) is none
    expect_breaks(rule, [insert_contract("Third", 1, 133.33, 5)])
    expect refusal([insert_contract("Third", 1, 133.34, 5)]) is none
    expect_breaks(rule, ["update contract set max_payment = 80.01 where name = 'Layer'"])
    expect_breaks(rule, ["update contract set threshold = 20.01 where name = 'Layer'"])
    expect_breaks(rule, ["update contract set share = 0.29 where name = 'Second'"])
    expect run(mia).status() == 201
  })
}

test "the database refuses a move into a stage that's full, or doesn't exist" {
  with_server(() => {
    _ = set_up_programme()
    expect_breaks("stage_cedes_at_most_all", ["update contract set stage = 2"])
    expect_breaks("stage_in_range", ["update contract set stage = stage - 1"])
    expect_breaks("stage_in_range", ["update contract set stage = stage + 8"])
    expect refusal(["update contract set stage = stage + 7"]) is none
  })
}

test "the database lets in no overlap from unchecked writes that are made at once" {
  with_server(() => {
    _ = set_up_network()
    refusals = simulate(only: [], () => tasks.map_index(3, at => {
      refusal([insert_contract("Quota {at}", 0.4, 0, 100)])
    }))

    expect refusals.count(reason => reason is none) == 2
    expect admin().get("/networks/1/contracts").int_at("items.size") == 2
  })
}

test "the database and the routes agree, to the cent, on where a contract runs out" (seed: u64) {
  with_server(() => {
    _ = set_up_network()
    var rng = random.new(seed)
    for digits in 1..=13 {
      // Work back from where it runs out, so that a threshold can be that high.
      share = 1 + rng.below(1_000_000)
      limit = 1 + Int(i128(rng.below(10.pow(digits))) * share / 1_000_000)
      end = Int(i128(limit) * 1_000_000 / share)
      lower = Cover { share: Fraction.units(share), threshold: 0, limit: Money.units(limit) }
      for cents in end - 1..=end + 1 {
        upper = Cover { share: 1, threshold: Money.units(cents), limit: 1 }
        reason = refusal([
          "delete from contract",
          insert_contract("Lower", lower.share, lower.threshold, lower.limit),
          insert_contract("Upper", upper.share, upper.threshold, upper.limit),
        ])
        expect (reason is none) == (cover.find_overlap([lower, upper]) is none)
      }
    }
  })
}

// ## Limits

fn insert_companies(count: Int) -> sql.Statement {
  "insert into company (network_id, name) select 1, n::text from generate_series(1, {count}) n"
}

fn insert_layers(count: Int) -> sql.Statement {
  """
    insert into contract (network_id, name, cedent_id, reinsurer_id, share, threshold, max_payment)
    select 1, n::text, 1, 2, 1, 100 + n, 1 from generate_series(1, {count}) n
    """
}

test "the database keeps a network within the limits that a run relies on" {
  with_server(() => {
    _ = set_up_circle()
    expect_breaks("terms_are_amounts", ["update contract set threshold = 1000000000000.01"])
    expect_breaks("terms_are_amounts", ["update contract set max_payment = 1000000000000.01"])
    expect_breaks("loss_is_amount", ["update scenario_loss set amount = 1000000000000.01"])
    expect_breaks("network_has_room_for_companies", [insert_companies(198)])
    expect_breaks("network_has_room_for_contracts", [insert_layers(1998)])
    expect refusal([insert_companies(197), insert_layers(1997)]) is none
  })
}

test "one company can buy all of a network's contracts" {
  with_server(() => {
    mia = set_up_network()
    expect refusal([insert_layers(1999)]) is none
    expect is_refused(cede(mia, "Top", 1, 3, `"threshold":2099.99,"limit":500`), 409, "overlap")
    expect cede(mia, "Top", 1, 3, `"threshold":2100,"limit":500`).status() == 201
    _ = add_losses(mia, "Storm", [3000], [Failed { company_id: 3, pays: 0.4 }])
    report = mia.get("/runs/{run(mia).int_at("id")}")
    expect report.json_at("companies.0.retained") == "1999.00"
    expect report.json_at("companies.1.retained") == "801.00"
    expect report.int_at("exhausted_contracts.size") == 2000
  })
}
