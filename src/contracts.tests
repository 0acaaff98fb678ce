import tasks
import server/scenarios { Reply, TestClient }
import ./calls {
  add_user, cede, contract, edit_layer, edit_share, in_stage, layer_terms, named, run_loss,
  set_up_network, set_up_programme, share_terms,
}
import ./main { with_server }
import ./money { Money }
import ./replies { by_company, column, is_refused }

with main

test "a contract covers a share or a slice, and can be replaced or deleted" {
  with_server(() => {
    mia = set_up_network()
    quota = cede(mia, "Quota", 1, 2, `"share":0.25,"limit":500`)
    expect quota.contains(`"share":0.250000,"threshold":0.00,"limit":500.00`)
    layer = cede(mia, "Layer", 2, 3, `"threshold":100.5,"limit":50`)
    expect layer.contains(`"share":1.000000,"threshold":100.50,"limit":50.00`)

    larger = contract("Quota", 1, 3, `"share":1,"limit":900`)
    replaced = mia.put("/networks/1/contracts/1", larger)
    expect replaced.contains(
      `"reinsurer_id":3,"stage":1,"share":1.000000,"threshold":0.00,"limit":900.00`
    )
    expect mia.put("/networks/2/contracts/1", larger).status() == 404

    expect mia.delete("/networks/1/companies/2").status() == 409
    expect mia.delete("/networks/1/contracts/2").status() == 204
    expect mia.delete("/networks/1/companies/2").status() == 204
    expect mia.get("/networks/1/contracts").json_at("items") == "[{replaced.body}]"
  })
}

test "a contract needs sound terms, and two companies of its network" {
  with_server(() => {
    mia = set_up_network()
    for terms in [
      `"share":0.5`,
      `"limit":10`,
      `"share":0,"limit":10`,
      `"share":1.01,"limit":10`,
      `"share":1,"limit":0`,
      `"share":1,"limit":10.001`,
      `"share":1,"limit":1000000000000.01`,
      `"threshold":-1,"limit":10`,
    ] {
      expect cede(mia, "Odd", 1, 2, terms).status() == 400
    }

    _ = mia.post("/networks", named("2028"))
    outsider = mia.post("/networks/2/companies", named("Delta")).int_at("id")
    terms = `"share":0.1,"limit":10`
    expect is_refused(cede(mia, "Odd", 1, 1, terms), 400, "same_company")
    expect is_refused(cede(mia, "Odd", 1, outsider, terms), 400, "unknown_company")
    expect cede(mia, "Sound", 1, 2, terms).status() == 201
    expect is_refused(cede(mia, "Sound", 2, 3, terms), 409, "name_taken")
  })
}

test "a stage is a whole number from 1 to 9" {
  with_server(() => {
    mia = set_up_programme()
    for stage in ["0", "10", "-1", "1.5", "null", `"2"`, "true", "99999999999999999999"] {
      terms = "\"stage\":{stage},{layer_terms}"
      for reply in [cede(mia, "Odd", 2, 3, terms), edit_layer(mia, terms)] {
        expect is_refused(reply, 400, field: "stage")
      }
    }

    expect edit_layer(mia, in_stage(9, layer_terms)).int_at("stage") == 9
    expect mia.get("/networks/1/contracts").int_at("items.1.stage") == 9
  })
}

// ## Overlaps

test "a company can't cede more than all of a slice, by adding a contract or by changing one" {
  with_server(() => {
    mia = set_up_network()
    _ = cede(mia, "Quota", 1, 2, `"share":0.3,"limit":1000`)
    refused = cede(mia, "Layer", 1, 3, `"threshold":100,"limit":70`)
    expect is_refused(refused, 409, "overlap", saying: "just above 100.00")
    expect cede(mia, "Layer", 1, 3, `"share":0.7,"threshold":100,"limit":70`).status() == 201

    larger = contract("Quota", 1, 2, `"share":0.31,"limit":1000`)
    expect is_refused(mia.put("/networks/1/contracts/1", larger), 409, "overlap")
  })
}

test "contracts overlap only within a stage, whether they're added or moved" {
  with_server(() => {
    mia = set_up_programme()
    before = mia.get("/networks/1/contracts")
    expect before.int_at("items.0.stage") == 1 and before.int_at("items.1.stage") == 2

    tenth = `"share":0.1,"limit":1000`
    moved = edit_layer(mia, in_stage(1, layer_terms))
    expect is_refused(moved, 409, "overlap", saying: "in stage 1 ")
    expect is_refused(edit_layer(mia, layer_terms), 400, field: "stage")
    added = cede(mia, "Tenth", 1, 2, in_stage(2, tenth))
    expect is_refused(added, 409, "overlap", saying: "in stage 2 ")
    expect mia.get("/networks/1/contracts").body == before.body
    expect cede(mia, "Tenth", 1, 2, in_stage(3, tenth)).status() == 201
  })
}

test "modelers who cede the same slice at once can't take more than all of it" {
  with_server(() => {
    modelers = [set_up_network(), add_user("max", "modeler"), add_user("meg", "modeler")]
    statuses = simulate(only: [], () => tasks.map_index(3, at => {
      cede(modelers[at], "Quota {at}", 1, 2, `"share":0.4,"limit":100`).status()
    }))

    expect statuses.sorted() == [201, 201, 409]
  })
}

test "of modelers who fill one stage at once, by moving a contract or adding one, just one does" {
  set_time_limit(120s)
  with_server(() => {
    modelers = [set_up_programme(), add_user("max", "modeler"), add_user("meg", "modeler")]
    replies = simulate(only: [], () => tasks.map_index(3, at => match at {
      0 => edit_share(modelers[at], in_stage(5, share_terms))
      1 => edit_layer(modelers[at], in_stage(5, layer_terms))
      else => cede(modelers[at], "Most", 1, 2, in_stage(5, `"share":0.8,"limit":1000`))
    }))

    expect replies.count(reply => reply.status() < 300) == 1
    expect replies.count(reply => is_refused(reply, 409, "overlap", saying: "in stage 5 ")) == 2
  })
}

// ## Terms that are left out

// What each company keeps if Alpina loses 150.
fn kept_of_150(mia: TestClient) -> List<Money> { by_company(run_loss(mia, 150).0, "retained") }

test "an edit has to state a share or a threshold that isn't the default" {
  with_server(() => {
    mia = set_up_network()
    added = cede(mia, "Share", 1, 2, `"share":0.3,"threshold":50,"limit":100`)
    expect is_refused(edit_share(mia, `"threshold":50,"limit":120`), 400, field: "share")
    expect is_refused(edit_share(mia, `"share":0.3,"limit":120`), 400, field: "threshold")
    expect is_refused(edit_share(mia, `"limit":120`), 400, "no_terms")
    expect mia.get("/networks/1/contracts").json_at("items") == "[{added.body}]"
    expect kept_of_150(mia) == [120, 30, 0]

    expect edit_share(mia, `"share":1,"threshold":50,"limit":120`).status() == 200
    expect kept_of_150(mia) == [50, 100, 0]
    expect edit_share(mia, `"threshold":50,"limit":90`).status() == 200
    expect kept_of_150(mia) == [60, 90, 0]
  })
}

test "an edit has to state a stage that isn't the default" {
  with_server(() => {
    mia = set_up_network()
    terms = `"share":0.5,"threshold":50,"limit":100`
    _ = cede(mia, "Share", 1, 2, share_terms)
    _ = cede(mia, "Layer", 1, 3, in_stage(2, terms))
    expect is_refused(edit_layer(mia, terms), 400, field: "stage")
    expect kept_of_150(mia) == [77.50, 45, 27.50]

    expect edit_layer(mia, in_stage(1, terms)).status() == 200
    expect kept_of_150(mia) == [55, 45, 50]
    expect edit_share(mia, share_terms).status() == 200
  })
}

test "a null share or threshold isn't taken for the default" {
  with_server(() => {
    mia = set_up_network()
    added = cede(mia, "Share", 1, 2, `"share":1,"threshold":0,"limit":100`)
    for (field, terms) in [
      ("share", `"share":null,"threshold":50,"limit":100`),
      ("threshold", `"share":0.3,"threshold":null,"limit":100`),
    ] {
      expect is_refused(cede(mia, "Blank", 2, 3, terms), 400, field: field)
      expect is_refused(edit_share(mia, terms), 400, field: field)
    }

    expect mia.get("/networks/1/contracts").json_at("items") == "[{added.body}]"
    layer = cede(mia, "Layer", 2, 3, layer_terms)
    expect layer.status() == 201 and layer.contains(`"stage":1,"share":1.000000,"threshold":50.00`)
  })
}

// The terms that have a default. Each has that, and another value.
table Term  | default: Money | other: Money {
  share     | 1              | 0.3
  threshold | 0              | 50
  stage     | 1              | 2
}

type Stated = left_out | null | default | other

// A body with a limit, and with each Term as `stated` says.
fn stating(stated: [Stated], limit: Int) -> Text {
  var terms = "\"limit\":{limit}"
  for at, term in Term.all {
    value = match stated[at] {
      :left_out => continue
      :null => "null"
      :default => term.default.text().without_trailing_zeros()
      :other => term.other.text().without_trailing_zeros()
    }

    terms.add(",\"{term.name}\":{value}")
  }

  terms
}

test "whatever a contract's terms, an edit sets those that it states and changes no other" {
  with_server(() => {
    mia = set_up_network()
    held = Term.all.map(_ => each(Stated.default, Stated.other))
    _ = cede(mia, "Share", 1, 2, stating(held, 100))
    for choice in 0..64 {
      stated = [choice % 4, choice / 4 % 4, choice / 16].map(at => Stated.all[at])
      before = edit_share(mia, stating(held, 100))
      reply = edit_share(mia, stating(stated, 120))
      after = mia.get("/networks/1/contracts")

      var at_fault = List<Text>()
      for at, term in Term.all {
        if stated[at] is :null or (stated[at] is :left_out and held[at] is :other) {
          at_fault.push(term.name)
        }
      }

      if stated[..2] == [:left_out, :left_out] and stated[2] is not :null {
        expect is_refused(reply, 400, "no_terms")
      } else if not at_fault.is_empty() {
        expect at_fault.any(field => is_refused(reply, 400, field: field))
      } else {
        expect reply.status() == 200 and column(after, "limit") == [120]
        for at, term in Term.all {
          wanted = if stated[at] is :left_out { held[at] } else { stated[at] }
          expect column(after, term.name)
            == [if wanted is :other { term.other } else { term.default }]
        }

        continue
      }

      expect after.json_at("items") == "[{before.body}]"
    }
  })
}

// ## The order of refusals

test "a new contract with many faults is told of them in a fixed order" {
  with_server(() => {
    mia = set_up_network()
    expect cede(mia, "Share", 1, 2, `"share":0.6,"limit":100`).status() == 201

    half = `"share":0.5,"limit":100`
    expect is_refused(cede(mia, "SHARE", 9, 9, `"limit":100`), 400, "no_terms")
    expect is_refused(cede(mia, "SHARE", 9, 9, half), 400, "same_company")
    expect is_refused(cede(mia, "SHARE", 1, 9, half), 400, "unknown_company")
    expect is_refused(cede(mia, "SHARE", 1, 3, half), 409, "name_taken")
    expect is_refused(cede(mia, "Extra", 1, 3, half), 409, "overlap")
    expect cede(mia, "Extra", 1, 3, `"share":0.4,"limit":100`).status() == 201
  })
}

// Sends an edit of the second contract, with Alpina as its cedent.
fn edit_second(client: TestClient, name: Str, reinsurer: Int, terms: Str) -> Reply {
  client.put("/networks/1/contracts/2", contract(name, 1, reinsurer, terms))
}

test "an edit with many faults is told of them in a fixed order" {
  with_server(() => {
    mia = set_up_network()
    (bare, above) = (`"limit":100`, `"threshold":50,"limit":100`)
    half = `"share":0.5,"threshold":50,"limit":100`
    expect cede(mia, "Share", 1, 2, `"share":0.6,"limit":100`).status() == 201
    expect cede(mia, "Layer", 1, 3, in_stage(2, half)).status() == 201

    expect mia.put("/networks/1/contracts/9", contract("SHARE", 1, 1, bare)).status() == 404
    expect is_refused(edit_second(mia, "SHARE", 1, bare), 400, "no_terms")
    expect is_refused(edit_second(mia, "SHARE", 1, above), 400, field: "share")
    expect is_refused(edit_second(mia, "SHARE", 1, half), 400, field: "stage")
    expect is_refused(edit_second(mia, "SHARE", 1, in_stage(1, half)), 400, "same_company")
    expect is_refused(edit_second(mia, "SHARE", 3, in_stage(1, half)), 409, "name_taken")
    expect is_refused(edit_second(mia, "Layer", 3, in_stage(1, half)), 409, "overlap")
    expect edit_second(mia, "Layer", 3, in_stage(2, half)).status() == 200
  })
}
