import ./calls { Lost, losses_of, scenario, set_up_network, storm }
import ./main { with_server }
import ./replies { is_refused }

with main

test "a scenario keeps its losses and failures, and its companies, until it's deleted" {
  with_server(() => {
    mia = set_up_network()
    expect mia.post("/networks/1/scenarios", storm()).status() == 201
    expect is_refused(mia.post("/networks/1/scenarios", storm()), 409, "name_taken")
    expect mia.get("/networks/1/scenarios").json_at("items") == `[{"id":1,"name":"Storm"}]`

    shown = mia.get("/networks/1/scenarios/1")
    expect shown.contains(`"losses":[{"company_id":1,"amount":100.00}]`)
    expect shown.contains(`"failures":[{"company_id":3,"pays":0.400000}]`)
    expect mia.get("/networks/2/scenarios/1").status() == 404

    for id in [1, 3] {
      expect mia.delete("/networks/1/companies/{id}").status() == 409
    }

    expect mia.delete("/networks/1/scenarios/1").status() == 204
    for id in [1, 3] {
      expect mia.delete("/networks/1/companies/{id}").status() == 204
    }
  })
}

test "a scenario needs a loss, and names each company of its network at most once in a list" {
  with_server(() => {
    mia = set_up_network()
    loss = `"losses":[{"company_id":1,"amount":5}]`
    for fields in [
      `"losses":[]`,
      `"losses":[{"company_id":1,"amount":-5}]`,
      `"losses":[{"company_id":9,"amount":5}]`,
      `"losses":[{"company_id":1,"amount":5},{"company_id":1,"amount":6}]`,
      loss + `,"failures":[{"company_id":9}]`,
      loss + `,"failures":[{"company_id":2,"pays":1}]`,
      loss + `,"failures":[{"company_id":2},{"company_id":2,"pays":0.5}]`,
    ] {
      expect mia.post("/networks/1/scenarios", `{"name":"Odd",` + fields + "\}").status() == 400
    }

    expect mia.get("/networks/1/scenarios").int_at("items.size") == 0
  })
}

test "a scenario is told of a repeated company, then an unknown one, and then a taken name" {
  with_server(() => {
    (mia, path) = (set_up_network(), "/networks/1/scenarios")
    expect mia.post(path, storm()).status() == 201

    unknown = Lost { company_id: 9, amount: 5 }
    expect is_refused(
      mia.post(path, scenario("STORM", [unknown, unknown])),
      400,
      "repeated_company",
    )
    expect is_refused(mia.post(path, scenario("STORM", [unknown])), 400, "unknown_company")
    expect is_refused(mia.post(path, scenario("STORM", losses_of([5]))), 409, "name_taken")
  })
}
