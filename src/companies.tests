import ./calls { add_user, named, set_up_network }
import ./main { with_server }
import ./replies { is_refused }

with main

test "a company has a name of its own in its network, and can be renamed or deleted" {
  with_server(() => {
    mia = set_up_network()
    expect is_refused(mia.post("/networks/1/companies", named("Alpina")), 409, "name_taken")
    expect is_refused(mia.put("/networks/1/companies/2", named("Alpina")), 409, "name_taken")
    expect mia.put("/networks/1/companies/2", named("Bündner Rück")).status() == 200
    expect mia.delete("/networks/1/companies/3").status() == 204
    expect mia.get("/networks/1/companies").json_at("items")
      == `[{"id":1,"name":"Alpina"},{"id":2,"name":"Bündner Rück"}]`
  })
}

test "a company is only found through its own network" {
  with_server(() => {
    mia = set_up_network()
    expect mia.get("/networks/2/companies").status() == 404
    expect mia.post("/networks/2/companies", named("Alpina")).status() == 404

    _ = mia.post("/networks", named("2028"))
    expect mia.post("/networks/2/companies", named("Alpina")).status() == 201
    expect mia.get("/networks/2/companies").int_at("items.size") == 1
    expect mia.put("/networks/2/companies/1", named("Other")).status() == 404
    expect mia.delete("/networks/2/companies/1").status() == 404
  })
}

test "a full network tells of a taken name first, and its companies can still be renamed" {
  with_server(() => {
    (mia, path) = (add_user("mia", "modeler"), "/networks/1/companies")
    _ = mia.post("/networks", named("2027"))
    for at in 0..200 { expect mia.post(path, named("C{at}")).status() == 201 }

    expect is_refused(mia.post(path, named("c7")), 409, "name_taken")
    expect is_refused(mia.post(path, named("Extra")), 409, "network_full")
    expect mia.put("{path}/1", named("Extra")).status() == 200
  })
}
