import server/scenarios { anonymous }
import ./calls { add_user, admin, named, with_token }
import ./main { with_server }
import ./replies { is_refused }

with main

test "a risk officer sees the networks that a modeler adds, and can't add one" {
  with_server(() => {
    (mia, rolf) = (add_user("mia", "modeler"), add_user("rolf", "risk_officer"))
    expect mia.post("/networks", named("2027")).status() == 201
    expect rolf.post("/networks", named("2028")).status() == 403
    expect rolf.get("/networks").json_at("items") == `[{"id":1,"name":"2027"}]`
  })
}

test "a network needs a token and a name of its own" {
  with_server(() => {
    expect anonymous().post("/networks", named("2027")).status() == 401
    expect with_token("eve", "a guess").post("/networks", named("2027")).status() == 401
    expect admin().post("/networks", named("2027")).text_at("name") == "2027"
    expect is_refused(admin().post("/networks", named("2027")), 409, "name_taken")
    for name in ["", " 2027", "a\0b"] {
      expect admin().post("/networks", named(name)).status() == 400
    }
  })
}
