import tasks
import server/scenarios { kill, start, wait }
import ./calls { add_user, admin, open_account, with_token }
import ./main { admin_token, with_server }
import ./replies { is_refused }

with main

test "only an admin hands out tokens, and a token can be replaced or withdrawn" {
  with_server(() => {
    mia = add_user("mia", "modeler")
    expect mia.get("/networks").status() == 200
    expect mia.get("/accounts").status() == 403
    expect mia.post("/accounts", `{"name":"me","role":"admin"}`).status() == 403
    expect mia.post("/accounts/1/token", "").status() == 403
    expect mia.delete("/accounts/1/token").status() == 403

    renewed = with_token("mia", admin().post("/accounts/2/token", "").text_at("token"))
    expect mia.get("/networks").status() == 401 and renewed.get("/networks").status() == 200

    expect admin().delete("/accounts/2/token").status() == 204
    expect renewed.get("/networks").status() == 401
    expect admin().get("/accounts").json_at("items.1")
      == `{"id":2,"name":"mia","role":"modeler","has_token":false}`
  })
}

test "an admin who is losing their token can't hold a request open to get another" {
  with_server(() => {
    eve = add_user("eve", "admin")
    (held, _) = tasks.all(
      () => eve.with_slow_body(2s).post("/accounts/2/token", "\{    \}"),
      () => {
        wait(1s)
        expect admin().delete("/accounts/2/token").status() == 204
      },
    )

    expect held.status() == 401
    expect admin().get("/accounts").json_at("items.1.has_token") == "false"
  })
}

fn restart_with(token: Str) {
  kill()
  Keys.put("ADMIN_TOKEN", token.bytes)
  start([])
}

test "the first admin's token can only be changed by its setting" {
  with_server(() => {
    (eve, mia) = (add_user("eve", "admin"), add_user("mia", "modeler"))
    for method in ["POST", "DELETE"] {
      for caller in [admin(), eve] {
        reply = caller.call(method, "/accounts/1/token", "")
        expect is_refused(reply, 409, "admin_token", saying: "Change that setting")
      }

      expect mia.call(method, "/accounts/1/token", "").status() == 403
    }

    expect admin().get("/accounts").json_at("items.0")
      == `{"id":1,"name":"admin","role":"admin","has_token":true}`

    restart_with("the token after a leak")
    expect admin().get("/accounts").status() == 401
    expect with_token("admin", "the token after a leak").get("/accounts").status() == 200
    expect eve.get("/accounts").status() == 200
  })
}

type AccountId = Int where 1 <= it <= 3
type TokenStep = issue(AccountId) | withdraw(AccountId) | change_setting
type TokenSteps = List<TokenStep> where it.size <= 8

test "an account has one working token if the list says so, and otherwise none" (
  steps: TokenSteps,
) {
  set_time_limit(120s)
  with_server(() => {
    _ = (open_account("eve", "admin"), open_account("mia", "modeler"))
    var setting = Text(admin_token), handed_out = List.filled(1, setting)
    var current: List<Text?> = [setting, none, none]
    for at, step in steps {
      boss = with_token("admin", setting)
      match step {
        :issue(id) => {
          reply = boss.post("/accounts/{id}/token", "")
          if reply.status() == 201 {
            handed_out.push(reply.text_at("token"))
            current[id - 1] = reply.text_at("token")
          }
        }
        :withdraw(id) => if boss.delete("/accounts/{id}/token").status() == 204 {
          current[id - 1] = none
        }
        :change_setting => {
          setting = "the admin's token from step {at}"
          restart_with(setting)
          handed_out.push(setting)
          current[0] = setting
        }
      }

      for token in handed_out {
        status = with_token("holder", token).get("/networks").status()
        expect status == if current.has(token) { 200 } else { 401 }
      }

      listed = with_token("admin", setting).get("/accounts")
      for row, token in current {
        expect listed.json_at("items.{row}.has_token") == "{token is not none}"
      }
    }
  })
}
