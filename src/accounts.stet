// An admin adds accounts, and hands out their tokens.
import error
import json { Json }
import sql { Row }
import server/auth
import server/db { Page, Tx }
import server/http { Created }
import server/verbs { Verbs }
import ./access { Accounts, Admin, Bearer, Role, admin_id }
import ./inputs { Name, Paging }
import ./names

pub fn add_routes(edit router: http.Router<Bearer>) {
  // Each of these asks for an admin.
  claim before http.Router.adds(_, route, _) { route.entry is :staff }

  router.change("POST /accounts", add_account)
  router.query("GET /accounts", list_accounts)

  // A token is never stored, so a retry can't be sent the same one. It gets a new one.
  router.change("POST /accounts/:id/token", replace_token, key: :ignored)
  router.change("DELETE /accounts/:id/token", withdraw_token)
}

data NewAccount is Json { name: Name, role: Role }
data Added is Json, Row { id: Int }

fn add_account(admin: Admin, edit tx: Tx, new: NewAccount) -> Created<Added> {
  rows = access.accounts(admin)
  Created(names.add_with_key<Accounts, Added>(edit tx, :account, new.name, rows, """
    insert into {rows} (name, name_key, role) values ({new.name}, {new.name.key()}, {new.role})
    on conflict do nothing returning id
    """))
}

data Account is Json, Row { id: Int, name: Text, role: Role, has_token: Bool }

fn list_accounts(admin: Admin, edit tx: Tx, paging: Paging) -> Page<Account> {
  rows: sql.Rows<Account> = """
    select id, name, role, (id = {admin_id} or token_hash is not null) as has_token
    from {access.accounts(admin)}
    """
  tx.page<Account>(rows, "id", paging.page())
}

// The account's last token stops working.
fn replace_token(admin: Admin, edit tx: Tx, id: Int) -> http.Response {
  check_not_first_admin(id)
  token = auth.new_token()
  tx.must_change("update {access.accounts(admin)} set token_hash = {token.hash} where id = {id}")
  http.json_with_token(201, "token", token)
}

fn withdraw_token(admin: Admin, edit tx: Tx, id: Int) {
  check_not_first_admin(id)
  tx.must_change("update {access.accounts(admin)} set token_hash = null where id = {id}")
}

fn check_not_first_admin(id: Int) {
  if id == admin_id {
    fail error.conflict(
      "This account's only token is ADMIN_TOKEN. Change that setting, and restart the service.",
      code: "admin_token",
    )
  }
}
