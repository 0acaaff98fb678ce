// Gives keys to the names of accounts, networks and scenarios that were saved without one, which a
// migration can't do. A route compares a new name with each that has no key, so few should be left.
import sql { Row }
import unicode
import server/db
import ./access

// Of names that are twins, only the first gets the key.
pub fn fill_in() {
  accounts = access.accounts_at_startup()
  fill("select id, name from {accounts} where name_key is null", (id, key) => """
    update {accounts} set name_key = {key} where id = {id} and not exists (
      select 1 from {accounts} twin where twin.name_key = {key})
    """)

  networks = access.networks_at_startup()
  fill("select id, name from {networks} where name_key is null", (id, key) => """
    update {networks} set name_key = {key} where id = {id} and not exists (
      select 1 from {networks} twin where twin.name_key = {key})
    """)

  scenarios = access.scenarios_at_startup()
  fill("select id, name from {scenarios} where name_key is null", (id, key) => """
    update {scenarios} set name_key = {key} where id = {id} and not exists (
      select 1 from {scenarios} twin
      where twin.network_id = scenario.network_id and twin.name_key = {key})
    """)
}

data Named is Row { id: Int, name: Text }

fn fill(keyless: sql.Rows<Named>, set_key: fn(Int, Str) -> sql.Statement) {
  var after = 0
  loop {
    batch = db.all<Named>("select * from {keyless} where id > {after} order by id limit 500")
    after = batch.last()?.id else return
    updates = batch.map(named => set_key(named.id, unicode.name_key(named.name)))
    db.transaction(tx => for update in updates { tx.execute(update) })
  }
}
