// Gives keys to the names of accounts, networks and scenarios that were saved without one, which a
// migration can't do. A route compares a new name with each that has no key, so few should be left.
import sql { Row }
import unicode
import server/db
import ./access

pub fn fill_in() {
  fill(access.accounts_at_startup(), twin_scope: "true")
  fill(access.networks_at_startup(), twin_scope: "true")
  fill(access.scenarios_at_startup(), twin_scope: "twin.network_id = scenario.network_id")
}

data Named is Row { id: Int, name: Text }

// Of names that are twins, only the first gets the key. `twin_scope` says which rows can be a row's
// twin, and has to match the table's unique index.
fn fill<T: sql.Named>(rows: sql.Writable<T, sql.Everyone>, twin_scope: sql.Fragment<T>) {
  var after = 0
  loop {
    batch = db.all<Named>(
      "select id, name from {rows} where name_key is null and id > {after} order by id limit 500"
    )
    after = batch.last()?.id else return
    db.transaction(
      tx => for named in batch {
        key = unicode.name_key(named.name)
        tx.execute("""
          update {rows} set name_key = {key} where id = {named.id} and not exists (
            select 1 from {rows} twin where {twin_scope} and twin.name_key = {key})
          """)
      }
    )
  }
}
