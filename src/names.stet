// Refuses a name that's taken. Postgres can't work out a `Name.key`, so this takes one of two ways.
//
// A network holds a limited number of companies and contracts. Their routes read all the other
// names and pass them to `check_free`, so a rename has no key to keep up to date.
//
// There can be any number of accounts, networks and scenarios, which is too many to read. Their
// routes use `add_with_key`, and a unique index keeps the saved keys apart.
import error
import sql { Row }
import server/db { Tx }
import ./inputs { Name }

pub table Kind | message: error.Sentence {
  account      | "An account has that name."
  network      | "A network has that name."
  company      | "A company in this network has that name."
  contract     | "A contract in this network has that name."
  scenario     | "A scenario in this network has that name."
}

pub fn taken(kind: Kind) -> error.Error { error.conflict(kind.message, code: "name_taken") }

pub fn check_free(kind: Kind, name: Name, others: [Text]) {
  if name.is_among(others) { fail taken(kind) }
}

// Runs `insert` and returns its row, unless one of `rows` has the name. The insert has to save the
// name's key, and say `on conflict do nothing`.
pub fn add_with_key<T: sql.Named, R: Row>(
  edit tx: Tx,
  kind: Kind,
  name: Name,
  rows: sql.Writable<T, sql.Everyone>,
  insert: sql.Statement<sql.Returning<R>>,
) -> R {
  // The index can't see a name that has no key. That's a twin which src/name_keys.stet passed over,
  // or one that an older build has saved since.
  check_free(kind, name, tx.all<Text>("select name from {rows} where name_key is null"))
  tx.execute_one<R>(insert) else fail taken(kind)
}
