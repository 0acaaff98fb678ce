// A network is a set of companies and the contracts between them, such as one year's program.
import error
import json { Json }
import sql { Row }
import server/db { Page, Tx }
import server/http { Created }
import server/row_ids { Id }
import server/verbs { Verbs }
import ./access { Bearer, Modeler, Networks, Reader }
import ./inputs { Name, Paging }

pub fn add_routes(edit router: http.Router<Bearer>) {
  router.change("POST /networks", add_network)
  router.query("GET /networks", list_networks)
}

data Network is Json, Row { id: Id<Networks>, name: Text }
data NewNetwork is Json { name: Name }

fn add_network(modeler: Modeler, edit tx: Tx, new: NewNetwork) -> Created<Network> {
  rows = access.networks_to_edit(modeler)
  keyless_names = tx.all<Text>("select name from {rows} where name_key is null")
  if new.name.is_among(keyless_names) { fail name_taken() }

  added = tx.execute_one<Network>("""
    insert into {rows} (name, name_key) values ({new.name}, {new.name.key()})
    on conflict do nothing returning *
    """)
  Created(added else fail name_taken())
}

fn name_taken() -> error.Error {
  error.conflict("A network has that name.", code: "name_taken")
}

fn list_networks(reader: Reader, edit tx: Tx, paging: Paging) -> Page<Network> {
  tx.page<Network>(access.networks(reader), "id", paging.page())
}

// Fails with 404 if there's no such network.
pub fn check_exists(edit tx: Tx, reader: Reader, id: Int) {
  _ = error.found(tx.find<Network>(access.networks(reader), id))
}
