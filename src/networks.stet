// A network is a set of companies and the contracts between them, such as one year's program.
import error
import json { Json }
import sql { Row }
import server/db { Page, Tx }
import server/http { Created }
import server/row_ids { Id }
import server/verbs { Verbs }
import ./access { Bearer, Modeler, Networks, Reader }
import ./inputs { Name, Paging }
import ./names

pub fn add_routes(edit router: http.Router<Bearer>) {
  router.change("POST /networks", add_network)
  router.query("GET /networks", list_networks)
}

data Network is Json, Row { id: Id<Networks>, name: Text }
data NewNetwork is Json { name: Name }

fn add_network(modeler: Modeler, edit tx: Tx, new: NewNetwork) -> Created<Network> {
  rows = access.networks_to_edit(modeler)
  Created(names.add_with_key<Networks, Network>(edit tx, :network, new.name, rows, """
    insert into {rows} (name, name_key) values ({new.name}, {new.name.key()})
    on conflict do nothing returning *
    """))
}

fn list_networks(reader: Reader, edit tx: Tx, paging: Paging) -> Page<Network> {
  tx.page<Network>(access.networks(reader), "id", paging.page())
}

// Fails with 404 if there's no such network.
pub fn check_exists(edit tx: Tx, reader: Reader, id: Int) {
  _ = error.found(tx.find<Network>(access.networks(reader), id))
}
