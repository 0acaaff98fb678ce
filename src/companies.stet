// The insurers and reinsurers in a network.
import error
import json { Json }
import sql { Row }
import server/db { Page, Tx }
import server/http { Created }
import server/row
import server/row_ids { Id }
import server/verbs { Verbs }
import ./access { Bearer, Companies, Modeler, Reader }
import ./inputs { Name, Paging }
import ./names
import ./networks

pub fn add_routes(edit router: http.Router<Bearer>) {
  router.change("POST /networks/:network/companies", add_company)
  router.query("GET /networks/:network/companies", list_companies)
  router.change("PUT /networks/:network/companies/:id", rename_company)
  router.change("DELETE /networks/:network/companies/:id", delete_company)
}

// A run's time grows with this, since it follows each company's losses separately.
const max_companies = 200

pub data Company is Json, Row { id: Id<Companies>, name: Text }
data NewCompany is Json { name: Name }

pub fn all_in(edit tx: Tx, reader: Reader, network: Int) -> List<Company> {
  tx.all<Company>("select id, name from {access.companies(reader, network)} order by id")
}

// Fails with 400 unless each id is that of a company in the network.
pub fn check_known(edit tx: Tx, reader: Reader, network: Int, ids: [Int]) {
  known = tx.all<Int>("select id from {access.companies(reader, network)} where id = any({ids})")
  if ids.first_where(id => not known.has(id)) is some(id) {
    fail error.bad_request("This network has no company {id}.", code: "unknown_company")
  }
}

fn add_company(modeler: Modeler, edit tx: Tx, network: Int, new: NewCompany) -> Created<Company> {
  networks.check_exists(edit tx, modeler.caller, network)
  existing = all_in(edit tx, modeler.caller, network)
  names.check_free(:company, new.name, existing.map(company => company.name))
  if existing.size >= max_companies {
    fail error.conflict("A network holds up to {max_companies} companies.", code: "network_full")
  }

  Created(row.required(tx.execute_one<Company>("""
    insert into {access.companies_to_edit(modeler, network)} (network_id, name)
    values ({network}, {new.name}) returning id, name
    """)))
}

fn list_companies(reader: Reader, edit tx: Tx, network: Int, paging: Paging) -> Page<Company> {
  networks.check_exists(edit tx, reader, network)
  tx.page<Company>(access.companies(reader, network), "id", paging.page())
}

fn rename_company(
  modeler: Modeler,
  edit tx: Tx,
  network: Int,
  id: Int,
  new: NewCompany,
) -> Company {
  rows = access.companies_to_edit(modeler, network)
  company = error.found(tx.find<Company>(rows, id))
  names.check_free(:company, new.name, tx.all<Text>("select name from {rows} where id <> {id}"))

  renamed = Company { ..company, name: Text(new.name) }
  tx.save(rows, company, renamed)
  renamed
}

// Foreign keys refuse this, with a 409, while anything still names the company.
fn delete_company(modeler: Modeler, edit tx: Tx, network: Int, id: Int) {
  tx.must_change("delete from {access.companies_to_edit(modeler, network)} where id = {id}")
}
