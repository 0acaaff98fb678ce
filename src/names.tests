// The rules on names, tried on each route that takes one. src/inputs.tests tries each character.
import json
import random
import tasks
import server/scenarios as scenes { Reply, TestClient }
import server/test_db
import ./calls {
  Lost, account, add_user, admin, contract, named, open_account, scenario, set_up_circle,
  set_up_network, storm,
}
import ./main { with_server }
import ./replies { is_refused }

with main

// Each thing that has a name, where it's added, and whether a PUT can rename it.
pub table Named | path: Str               | is_editable: Bool {
  account       | "/accounts"             | false
  network       | "/networks"             | false
  company       | "/networks/1/companies" | true
  contract      | "/networks/1/contracts" | true
  scenario      | "/networks/1/scenarios" | false
}

pub fn editable_kinds() -> List<Named> { Named.all.filter(kind => kind.is_editable) }

// A body that's sound, if the name is.
fn Named.body(self, name: Str) -> Text {
  match self {
    :account => account(name, "modeler")
    :network | :company => named(name)
    :contract => contract(name, 2, 3, `"share":0.1,"threshold":0,"limit":5`)
    :scenario => storm(name)
  }
}

// The modeler, unless the route needs an admin.
fn Named.caller(self, modeler: TestClient) -> TestClient {
  if self is :account { admin() } else { copy modeler }
}

pub fn Named.add(self, modeler: TestClient, name: Str) -> Reply {
  @caller(modeler).post(@path, @body(name))
}

pub fn Named.rename(self, modeler: TestClient, id: Int, name: Str) -> Reply {
  modeler.put("{@path}/{id}", @body(name))
}

// This finds each route by itself, so one that's added later can't be left out of the tests below.
test "each route that adds something with a name is listed in Named" {
  with_server(() => {
    _ = set_up_circle()
    paths = scenes.served_routes()
      .filter(((method, _)) => method == "POST")
      .map(((_, pattern)) => pattern.replace(":network", "1").replace(":id", "1"))
      .filter(path => admin().post(path, named("")).contains("1 to 100 characters"))
    expect paths.sorted() == Named.all.map(kind => Text(kind.path)).sorted()
  })
}

// ## Names that are taken

test "a name is taken in any case, but accents and punctuation count" {
  with_server(() => {
    mia = set_up_network()
    for kind in Named.all {
      for name in ["Zürich Re", "Zurich Re", "Zürich-Re", "Gießen"] {
        added = kind.add(mia, name)
        expect added.status() == 201 and kind.caller(mia).get(kind.path).contains(json.quote(name))

        // A new account's reply has only its id.
        if kind is not :account { expect added.text_at("name") == name }
      }

      for name in ["zürich re", "ZU\u{308}RICH RE", "GIESSEN"] {
        expect is_refused(kind.add(mia, name), 409, "name_taken")
      }
    }

    other = mia.post("/networks", named("2028")).int_at("id")
    company = mia.post("/networks/{other}/companies", named("zürich re"))
    expect company.status() == 201
    loss = Lost { company_id: company.int_at("id"), amount: 1 }
    expect mia.post("/networks/{other}/scenarios", scenario("zürich re", [loss])).status() == 201
  })
}

table taken_message(kind: Named) -> Str {
  :account  => "An account has that name."
  :network  => "A network has that name."
  :company  => "A company in this network has that name."
  :contract => "A contract in this network has that name."
  :scenario => "A scenario in this network has that name."
}

test "a name is only taken among things of one kind, and deleting one frees it" {
  with_server(() => {
    mia = set_up_network()
    ids = Named.all.map(kind => {
      added = kind.add(mia, "Delta")
      expect added.status() == 201
      added.int_at("id")
    })

    for kind in Named.all {
      refused = kind.add(mia, "DELTA")
      expect is_refused(refused, 409, "name_taken")
      expect refused.text_at("error") == taken_message(kind)
    }

    deleted = [Named.company, :contract, :scenario]
    for kind in deleted {
      expect mia.delete("{kind.path}/{ids[Int(kind)]}").status() == 204
    }

    for kind in deleted { expect kind.add(mia, "DELTA").status() == 201 }
  })
}

test "an edit may change the case of its own name, but not take another's" {
  with_server(() => {
    mia = set_up_circle()
    expect mia.put("/networks/1/companies/1", named("ALPINA")).status() == 200
    expect mia.get("/networks/1/companies").text_at("items.0.name") == "ALPINA"
    expect is_refused(mia.put("/networks/1/companies/2", named("alpina")), 409, "name_taken")

    terms = `"share":0.1,"threshold":0,"limit":5`
    expect mia.put("/networks/1/contracts/1", contract("LAYER", 1, 2, terms)).status() == 200
    expect mia.get("/networks/1/contracts").text_at("items.0.name") == "LAYER"
    expect is_refused(
      mia.put("/networks/1/contracts/2", contract("layer", 2, 3, terms)),
      409,
      "name_taken",
    )
  })
}

test "no two accounts share a name, whatever their roles, and even if the first has no token" {
  with_server(() => {
    expect open_account("Rolf", "risk_officer").status() == 201
    for role in ["risk_officer", "modeler", "admin"] {
      for name in ["Rolf", "rolf", "Admin"] {
        expect is_refused(open_account(name, role), 409, "name_taken")
      }
    }

    expect open_account("Rolf M.", "risk_officer").status() == 201
    replies = tasks.map_index(16, at => open_account(["Mia", "MIA"][at % 2], "modeler"))
    expect replies.count(reply => reply.status() == 201) == 1
    expect replies.count(reply => is_refused(reply, 409, "name_taken")) == 15
    expect admin().get("/accounts").int_at("items.size") == 4
  })
}

test "of modelers who enter one name at once in different cases, just one gets it" {
  set_time_limit(120s)
  with_server(() => {
    modelers = [set_up_network(), add_user("max", "modeler"), add_user("meg", "modeler")]
    kind = each(Named.all)
    replies = simulate(only: [], () => tasks.map_index(3, at => {
      kind.add(modelers[at], ["Gießen", "GIESSEN", "Gießen"][at])
    }))

    expect replies.count(reply => reply.status() == 201) == 1
    expect replies.count(reply => is_refused(reply, 409, "name_taken")) == 2
  })
}

test "of modelers who rename to one name at once, or enter it, just one gets it" {
  set_time_limit(120s)
  with_server(() => {
    modelers = [set_up_circle(), add_user("max", "modeler"), add_user("meg", "modeler")]
    kind = each(editable_kinds())
    replies = simulate(only: [], () => tasks.map_index(3, at => {
      name = ["Gießen", "GIESSEN", "giessen"][at]
      if at == 0 { kind.add(modelers[at], name) } else { kind.rename(modelers[at], at, name) }
    }))

    expect replies.count(reply => reply.status() < 300) == 1
    expect replies.count(reply => is_refused(reply, 409, "name_taken")) == 2
  })
}

// ## Encodings

test "a company can't be entered again with its umlaut as a separate character" {
  with_server(() => {
    mia = set_up_network()
    expect mia.post("/networks/1/companies", named("Z\u{fc}rich")).status() == 201
    expect is_refused(mia.post("/networks/1/companies", named("Zu\u{308}rich")), 409, "name_taken")
  })
}

// Each row has ways to encode one letter, which Unicode defines as the same text.
const encodings: List<List<Text>> = [
  ["u"],
  ["\u{fc}", "u\u{308}"],
  ["\u{e9}", "e\u{301}"],
  ["\u{e8}", "e\u{300}"],
  ["\u{c5}", "A\u{30a}", "\u{212b}"],
  ["\u{1ec7}", "e\u{323}\u{302}", "e\u{302}\u{323}", "\u{ea}\u{323}"],
  ["\u{d55c}", "\u{1112}\u{1161}\u{11ab}"],
]

fn encode(letters: [Int], edit rng: random.Rng) -> Text {
  var name = ""
  for letter in letters {
    name.add(encodings[letter][rng.below(encodings[letter].size)])
  }

  name
}

test "a name is taken just when the same text has been entered, however it's encoded" (seed: u64) {
  with_server(() => {
    mia = set_up_circle()
    var rng = random.new(seed)
    letters = List.filled_by([1, 2, 6, 100][rng.below(4)], _ => rng.below(encodings.size))
    var other_letters = copy letters
    other_letters[0] = (letters[0] + 1 + rng.below(encodings.size - 1)) % encodings.size

    for kind in Named.all {
      expect kind.add(mia, encode(letters, edit rng)).status() == 201
      expect kind.add(mia, encode(other_letters, edit rng)).status() == 201
      again = encode(letters, edit rng)
      expect is_refused(kind.add(mia, again), 409, "name_taken")
      if kind.is_editable {
        expect is_refused(kind.rename(mia, 2, again), 409, "name_taken")
      }
    }
  })
}

// ## Names that aren't allowed

fn saved_names() -> List<List<Text?>> {
  test_db.rows("""
    select name from account union all select name from network union all select name from company
    union all select name from contract union all select name from scenario order by name
    """)
}

test "a name with odd spacing or an invisible character is refused, with the reason" {
  with_server(() => {
    _ = set_up_circle()
    before = saved_names()
    for (name, reason) in [
      ("Alpina\u{a0}Re", "no-break space"),
      ("Alpina\nRe", "line break"),
      ("Alpina\tRe", "tab"),
      ("Alpina  Re", "two spaces"),
      ("Alpina\u{7f}", "control character"),
      ("Alpina\u{200b}", "zero-width space"),
      ("Al\u{ad}pina", "soft hyphen"),
      ("\u{feff}Alpina", "invisible character"),
      ("\u{200b}", "zero-width space"),
    ] {
      added = Named.all.map(kind => kind.add(admin(), name))
      renamed = editable_kinds().map(kind => kind.rename(admin(), 2, name))
      for reply in added + renamed { expect is_refused(reply, 400, field: "name", saying: reason) }
    }

    expect saved_names() == before
  })
}
