# Where the Loss Lands

Insurers pass parts of their losses to other insurers, who may pass them on again. This HTTP service
follows a hypothetical loss through those contracts, even where they form a circle or a company fails
to pay. It reports how much each company keeps, which contracts are used up, and how much came back to
the company that passed it on. It keeps its data in Postgres.

Modelers enter the data and make runs, and risk officers read the reports. This page uses their words:

- A **network** is a set of companies and the contracts between them.
- Under a contract, the **cedent** passes part of its loss to the **reinsurer**. It is said to cede it.
- A contract's **subject** is the loss that it applies to. At its simplest, that is the cedent's own
  loss plus what the cedent has paid to others.
- A **quota share** covers a fixed share of its subject. A **layer** covers the slice above a threshold.
  Every contract has a limit, and is **exhausted** once the claims on it reach that.
- A **scenario** says what each company loses, and which companies fail.
- A **run** passes a scenario through its network and saves a **report**. It goes in **rounds**. In
  each, every company claims on its contracts for all that it has lost so far.
- A **spiral** is a loss that keeps going around a circle of contracts. A run stops after 2,000 rounds,
  and reports what is still due then as **unsettled**.

## A first run

You need Stet, Postgres 14 or later, and curl 7.82 or later. This builds the service and serves it at
http://127.0.0.1:8080, on a development database that starts out empty:

    export ADMIN_TOKEN=only-for-this-example
    stet run

Alpina has a layer of 80 above 20 with Boreal. Boreal passes half of its loss to Corsair, which passes
half of its own back to Alpina. A storm costs Alpina 100, and Corsair fails, paying 40% of each claim.
Who bears the 100? Once the service is ready, enter that and run it from a second terminal:

    export ADMIN_TOKEN=only-for-this-example
    api() { curl -s "127.0.0.1:8080$1" -H "Authorization: Bearer $ADMIN_TOKEN" "${@:2}"; echo; }
    api /networks --json '{"name": "2027"}'
    api /networks/1/companies --json '{"name": "Alpina"}'
    api /networks/1/companies --json '{"name": "Boreal"}'
    api /networks/1/companies --json '{"name": "Corsair"}'
    api /networks/1/contracts --json '{"name": "Layer", "cedent_id": 1, "reinsurer_id": 2, "threshold": 20, "limit": 80}'
    api /networks/1/contracts --json '{"name": "Retro", "cedent_id": 2, "reinsurer_id": 3, "share": 0.5, "limit": 500}'
    api /networks/1/contracts --json '{"name": "Back", "cedent_id": 3, "reinsurer_id": 1, "share": 0.5, "limit": 500}'
    api /networks/1/scenarios --json '{"name": "Storm", "losses": [{"company_id": 1, "amount": 100}], "failures": [{"company_id": 3, "pays": 0.4}]}'
    api /networks/1/scenarios/1/runs -X POST
    api /runs/1

The last command prints the report, with the heaviest burden first. These are the fields that answer
the question:

    "loss": 100.00, "retained": 100.00, "unsettled": 0.00,
    "companies": [
      {"name": "Boreal",  "retained": 64.00, "unpaid": 24.00, "returned": 0.00},
      {"name": "Alpina",  "retained": 28.00, "unpaid": 0.00,  "returned": 8.00},
      {"name": "Corsair", "retained": 8.00,  "unpaid": 0.00,  "returned": 0.00}
    ],
    "exhausted_contracts": [{"name": "Layer", "limit": 80.00, "paid": 80.00}]

Boreal keeps 64, including 24 that Corsair owed it and couldn't pay. Alpina keeps 28, of which 8 came
back to it, and Corsair keeps 8. The layer is exhausted. To give a risk officer a token to read this:

    api /accounts --json '{"name": "Rolf", "role": "risk_officer"}'
    api /accounts/2/token -X POST

### Contracts that apply one after another

A cedent's contracts can be put in numbered **stages**, and each stage applies to what the ones below
it leave. Here Alpina cedes a 30% quota share to Boreal in stage 1. In stage 2, it has a layer of 100
above 50 with Corsair. Go on from the example above:

    api /networks --json '{"name": "Programme"}'
    api /networks/2/companies --json '{"name": "Alpina"}'
    api /networks/2/companies --json '{"name": "Boreal"}'
    api /networks/2/companies --json '{"name": "Corsair"}'
    api /networks/2/contracts --json '{"name": "Share", "cedent_id": 4, "reinsurer_id": 5, "share": 0.3, "limit": 1000}'
    api /networks/2/contracts --json '{"name": "Layer", "cedent_id": 4, "reinsurer_id": 6, "stage": 2, "threshold": 50, "limit": 100}'
    api /networks/2/scenarios --json '{"name": "Hail", "losses": [{"company_id": 4, "amount": 120}]}'
    api /networks/2/scenarios/2/runs -X POST
    api /runs/2

Alpina keeps 50 of its loss of 120, and its `stages` shows each step:

| `stage` | `subject` | `claimed` | `paid` | `unpaid` | `unsettled` |
|-|-|-|-|-|-|
| 1 | 120 | 36 | 36 | 0 | 0 |
| 2 | 84 | 34 | 34 | 0 | 0 |

### The same scenario at another size

In a flood, Alpina loses 120 and Boreal 40. This runs the same flood at a total of 400:

    api /networks/2/scenarios --json '{"name": "Flood", "losses": [{"company_id": 4, "amount": 120}, {"company_id": 5, "amount": 40}]}'
    api '/networks/2/scenarios/3/runs?total=400' -X POST
    api /runs/3

The run's `loss` is 400, and its `scenario_loss` is 160. Alpina's `loss` is 300 and Boreal's 100. Boreal
keeps 190, Alpina 110 and Corsair 100, and the layer is exhausted. The scenario stays as it was.

## Routes

| Path | Methods | Body |
|-|-|-|
| /accounts | GET, POST | `name`, `role` |
| /accounts/:id/token | POST, DELETE | |
| /networks | GET, POST | `name` |
| /networks/:network/companies | GET, POST, and PUT or DELETE with /:id | `name` |
| /networks/:network/contracts | GET, POST, and PUT or DELETE with /:id | `name`, `cedent_id`, `reinsurer_id`, `limit`, any `stage`, and `share`, `threshold` or both |
| /networks/:network/scenarios | GET, POST, and GET or DELETE with /:id | `name`, `losses`, and any `failures` |
| /networks/:network/scenarios/:id/runs | POST, with any `?total=` | |
| /networks/:network/runs | GET | |
| /runs/:id | GET the report, heaviest burden first | |
| /runs/:id/contracts | GET every contract's line | |
| /healthz | GET | |

A list takes `limit` and `after`, which is the last page's `next`. To retry a write safely, send an
`Idempotency-Key` header. NOTES.md has the finer rules, such as how amounts are rounded.

### Roles and tokens

Every route but /healthz needs a token. A `risk_officer` may read, a `modeler` may also write, and only
an `admin` may use /accounts.

Account 1 is the first admin. It has ADMIN_TOKEN and no other token, so its `has_token` is always true,
and a POST or DELETE on /accounts/1/token gets 409 `admin_token`.

### Names

Names that differ only in case are the same name, so the second gets 409 `name_taken`. A name gets a
400 if it has a control character, white space other than single plain spaces between words, or an
invisible character (one that Unicode calls default ignorable). Other look-alikes, such as a Cyrillic
А for a Latin A, aren't caught.

### A contract's terms

The cedent claims `share` (1 if left out) of the subject above `threshold` (0 if left out), up to
`limit`. The subject goes by the contract's `stage`, from 1 to 9 (1 if left out). In the cedent's
lowest stage, it's its own loss plus what it has paid to others. In each later one, it's the subject
before less that stage's unrounded claims, paid or not, rounded down to the cent.

An edit may leave out `share`, `threshold` or `stage` only if the contract already has that default.
Otherwise it gets a 400 for that `field`, and changes nothing. A null term always gets a 400.

### Running at another total

A `total` is an amount above 0. The run spreads it over the companies in proportion to their losses in
the scenario, in whole cents, and NOTES.md gives the rounding. Failures and terms aren't scaled. If all
the losses are 0, it gets 409 `no_loss`. A run's `scenario_loss` is the sum of the scenario's own losses,
so it differs from its `loss` only if it was resized. A run takes only `?total=`. With any other query
parameter, or any body but an empty one or `{}`, it gets a 400 and nothing is saved.

### Reading a report

| In a company's line | Is |
|-|-|
| `loss`, `assumed` | Its own loss, and what it paid to others |
| `recovered`, `unsettled` | What others paid it, and what they were still due to pay when the run stopped |
| `retained` | Its final burden, which is the first two less the second two |
| `unpaid` | The part of `retained` that failed reinsurers owed it |
| `returned` | How much less it would have paid to others had it passed nothing on, up to `recovered`. It can be zero on a circle, as when other losses would have exhausted the contract that leads back to it anyway |
| `pays` | The part of each claim that it pays, which is 1 unless it failed |
| `stages` | Each stage in which it's a cedent, lowest first, with its `subject` and the totals of its contracts' `claimed`, `paid`, `unpaid` and `unsettled`. A stage is listed even if it claims nothing |

A contract's line has its `stage`, and the `subject` on which its `claimed` was worked out. `claimed`
is `paid` + `unpaid` + `unsettled`.

### The times and order of runs

A run's `as_of` is when it read its network, and its `created_at` is when it was saved. A network's
runs are listed by `as_of`, latest first. Both times come from the database's clock, so the order
relies on that not being set back.

## Operating it

A release reads its settings from the environment. They are ADMIN_TOKEN, DATABASE_URL, HOST, PORT, and
HOSTS for the names that it answers to. The database has to be in UTF-8. Make ADMIN_TOKEN a secret of
at least 16 bytes, as `openssl rand -hex 16` does.

/healthz gets 200 if the database answers a query within 3 seconds. Otherwise it gets a 503 that gives
no reason.

### Slow runs and busy networks

A network holds up to 200 companies and 2,000 contracts. The worst spiral that was tried in one of that
size took 12 seconds, or 25 in nine stages, and up to a minute under `stet run`.

Many callers who fill one network at once, with long names that are costly to compare, can get a 500.
They should retry.

### Leaks and backups

If ADMIN_TOKEN leaks, change the setting and restart every copy. That ends no other account's token,
so then replace those, and withdraw the token of any account that you don't know.

Restoring a backup brings back the tokens that were withdrawn since it was made, so withdraw them
again. It also gives out run ids again, so an id that someone noted can come to mean another run.

### Upgrading and going back

The first start on an older database indexes its names, which takes about 8 seconds for every 100,000
accounts, networks or scenarios.

A build from before there were stages can't start on the database after that. Stop any that is still
serving before stages are entered, since it would apply them side by side.

A build from before `total` does start on today's database, and ignores a `total`. It runs the scenario
at its own size instead.

## What's proved, and what's tested

`stet prove --thorough` checks the proofs, and `stet test --thorough --scripts` runs the tests.

### Proved

The calculation is `settle`, in src/outcome.stet. These are proved of it for any number of rounds, and
any network of up to 2,000 contracts in which no company cedes more than 100% of a slice in one stage:
- It always ends with an answer, and never panics or overflows. Time and memory aren't covered.
- What the companies keep and what is unsettled add up to the original loss, to the cent.
- No contract pays beyond its limit, and each claim is the one that its terms give on its subject.
- A company's lowest stage has its whole loss as its subject, so one that uses a single stage claims
  as if there were no stages. A later stage's subject is what the ones below leave, as defined above.
- No part of a loss is claimed twice: a stage's claims plus any later stage's subject never exceed its
  own subject.
- A larger loss, of any of the companies, never lowers any contract's claim.
- A failed company pays just its stated part of each claim, counting what is unsettled. The rest
  stays with the claimant.
- No company's burden is below zero, or below what failed reinsurers owed it.
- A company's `assumed`, `recovered`, `unsettled` and `unpaid` are the totals of its contracts' lines.
- A run never stops early while money is still moving. An amount is unsettled only if money moved in
  every round. That takes a circle, or a chain with at least as many contracts as there are rounds.
- A circle pays no more than the loss forces it to: no way of honoring every contract has any company
  pay less.
- `returned` is what a company would have been spared had it ceded nothing, up to `recovered`. It lies
  between zero and `assumed`, and is zero for a company that isn't on a circle.
- The order of the companies and the contracts changes no figure.

These are proved of turning a saved network and scenario into a report, in src/snapshot.stet:
- It always gives a report, with the calculation's figures after 2,000 rounds. Each company has a line
  with its own name, loss and failure, and each contract has one with its own name, stage and terms.
- The lines account for every cent of the scenario's losses, keep to the saved limits, and show an
  amount as unpaid only if the scenario names its reinsurer as failed.

These are proved of a run with a `total` whose scenario has a loss, in src/spread.stet and
src/snapshot.stet:
- The total is split into parts that add up to it exactly, by NOTES.md's rounding. A company with no
  loss gets none.
- It always gives a report, with the lines of a plain run that has those parts as its losses, and the
  same failures and contracts. So all of the above holds for it.
- A part is off its exact share by at most half a cent, and half a cent more for each of the scenario's
  losses. With 200 losses, that's about 1.00.
- A larger total never lowers any company's part, or any contract's claim, as long as the network is
  unchanged. Even renaming a company can move a cent.
- The order of the losses changes no part.

The last two lists assume that the saved data is sound. No company is in a list twice or has another's
exact name, every id names one of the network's companies, and there are up to 2,000 contracts with no
overlap within a stage. The database checks that, and no proof does. The proofs start after the data
is read, and stop before the report is totaled and saved.

It is proved that each route but /healthz asks for a token. That a token is matched to the right account
and role is only tested.

It is proved that an edit to a contract changes `share`, `threshold` or `stage` only to a value that it
states. Reading its body, writing the row, and which edits are accepted are only tested.

### Checked by the database, whichever route writes

- No company cedes more than 100% of a slice in a stage, and a network keeps to its limits on
  companies, contracts, stages and amounts.
- A report's totals add up to its loss and match its companies' lines, which match its contracts'.
- A contract's `claimed` is `paid` + `unpaid` + `unsettled`, is within its limit, and reaches it just
  when the line says that it's exhausted.
- No loss or payment in a line is negative, what's unpaid is retained, and `returned` is within
  `assumed` and `recovered`.
- In a report that's saved with subjects, a stage's contracts share one, a company's lowest is its
  `loss` + `assumed`, and a stage's claims and the next subject are together within its own.
- A run's `as_of` is never after its `created_at`.
- No token is stored for account 1.
- A report's rows can't be changed or deleted. A line can only be added by a transaction that began in
  the microsecond of its run's `created_at`. From a route, that's only the one that saves the run. In
  SQL that's sent by hand, all the transactions of one message begin in the same microsecond.

### Only tested

**That a report shows what was calculated.** The tests cover reading a network from the database, saving
and showing its report, and totaling a company's `stages` from the saved contracts' lines. They compare
generated networks with a plain model, with any stages, any share and amounts up to the largest. Those
have up to 6 companies through the server, and 12 from saved rows.

**That a run is the one that was asked for.** The tests cover reading and refusing a `total`, and
refusing any other query parameter or a body with anything in it. They check that shares in whole cents
aren't rounded, that a run leaves its scenario alone, and its `scenario_loss`. They also check the order
and paging of runs, including a slow run that a quick one overtakes.

**That sound input is accepted, and the rest refused.** The tests cover which contracts the routes
accept, and which fault a request with several is told of. They check which characters a name may have,
and that it's taken in any case and however its accents are encoded, even if several enter it at once.
They also check that the database's rules refuse what they should, and agree with the routes on what an
overlap is.

**That only the right people get in.** The tests try tokens and roles on every route, including a token
that ends during a request. Only an account's latest token works, and for account 1 only the current
ADMIN_TOKEN. Someone without a working token can't tell that a scenario was run, and only an admin can
tell that an account was added.

**That an upgrade keeps the data.** Names and reports from an older database still open, and those names
count as taken. Older contracts and reports are in stage 1, and the tests check the subjects and the
`scenario_loss` that those reports show. A token that an older build stored for account 1 has ended.

**That the service holds up.** The tests cover modelers who work at once, retries and crashes, and check
that generated requests never get a 500. /healthz follows the database within 10 seconds, whether that
stops, hangs or comes back. test/largest.py runs the largest network, also at another total, and
test/largest_in_stages.py runs it with all nine stages.
