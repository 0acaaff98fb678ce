// Turns a network's saved rows into a market, and that market's outcome into a report's lines.
import format { Flat }
import ./companies
import ./contracts
import ./cover { Cover }
import ./market { Market }
import ./money { whole }
import ./outcome
import ./reports { CompanyLine, ContractLine, Draft }
import ./scenarios { Failure, Loss, Scenario }
import ./spread { Stake, Total }

part proofs/snapshot

// What is still moving after this many rounds is reported as unsettled.
const max_rounds = 2000

// A scenario and its network, as they were at one moment.
pub data Snapshot {
  as_of: Moment,
  network: Int,
  scenario: Scenario,
  companies: List<companies.Company>,
  contracts: List<contracts.Contract>,
}

fn Snapshot.position_of(self, id: Int) -> Size {
  claim result < @companies.size and @companies[result].id.value == id

  @companies.find_where(company => company.id.value == id)
    else panic("foreign keys only name the network's own companies")
}

// The market's companies and contracts are in the snapshot's order.
fn Snapshot.market(self) -> Market {
  claim if @is_sound() {
    @has_companies_of(result.companies) and @has_contracts_of(result.contracts)
  }

  var members = List.filled(@companies.size, market.Company { loss: 0 })
  for done, loss in @scenario.losses {
    invariant members.size == @companies.size and members.all(member => member.pays == 1)
    invariant if @is_sound() {
      every at, company in @companies {
        members[at].loss.units == loss_of(@scenario.losses[..done], company.id.value)
      }
    }

    members[@position_of(loss.company_id)].loss = loss.amount
  }

  for done, failure in @scenario.failures {
    invariant members.size == @companies.size
    invariant if @is_sound() {
      every at, company in @companies {
        members[at].loss.units == loss_of(@scenario.losses, company.id.value)
          and members[at].pays.units == part_paid_by(@scenario.failures[..done], company.id.value)
      }
    }

    members[@position_of(failure.company_id)].pays = failure.pays
  }

  links = @contracts.map(contract => market.Contract {
    cedent: @position_of(contract.cedent_id),
    reinsurer: @position_of(contract.reinsurer_id),
    stage: contract.stage,
    cover: contract.cover(),
  })

  proof covers_carry_over(self, links)
  prove if @is_sound() {
    every at in 0..members.size { market.has_no_overlap(links, at) }
  }

  Market.of(members, links) else panic("a contract that overlaps is refused when it's entered")
}

pub fn Snapshot.draft(self) -> Draft {
  claim result.network == @network and result.scenario == @scenario and result.as_of == @as_of
  claim result.companies.size == @companies.size and result.contracts.size == @contracts.size

  // The figures are those of the saved network after 2,000 rounds, so all of `settle`'s claims
  // hold.
  claim every at, line in result.companies {
    line.burden.value == outcome.settle(@market(), promised_rounds).burdens[at]
  }

  claim every at, line in result.contracts {
    line.recovery.value == outcome.settle(@market(), promised_rounds).recoveries[at]
  }

  // Each company's line has its name, and the loss and failure that the scenario gives its id.
  claim if @is_sound() {
    every at, line in result.companies { @is_line_of_company(line, @companies[at]) }
  }

  // Each contract's line has its name, stage and terms, and the names of its two companies.
  claim if @is_sound() {
    every at, line in result.contracts { @is_line_of_contract(line, @contracts[at]) }
  }

  // The report accounts for every cent of the scenario's losses.
  claim if @is_sound() {
    result.companies.sum(
      line => line.burden.value.retained.units + line.burden.value.unsettled.units
    ) == @scenario.losses.sum(loss => loss.amount.units)
  }

  // No contract pays beyond the limit that was saved for it.
  claim if @is_sound() {
    every at, line in result.contracts {
      line.recovery.value.paid.units + line.recovery.value.unsettled.units
        <= @contracts[at].limit.units
    }
  }

  // Only a reinsurer that the scenario names as failed leaves anything unpaid.
  claim if @is_sound() {
    every at, line in result.contracts {
      line.recovery.value.unpaid == 0
        or @scenario.failures.any(failure => failure.company_id == @contracts[at].reinsurer_id)
    }
  }

  network = @market()
  settled = outcome.settle(network, max_rounds)
  proof no_loss_is_left_out(self, network.companies)
  Draft {
    as_of: @as_of,
    network: @network,
    scenario: @scenario,
    companies: List.filled_by(@companies.size, at => CompanyLine {
      company_id: @companies[at].id.value,
      name: @companies[at].name,
      pays: network.companies[at].pays,
      burden: Flat(settled.burdens[at]),
    }),
    contracts: List.filled_by(@contracts.size, at => ContractLine {
      contract_id: @contracts[at].id.value,
      name: @contracts[at].name,
      cedent: @companies[network.contracts[at].cedent].name,
      reinsurer: @companies[network.contracts[at].reinsurer].name,
      stage: network.contracts[at].stage,
      cover: Flat(network.contracts[at].cover),
      recovery: Flat(settled.recoveries[at]),
    }),
  }
}

// Every network that the database can hold gets a report. Nothing calls this. It stands apart
// because a claim that `draft` never panics can't have a condition.
pub fn Snapshot.sound_draft(self) -> Draft {
  proved require @is_sound()
  claim never panics
  claim terminates

  @draft()
}

// ## Another total

pub fn Snapshot.draft_at(self, total: Total) -> Draft {
  require @scenario.has_loss()
  claim result.network == @network and result.scenario == @scenario and result.as_of == @as_of
  claim result.total == total

  // The lines are those of a plain run with the parts as its losses, so all of `draft`'s claims
  // hold.
  claim result.companies == @resized(total).draft().companies
  claim result.contracts == @resized(total).draft().contracts

  // The report accounts for every cent of the total.
  claim if @is_sound() {
    result.companies.sum(
      line => line.burden.value.retained.units + line.burden.value.unsettled.units
    ) == total.units
  }

  Draft { ..@resized(total).draft(), scenario: @scenario, total }
}

// As with `sound_draft`, nothing calls this.
pub fn Snapshot.sound_draft_at(self, total: Total) -> Draft {
  proved require @is_sound() and @scenario.has_loss()
  claim never panics
  claim terminates

  @draft_at(total)
}

pub proof fn larger_total_lowers_no_claim(saved: Snapshot, smaller: Total, larger: Total) {
  require saved.is_sound() and saved.names_differ() and saved.scenario.has_loss()
  require smaller <= larger
  claim if saved.draft_at(smaller) returns low and saved.draft_at(larger) returns high {
    every at, line in low.contracts {
      line.recovery.value.claimed <= high.contracts[at].recovery.value.claimed
    }
  }

  if saved.resized(smaller) returns mild and saved.resized(larger) returns severe {
    spread.larger_total_lowers_no_part(smaller, larger, saved.stakes())
    larger_losses_carry_over(mild, severe, mild.market(), severe.market())
    outcome.larger_loss_lowers_no_claim(mild.market(), severe.market(), promised_rounds)
  }
}

// This snapshot, with each of its scenario's losses replaced by its part of the total.
fn Snapshot.resized(self, total: Total) -> Snapshot {
  require @scenario.has_loss()
  claim result.differs_only_in_amounts(self)
  claim result.scenario.losses.map(loss => loss.amount) == spread.parts_of(total, @stakes())
  claim result.scenario.losses.sum(loss => loss.amount.units) == total.units
  claim if @is_sound() { result.is_sound() }

  parts = spread.parts_of(total, @stakes())
  losses = List.filled_by(parts.size, at => Loss { ..@scenario.losses[at], amount: parts[at] })
  Snapshot { ..self, scenario: Scenario { ..@scenario, losses } }
}

fn Snapshot.stakes(self) -> List<Stake> {
  claim result.size == @scenario.losses.size
  claim every at, loss in @scenario.losses {
    result[at].loss == loss.amount and @is_named(loss.company_id, result[at].name)
  }

  @scenario.losses.map(loss => Stake {
    name: @companies[@position_of(loss.company_id)].name,
    loss: loss.amount,
  })
}

// ## Terms for the claims

// These repeat `max_rounds`, `market.max_contracts` and `market.max_stage` on purpose. They're what
// README.md promises and what the database allows, so the proofs fail if the code falls short.
const promised_rounds = 2000
const most_saved_contracts = 2000
const highest_saved_stage = 9

// What the database's keys and rules make true of every snapshot.
spec fn Snapshot.is_sound(self) -> Bool {
  @contracts.size <= most_saved_contracts
    and (every j, later in @companies {
      every i in 0..j { @companies[i].id.value != later.id.value }
    })
    and (every j, later in @scenario.losses {
      every i in 0..j { @scenario.losses[i].company_id != later.company_id }
    })
    and (every j, later in @scenario.failures {
      every i in 0..j { @scenario.failures[i].company_id != later.company_id }
    })
    and @scenario.losses.all(loss => @has_company(loss.company_id))
    and @scenario.failures.all(failure => @has_company(failure.company_id))
    and @contracts.all(
      contract => @has_company(contract.cedent_id) and @has_company(contract.reinsurer_id)
    )
    and every company in @companies {
      every stage in 1..highest_saved_stage + 1 {
        cover.fit_at_thresholds(@covers_of(company.id.value, stage))
      }
    }
}

// The database sees to this too.
spec fn Snapshot.names_differ(self) -> Bool {
  every j, later in @companies {
    every i in 0..j { @companies[i].name != later.name }
  }
}

spec fn Snapshot.differs_only_in_amounts(self, other: Snapshot) -> Bool {
  @as_of == other.as_of
    and @network == other.network
    and identical(@companies, other.companies)
    and identical(@contracts, other.contracts)
    and @scenario.failures == other.scenario.failures
    and @scenario.losses.size == other.scenario.losses.size
    and every at, loss in @scenario.losses {
      loss.company_id == other.scenario.losses[at].company_id
    }
}

spec fn Snapshot.has_company(self, id: Int) -> Bool {
  @companies.any(company => company.id.value == id)
}

spec fn Snapshot.covers_of(self, id: Int, stage: Int) -> [Cover] {
  @contracts
    .filter(contract => contract.cedent_id == id and contract.stage == stage)
    .map(contract => terms_of(contract))
}

spec fn terms_of(contract: contracts.Contract) -> Cover {
  Cover { share: contract.share, threshold: contract.threshold, limit: contract.limit }
}

// A company's own loss, in cents.
spec fn loss_of(losses: [Loss], id: Int) -> Int {
  losses.sum(loss => if loss.company_id == id { loss.amount.units } else { 0 })
}

// The part of each claim that a company pays, in millionths.
spec fn part_paid_by(failures: [Failure], id: Int) -> Int {
  failure = failures.first_where(each => each.company_id == id) else return whole
  failure.pays.units
}

spec fn Snapshot.has_companies_of(self, members: [market.Company]) -> Bool {
  members.size == @companies.size and every at, company in @companies {
    members[at].loss.units == loss_of(@scenario.losses, company.id.value)
      and members[at].pays.units == part_paid_by(@scenario.failures, company.id.value)
  }
}

spec fn Snapshot.has_contracts_of(self, links: [market.Contract]) -> Bool {
  links.size == @contracts.size and every at, link in links {
    link.cedent < @companies.size
      and link.reinsurer < @companies.size
      and @companies[link.cedent].id.value == @contracts[at].cedent_id
      and @companies[link.reinsurer].id.value == @contracts[at].reinsurer_id
      and link.stage == @contracts[at].stage
      and link.cover == terms_of(@contracts[at])
  }
}

spec fn Snapshot.is_line_of_company(self, line: CompanyLine, company: companies.Company) -> Bool {
  line.company_id == company.id.value
    and line.name == company.name
    and line.pays.units == part_paid_by(@scenario.failures, company.id.value)
    and line.burden.value.loss.units == loss_of(@scenario.losses, company.id.value)
}

spec fn Snapshot.is_line_of_contract(
  self,
  line: ContractLine,
  contract: contracts.Contract,
) -> Bool {
  line.contract_id == contract.id.value
    and line.name == contract.name
    and line.stage == contract.stage
    and line.cover.value == terms_of(contract)
    and @is_named(contract.cedent_id, line.cedent)
    and @is_named(contract.reinsurer_id, line.reinsurer)
}

spec fn Snapshot.is_named(self, id: Int, name: Str) -> Bool {
  @companies.any(company => company.id.value == id and company.name == name)
}
