// Why what's true of a market, by position, is true of the saved rows, by id.
part of snapshot

proof fn covers_carry_over(snapshot: Snapshot, links: [market.Contract]) {
  require snapshot.has_contracts_of(links)
  claim every at, company in snapshot.companies {
    every stage: Int {
      if snapshot.is_sound() {
        market.covers_held(links, at, stage) == snapshot.covers_of(company.id.value, stage)
      }
    }
  } by {
    same_covers(snapshot.contracts, company.id.value, links, at, stage)
  }
}

proof fn same_covers(
  saved: [contracts.Contract],
  id: Int,
  links: [market.Contract],
  position: Int,
  stage: Int,
) {
  require saved.size == links.size
  require every at, link in links {
    link.cover == terms_of(saved[at])
      and link.stage == saved[at].stage
      and (link.cedent == position) == (saved[at].cedent_id == id)
  }

  claim market.covers_held(links, position, stage)
    == saved
      .filter(contract => contract.cedent_id == id and contract.stage == stage)
      .map(contract => terms_of(contract))

  if saved.size > 0 {
    same_covers(saved[..saved.size - 1], id, links[..links.size - 1], position, stage)
  }
}

// Each of the scenario's losses is that of exactly one company.
proof fn no_loss_is_left_out(snapshot: Snapshot, members: [market.Company]) {
  claim if snapshot.is_sound() and snapshot.has_companies_of(members) {
    members.sum(member => member.loss.units)
      == snapshot.scenario.losses.sum(loss => loss.amount.units)
  }

  if snapshot.is_sound() and snapshot.has_companies_of(members) {
    sum_by_rows_or_columns(
      snapshot.companies,
      snapshot.scenario.losses,
      (company, loss) => if loss.company_id == company.id.value { loss.amount.units } else { 0 },
      company => loss_of(snapshot.scenario.losses, company.id.value),
      loss => loss.amount.units,
    )
  }
}

proof fn larger_losses_carry_over(mild: Snapshot, severe: Snapshot, low: Market, high: Market) {
  require mild.is_sound() and mild.differs_only_in_amounts(severe)
  require every at, loss in mild.scenario.losses {
    loss.amount <= severe.scenario.losses[at].amount
  }

  require mild.has_companies_of(low.companies) and mild.has_contracts_of(low.contracts)
  require severe.has_companies_of(high.companies) and severe.has_contracts_of(high.contracts)
  claim low.loses_no_more_than(high)
}
