// Why what's true of a market, by position, is true of the saved rows, by id.
part of snapshot

proof fn covers_carry_over(snapshot: Snapshot, links: [market.Contract]) {
  require snapshot.has_contracts_of(links)
  claim every at, company in snapshot.companies {
    if snapshot.is_sound() {
      market.covers_held(links, at) == snapshot.covers_of(company.id.value)
    }
  } by {
    same_covers(snapshot.contracts, company.id.value, links, at)
  }
}

proof fn same_covers(
  saved: [contracts.Contract],
  id: Int,
  links: [market.Contract],
  position: Int,
) {
  require saved.size == links.size
  require every at, link in links {
    link.cover == terms_of(saved[at]) and (link.cedent == position) == (saved[at].cedent_id == id)
  }

  claim market.covers_held(links, position)
    == saved.filter(contract => contract.cedent_id == id).map(contract => terms_of(contract))

  if saved.size > 0 {
    same_covers(saved[..saved.size - 1], id, links[..links.size - 1], position)
  }
}
