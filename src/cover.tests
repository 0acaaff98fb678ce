fn quota(share: Share, limit: Limit) -> Cover { Cover { share, threshold: 0, limit } }

fn layer(limit: Limit, above: Amount, share: Share = 1) -> Cover {
  Cover { share, threshold: above, limit }
}

test "a share is paid from the first cent, up to its limit" {
  expect quota(0.3, 60).claim_for(0) == 0
  expect quota(0.3, 60).claim_for(100) == 30
  expect quota(0.3, 60).claim_for(199.99) == 59.99
  expect quota(0.3, 60).claim_for(5000) == 60
}

test "a slice is paid above its threshold, up to its limit" {
  expect layer(50, above: 100).claim_for(100) == 0
  expect layer(50, above: 100).claim_for(100.01) == 0.01
  expect layer(50, above: 100).claim_for(5000) == 50
  expect layer(50, above: 100, share: 0.5).claim_for(160) == 30
}

test "covers may touch, or share a slice" {
  expect find_overlap([]) is none
  expect find_overlap([layer(100, above: 150), layer(50, above: 100)]) is none
  expect find_overlap([quota(0.3, 1000), layer(70, above: 100, share: 0.7)]) is none
  expect find_overlap([quota(0.5, 50), layer(100, above: 100)]) is none
}

test "covers may not take more than all of a slice" {
  expect find_overlap([layer(100, above: 150), layer(50.01, above: 100)]) == 150
  expect find_overlap([quota(0.5, 10), quota(0.500001, 10)]) == 0
  expect find_overlap([quota(0.5, 50.01), layer(100, above: 100)]) == 100
}

type Tenths = Int where 1 <= it <= 10
type FewCents = Int where 1 <= it <= 20

test "covers with no overlap never claim more than the loss" (
  terms: [(Tenths, FewCents, FewCents)],
) {
  var covers = List<Cover>()
  for (tenths, above, limit) in terms {
    covers.push(Cover {
      share: Share.units(tenths * 100_000),
      threshold: Money.units(above - 1),
      limit: Money.units(limit),
    })

    if find_overlap(covers) is not none { _ = covers.pop() }
  }

  for cents in 0..=250 {
    expect covers.sum(cover => cover.claim_for(Money.units(cents))).units <= cents
  }
}
