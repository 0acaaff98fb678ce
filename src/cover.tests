import ./examples { share_cover, slice_cover }

test "a share is paid from the first cent, up to its limit" {
  expect share_cover(0.3, 60).claim_for(0) == 0
  expect share_cover(0.3, 60).claim_for(100) == 30
  expect share_cover(0.3, 60).claim_for(199.99) == 59.99
  expect share_cover(0.3, 60).claim_for(5000) == 60
}

test "a slice is paid above its threshold, up to its limit" {
  expect slice_cover(50, above: 100).claim_for(100) == 0
  expect slice_cover(50, above: 100).claim_for(100.01) == 0.01
  expect slice_cover(50, above: 100).claim_for(5000) == 50
  expect slice_cover(50, above: 100, share: 0.5).claim_for(160) == 30
}

test "covers may touch, or share a slice" {
  expect find_overlap([]) is none
  expect find_overlap([slice_cover(100, above: 150), slice_cover(50, above: 100)]) is none
  expect find_overlap([share_cover(0.3, 1000), slice_cover(70, above: 100, share: 0.7)]) is none
  expect find_overlap([share_cover(0.5, 50), slice_cover(100, above: 100)]) is none
}

test "covers may not take more than all of a slice" {
  expect find_overlap([slice_cover(100, above: 150), slice_cover(50.01, above: 100)]) == 150
  expect find_overlap([share_cover(0.5, 10), share_cover(0.500001, 10)]) == 0
  expect find_overlap([share_cover(0.5, 50.01), slice_cover(100, above: 100)]) == 100
}

test "a stage leaves its subject less its exact claims, rounded down" {
  shares = [share_cover(0.3, 1000), share_cover(0.3, 1000)]
  expect left_after(shares, 100.03) == 40.01
  expect left_after(shares, 100.04) == 40.01
  expect left_after([], 100.03) == 100.03
  expect left_after([share_cover(0.000001, 1000)], 0.01) == 0
}

test "a stage leaves what's below a threshold or beyond a limit" {
  expect left_after([slice_cover(50, above: 100)], 80) == 80
  expect left_after([slice_cover(50, above: 100)], 180) == 130
  expect left_after([share_cover(1, 1_000_000_000_000)], 2_001_000_000_000_000)
    == 2_000_000_000_000_000
}

type Tenths = Int where 1 <= it <= 10
type FewCents = Int where 1 <= it <= 20

test "covers with no overlap never claim more than the loss, or leave less of a larger one" (
  terms: [(Tenths, FewCents, FewCents)],
) {
  var covers = List<Cover>()
  for (tenths, above, limit) in terms {
    covers.push(Cover {
      share: Share.units(tenths * 100_000),
      threshold: Money.units(above - 1),
      limit: Money.units(limit),
    })

    if find_overlap(covers) is not none { _ = covers.pop() }
  }

  for cents in 0..=250 {
    left = left_after(covers, Money.units(cents))
    expect covers.sum(cover => cover.claim_for(Money.units(cents))).units + left.units <= cents
    expect 0 <= left <= left_after(covers, Money.units(cents + 1))
  }
}
