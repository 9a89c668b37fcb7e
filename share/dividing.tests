fn stakes_of(pairs: [(Int, Int)]) -> List<Stake> {
  pairs.map(((parts, pounds)) => Stake { parts, pounds })
}

test "the first load goes to the largest fraction, and then to whoever is listed first" {
  expect furthest_below(stakes_of([(1, 0), (2, 0)])) == 1
  expect furthest_below(stakes_of([(1, 0), (2, 0), (2, 0)])) == 1
}

test "being short is measured in pounds, and not against the owner's own share" {
  // Of 100,000 lb, the first is 6,000 short of 10,000, and the second 8,000 short of 60,000.
  expect furthest_below(stakes_of([(1, 4_000), (6, 52_000), (3, 44_000)])) == 1
}

test "a third of a pound is enough to decide" {
  expect furthest_below(stakes_of([(2, 100_001), (1, 50_000)])) == 1
}

test "the last load brings both owners to their fractions" {
  expect split_last_load(stakes_of([(2, 104_000), (1, 49_000)]), 27_000) == [16_000, 11_000]
}

test "a last load that's too small is shared by those who are short" {
  // The crop comes to 90,000 lb, so the last two need 20,000 and 10,000.
  stakes = stakes_of([(1, 54_000), (1, 10_000), (1, 20_000)])
  expect split_last_load(stakes, 6_000) == [0, 4_000, 2_000]
}

test "rounding a tiny last load puts nobody over" {
  // The crop comes to 40 lb, so three owners are each a pound short, and there are two to give.
  stakes = stakes_of([(1, 11), (1, 9), (1, 9), (1, 9)])
  expect split_last_load(stakes, 2) == [0, 1, 0, 1]
}

test "fair shares are rounded to the nearest pound" {
  expect fair_shares(stakes_of([(2, 0), (1, 0)]), 100) == [67, 33]
}

test "steering keeps everyone within a load of being over" (
  first: u8,
  others: List<u8>,
  loads: List<u16>,
) {
  var stakes = List<Stake>()
  for parts in [first] + others { stakes.push(Stake { parts: Int(parts) + 1, pounds: 0 }) }
  heaviest = Int(loads.max() else 0)
  for pounds in loads {
    next = furthest_below(stakes)
    stakes[next].pounds += pounds
    fair = fair_shares(stakes, all_pounds(stakes))
    for i, stake in stakes { expect stake.pounds - fair[i] <= heaviest }
  }
}
