fn unlimited(weights: [Weight]) -> List<Taker> {
  weights.map(weight => Taker { weight, limit: 100_000 })
}

expect share(300, unlimited([1, 2])) == [100, 200]
expect share(101, unlimited([1, 1, 1])) == [34, 34, 33]
expect share(7, unlimited([0, 5, 0])) == [0, 7, 0]
expect share(7, unlimited([0, 0])) == [0, 0]
expect share(7, []).is_empty()

test "what one taker can't take goes to the others" {
  expect share(100, [Taker { weight: 9, limit: 10 }] + unlimited([1, 2])) == [10, 30, 60]
}

data SmallTaker { weight: Weight, limit: u8 }

fn takers_of(small: [SmallTaker]) -> List<Taker> {
  small.map(taker => Taker { weight: taker.weight, limit: taker.limit })
}

test "one more pixel never costs anyone a pixel" (small: List<SmallTaker>, pixels: u8) {
  before = share(pixels, takers_of(small))
  after = share(Int(pixels) + 1, takers_of(small))
  for i in 0..small.size { expect before[i] <= after[i] <= before[i] + 1 }
}

test "pixels that divide evenly are shared exactly" (weights: List<Weight>) {
  multiple = each(1, 7)
  expect share(weights.sum() * multiple, unlimited(weights))
    == weights.map(weight => weight * multiple)
}

test "nobody with room is behind another by more than rounding" (
  small: List<SmallTaker>,
  pixels: u8,
) {
  shares = share(pixels, takers_of(small))
  for i, behind in small {
    if shares[i] == behind.limit { continue }
    for j, ahead in small {
      expect (shares[j] - 2) * behind.weight <= (shares[i] + 1) * ahead.weight
    }
  }
}

// A row of the longest labels is this wide, and so is any row that's stretched to match it.
test "the most pixels can be shared among the most takers" {
  pixels = 20_000_000_000
  takers = List.filled(10_000, Taker { weight: each(1, 1000), limit: pixels })
  expect share(pixels, takers) == List.filled(10_000, 2_000_000)
}
