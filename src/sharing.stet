// Shares out whole pixels in proportion to weights.
//
// Pixels are dealt in rounds. The heaviest taker gets one in every round, and the others get theirs
// less often. Dealing more pixels only carries on from the same point, so a box never loses one as
// the screen widens. Rounding each exact share would let that happen, and a sweep's spans would
// flicker.
import ./design { Weight }

// `limit` is the most pixels that it can take.
pub data Taker { weight: Weight, limit: Size }

// Returns each taker's pixels. If they run out during a round, the earlier takers get the last
// ones.
pub fn share(pixels: Size, takers: [Taker]) -> List<Int> {
  claim result.size == takers.size
  claim every i in 0..takers.size { 0 <= result[i] <= takers[i].capacity() }

  // No pixel is left over while someone can take it, and none is invented.
  claim result.sum() == min(pixels, takers.sum(taker => taker.capacity()))
  claim if result.sum() < pixels {
    every i, taker in takers { result[i] == taker.capacity() }
  }

  capacity = takers.sum(taker => taker.capacity())
  if capacity <= pixels { return takers.map(taker => taker.capacity()) }

  var heaviest: Heaviest = 1
  for taker in takers { heaviest = max(heaviest, taker.weight) }

  // Search for the round in which the pixels run out. Even the lightest taker gets one in every
  // `heaviest` rounds.
  var affordable: Size = 0, too_many: Size = (pixels + 1) * heaviest
  proof first_and_last_rounds(takers, pixels + 1, heaviest)
  while too_many - affordable > 1 {
    // The pixels run out somewhere between these two rounds.
    invariant exact_total_dealt(takers, affordable, heaviest) <= pixels
    invariant exact_total_dealt(takers, too_many, heaviest) > pixels

    middle = (affordable + too_many) / 2
    if total_dealt(takers, middle, heaviest) <= pixels {
      affordable = middle
    } else {
      too_many = middle
    }
  }

  var shares = List<Int>(), left = pixels - total_dealt(takers, affordable, heaviest)
  for at, taker in takers {
    invariant shares.size == at and left >= 0
    invariant every i in 0..at { 0 <= shares[i] <= takers[i].capacity() }
    invariant shares.sum() + left + exact_total_dealt(takers[at..], affordable, heaviest) == pixels
    invariant left == 0
      or shares.sum() + exact_total_dealt(takers[at..], too_many, heaviest) > pixels

    proof rounds_only_add(taker, affordable, too_many, heaviest)
    before = taker.dealt(affordable, heaviest)
    extra = min(left, taker.dealt(too_many, heaviest) - before)
    shares.push(before + extra)
    left -= extra
  }

  shares
}

type Heaviest = Int where 1 <= it <= 1000

pub fn Taker.capacity(self) -> Int {
  if @weight == 0 { 0 } else { @limit }
}

// What this taker has been dealt after that many whole rounds, to the nearest pixel.
fn Taker.dealt(self, rounds: Size, heaviest: Heaviest) -> Int {
  claim result == exact_dealt(self, rounds, heaviest)

  min(@limit, (rounds * @weight + heaviest / 2) / heaviest)
}

fn total_dealt(takers: [Taker], rounds: Size, heaviest: Heaviest) -> Int {
  claim result == exact_total_dealt(takers, rounds, heaviest)

  var total = 0
  for taker in takers { total += taker.dealt(rounds, heaviest) }
  total
}

// ## For the proof

// These two are `dealt` and `total_dealt` in arithmetic that can't overflow.
spec fn exact_dealt(taker: Taker, rounds: Int, heaviest: Heaviest) -> Int {
  min(taker.limit, (rounds * taker.weight + heaviest / 2) / heaviest)
}

spec fn exact_total_dealt(takers: [Taker], rounds: Int, heaviest: Heaviest) -> Int {
  takers.sum(taker => exact_dealt(taker, rounds, heaviest))
}

proof fn rounds_only_add(taker: Taker, fewer: Int, more: Int, heaviest: Heaviest) {
  require 0 <= fewer <= more
  claim 0
    <= exact_dealt(taker, fewer, heaviest)
    <= exact_dealt(taker, more, heaviest)
    <= taker.capacity()
}

proof fn first_and_last_rounds(takers: [Taker], pixels: Int, heaviest: Heaviest) {
  require pixels >= 0
  claim exact_total_dealt(takers, 0, heaviest) == 0
  claim exact_total_dealt(takers, pixels * heaviest, heaviest)
    >= min(pixels, takers.sum(taker => taker.capacity()))

  if takers.last() is some(taker) {
    first_and_last_rounds(takers[..takers.size - 1], pixels, heaviest)
  }
}
