// Arranges boxes end to end on one axis, growing or shrinking them to fit.
import ./design { Justify, Pixels, Weight }
import ./sharing { Taker }

// A stretch of one axis. The room inside a box has a negative size if the padding doesn't fit.
pub data Extent { start: Int, size: Int }

pub fn Extent.end(self) -> Int { @start + @size }

// What a box asks for on one axis, counting its contents.
pub data Demand { minimum: Size, preferred: Size, maximum: Size?, grow: Weight, shrink: Weight }
  where minimum <= preferred <= (maximum else preferred)

// The least that a box will take along its parent.
pub fn Demand.smallest(self) -> Size {
  if @shrink == 0 { @preferred } else { @minimum }
}

pub spec fn Demand.allows(self, size: Int) -> Bool { @minimum <= size <= (@maximum else size) }

pub spec fn Demand.is_full_grown(self, size: Int) -> Bool {
  if @grow == 0 { size == @preferred } else { @maximum is some(maximum) and size == maximum }
}

// How many of the spare pixels a box could take.
pub spec fn headroom(demand: Demand, spare: Int) -> Int {
  if demand.grow == 0 { return 0 }
  if demand.maximum is some(maximum) { maximum - demand.preferred } else { spare }
}

// Whether the boxes' limits let them add up to exactly this size.
pub spec fn can_fill(demands: [Demand], room: Int) -> Bool {
  spare = room - demands.sum(demand => demand.preferred)
  if spare >= 0 {
    spare <= demands.sum(demand => headroom(demand, spare))
  } else {
    demands.sum(demand => demand.smallest()) <= room
  }
}

// The boxes begin at the room's first pixel, and have just the gaps between them.
pub spec fn is_packed(boxes: [Extent], start: Int, gap: Pixels) -> Bool {
  boxes.size > 0 and boxes[0].start == start and every i in 1..boxes.size {
    boxes[i].start == boxes[i - 1].start + boxes[i - 1].size + gap
  }
}

// No pixel is lost or invented, and neighbors never overlap. The boxes fill the room exactly,
// unless they all have grown as far as they may and leave some of it empty, or all have shrunk as
// far as they may and run past its end.
pub spec fn fills(boxes: [Extent], demands: [Demand], start: Int, end: Int, gap: Pixels) -> Bool {
  opaque
  if boxes.size != demands.size { return false }
  last = boxes.last() else return true
  excess = last.start + last.size - end
  is_in_order = boxes[0].start >= start and every i in 1..boxes.size {
    boxes[i].start >= boxes[i - 1].start + boxes[i - 1].size + gap
  }

  is_grown = every i, demand in demands { demand.is_full_grown(boxes[i].size) }
  is_shrunk = every i, demand in demands { boxes[i].size == demand.smallest() }
  (is_packed(boxes, start, gap) and (excess == 0 or (excess > 0 and is_shrunk)))
    or (is_in_order and excess <= 0 and is_grown)
}

// The pixels that the gaps between this many boxes take.
pub fn gaps(count: Size, gap: Pixels) -> Int { max(count - 1, 0) * gap }

// Boxes that can't shrink enough run past the end of the room, and never past its start.
pub fn arrange(demands: [Demand], room: Extent, gap: Pixels, justify: Justify) -> List<Extent> {
  claim result.size == demands.size
  claim every i in 0..demands.size { demands[i].allows(result[i].size) }
  claim fills(result, demands, room.start, room.start + room.size, gap)

  available = room.size - gaps(demands.size, gap)
  sizes = flexed_sizes(demands, available)
  unused: Size = max(available - sizes.sum(), 0)

  var extents = List<Extent>(), packed_start = room.start
  for at, size in sizes {
    invariant extents.size == at
    invariant packed_start == room.start + sizes[..at].sum() + at * gap
    invariant if at > 0 {
      extents[at - 1].start + extents[at - 1].size + gap
        == packed_start + unused_before(at - 1, sizes.size, unused, justify)
    }

    invariant every i in 1..at {
      extents[i].start >= extents[i - 1].start + extents[i - 1].size + gap
    }

    invariant if at > 0 { extents[0].start >= room.start }

    extents.push(Extent {
      start: packed_start + unused_before(at, sizes.size, unused, justify),
      size,
    })

    packed_start += size + gap
  }

  prove every i in 0..sizes.size { extents[i].size == sizes[i] }
  prove if sizes.size > 0 and unused == 0 { is_packed(extents, room.start, gap) }

  // The last box ends where the room does, apart from what's missing or left empty after it.
  prove if extents.last() is some(last) {
    last.start + last.size
      == room.start
        + room.size
        + sizes.sum()
        - available
        + unused_before(sizes.size - 1, sizes.size, unused, justify)
  }

  extents
}

// How many of the unused pixels come before the box at this position.
fn unused_before(position: Size, count: Size, unused: Size, justify: Justify) -> Int {
  claim if position < count { 0 <= result <= unused }

  match justify {
    :start => 0
    :center => unused / 2
    :end => unused
    :between => if count > 1 { unused * position / (count - 1) } else { 0 }
  }
}

fn flexed_sizes(demands: [Demand], room: Int) -> List<Int> {
  claim result.size == demands.size
  claim every i in 0..demands.size { demands[i].allows(result[i]) }
  claim if can_fill(demands, room) { result.sum() == room }
  claim if result.sum() > room {
    every i, demand in demands { result[i] == demand.smallest() }
  }

  claim if result.sum() < room {
    every i, demand in demands { demand.is_full_grown(result[i]) }
  }

  spare = room - demands.sum(demand => demand.preferred)
  if spare >= 0 { grown(demands, spare) } else { shrunk(demands, -spare) }
}

fn grown(demands: [Demand], spare: Size) -> List<Int> {
  claim result.size == demands.size
  claim every i in 0..demands.size {
    demands[i].allows(result[i]) and result[i] >= demands[i].preferred
  }

  claim result.sum()
    == demands.sum(demand => demand.preferred)
      + min(spare, demands.sum(demand => headroom(demand, spare)))
  claim if result.sum() < demands.sum(demand => demand.preferred) + spare {
    every i, demand in demands { demand.is_full_grown(result[i]) }
  }

  takers = demands.map(demand => Taker {
    weight: demand.grow,
    limit: if demand.maximum is some(maximum) { maximum - demand.preferred } else { spare },
  })

  shares = sharing.share(spare, takers)
  var sizes = List<Int>()
  for at, demand in demands { sizes.push(demand.preferred + shares[at]) }
  sizes
}

fn shrunk(demands: [Demand], shortage: Size) -> List<Int> {
  claim result.size == demands.size
  claim every i in 0..demands.size { demands[i].allows(result[i]) }
  claim result.sum() == max(
    demands.sum(demand => demand.preferred) - shortage,
    demands.sum(demand => demand.smallest()),
  )
  claim if result.sum() > demands.sum(demand => demand.preferred) - shortage {
    every i, demand in demands { result[i] == demand.smallest() }
  }

  takers =
    demands.map(demand => Taker { weight: demand.shrink, limit: demand.preferred - demand.minimum })
  shares = sharing.share(shortage, takers)
  var sizes = List<Int>()
  for at, demand in demands { sizes.push(demand.preferred - shares[at]) }
  sizes
}
