// Turns a left-to-right layout into a right-to-left one. Flipping the finished layout, instead of
// laying it out again from the right, means that every rounded pixel is mirrored too.
import ./flex { Extent }
import ./screen { Screen }

// Whether any of the boxes around this one was sent with `never_mirror`.
pub spec fn is_inside_mark(screen: Screen, at: Int) -> Bool {
  decreases max(at, 0)

  parent = screen.nodes.get(at)?.parent else return false
  screen.nodes[parent].sent.never_mirror or is_inside_mark(screen, parent)
}

// Whether each box keeps its contents left to right, because it's marked or inside a mark.
pub fn protecting(screen: Screen) -> List<Bool> {
  claim result.size == screen.nodes.size
  claim every i, node in screen.nodes {
    result[i] == (node.never_mirror or is_inside_mark(screen, i))
  }

  var is_protecting = List<Bool>()
  for node in screen.nodes {
    is_protecting.push(node.never_mirror or (node.parent is some(parent) and is_protecting[parent]))
  }

  is_protecting
}

// A marked box moves to its mirrored place, and carries its contents with it.
pub fn flip(screen: Screen, extents: [Extent], screen_width: Int) -> List<Extent> {
  claim result.size == screen.nodes.size
  claim every i in 0..result.size { is_flipped(screen, extents, result, screen_width, i) }

  is_protecting = protecting(screen)
  var flipped = List<Extent>()
  for at, node in screen.nodes {
    invariant flipped.size == at

    Extent { start, size } = extents[at]
    if node.parent is some(parent) and is_protecting[parent] {
      flipped.push(Extent { start: flipped[parent].start + (start - extents[parent].start), size })
    } else {
      flipped.push(Extent { start: screen_width - (start + size), size })
    }
  }

  flipped
}

pub spec fn is_flipped(
  screen: Screen,
  before: [Extent],
  after: [Extent],
  screen_width: Int,
  at: Int,
) -> Bool {
  if after[at].size != before[at].size { return false }
  if is_inside_mark(screen, at) and screen.nodes[at].parent is some(parent) {
    after[at].start - after[parent].start == before[at].start - before[parent].start
  } else {
    screen_width - (after[at].start + after[at].size) == before[at].start
  }
}
