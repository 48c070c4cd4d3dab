// Divides the children of a wrapping row into bands, which go one below another.
import ./design { Pixels }
import ./flex { Demand }
import ./screen { Node }

// The boxes in each band, for each row that needed more than one.
pub type WrappedRows = Map<Size, List<List<Size>>>

// The bands of each row have just its children, in order.
pub spec fn has_the_children(wrapped: WrappedRows, nodes: [Node]) -> Bool {
  every at, row in wrapped {
    at < nodes.size and row.flat_map(band => band) == nodes[at].children
  }
}

// Each band takes as many boxes as fit at their preferred widths, and at least one.
pub fn bands(boxes: [Size], widths: [Demand], room: Int, gap: Pixels) -> List<List<Size>> {
  // Every box is in one band, and they stay in order.
  claim result.flat_map(band => band) == boxes
  claim every band in result { band.size > 0 }

  var finished = List<List<Size>>(), current = List<Size>(), next_start = 0
  for position, at in boxes {
    invariant finished.flat_map(band => band) + current == boxes[..position]

    if not current.is_empty() and next_start + widths[at].preferred > room {
      finished.push(replace(edit current, []))
      next_start = 0
    }

    current.push(at)
    next_start += widths[at].preferred + gap
  }

  if not current.is_empty() { finished.push(current) }
  finished
}
