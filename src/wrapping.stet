// Breaks a wrapping row into lines.
import ./design { Pixels }
import ./flex { Demand }
import ./screen { Node }

// The boxes on each line, for each row that needed more than one.
pub type WrappedRows = Map<Size, List<List<Size>>>

// The lines of each row have just its children, in order.
pub spec fn has_the_children(wrapped: WrappedRows, nodes: [Node]) -> Bool {
  every at, row in wrapped {
    at < nodes.size and row.flat_map(line => line) == nodes[at].children
  }
}

// Each line takes as many boxes as fit at their preferred widths, and at least one.
pub fn lines(boxes: [Size], widths: [Demand], room: Int, gap: Pixels) -> List<List<Size>> {
  // Every box is on one line, and they stay in order.
  claim result.flat_map(line => line) == boxes
  claim every line in result { line.size > 0 }

  var finished = List<List<Size>>(), current = List<Size>(), next_start = 0
  for position, at in boxes {
    invariant finished.flat_map(line => line) + current == boxes[..position]

    if not current.is_empty() and next_start + widths[at].preferred > room {
      finished.push(replace(edit current, []))
      next_start = 0
    }

    current.push(at)
    next_start += widths[at].preferred + gap
  }

  if not current.is_empty() { finished.push(current) }
  finished
}
