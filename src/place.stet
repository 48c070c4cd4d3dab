// Gives each box its extent on one axis, from the root down, reading from left to right.
import ./design { Align, Pixels }
import ./flex { Demand, Extent }
import ./measure { speaks_for }
import ./screen { Axis, Node, Sizing }
import ./wrapping { WrappedRows }

pub spec fn keeps_limits(placed: [Extent], nodes: [Node], axis: Axis) -> Bool {
  placed.size == nodes.size
    and every i in 0..nodes.size { nodes[i].sizing(axis).allows(placed[i].size) }
}

// With no `screen_size`, the screen is as large as the root would like. The horizontal pass fills
// in `wrapped`, and the vertical one reads it.
pub fn extents(
  nodes: [Node],
  demands: [Demand],
  axis: Axis,
  screen_size: Pixels?,
  edit wrapped: WrappedRows,
) -> List<Extent> {
  proved require speaks_for(demands, nodes, axis)
  claim keeps_limits(result, nodes, axis)

  var placed = demands.map(demand => Extent { start: 0, size: demand.preferred })
  if screen_size is some(size) {
    across([0], Extent { start: 0, size }, :stretch, nodes, demands, axis, edit placed)
  }

  for at, node in nodes {
    if node.children.is_empty() { continue }
    room = room_inside(placed[at], node.sizing(axis))
    if node.flow is :wrap and axis is :horizontal {
      lines = wrapping.lines(node.children, demands, room.size, node.gap)
      for line in lines { along(line, room, node, demands, edit placed) }

      if lines.size > 1 { wrapped[at] = lines }
    } else if node.runs_along(axis) {
      along(node.children, room, node, demands, edit placed)
    } else if node.flow is :wrap and wrapped.get(at) is some(lines) {
      bands = flex.arrange(measure.line_heights(lines, nodes, demands), room, node.gap, :start)
      for number, line in lines {
        across(line, bands[number], node.align, nodes, demands, axis, edit placed)
      }
    } else {
      across(node.children, room, node.align, nodes, demands, axis, edit placed)
    }
  }

  placed
}

pub fn room_inside(extent: Extent, sizing: Sizing) -> Extent {
  Extent { start: extent.start + sizing.padding_before, size: extent.size - sizing.padding() }
}

// Places boxes that share the room, end to end.
fn along(boxes: [Size], room: Extent, parent: Node, demands: [Demand], edit placed: [Extent]) {
  proved require demands.size == placed.size
  claim every i in 0..placed.size {
    placed[i] == (old placed)[i] or demands[i].allows(placed[i].size)
  }

  line = flex.arrange(boxes.map(at => demands[at]), room, parent.gap, parent.justify)
  for position, at in boxes { placed[at] = line[position] }
}

// Places boxes that each have all of the room.
fn across(
  boxes: [Size],
  room: Extent,
  align: Align,
  nodes: [Node],
  demands: [Demand],
  axis: Axis,
  edit placed: [Extent],
) {
  proved require keeps_limits(placed, nodes, axis)
  claim keeps_limits(placed, nodes, axis)

  for at in boxes {
    wanted = if align is :stretch { room.size } else { min(room.size, demands[at].preferred) }
    size = nodes[at].sizing(axis).resolve(wanted)
    unused = max(room.size - size, 0)
    offset = match align {
      :stretch | :start => 0
      :center => unused / 2
      :end => unused
    }

    placed[at] = Extent { start: room.start + offset, size }
  }
}
