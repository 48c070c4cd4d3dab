// Gives each box its extent on one axis, from the root down, reading from left to right.
import ./design { Align, Pixels }
import ./flex { Demand, Extent }
import ./measure { speaks_for }
import ./screen { Axis, Node, Sizing, has_its_children, is_ascending, parents_come_first }
import ./wrapping { WrappedRows, has_the_children }

pub spec fn keeps_limits(placed: [Extent], nodes: [Node], axis: Axis) -> Bool {
  placed.size == nodes.size
    and every i in 0..nodes.size { nodes[i].sizing(axis).allows(placed[i].size) }
}

// No pixel is lost in this box, if it's a row or a column that runs along this axis. Each band of a
// row that has wrapped counts by itself.
pub spec fn is_filled(
  at: Size,
  placed: [Extent],
  nodes: [Node],
  demands: [Demand],
  axis: Axis,
  wrapped: WrappedRows,
) -> Bool {
  opaque
  node = nodes.get(at) else return false
  extent = placed.get(at) else return false
  if (node.flow is :column) != (axis is :vertical) { return true }

  start = extent.start + node.sizing(axis).padding_before
  end = extent.start + extent.size - node.sizing(axis).padding_after
  if node.flow is :wrap and wrapped.get(at) is some(bands) {
    every band in bands { is_room_filled(band, placed, demands, start, end, node.gap) }
  } else {
    is_room_filled(node.children, placed, demands, start, end, node.gap)
  }
}

pub spec fn is_room_filled(
  boxes: [Size],
  placed: [Extent],
  demands: [Demand],
  start: Int,
  end: Int,
  gap: Pixels,
) -> Bool {
  opaque
  (every at in boxes { at < placed.size and at < demands.size })
    and flex.fills(boxes.map(at => placed[at]), boxes.map(at => demands[at]), start, end, gap)
}

// With no `screen_size`, the screen is as large as the root would like. The horizontal pass fills
// in `wrapped`, and the vertical one reads it.
pub fn extents(
  nodes: [Node],
  demands: [Demand],
  axis: Axis,
  screen_size: Pixels?,
  edit wrapped: WrappedRows,
) -> List<Extent> {
  proved require speaks_for(demands, nodes, axis)
  proved require parents_come_first(nodes)
    and every at in 0..nodes.size { has_its_children(nodes, at) }
  proved require if axis is :horizontal {
    wrapped.is_empty()
  } else {
    has_the_children(wrapped, nodes)
  }

  claim keeps_limits(result, nodes, axis)
  claim every at in 0..nodes.size { is_filled(at, result, nodes, demands, axis, wrapped) }
  claim has_the_children(wrapped, nodes)
  claim if axis is :vertical { identical(wrapped, old wrapped) }

  var placed = demands.map(demand => Extent { start: 0, size: demand.preferred })
  if screen_size is some(size) {
    across([0], Extent { start: 0, size }, :stretch, nodes, demands, axis, edit placed)
  }

  for at in 0..nodes.size {
    invariant if axis is :vertical {
      identical(wrapped, old wrapped)
    } else {
      every row, _ in wrapped { row < at }
    }

    invariant every done in 0..at { is_filled(done, placed, nodes, demands, axis, wrapped) }

    spec before = placed
    spec wrapped_before = wrapped
    place_children(at, nodes, demands, axis, edit placed, edit wrapped)
    prove every done in 0..at { is_filled(done, placed, nodes, demands, axis, wrapped) } by {
      stays_filled(done, before, placed, nodes, demands, axis, wrapped_before, wrapped)
    }
  }

  placed
}

// Places the children of one box, whose own extent is already settled.
fn place_children(
  at: Size,
  nodes: [Node],
  demands: [Demand],
  axis: Axis,
  edit placed: [Extent],
  edit wrapped: WrappedRows,
) {
  proved require speaks_for(demands, nodes, axis) and keeps_limits(placed, nodes, axis)
  proved require has_its_children(nodes, at) and has_the_children(wrapped, nodes)
  proved require axis is :vertical or not wrapped.has(at)
  claim keeps_limits(placed, nodes, axis)
  claim has_the_children(wrapped, nodes)
  claim is_filled(at, placed, nodes, demands, axis, wrapped)
  claim moves_only(nodes[at].children, old placed, placed)
  claim every other: Size {
    other == at or wrapped.get(other) == (old wrapped).get(other)
  }

  claim if axis is :vertical { identical(wrapped, old wrapped) }

  node = nodes[at]
  if node.children.is_empty() { return }
  room = room_inside(placed[at], node.sizing(axis))
  if node.flow is :wrap and axis is :horizontal {
    bands = wrapping.bands(node.children, demands, room.size, node.gap)
    along_bands(bands, room, node, demands, edit placed)
    if bands.size > 1 { wrapped[at] = bands }
  } else if node.runs_along(axis) {
    along(node.children, room, node, demands, edit placed)
  } else if node.flow is :wrap and wrapped.get(at) is some(bands) {
    band_rooms = flex.arrange(measure.band_heights(bands, nodes, demands), room, node.gap, :start)
    for number, band in bands {
      // Each band moves only some of this row's children, and keeps them within their limits.
      invariant keeps_limits(placed, nodes, axis) and moves_only(node.children, old placed, placed)

      across(band, band_rooms[number], node.align, nodes, demands, axis, edit placed)
    }
  } else {
    across(node.children, room, node.align, nodes, demands, axis, edit placed)
  }
}

pub fn room_inside(extent: Extent, sizing: Sizing) -> Extent {
  Extent { start: extent.start + sizing.padding_before, size: extent.size - sizing.padding() }
}

// Places bands that each have all of the room.
fn along_bands(
  bands: [List<Size>],
  room: Extent,
  parent: Node,
  demands: [Demand],
  edit placed: [Extent],
) {
  proved require demands.size == placed.size
  proved require bands.flat_map(band => band) == parent.children and is_ascending(parent.children)
  claim moves_only(parent.children, old placed, placed)
  claim every i in 0..placed.size {
    placed[i] == (old placed)[i] or demands[i].allows(placed[i].size)
  }

  claim every band in bands {
    is_room_filled(band, placed, demands, room.start, room.start + room.size, parent.gap)
  }

  proof bands_are_apart(bands)
  for band in bands { along(band, room, parent, demands, edit placed) }
}

// Places boxes that share the room, end to end.
fn along(boxes: [Size], room: Extent, parent: Node, demands: [Demand], edit placed: [Extent]) {
  proved require demands.size == placed.size and is_ascending(boxes)
  claim moves_only(boxes, old placed, placed)
  claim every i in 0..placed.size {
    placed[i] == (old placed)[i] or demands[i].allows(placed[i].size)
  }

  claim is_room_filled(boxes, placed, demands, room.start, room.start + room.size, parent.gap)

  arranged = flex.arrange(boxes.map(at => demands[at]), room, parent.gap, parent.justify)
  for position, at in boxes { placed[at] = arranged[position] }

  prove boxes.map(at => placed[at]) == arranged
}

// Places boxes that each have all of the room.
fn across(
  boxes: [Size],
  room: Extent,
  align: Align,
  nodes: [Node],
  demands: [Demand],
  axis: Axis,
  edit placed: [Extent],
) {
  proved require keeps_limits(placed, nodes, axis)
  claim keeps_limits(placed, nodes, axis)
  claim moves_only(boxes, old placed, placed)

  for at in boxes {
    wanted = if align is :stretch { room.size } else { min(room.size, demands[at].preferred) }
    size = nodes[at].sizing(axis).resolve(wanted)
    unused = max(room.size - size, 0)
    offset = match align {
      :stretch | :start => 0
      :center => unused / 2
      :end => unused
    }

    placed[at] = Extent { start: room.start + offset, size }
  }
}

// ## For the proof

spec fn moves_only(boxes: [Size], before: [Extent], after: [Extent]) -> Bool {
  before.size == after.size
    and every at in 0..after.size { boxes.has(at) or after[at] == before[at] }
}

proof fn bands_are_apart(bands: [List<Size>]) {
  require is_ascending(bands.flat_map(band => band))
  claim every band in bands { is_ascending(band) }
  claim every later in 0..bands.size {
    every earlier in 0..later {
      every at in bands[earlier] { not bands[later].has(at) }
    }
  }
}

// Placing other boxes doesn't disturb a box that has been filled.
proof fn stays_filled(
  at: Size,
  before: [Extent],
  after: [Extent],
  nodes: [Node],
  demands: [Demand],
  axis: Axis,
  wrapped_before: WrappedRows,
  wrapped: WrappedRows,
) {
  require at < nodes.size and nodes.size == before.size and before.size == after.size
  require is_filled(at, before, nodes, demands, axis, wrapped_before)
  require has_the_children(wrapped, nodes) and wrapped.get(at) == wrapped_before.get(at)
  require after[at] == before[at]
  require every child in nodes[at].children { after.get(child) == before.get(child) }
  claim is_filled(at, after, nodes, demands, axis, wrapped)
}

pub proof fn grower_takes_the_rest(
  at: Size,
  grower: Size,
  placed: [Extent],
  nodes: [Node],
  demands: [Demand],
  axis: Axis,
  wrapped: WrappedRows,
) {
  require at < nodes.size and at < placed.size and grower < demands.size
  require is_filled(at, placed, nodes, demands, axis, wrapped)

  spec node = nodes[at]

  require node.flow == if axis is :vertical { :column } else { :row }
  require node.children.has(grower) and demands[grower].grow > 0 and demands[grower].maximum is none

  claim node.children.sum(child => placed.get(child)?.size else 0)
      + (node.children.size - 1) * node.gap
    >= placed[at].size - node.sizing(axis).padding_before - node.sizing(axis).padding_after

  start = placed[at].start + node.sizing(axis).padding_before
  end = placed[at].start + placed[at].size - node.sizing(axis).padding_after
  boxes = node.children.map(child => placed[child])

  // The grower leaves nothing empty, so the children are packed and reach the end.
  prove flex.is_packed(boxes, start, node.gap)
    and boxes[boxes.size - 1].start + boxes[boxes.size - 1].size >= end
  packed_boxes_add_up(boxes, start, node.gap)
}

proof fn packed_boxes_add_up(boxes: [Extent], start: Int, gap: Pixels) {
  require flex.is_packed(boxes, start, gap)
  claim boxes[boxes.size - 1].start + boxes[boxes.size - 1].size
    == start + boxes.sum(extent => extent.size) + (boxes.size - 1) * gap

  if boxes.size > 1 { packed_boxes_add_up(boxes[..boxes.size - 1], start, gap) }
}
