// Finds what doesn't fit in a layout, and which box is responsible. Mirroring doesn't change what
// fits, so this works on the left-to-right layout, where things only ever run past the far edge.
import ./layout { Layout, Plan, Viewport }
import ./measure
import ./place
import ./screen { Axis, Node }
import ./flex { Demand, Extent }
import ./wrapping { WrappedRows }

// `box` is responsible for something not fitting in `container`, which is none for the screen
// itself. They're the same if a box is too small for its own label, or for its own lines.
pub data Fault { box: Size, container: Size?, axis: Axis }

// `pixels` is how far the contents reach into or past the container's padding.
pub data Overflow { fault: Fault, pixels: Int }

pub fn find(plan: Plan, viewport: Viewport) -> List<Overflow> {
  Layout { horizontal, vertical, heights, wrapped } = plan.lay_out(viewport)
  nodes = plan.screen.nodes
  wide = Side { axis: :horizontal, nodes, demands: plan.widths, extents: horizontal, wrapped }
  tall = Side { axis: :vertical, nodes, demands: heights, extents: vertical, wrapped }
  wide.overflows(plan, viewport.width) + tall.overflows(plan, viewport.height)
}

// One axis of a layout.
data Side {
  axis: Axis,
  nodes: [Node],
  demands: [Demand],
  extents: [Extent],
  wrapped: read WrappedRows,
}

fn Side.overflows(self, plan: Plan, screen_size: Int?) -> List<Overflow> {
  var found = List<Overflow>()
  if screen_size is some(edge) and @extents[0].end() > edge {
    found.push(@overflow(0, none, @extents[0].end() - edge))
  }

  for at, node in @nodes {
    room = place.room_inside(@extents[at], node.sizing(@axis))
    if plan.labels[at] is some(label) {
      excess = measure.label_size(label, @axis) - room.size
      if excess > 0 { found.push(@overflow(at, at, excess)) }
    } else if @has_lines(at) or @is_one_line(at) {
      // The children overflow together, so there's one report for all of them.
      furthest = node.children.max_by(child => @extents[child].end()) else continue
      excess = @extents[furthest].end() - room.end()
      if excess > 0 {
        found.push(@overflow(@blame_inside(at, is_squeezed: true).box, at, excess))
      }
    } else {
      for child in node.children {
        excess = @extents[child].end() - room.end()
        if excess > 0 {
          found.push(@overflow(@blame(child, @extents[child].size).box, at, excess))
        }
      }
    }
  }

  found
}

fn Side.overflow(self, box: Size, container: Size?, pixels: Int) -> Overflow {
  Overflow { fault: Fault { box, container, axis: @axis }, pixels }
}

// Whether this is a row whose height is that of several lines.
fn Side.has_lines(self, at: Size) -> Bool {
  @axis is :vertical and @nodes[at].flow is :wrap and @wrapped.has(at)
}

// Whether all of a box's children have to fit end to end.
fn Side.is_one_line(self, at: Size) -> Bool {
  @nodes[at].runs_along(@axis) and @nodes[at].flow is not :wrap
}

// A translation can change the size of a label, and the height of a row that has wrapped.
data Culprit { box: Size, is_translatable: Bool }

// The box that's responsible for this one being as large as `size`.
fn Side.blame(self, at: Size, size: Int) -> Culprit {
  if not @is_sized_by_contents(at, size) { return Culprit { box: at, is_translatable: false } }

  // allow(may-not-terminate): each round goes down one level of a tree whose depth is limited.
  @blame_inside(at, is_squeezed: size < @demands[at].preferred)
}

// The box that's responsible for the size of this one's contents. If they're squeezed, what
// counts is the least that each child needs, and otherwise it's what each prefers.
fn Side.blame_inside(self, at: Size, is_squeezed: Bool) -> Culprit {
  parent = @nodes[at]
  if parent.label is not none or @has_lines(at) {
    return Culprit { box: at, is_translatable: true }
  }

  // Where sizes add up, shortening any child helps, so one that a translation can change goes
  // first.
  do_sizes_add = if is_squeezed { @is_one_line(at) } else { parent.runs_along(@axis) }
  var chosen = Culprit { box: at, is_translatable: false }, best_rank = (false, -1)
  for child in parent.children {
    size = @needed(parent, child, is_squeezed)
    if (do_sizes_add, size) <= best_rank { continue }  // It can't win, so don't look inside it.

    culprit = @blame(child, size)
    rank = (do_sizes_add and culprit.is_translatable, size)
    if rank > best_rank {
      chosen = culprit
      best_rank = rank
    }
  }

  chosen
}

fn Side.needed(self, parent: Node, child: Size, is_squeezed: Bool) -> Int {
  demand = @demands[child]
  if not is_squeezed { return demand.preferred }
  if parent.runs_along(@axis) { return demand.smallest() }
  measure.least_across(@nodes[child], demand, @axis)
}

// False if the box would be this size even with nothing in it.
fn Side.is_sized_by_contents(self, at: Size, size: Int) -> Bool {
  sizing = @nodes[at].sizing(@axis)
  size > max(sizing.minimum, sizing.padding()) and sizing.stated != size
}
