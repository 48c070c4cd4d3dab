// Finds what doesn't fit in a layout, and asks blame.stet which box is responsible. Mirroring
// doesn't change what fits, so this works on the left-to-right layout, where things only ever run
// past the far edge.
import ./blame { Blame, has_room }
import ./flex { Extent }
import ./layout { Plan, Viewport }
import ./measure { Contents }
import ./place
import ./screen { Axis, Node, has_its_children }
import ./wrapping { WrappedRows }

// `box` is responsible for something not fitting in `container`, which is none for the screen
// itself. They're the same if a box is too small for its own label, bands or padding. A cut
// is the overflow that a box would have had without its ellipsis.
pub data Fault { box: Size, container: Size?, axis: Axis, is_cut: Bool = false }

// `pixels` is how far the contents reach into or past the container's padding.
pub data Overflow { fault: Fault, pixels: Int }

pub fn find(plan: Plan, viewport: Viewport, with_cuts: Bool = false) -> List<Overflow> {
  laid = plan.lay_out(viewport)
  wide = Side {
    axis: :horizontal,
    nodes: plan.screen.nodes,
    contents: plan.widths.contents,
    extents: laid.horizontal,
    wrapped: laid.wrapped,
    blame: blame.for_width(plan),
  }

  tall = Side {
    axis: :vertical,
    nodes: plan.screen.nodes,
    contents: laid.heights.contents,
    extents: laid.vertical,
    wrapped: laid.wrapped,
    blame: blame.for_height(plan, laid),
  }

  wide.overflows(viewport.width, with_cuts) + tall.overflows(viewport.height, with_cuts)
}

// One axis of a layout.
type Side {
  axis: Axis,
  nodes: [Node],
  contents: [Contents],
  extents: [Extent],
  wrapped: read WrappedRows,
  blame: Blame,
}
  claim every at in 0..@nodes.size { @nodes[at].is_as_sent() and has_its_children(@nodes, at) }
  claim place.keeps_limits(@extents, @nodes, @axis)
  claim @blame.axis == @axis and identical(@blame.nodes, @nodes)

fn Side.overflows(self, screen_size: Int?, with_cuts: Bool) -> List<Overflow> {
  claim every each in result {
    each.fault.axis == @axis and @is_true_of_label(each, with_cuts)
  }

  claim every each in result {
    if each.fault.container is some(at) {
      @extents.get(at) is some(extent) and has_room(each.fault.box, at, extent.size, @nodes, @axis)
    }
  }

  claim every at in 0..@nodes.size {
    if @label_overflow(at, with_cuts) is not none {
      any each in result { each.fault.container == at }
    }
  }

  var found = List<Overflow>()
  if screen_size is some(edge) and @extents[0].end() > edge {
    found.push(@overflow(0, none, @extents[0].end() - edge))
  }

  for at, node in @nodes {
    room = place.room_inside(@extents[at], node.sizing(@axis))

    // Nothing overflows a box that has the least room that its contents need.
    missing = @contents[at].least - room.size
    if missing <= 0 { continue }

    if node.label is not none {
      is_cut = node.cuts_short(@axis)
      if with_cuts or not is_cut { found.push(@overflow(at, at, missing, is_cut)) }
    } else if room.size < 0 {
      // The box's own padding doesn't fit, so no child is at fault.
      excess = @furthest_past(node.children, room) else continue
      found.push(@overflow(at, at, excess))
    } else if node.is_end_to_end(@axis) or @has_wrapped(at) {
      // The children overflow together, so there's one report for all of them.
      excess = @furthest_past(node.children, room) else continue
      found.push(@overflow(@blame.among_children(at, room.size), at, excess))
    } else {
      for child in node.children {
        excess = @extents[child].end() - room.end()
        if excess > 0 {
          found.push(@overflow(@blame.for_child(at, child, room.size), at, excess))
        }
      }
    }
  }

  found
}

// How far the furthest of these boxes reaches past the room, if any does.
fn Side.furthest_past(self, boxes: [Size], room: Extent) -> Int? {
  furthest = try boxes.max_by(box => @extents[box].end())
  excess = @extents[furthest].end() - room.end()
  if excess > 0 { excess } else { none }
}

fn Side.overflow(self, box: Size, container: Size?, pixels: Int, is_cut: Bool = false) -> Overflow {
  Overflow { fault: Fault { box, container, axis: @axis, is_cut }, pixels }
}

// Whether this is a row whose height is that of several bands.
fn Side.has_wrapped(self, at: Size) -> Bool {
  @axis is :vertical and @nodes[at].flow is :wrap and @wrapped.has(at)
}

// ## What the claims mean

// By how many pixels this box's label should be reported as too large for it, if at all.
spec fn Side.label_overflow(self, at: Int, with_cuts: Bool) -> Int? {
  node = @nodes.get(at) else return none
  extent = @extents.get(at) else return none
  if node.label is none { return none }
  label = @contents.get(at) else return none
  pixels = label.least - (extent.size - node.sizing(@axis).padding())
  if pixels > 0 and (with_cuts or not node.cuts_short(@axis)) { pixels } else { none }
}

spec fn Side.is_true_of_label(self, found: Overflow, with_cuts: Bool) -> Bool {
  at = found.fault.container else return true
  if @nodes.get(at)?.label is not none {
    @label_overflow(at, with_cuts) == found.pixels
  } else {
    true
  }
}
