// Finds what doesn't fit in a layout, and which box is responsible. Mirroring doesn't change what
// fits, so this works on the left-to-right layout, where things only ever run past the far edge.
import ./breaking { all_fit }
import ./layout { Layout, Plan, Viewport }
import ./measure { Measures }
import ./place
import ./screen { Axis, Node, has_its_children }
import ./flex { Extent }
import ./wrapping { WrappedRows }

// `box` is responsible for something not fitting in `container`, which is none for the screen
// itself. They're the same if a box is too small for its own label, bands or padding. A cut
// is the overflow that a box would have had without its ellipsis.
pub data Fault { box: Size, container: Size?, axis: Axis, is_cut: Bool = false }

// `pixels` is how far the contents reach into or past the container's padding.
pub data Overflow { fault: Fault, pixels: Int }

pub fn find(plan: Plan, viewport: Viewport, with_cuts: Bool = false) -> List<Overflow> {
  Layout { horizontal, vertical, heights, wrapped, broken } = plan.lay_out(viewport)
  nodes = plan.screen.nodes
  wide = Side {
    axis: :horizontal,
    nodes,
    measures: plan.widths,
    extents: horizontal,
    wrapped,
    has_breaks: List.filled(nodes.size, false),
  }

  tall = Side {
    axis: :vertical,
    nodes,
    measures: heights,
    extents: vertical,
    wrapped,
    has_breaks: at_or_around(broken + wrapped.keys(), nodes),
  }

  wide.overflows(viewport.width, with_cuts) + tall.overflows(viewport.height, with_cuts)
}

// For each node, whether it's one of these boxes or has one inside it.
fn at_or_around(boxes: [Size], nodes: [Node]) -> List<Bool> {
  var is_marked = List.filled(nodes.size, false)
  for box in boxes {
    var next: Size? = box
    while next is some(at) and not is_marked[at] {
      is_marked[at] = true
      next = nodes[at].parent
    }
  }

  is_marked
}

// One axis of a layout. `has_breaks` marks each box that has broken text or a wrapped row in it, at
// any depth. Those only add height, so it marks none on the horizontal axis.
type Side {
  axis: Axis,
  nodes: [Node],
  measures: read Measures,
  extents: [Extent],
  wrapped: read WrappedRows,
  has_breaks: List<Bool>,
}
  claim every at in 0..@nodes.size { @nodes[at].is_as_sent() and has_its_children(@nodes, at) }
  claim place.keeps_limits(@extents, @nodes, @axis)

fn Side.overflows(self, screen_size: Int?, with_cuts: Bool) -> List<Overflow> {
  claim every each in result {
    each.fault.axis == @axis and @is_true_of_label(each, with_cuts)
  }

  claim every each in result {
    if each.fault.container is some(at) {
      @extents.get(at) is some(extent) and has_room(each.fault.box, at, extent.size, @nodes, @axis)
    }
  }

  claim every at in 0..@nodes.size {
    if @label_overflow(at, with_cuts) is not none {
      any each in result { each.fault.container == at }
    }
  }

  var found = List<Overflow>()
  if screen_size is some(edge) and @extents[0].end() > edge {
    found.push(@overflow(0, none, @extents[0].end() - edge))
  }

  for at, node in @nodes {
    room = place.room_inside(@extents[at], node.sizing(@axis))
    if node.label is not none {
      excess = @measures.contents[at].least - room.size
      is_cut = node.cuts_short(@axis)
      if excess > 0 and (with_cuts or not is_cut) { found.push(@overflow(at, at, excess, is_cut)) }
    } else if @has_wrapped(at) or @is_end_to_end(at) or room.size < 0 {
      // The children overflow together, so there's one report for all of them.
      furthest = node.children.max_by(child => @extents[child].end()) else continue
      excess = @extents[furthest].end() - room.end()
      if excess > 0 {
        box = if room.size < 0 { at } else { @blame_inside(at, room.size, is_squeezed: true).box }
        found.push(@overflow(box, at, excess))
      }
    } else {
      for child in node.children {
        excess = @extents[child].end() - room.end()
        if excess > 0 {
          // Across its parent, only a child's own stated size or minimum can make it stick out.
          box = if node.runs_along(@axis) {
            @blame(child, room.size, @gives_way(node, child)).box
          } else {
            child
          }

          proof padding_adds_up(box, child, at, @nodes, @axis)
          found.push(@overflow(box, at, excess))
        }
      }
    }
  }

  found
}

fn Side.overflow(self, box: Size, container: Size?, pixels: Int, is_cut: Bool = false) -> Overflow {
  Overflow { fault: Fault { box, container, axis: @axis, is_cut }, pixels }
}

// Whether this is a row whose height is that of several bands.
fn Side.has_wrapped(self, at: Size) -> Bool {
  @axis is :vertical and @nodes[at].flow is :wrap and @wrapped.has(at)
}

// Whether all of a box's children have to fit end to end.
fn Side.is_end_to_end(self, at: Size) -> Bool {
  @nodes[at].runs_along(@axis) and @nodes[at].flow is not :wrap
}

// Where a box's size comes from. The more that shorter wording could help, the higher its priority.
table Cause | priority: Int {
  fixed     | 0
  label     | 1
  breaks    | 2
}

// A box that stops the blame has the cause of the box that it stands in for.
data Culprit { box: Size, cause: Cause }

// The cause of a label's or a wrapped row's size. For any other box, it's the highest possible.
fn Side.highest_cause(self, at: Size) -> Cause {
  if @has_breaks[at] { :breaks } else { :label }
}

// The box that's responsible for this one's size: its least if it's squeezed, or else its
// preferred. `room` is the container's size, less all the padding on the way down to this box.
fn Side.blame(self, at: Size, room: Int, is_squeezed: Bool) -> Culprit {
  claim if room >= 0 { has_room(result.box, at, room, @nodes, @axis) }

  if not @is_sized_by_contents(at, is_squeezed) { return Culprit { box: at, cause: :fixed } }

  room_left = room - @nodes[at].sizing(@axis).padding()

  // allow(may-not-terminate): each round goes down one level of a tree whose depth is limited.
  inside = @blame_inside(at, room_left, is_squeezed)

  // A box takes the blame itself if it's held or its padding doesn't fit, but what's in it still
  // decides its rank among its siblings.
  if room_left < 0 or @is_held(at, is_squeezed) { Culprit { ..inside, box: at } } else { inside }
}

// The box that's responsible for the size of this one's contents. If they're squeezed, what
// counts is the least that each child needs, and otherwise it's what each prefers.
fn Side.blame_inside(self, at: Size, room: Int, is_squeezed: Bool) -> Culprit {
  claim if room >= 0 {
    has_room(result.box, at, room + padding_as_sent(@nodes[at], @axis), @nodes, @axis)
  }

  parent = @nodes[at]
  if parent.label is not none or @has_wrapped(at) {
    return Culprit { box: at, cause: @highest_cause(at) }
  }

  do_sizes_add = if is_squeezed { @is_end_to_end(at) } else { parent.runs_along(@axis) }
  var chosen = Culprit { box: at, cause: :fixed }, best_rank = (0, -1)
  for child in parent.children {
    is_child_squeezed = is_squeezed and @gives_way(parent, child)
    size = @needed(child, is_child_squeezed)

    // Don't look inside a child that can't win.
    if rank_of(@highest_cause(child), size, do_sizes_add) <= best_rank { continue }

    culprit = @blame(child, room, is_child_squeezed)
    proof padding_adds_up(culprit.box, child, at, @nodes, @axis)
    rank = rank_of(culprit.cause, size, do_sizes_add)
    if rank > best_rank {
      chosen = culprit
      best_rank = rank
    }
  }

  chosen
}

// Where sizes add up, shortening any child helps, so its cause counts before its size.
fn rank_of(cause: Cause, size: Int, do_sizes_add: Bool) -> (Int, Int) {
  (if do_sizes_add { cause.priority } else { 0 }, size)
}

// Whether squeezing the parent squeezes this child too.
fn Side.gives_way(self, parent: Node, child: Size) -> Bool {
  node = @nodes[child]
  if parent.runs_along(@axis) { node.shrink > 0 } else { node.sizing(@axis).stated is none }
}

fn Side.needed(self, at: Size, is_squeezed: Bool) -> Int {
  if is_squeezed { @measures.demands[at].minimum } else { @measures.demands[at].preferred }
}

// Whether the box's contents and padding ask for more than its maximum.
fn Side.is_held(self, at: Size, is_squeezed: Bool) -> Bool {
  node = @nodes[at]
  sizing = node.sizing(@axis)
  maximum = sizing.maximum else return false
  contents = @measures.contents[at]
  asked = if is_squeezed { measure.least_inside(node, @axis, contents) } else { contents.preferred }
  asked + sizing.padding() > maximum
}

// False if the box would be this size even with nothing in it.
fn Side.is_sized_by_contents(self, at: Size, is_squeezed: Bool) -> Bool {
  sizing = @nodes[at].sizing(@axis)
  @needed(at, is_squeezed) > max(sizing.minimum, sizing.padding())
    and (is_squeezed or sizing.stated is none)
}

// Text is too wide for its box, or cut, only if no way of breaking it within `max_lines` would fit.
// Otherwise every line fits.
pub proof fn text_overflows_only_if_it_must(
  plan: Plan,
  viewport: Viewport,
  with_cuts: Bool,
  at: Size,
  way: [Size],
) {
  require at < plan.screen.nodes.size

  spec box = plan.screen.nodes[at].sent

  claim if plan.labels[at] is some(label)
      and label.form is :in_words(words, space)
      and plan.rectangles(viewport) returns drawn
      and find(plan, viewport, with_cuts) returns overflows {
    room = drawn[at].width - box.padding.start - box.padding.end
    if any found in overflows {
      found.fault.container == at and found.fault.axis is :horizontal
    } {
      way.size > box.max_lines or not all_fit(way, words, space, room)
    } else {
      (box.ellipsis and not with_cuts)
        or (drawn[at].lines is some(lines) and all_fit(lines, words, space, room))
    }
  }

  if plan.labels[at] is some(label)
      and label.form is :in_words(words, space)
      and plan.rectangles(viewport) returns drawn {
    room = drawn[at].width - box.padding.start - box.padding.end
    least = plan.widths.contents[at].least
    breaking.fits_if_any_way_does(words, space, box.max_lines, room, least, way)
  }
}

// No box is blamed if the padding around it is alone more than its container's size.
pub proof fn padding_is_not_blamed_on_its_contents(
  plan: Plan,
  viewport: Viewport,
  with_cuts: Bool,
) {
  claim if plan.rectangles(viewport) returns drawn
      and find(plan, viewport, with_cuts) returns overflows {
    every found in overflows {
      if found.fault.container is some(at) {
        drawn.get(at) is some(container)
          and has_room(
            found.fault.box,
            at,
            if found.fault.axis is :horizontal { container.width } else { container.height },
            plan.screen.nodes,
            found.fault.axis,
          )
      }
    }
  }
}

// The box is the container or is inside it, and the padding around it fits in this size.
pub spec fn has_room(box: Int, container: Int, size: Int, nodes: [Node], axis: Axis) -> Bool {
  padding_around(box, container, nodes, axis) is some(padding) and padding <= size
}

// The padding of the boxes around this one, up to and including the container, if it's in there.
pub spec fn padding_around(box: Int, container: Int, nodes: [Node], axis: Axis) -> Int? {
  decreases max(box, 0)

  if box == container { return 0 }
  parent = nodes.get(box)?.parent else return none
  if parent >= box { return none }
  outer = padding_around(parent, container, nodes, axis) else return none
  outer + padding_as_sent(nodes[parent], axis)
}

pub spec fn padding_as_sent(node: Node, axis: Axis) -> Int {
  padding = node.sent.padding
  if axis is :horizontal { padding.start + padding.end } else { padding.top + padding.bottom }
}

// ## For the proof

proof fn padding_adds_up(box: Size, child: Size, parent: Size, nodes: [Node], axis: Axis) {
  require parent < child < nodes.size and nodes[child].parent == parent
  decreases box
  claim if padding_around(box, child, nodes, axis) is some(padding) {
    child <= box
      and padding_around(box, parent, nodes, axis) == padding + padding_as_sent(nodes[parent], axis)
  }

  if nodes.get(box)?.parent is some(outer) and outer < box {
    padding_adds_up(outer, child, parent, nodes, axis)
  }
}

// By how many pixels this box's label should be reported as too large for it, if at all.
spec fn Side.label_overflow(self, at: Int, with_cuts: Bool) -> Int? {
  node = @nodes.get(at) else return none
  extent = @extents.get(at) else return none
  if node.label is none { return none }
  label = @measures.contents.get(at) else return none
  pixels = label.least - (extent.size - node.sizing(@axis).padding())
  if pixels > 0 and (with_cuts or not node.cuts_short(@axis)) { pixels } else { none }
}

spec fn Side.is_true_of_label(self, found: Overflow, with_cuts: Bool) -> Bool {
  at = found.fault.container else return true
  if @nodes.get(at)?.label is not none {
    @label_overflow(at, with_cuts) == found.pixels
  } else {
    true
  }
}
