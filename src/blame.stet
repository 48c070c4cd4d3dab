// Chooses the box that's responsible when a container's children don't fit.
import ./layout { Layout, Plan }
import ./measure { Measures }
import ./screen { Axis, Node, has_its_children }

// What blame goes by on one axis. Breaking only adds height, so for widths `breaks` is none.
pub type Blame {
  pub readonly axis: Axis,
  pub readonly nodes: [Node],
  measures: read Measures,
  breaks: List<Break>?,
}
  claim every at in 0..@nodes.size { @nodes[at].is_as_sent() and has_its_children(@nodes, at) }

// Whether a box's own text has broken or its own row has wrapped, or else that of a box inside it.
type Break = here | inside | nowhere

pub fn for_width(plan: Plan) -> Blame {
  Blame { axis: :horizontal, nodes: plan.screen.nodes, measures: plan.widths, breaks: none }
}

pub fn for_height(plan: Plan, laid: Layout) -> Blame {
  nodes = plan.screen.nodes
  breaks = mark_breaks(laid.broken + laid.wrapped.keys(), nodes)
  Blame { axis: :vertical, nodes, measures: laid.heights, breaks }
}

fn mark_breaks(boxes: [Size], nodes: [Node]) -> List<Break> {
  var breaks = List.filled(nodes.size, Break.nowhere)
  for box in boxes {
    breaks[box] = :here
    var next = nodes[box].parent
    while next is some(at) and breaks[at] is :nowhere {
      breaks[at] = :inside
      next = nodes[at].parent
    }
  }

  breaks
}

// The box that's responsible when a container's children overflow its room together.
pub fn Blame.among_children(self, container: Size, room: Size) -> Size {
  proved require container < @nodes.size
  claim has_room(result, container, room + padding_as_sent(@nodes[container], @axis), @nodes, @axis)

  @culprit_inside(container, room, is_squeezed: true).box
}

// The box that's responsible when one child sticks out of a container's room by itself.
pub fn Blame.for_child(self, container: Size, child: Size, room: Size) -> Size {
  proved require container < child < @nodes.size and @nodes[child].parent == container
  claim has_room(result, container, room + padding_as_sent(@nodes[container], @axis), @nodes, @axis)

  // Across its parent, only a child's own stated size or minimum can make it stick out.
  parent = @nodes[container]
  box = if parent.runs_along(@axis) {
    @culprit(child, room, @gives_way(parent, child)).box
  } else {
    child
  }

  proof padding_adds_up(box, child, container, @nodes, @axis)
  box
}

// Where a box's size comes from. The more that shorter wording could help, the higher its priority.
table Cause | priority: Int {
  fixed     | 0
  label     | 1
  breaks    | 2
}

// A box that stops the blame has the cause of the box that it stands in for.
data Culprit { box: Size, cause: Cause }

// The cause of a label's size, or a wrapped row's height. It's none for any other box, whose size
// is blamed on one of its children.
fn Blame.own_cause(self, at: Size) -> Cause? {
  if @breaks is some(breaks) and breaks[at] is :here { return :breaks }
  if @nodes[at].label is not none { :label } else { none }
}

// No culprit that's found in this box has a higher cause, though it may have a lower one.
fn Blame.best_possible_cause(self, at: Size) -> Cause {
  if @breaks is some(breaks) and breaks[at] is not :nowhere { :breaks } else { :label }
}

// The box that's responsible for this one's size: its least if it's squeezed, or else its
// preferred. `room` is the container's size, less all the padding on the way down to this box.
fn Blame.culprit(self, at: Size, room: Int, is_squeezed: Bool) -> Culprit {
  claim if room >= 0 { has_room(result.box, at, room, @nodes, @axis) }

  if not @is_sized_by_contents(at, is_squeezed) { return Culprit { box: at, cause: :fixed } }

  room_left = room - @nodes[at].sizing(@axis).padding()

  // allow(may-not-terminate): each round goes down one level of a tree whose depth is limited.
  inside = @culprit_inside(at, room_left, is_squeezed)

  // A box takes the blame itself if it's held or its padding doesn't fit, but what's in it still
  // decides its rank among its siblings.
  if room_left < 0 or @is_held(at, is_squeezed) { Culprit { ..inside, box: at } } else { inside }
}

// The box that's responsible for the size of this one's contents. If they're squeezed, what
// counts is the least that each child needs, and otherwise it's what each prefers.
fn Blame.culprit_inside(self, at: Size, room: Int, is_squeezed: Bool) -> Culprit {
  claim if room >= 0 {
    has_room(result.box, at, room + padding_as_sent(@nodes[at], @axis), @nodes, @axis)
  }

  parent = @nodes[at]
  if @own_cause(at) is some(cause) { return Culprit { box: at, cause } }

  do_sizes_add = if is_squeezed { parent.is_end_to_end(@axis) } else { parent.runs_along(@axis) }
  var chosen = Culprit { box: at, cause: :fixed }, best_rank = (0, -1)
  for child in parent.children {
    is_child_squeezed = is_squeezed and @gives_way(parent, child)
    size = @needed(child, is_child_squeezed)

    // Don't look inside a child that can't win.
    if rank_of(@best_possible_cause(child), size, do_sizes_add) <= best_rank { continue }

    culprit = @culprit(child, room, is_child_squeezed)
    proof padding_adds_up(culprit.box, child, at, @nodes, @axis)
    rank = rank_of(culprit.cause, size, do_sizes_add)
    if rank > best_rank {
      chosen = culprit
      best_rank = rank
    }
  }

  chosen
}

// Where sizes add up, shortening any child helps, so its cause counts before its size.
fn rank_of(cause: Cause, size: Int, do_sizes_add: Bool) -> (Int, Int) {
  (if do_sizes_add { cause.priority } else { 0 }, size)
}

// Whether squeezing the parent squeezes this child too.
fn Blame.gives_way(self, parent: Node, child: Size) -> Bool {
  node = @nodes[child]
  if parent.runs_along(@axis) { node.shrink > 0 } else { node.sizing(@axis).stated is none }
}

fn Blame.needed(self, at: Size, is_squeezed: Bool) -> Int {
  if is_squeezed { @measures.demands[at].minimum } else { @measures.demands[at].preferred }
}

// Whether the box's contents and padding ask for more than its maximum.
fn Blame.is_held(self, at: Size, is_squeezed: Bool) -> Bool {
  node = @nodes[at]
  sizing = node.sizing(@axis)
  maximum = sizing.maximum else return false
  contents = @measures.contents[at]
  asked = if is_squeezed { measure.least_inside(node, @axis, contents) } else { contents.preferred }
  asked + sizing.padding() > maximum
}

// False if the box would be this size even with nothing in it.
fn Blame.is_sized_by_contents(self, at: Size, is_squeezed: Bool) -> Bool {
  sizing = @nodes[at].sizing(@axis)
  @needed(at, is_squeezed) > max(sizing.minimum, sizing.padding())
    and (is_squeezed or sizing.stated is none)
}

// ## What the claims mean

// The box is the container or is inside it, and the padding around it fits in this size.
pub spec fn has_room(box: Int, container: Int, size: Int, nodes: [Node], axis: Axis) -> Bool {
  padding_around(box, container, nodes, axis) is some(padding) and padding <= size
}

// The padding of the boxes around this one, up to and including the container, if it's in there.
pub spec fn padding_around(box: Int, container: Int, nodes: [Node], axis: Axis) -> Int? {
  decreases max(box, 0)

  if box == container { return 0 }
  parent = nodes.get(box)?.parent else return none
  if parent >= box { return none }
  outer = padding_around(parent, container, nodes, axis) else return none
  outer + padding_as_sent(nodes[parent], axis)
}

pub spec fn padding_as_sent(node: Node, axis: Axis) -> Int {
  padding = node.sent.padding
  if axis is :horizontal { padding.start + padding.end } else { padding.top + padding.bottom }
}

// ## For the proof

proof fn padding_adds_up(box: Size, child: Size, parent: Size, nodes: [Node], axis: Axis) {
  require parent < child < nodes.size and nodes[child].parent == parent
  decreases box
  claim if padding_around(box, child, nodes, axis) is some(padding) {
    child <= box
      and padding_around(box, parent, nodes, axis) == padding + padding_as_sent(nodes[parent], axis)
  }

  if nodes.get(box)?.parent is some(outer) and outer < box {
    padding_adds_up(outer, child, parent, nodes, axis)
  }
}
