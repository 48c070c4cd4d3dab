// A screen that has been checked, with its tree flattened into a list.
import ./design {
  Align, Edition, Element, Flow, Justify, LineLimit, Name, Pixels, TextAlign, Weight,
}
import ./refusal { Refusal }

const max_boxes = 10_000
const max_words = 100_000

pub type Axis = horizontal | vertical

// What the designer asked of a box on one axis. The sizes include the padding.
pub data Sizing {
  stated: Pixels?,
  minimum: Pixels,
  maximum: Pixels?,
  padding_before: Pixels,
  padding_after: Pixels,
} where are_in_order(minimum, stated, maximum)

fn are_in_order(minimum: Pixels, stated: Pixels?, maximum: Pixels?) -> Bool {
  size = stated else minimum
  minimum <= size <= (maximum else size)
}

pub spec fn Sizing.allows(self, size: Int) -> Bool { @minimum <= size <= (@maximum else size) }

pub fn Sizing.padding(self) -> Int { @padding_before + @padding_after }

// The box's stated size, or else the nearest to `wanted` that its limits allow.
pub fn Sizing.resolve(self, wanted: Int) -> Size {
  @stated else max(@minimum, min(wanted, @maximum else wanted))
}

// One box. Its parent and children are positions in the screen's `nodes`.
pub data Node {
  id: Name,
  parent: Size?,
  children: List<Size>,
  label: Name?,
  max_lines: LineLimit,
  ellipsis: Bool,
  text_align: TextAlign,
  flow: Flow,
  horizontal: Sizing,
  vertical: Sizing,
  grow: Weight,
  shrink: Weight,
  gap: Pixels,
  justify: Justify,
  align: Align,
  never_mirror: Bool,
  sent: ProofOnly<Element>,
}

pub fn Node.sizing(self, axis: Axis) -> read Sizing {
  match axis {
    :horizontal => @horizontal
    :vertical => @vertical
  }
}

// Whether the children follow one another on this axis. On the other, they're side by side.
pub fn Node.runs_along(self, axis: Axis) -> Bool {
  match @flow {
    :row | :wrap => axis is :horizontal
    :column => axis is :vertical
  }
}

// Whether all of the children have to fit end to end, which they needn't in a row that may wrap.
pub fn Node.is_end_to_end(self, axis: Axis) -> Bool { @runs_along(axis) and @flow is not :wrap }

// Whether a label that doesn't fit on this axis is cut short, and so doesn't overflow.
pub fn Node.cuts_short(self, axis: Axis) -> Bool { @ellipsis and axis is :horizontal }

// The nodes are in the order that they were written, so the root is first, and each box comes
// before its children.
pub type Screen { pub readonly nodes: List<Node>, pub readonly editions: Map<Text, Edition> }
  claim parents_come_first(@nodes)
  claim @nodes.size > 0 and @nodes[0].parent is none
  claim every at in 1..@nodes.size { is_a_child(@nodes, at) }
  claim every at in 0..@nodes.size { @nodes[at].is_as_sent() and has_its_children(@nodes, at) }

pub spec fn parents_come_first(nodes: [Node]) -> Bool {
  every at in 0..nodes.size {
    if nodes[at].parent is some(parent) { parent < at }
  }
}

// This box's children are the ones that it was sent with, in order, and each has it as its parent.
pub spec fn has_its_children(nodes: [Node], at: Int) -> Bool {
  node = nodes.get(at) else return false
  node.children.size == node.sent.children.size
    and is_ascending(node.children)
    and every position, child in node.children {
      at < child < nodes.size
        and nodes[child].parent == at
        and nodes[child].sent == node.sent.children[position]
    }
}

pub spec fn is_ascending(boxes: [Size]) -> Bool {
  every later in 0..boxes.size {
    every earlier in 0..later { boxes[earlier] < boxes[later] }
  }
}

// Whether this box is among its parent's children.
pub spec fn is_a_child(nodes: [Node], at: Int) -> Bool {
  parent = nodes.get(at)?.parent else return false
  parent < nodes.size and nodes[parent].children.has(at)
}

// A box and all those inside it, in the order that they were written.
pub spec fn as_written(element: Element) -> [Element] {
  [element] + element.children.flat_map(child => as_written(child))
}

pub spec fn Node.is_as_sent(self) -> Bool {
  @id == @sent.id
    and @label == @sent.label
    and @max_lines == @sent.max_lines
    and @ellipsis == @sent.ellipsis
    and @text_align == @sent.text_align
    and @flow == @sent.flow
    and @horizontal.stated == @sent.width
    and @horizontal.minimum == @sent.min_width
    and @horizontal.maximum == @sent.max_width
    and @horizontal.padding_before == @sent.padding.start
    and @horizontal.padding_after == @sent.padding.end
    and @vertical.stated == @sent.height
    and @vertical.minimum == @sent.min_height
    and @vertical.maximum == @sent.max_height
    and @vertical.padding_before == @sent.padding.top
    and @vertical.padding_after == @sent.padding.bottom
    and @grow == @sent.grow
    and @shrink == @sent.shrink
    and @gap == @sent.gap
    and @justify == @sent.justify
    and @align == @sent.align
    and @never_mirror == @sent.never_mirror
}

pub fn Screen.new(root: Element, take editions: Map<Text, Edition>) -> Screen {
  // The screen has just the boxes and the editions that were sent.
  claim if succeeds { result.nodes.map(node => node.sent) == as_written(root) }
  claim if succeeds { identical(result.editions, editions) }

  var nodes = List<Node>()
  flatten(root, none, edit nodes)
  check_ids(nodes)
  check_editions(nodes, editions)
  Screen { nodes, editions }
}

// The JSON reader has already limited how deep this goes.
fn flatten(element: Element, parent: Size?, edit nodes: List<Node>) fails Refusal {
  proved require parents_come_first(nodes) and (parent else -1) < nodes.size
  spec first = (old nodes).size
  claim parents_come_first(nodes) and nodes.size >= first
  claim if succeeds {
    nodes.size > first and nodes[first].parent == parent and nodes[first].sent == element
  }

  claim if succeeds {
    every at in 0..first { nodes[at] == (old nodes)[at] }
  }

  claim if succeeds {
    nodes.map(node => node.sent) == (old nodes).map(node => node.sent) + as_written(element)
  }

  claim if succeeds {
    every at in first..nodes.size { nodes[at].is_as_sent() and has_its_children(nodes, at) }
  }

  claim if succeeds {
    every at in first + 1..nodes.size { is_a_child(nodes, at) }
  }

  index = nodes.size
  if index >= max_boxes {
    fail Refusal(:bad_screen, "a screen can have at most {max_boxes} boxes")
  }

  check_box(element)
  nodes.push(Node(element, parent))
  for position, child in element.children {
    // Adding a child changes nothing about this box but its list of children.
    invariant nodes[index].parent == parent
      and nodes[index].sent == element
      and nodes[index].is_as_sent()
    invariant nodes[index].children.size == position and is_ascending(nodes[index].children)
    invariant every k, at in nodes[index].children {
      index < at < nodes.size
        and nodes[at].parent == index
        and nodes[at].sent == element.children[k]
    }

    invariant every at in index + 1..nodes.size { nodes[at].is_as_sent() }
    invariant every at in index + 1..nodes.size { has_its_children(nodes, at) }
    invariant nodes.map(node => node.sent)
      == (old nodes).map(node => node.sent)
        + [element]
        + element.children[..position].flat_map(each => as_written(each))

    child_index = nodes.size
    nodes[index].children.push(child_index)
    flatten(child, index, edit nodes)
  }
}

// Refuses a box whose own settings contradict each other, for the first of these reasons.
fn check_box(element: Element) {
  Element { id, label, .. } = element
  if label is not none and not element.children.is_empty() {
    fail Refusal(:bad_screen, "box {id} has both a label and children")
  }

  if label is none and (element.max_lines > 1 or element.ellipsis) {
    fail Refusal(:bad_screen, "box {id} has max_lines or an ellipsis, but no label")
  }

  if label is none and element.text_align is not :start {
    fail Refusal(:bad_screen, "box {id} has a text_align, but no label")
  }

  if not are_in_order(element.min_width, element.width, element.max_width) {
    fail Refusal(:bad_screen, "box {id} needs min_width <= width <= max_width")
  }

  if not are_in_order(element.min_height, element.height, element.max_height) {
    fail Refusal(:bad_screen, "box {id} needs min_height <= height <= max_height")
  }
}

// The box has to have passed `check_box`. Its children are added later.
fn Node.new(element: Element, parent: Size?) -> Node {
  claim result.sent == element and result.is_as_sent()
  claim result.parent == parent and result.children.is_empty()

  Element { id, label, flow, grow, shrink, padding, gap, justify, align, never_mirror, .. } =
    element
  horizontal = Sizing {
    stated: element.width,
    minimum: element.min_width,
    maximum: element.max_width,
    padding_before: padding.start,
    padding_after: padding.end,
  }

  vertical = Sizing {
    stated: element.height,
    minimum: element.min_height,
    maximum: element.max_height,
    padding_before: padding.top,
    padding_after: padding.bottom,
  }

  Node {
    id,
    parent,
    children: [],
    label,
    max_lines: element.max_lines,
    ellipsis: element.ellipsis,
    text_align: element.text_align,
    flow,
    horizontal,
    vertical,
    grow,
    shrink,
    gap,
    justify,
    align,
    never_mirror,
    sent: proof_only(element),
  }
}

fn check_ids(nodes: [Node]) {
  var seen = Set<Text>()
  for node in nodes {
    if not seen.add(node.id) { fail Refusal(:bad_screen, "two boxes have the id {node.id}") }
  }
}

// A label that wasn't measured would seem to fit everywhere, so every edition needs all of them.
fn check_editions(nodes: [Node], editions: Map<Text, Edition>) {
  if editions.is_empty() {
    fail Refusal(:bad_screen, "a screen needs at least one edition")
  }

  var times_shown = Map<Text, Int>()
  for node in nodes {
    if node.label is some(label) { times_shown.increment(label) }
  }

  for name, edition in editions {
    if Name.of(name) is none {
      fail Refusal(:bad_screen, "an edition's name is empty or too long")
    }

    var words = 0
    for label, times in times_shown {
      size = edition.labels.get(label)
        else fail Refusal(:bad_screen, "edition {name} has no size for label {label}")
      words += times * size.word_count()
    }

    if words > max_words {
      fail Refusal(:bad_screen, "edition {name} shows more than {max_words} words")
    }
  }
}
