// Checks blame by experiment: these tests resize a label or lift a maximum, and see what that does.
// Unlike the model, they know nothing of the rules that choose among siblings.
import ./design { Element, Pixels }
import ./layout { Viewport }
import ./overflow
import ./samples { column, label, path_to, phrase, plan_of, random_tree, row, size_of }
import ./screen { Axis }

// The padding of three random boxes, one inside another, always fits in this. In a root of this
// size, padding never stops the blame short of the labels that these tests are about.
const root_size = 12

// Leaves the root's children no room on this axis, since a gap takes it all.
fn no_room(axis: Axis) -> Viewport {
  match axis {
    :horizontal => Viewport { width: root_size }
    :vertical => Viewport { width: 60, height: root_size }
  }
}

fn end_to_end(take children: List<Element>, axis: Axis) -> Element {
  boxes = children + [Element { id: "last" }]
  root = if axis is :horizontal { row("root", boxes) } else { column("root", boxes) }
  Element { ..root, gap: root_size }
}

// Rows or columns of random trees. There are several, since few of them are hard to blame.
fn crowded_screens(seed: u64, axis: Axis) -> List<Element> {
  List.filled_by(10, i => end_to_end(random_tree(seed *% 10 +% u64(i)).children, axis))
}

fn resized(box: Element, id: Str, axis: Axis, pixels: Int) -> Element {
  if box.id == id and box.label is some(name) {
    size = size_of(name)
    (wider, taller) = if axis is :horizontal { (pixels, 0) } else { (0, pixels) }
    height = max(size.height + taller, 0)
    changed = match size.form {
      :whole(width) => label(id, max(width + wider, 0), height)
      :in_words(words, space) =>
        phrase(id, words.map(word => Pixels(max(word + wider, 0))), space, height)
    }

    return Element { ..box, label: changed.label }
  }

  Element { ..box, children: box.children.map(child => resized(child, id, axis, pixels)) }
}

// For each box, how far its contents overflow it.
fn excesses(root: Element, axis: Axis) -> List<Int> {
  plan = plan_of(root)
  var worst: List<Int> = List.filled(plan.screen.nodes.size, 0)
  for found in overflow.find(plan, no_room(axis)) {
    if found.fault.axis == axis and found.fault.container is some(at) {
      worst[at] = max(worst[at], found.pixels)
    }
  }

  worst
}

// The box that's blamed for the root's overflow, if it has one.
fn blamed_box(root: Element, axis: Axis) -> Element? {
  plan = plan_of(root)
  overflows = overflow.find(plan, no_room(axis))
  found = try overflows.first_where(each => each.fault.axis == axis and each.fault.container == 0)
  path_to(root, plan.screen.nodes[found.fault.box].id).last()
}

// Whether this is a label, or a row whose height may come from wrapping.
fn is_text(box: Element, axis: Axis) -> Bool {
  box.label is not none or (axis is :vertical and box.flow is :wrap and box.children.size > 1)
}

fn has_text(box: Element, axis: Axis) -> Bool {
  is_text(box, axis) or box.children.any(child => has_text(child, axis))
}

test "a fixed box is never blamed if a shorter label would help" (seed: u64, axis: Axis) {
  set_time_limit(120s)
  for root in crowded_screens(seed, axis) {
    blamed = blamed_box(root, axis) else continue
    if is_text(blamed, axis) { continue }

    // A held box stands in for the text inside it.
    is_held = held_on_the_way(root, no_room(axis), root.id, blamed.id, axis).has(blamed.id)
    if is_held and has_text(blamed, axis) { continue }

    excess = excesses(root, axis)[0]
    for node in plan_of(root).screen.nodes {
      expect excesses(resized(root, node.id, axis, -1), axis)[0] == excess
    }
  }
}

// Shorter wording can save a line of text that has broken, but does nothing for a heading's height.
test "a label on one line is never blamed for height that broken text adds to" (seed: u64) {
  set_time_limit(120s)
  for root in crowded_screens(seed, :vertical) {
    blamed = blamed_box(root, :vertical) else continue
    drawn = plan_of(root).rectangles(no_room(:vertical))
    broken = drawn.filter(box => (box.lines?.size else 1) > 1).map(box => box.id)
    if blamed.label is none or broken.has(blamed.id) { continue }

    excess = excesses(root, :vertical)[0]
    for id in broken {
      expect excesses(resized(root, id, :vertical, -1), :vertical)[0] == excess
    }
  }
}

fn all_shrinking(box: Element) -> Element {
  Element { ..box, shrink: 1, children: box.children.map(child => all_shrinking(child)) }
}

// If every box may shrink, an overflow leaves no slack around the label that causes it.
test "a label with room to spare is never blamed" (seed: u64, axis: Axis) {
  set_time_limit(120s)
  for root in crowded_screens(seed, axis).map(all_shrinking) {
    blamed = blamed_box(root, axis) else continue
    (stated, minimum) = match axis {
      :horizontal => (blamed.width, blamed.min_width)
      :vertical => (blamed.height, blamed.min_height)
    }

    may_be_fixed = stated is not none or minimum > 0 or (blamed.ellipsis and axis is :horizontal)
    if blamed.label is none or may_be_fixed { continue }

    before = excesses(root, axis)
    after = excesses(resized(root, blamed.id, axis, 1), axis)
    expect any at in 0..before.size { after[at] > before[at] }
  }
}

fn without_maximum(box: Element, id: Str, axis: Axis) -> Element {
  if box.id != id {
    return Element { ..box, children: box.children.map(child => without_maximum(child, id, axis)) }
  }

  match axis {
    :horizontal => Element { ..box, max_width: none }
    :vertical => Element { ..box, max_height: none }
  }
}

// If lifting a maximum makes the overflow worse, that maximum was setting the size, and a small
// change to what's inside it wouldn't show.
test "blame never goes past a maximum that decides the overflow" (seed: u64, axis: Axis) {
  set_time_limit(120s)
  for root in crowded_screens(seed, axis) {
    blamed = blamed_box(root, axis) else continue
    excess = excesses(root, axis)[0]
    for box in path_to(root, blamed.id) {
      if box.id == blamed.id { continue }
      expect excesses(without_maximum(root, box.id, axis), axis)[0] == excess
    }
  }
}

// Whether a box that's `width` wide on its screen would outgrow its maximum, if it were by itself
// and had no size or limits on this axis.
fn outgrows_maximum(box: Element, width: Pixels, axis: Axis, is_squeezed: Bool) -> Bool {
  maximum = (if axis is :horizontal { box.max_width } else { box.max_height }) else return false
  freed = Element {
    ..box,
    width: if axis is :horizontal { none } else { width },
    min_width: 0,
    max_width: none,
    height: none,
    min_height: 0,
    max_height: none,
    shrink: if is_squeezed { 1 } else { 0 },
  }

  drawn = plan_of(end_to_end([freed], axis)).rectangles(no_room(axis))[1]
  (if axis is :horizontal { drawn.width } else { drawn.height }) > maximum
}

// The ids of the held boxes on the way down from an overflow's container to the box that it names.
fn held_on_the_way(
  root: Element,
  viewport: Viewport,
  container: Str,
  blamed: Str,
  axis: Axis,
) -> List<Text> {
  widths = Map.of(plan_of(root).rectangles(viewport), drawn => (drawn.id, drawn.width))
  path = path_to(root, blamed)[path_to(root, container).size - 1..]
  var held = List<Text>(), is_squeezed = true
  for i in 1..path.size {
    box = path[i]
    is_along = (path[i - 1].flow is :column) == (axis is :vertical)
    stated = if axis is :horizontal { box.width } else { box.height }
    is_squeezed = is_squeezed and if is_along { box.shrink > 0 } else { stated is none }
    if outgrows_maximum(box, widths[box.id], axis, is_squeezed) { held.push(box.id) }
  }

  held
}

test "no overflow names a box inside a held one, unless its container is in there too" (
  seed: u64,
  width: u8,
  height: u8?,
) {
  set_time_limit(120s)
  viewport = Viewport { width, height: height.map(n => Pixels(n)) }
  for i in 0..10 {
    root = random_tree(seed *% 10 +% u64(i))
    plan = plan_of(root)
    for found in overflow.find(plan, viewport, with_cuts: true) {
      container = plan.screen.nodes[found.fault.container else 0].id
      blamed = plan.screen.nodes[found.fault.box].id
      held = held_on_the_way(root, viewport, container, blamed, found.fault.axis)
      expect held.all(id => id == blamed)
    }
  }
}
