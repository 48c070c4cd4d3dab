// Checks blame by experiment: these tests resize a label and see what that does to the overflow.
// Unlike the model, they know nothing of the rules that choose a box.
import ./design { Element, Flow }
import ./layout { Viewport }
import ./overflow
import ./samples { label, plan_of, random_tree }
import ./screen { Axis }

// Leaves the root no room on this axis.
fn no_room(axis: Axis) -> Viewport {
  if axis is :horizontal { Viewport { width: 0 } } else { Viewport { width: 60, height: 0 } }
}

// Rows or columns of random trees. There are several, since few of them are hard to blame.
fn crowded_screens(seed: u64, axis: Axis) -> List<Element> {
  flow: Flow = if axis is :horizontal { :row } else { :column }
  List.filled_by(10, i => Element {
    id: "root",
    flow,
    children: random_tree(seed *% 10 +% u64(i)).children,
  })
}

fn resized(box: Element, id: Str, axis: Axis, pixels: Int) -> Element {
  if box.id == id and box.label is some(name) {
    [width, height] = name.split('x').filter_map(part => part.to_int()) else panic("not a size")
    changed = match axis {
      :horizontal => label(id, max(width + pixels, 0), height)
      :vertical => label(id, width, max(height + pixels, 0))
    }

    return Element { ..box, label: changed.label }
  }

  Element { ..box, children: box.children.map(child => resized(child, id, axis, pixels)) }
}

// For each box, how far its contents overflow it.
fn excesses(root: Element, axis: Axis) -> List<Int> {
  plan = plan_of(root)
  var worst: List<Int> = List.filled(plan.screen.nodes.size, 0)
  for found in overflow.find(plan, no_room(axis)) {
    if found.fault.axis == axis and found.fault.container is some(at) {
      worst[at] = max(worst[at], found.pixels)
    }
  }

  worst
}

// The box that's blamed for the root's overflow, if it has one.
fn blamed_box(root: Element, axis: Axis) -> screen.Node? {
  plan = plan_of(root)
  overflows = overflow.find(plan, no_room(axis))
  found = try overflows.first_where(each => each.fault.axis == axis and each.fault.container == 0)
  plan.screen.nodes[found.fault.box]
}

test "a fixed box is never blamed if a shorter label would help" (seed: u64, axis: Axis) {
  set_time_limit(120s)
  for root in crowded_screens(seed, axis) {
    blamed = blamed_box(root, axis) else continue
    may_have_wrapped = axis is :vertical and blamed.flow is :wrap and blamed.children.size > 1
    if blamed.label is not none or may_have_wrapped { continue }

    excess = excesses(root, axis)[0]
    for node in plan_of(root).screen.nodes {
      expect excesses(resized(root, node.id, axis, -1), axis)[0] == excess
    }
  }
}

fn all_shrinking(box: Element) -> Element {
  Element { ..box, shrink: 1, children: box.children.map(child => all_shrinking(child)) }
}

// If every box may shrink, an overflow leaves no slack around the label that causes it.
test "a label with room to spare is never blamed" (seed: u64, axis: Axis) {
  set_time_limit(120s)
  for root in crowded_screens(seed, axis).map(all_shrinking) {
    blamed = blamed_box(root, axis) else continue
    sizing = blamed.sizing(axis)
    may_be_fixed = sizing.stated is not none or sizing.minimum > 0
    if blamed.label is none or may_be_fixed { continue }

    before = excesses(root, axis)
    after = excesses(resized(root, blamed.id, axis, 1), axis)
    expect any at in 0..before.size { after[at] > before[at] }
  }
}
