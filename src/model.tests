// A slow, recursive layout that follows README.md's rules, and shares no code with the real one.
import ./design { Direction, Element, Pixels }
import ./layout { Rectangle, Viewport }
import ./overflow
import ./samples { plan_of, random_tree }

// One axis of a box, or the height of a line.
data Want { least: Int, preferred: Int, most: Int, grow: Int, shrink: Int }

const no_limit = 1 << 40

fn largest(sizes: [Int]) -> Int { sizes.max() else 0 }

fn in_a_line(sizes: [Int], gap: Int) -> Int { sizes.sum() + gap * max(sizes.size - 1, 0) }

fn Want.squeezed(self) -> Int {
  if @shrink > 0 { @least } else { @preferred }
}

fn label_part(box: Element, part: Int) -> Int? {
  (try (try box.label).split('x').get(part)).to_int()
}

fn want(box: Element, is_width: Bool, least: Int, preferred: Int) -> Want {
  padding = if is_width {
    box.padding.start + box.padding.end
  } else {
    box.padding.top + box.padding.bottom
  }

  size = limited(box, is_width, preferred + padding)
  (low, high) = limits(box, is_width)
  Want {
    least: (least + padding).clamp(low, size),
    preferred: size,
    most: high,
    grow: box.grow,
    shrink: box.shrink,
  }
}

fn limits(box: Element, is_width: Bool) -> (Int, Int) {
  if is_width {
    return (box.min_width, box.max_width.map(n => Int(n)) else no_limit)
  }

  (box.min_height, box.max_height.map(n => Int(n)) else no_limit)
}

fn limited(box: Element, is_width: Bool, size: Int) -> Int {
  if (if is_width { box.width } else { box.height }) is some(stated) { return stated }
  (low, high) = limits(box, is_width)
  size.clamp(low, high)
}

fn width_wanted(box: Element) -> Want {
  if label_part(box, 0) is some(width) { return want(box, true, width, width) }
  wants = box.children.map(width_wanted)
  preferred = wants.map(each => each.preferred)
  squeezed = wants.map(each => each.squeezed())
  match box.flow {
    :row => want(box, true, in_a_line(squeezed, box.gap), in_a_line(preferred, box.gap))
    :wrap => want(box, true, largest(squeezed), in_a_line(preferred, box.gap))
    :column => {
      least = box.children.map(child => limited(child, true, width_wanted(child).least))
      want(box, true, largest(least), largest(preferred))
    }
  }
}

fn height_wanted(box: Element, width: Int) -> Want {
  if label_part(box, 1) is some(height) { return want(box, false, height, height) }
  wants = lines_of(box, width).map(line => line_wanted(box, line))
  least = in_a_line(wants.map(each => each.squeezed()), box.gap)
  want(box, false, least, in_a_line(wants.map(each => each.preferred), box.gap))
}

// A child, and where it is from side to side inside its parent's padding.
data Slot { child: Element, x: Int, width: Int }

// In a column, each child is a line.
fn lines_of(box: Element, width: Int) -> List<List<Slot>> {
  room = width - box.padding.start - box.padding.end
  var lines = List<List<Slot>>(), rest = box.children[..]
  while not rest.is_empty() {
    wants = rest.map(width_wanted)
    var count = if box.flow is :column { 1 } else { rest.size }
    while box.flow is :wrap
        and count > 1
        and in_a_line(wants[..count].map(each => each.preferred), box.gap) > room {
      count -= 1
    }

    places = if box.flow is :column {
      List.filled(1, aligned(box, rest[0], true, wants[0].preferred, room))
    } else {
      flexed(wants[..count], room, box)
    }

    lines.push(List.filled_by(count, i => Slot {
      child: rest[i],
      x: places[i].0,
      width: places[i].1,
    }))

    rest = rest[count..]
  }

  lines
}

fn line_wanted(box: Element, line: [Slot]) -> Want {
  wants = line.map(slot => height_wanted(slot.child, slot.width))
  if box.flow is :column { return wants[0] }
  least = largest(List.filled_by(line.size, i => limited(line[i].child, false, wants[i].least)))
  Want {
    least,
    preferred: largest(wants.map(each => each.preferred)),
    most: no_limit,
    grow: 1,
    shrink: 1,
  }
}

// Returns an offset and a size.
fn aligned(
  parent: Element,
  child: Element,
  is_width: Bool,
  preferred: Int,
  room: Int,
) -> (Int, Int) {
  if parent.align is :stretch { return (0, limited(child, is_width, room)) }
  size = limited(child, is_width, min(preferred, room))
  if size > room or parent.align is :start { return (0, size) }
  (if parent.align is :end { room - size } else { (room - size) / 2 }, size)
}

// Moves one pixel at a time, and returns each box's offset and size.
fn flexed(wants: [Want], room: Int, parent: Element) -> List<(Int, Int)> {
  var sizes = wants.map(each => each.preferred), spare = room - in_a_line(sizes, parent.gap)
  step = spare.sign()
  weights = wants.map(each => if step > 0 { each.grow } else { each.shrink })
  stops = wants.map(each => if step > 0 { each.most } else { each.least })
  price = largest(weights)
  var credits = List.filled(wants.size, price / 2), can_move = true
  while spare != 0 and can_move {
    can_move = false
    for i in 0..wants.size {
      if spare == 0 or weights[i] == 0 or sizes[i] == stops[i] { continue }
      can_move = true
      credits[i] += weights[i]
      if credits[i] < price { continue }
      credits[i] -= price
      sizes[i] += step
      spare -= step
    }
  }

  unused = max(spare, 0)
  List.filled_by(wants.size, i => {
    lead = match parent.justify {
      :start => 0
      :center => unused / 2
      :end => unused
      :between => unused * i / max(wants.size - 1, 1)
    }

    (lead + sizes[..i].sum() + i * parent.gap, sizes[i])
  })
}

// `crowded` has the containers that something sticks out of, and the most that anything does.
data Drawing { boxes: List<Rectangle> = [], crowded: Map<Text, Int> = Map() }

fn note_excess(edit crowded: Map<Text, Int>, key: Str, pixels: Int) {
  if pixels > (crowded.get(key) else 0) { crowded[key] = pixels }
}

fn Drawing.draw(edit self, box: Element, at: Rectangle, is_parent_mirrored: Bool) {
  @boxes.push(at)
  is_mirrored = is_parent_mirrored and not box.never_mirror
  inner_width = at.width - box.padding.start - box.padding.end
  inner_height = at.height - box.padding.top - box.padding.bottom
  if label_part(box, 0) is some(width) {
    note_excess(edit @crowded, "{box.id} horizontal", width - inner_width)
  }

  if label_part(box, 1) is some(height) {
    note_excess(edit @crowded, "{box.id} vertical", height - inner_height)
  }

  lines = lines_of(box, at.width)
  var bands = flexed(lines.map(line => line_wanted(box, line)), inner_height, box)
  if box.flow is not :column and lines.size == 1 { bands = [(0, inner_height)] }
  for number, line in lines {
    (top, band) = bands[number]
    for slot in line {
      Slot { child, x: offset, width } = slot
      (drop, height) = if box.flow is :column {
        (0, band)
      } else {
        aligned(box, child, false, height_wanted(child, width).preferred, band)
      }

      note_excess(edit @crowded, "{box.id} horizontal", offset + width - inner_width)
      note_excess(edit @crowded, "{box.id} vertical", top + drop + height - inner_height)
      inset = box.padding.start + offset
      x = if is_mirrored { at.x + at.width - inset - width } else { at.x + inset }
      y = at.y + box.padding.top + top + drop
      @draw(child, Rectangle { id: child.id, x, y, width, height }, is_mirrored)
    }
  }
}

fn drawing_of(root: Element, viewport: Viewport, is_mirrored: Bool) -> Drawing {
  var drawing = Drawing {}
  width = limited(root, true, viewport.width)
  screen_height = viewport.height.map(n => Int(n)) else height_wanted(root, width).preferred
  height = limited(root, false, screen_height)
  note_excess(edit drawing.crowded, "screen horizontal", width - viewport.width)
  note_excess(edit drawing.crowded, "screen vertical", height - screen_height)
  x = if is_mirrored { viewport.width - width } else { 0 }
  drawing.draw(root, Rectangle { id: root.id, x, y: 0, width, height }, is_mirrored)
  drawing
}

test "rectangles and overflows agree with the model" (
  seed: u64,
  direction: Direction,
  width: u8,
  height: u8?,
) {
  root = random_tree(seed)
  plan = plan_of(root, direction)
  viewport = Viewport { width, height: height.map(n => Pixels(n)) }
  expected = drawing_of(root, viewport, is_mirrored: direction is :rtl)
  expect plan.rectangles(viewport) == expected.boxes

  var crowded = Map<Text, Int>()
  for found in overflow.find(plan, viewport) {
    container = found.fault.container.map(at => plan.screen.nodes[at].id)
    note_excess(edit crowded, "{container else "screen"} {found.fault.axis}", found.pixels)
    expect found.pixels > 0

    // A random box's id begins with its parent's, so this says that the blamed box is inside.
    expect plan.screen.nodes[found.fault.box].id.starts_with(container else "r")
  }

  expect crowded == expected.crowded
}
