// A slow, recursive layout that follows README.md's rules, and shares no code with the real one.
import ./aligning { Line }
import ./design { Direction, Element, Pixels }
import ./layout { Rectangle, Viewport }
import ./overflow
import ./samples { path_to, plan_of, random_tree, size_of }
import ./typeset
import ./wording

// One axis of a box, or the height of a band.
data Want { least: Int, preferred: Int, most: Int, grow: Int, shrink: Int }

const no_limit = 1 << 40

fn largest(sizes: [Int]) -> Int { sizes.max() else 0 }

fn end_to_end(sizes: [Int], gap: Int) -> Int { sizes.sum() + gap * max(sizes.size - 1, 0) }

fn Want.squeezed(self) -> Int {
  if @shrink > 0 { @least } else { @preferred }
}

// A label that's measured whole is one word.
data Wording { words: List<Int>, space: Int, line_height: Int, is_whole: Bool }

fn wording_of(box: Element) -> Wording? {
  size = size_of(try box.label)
  match size.form {
    :whole(width) => Wording { words: [width], space: 0, line_height: size.height, is_whole: true }
    :in_words(words, space) => Wording {
      words: words.map(word => Int(word)),
      space,
      line_height: size.height,
      is_whole: false,
    }
  }
}

// Tries every way to break the words, and returns the best one's widest line.
fn narrowest(words: [Int], space: Int, max_lines: Int) -> Int {
  var best = end_to_end(words, space)
  if max_lines == 1 { return best }
  for count in 1..words.size {
    rest = narrowest(words[count..], space, max_lines - 1)
    best = min(best, max(end_to_end(words[..count], space), rest))
  }

  best
}

// The number of words on each line.
fn broken(box: Element, text: Wording, width: Int) -> List<Size> {
  room = width - box.padding.start - box.padding.end
  var lines: List<List<Int>> = [[text.words[0]]]
  for word in text.words[1..] {
    if lines.size < box.max_lines
        and end_to_end(lines[lines.size - 1] + [word], text.space) > room {
      lines.push([])
    }

    lines[lines.size - 1].push(word)
  }

  lines.map(line => Size(line.size))
}

// Where each line goes, in a box that has been drawn.
fn placed_lines(box: Element, text: Wording, at: Rectangle, is_mirrored: Bool) -> List<Line> {
  left = at.x + if is_mirrored { box.padding.end } else { box.padding.start }
  right = at.x + at.width - if is_mirrored { box.padding.start } else { box.padding.end }
  var lines = List<Line>(), rest = text.words[..], y = at.y + box.padding.top
  for count in broken(box, text, at.width) {
    var width = end_to_end(rest[..count], text.space)
    is_too_wide = width > right - left
    if is_too_wide and box.ellipsis { width = max(right - left, 0) }

    // Of all the places that keep it out of the padding, in reading order, it takes the first best.
    (at_start, step) = if is_mirrored { (right - width, -1) } else { (left, 1) }
    places = List.filled_by(
      if is_too_wide { 1 } else { right - left - width + 1 },
      i => at_start + i * step,
    )
    best = match box.text_align {
      :start => places.first()
      :center => places.min_by(place => ((place - left) - (right - place - width)).abs())
      :end => places.last()
    }

    x = best else panic("there's always a place")
    lines.push(Line { x, y, width, height: text.line_height })
    rest = rest[count..]
    y += text.line_height
  }

  lines
}

fn padding_of(box: Element, is_width: Bool) -> Int {
  if is_width { box.padding.start + box.padding.end } else { box.padding.top + box.padding.bottom }
}

fn want(box: Element, is_width: Bool, least: Int, preferred: Int) -> Want {
  padding = padding_of(box, is_width)
  size = limited(box, is_width, preferred + padding)
  (low, high) = limits(box, is_width)
  Want {
    least: (least + padding).clamp(low, size),
    preferred: size,
    most: high,
    grow: box.grow,
    shrink: box.shrink,
  }
}

fn limits(box: Element, is_width: Bool) -> (Int, Int) {
  if is_width {
    return (box.min_width, box.max_width.map(n => Int(n)) else no_limit)
  }

  (box.min_height, box.max_height.map(n => Int(n)) else no_limit)
}

fn limited(box: Element, is_width: Bool, size: Int) -> Int {
  if (if is_width { box.width } else { box.height }) is some(stated) { return stated }
  (low, high) = limits(box, is_width)
  size.clamp(low, high)
}

fn width_wanted(box: Element) -> Want {
  if wording_of(box) is some(text) {
    least = if box.ellipsis { 0 } else { narrowest(text.words, text.space, box.max_lines) }
    return want(box, true, least, end_to_end(text.words, text.space))
  }

  wants = box.children.map(width_wanted)
  preferred = wants.map(each => each.preferred)
  squeezed = wants.map(each => each.squeezed())
  match box.flow {
    :row => want(box, true, end_to_end(squeezed, box.gap), end_to_end(preferred, box.gap))
    :wrap => want(box, true, largest(squeezed), end_to_end(preferred, box.gap))
    :column => {
      least = box.children.map(child => limited(child, true, width_wanted(child).least))
      want(box, true, largest(least), largest(preferred))
    }
  }
}

fn height_wanted(box: Element, width: Int) -> Want {
  if wording_of(box) is some(text) {
    height = broken(box, text, width).size * text.line_height
    return want(box, false, height, height)
  }

  wants = bands_of(box, width).map(band => band_wanted(box, band))
  least = end_to_end(wants.map(each => each.squeezed()), box.gap)
  want(box, false, least, end_to_end(wants.map(each => each.preferred), box.gap))
}

// A child, and where it is from side to side inside its parent's padding.
data Slot { child: Element, x: Int, width: Int }

// In a column, each child is a band.
fn bands_of(box: Element, width: Int) -> List<List<Slot>> {
  room = width - box.padding.start - box.padding.end
  var bands = List<List<Slot>>(), rest = box.children[..]
  while not rest.is_empty() {
    wants = rest.map(width_wanted)
    var count = if box.flow is :column { 1 } else { rest.size }
    while box.flow is :wrap
        and count > 1
        and end_to_end(wants[..count].map(each => each.preferred), box.gap) > room {
      count -= 1
    }

    places = if box.flow is :column {
      List.filled(1, aligned(box, rest[0], true, wants[0].preferred, room))
    } else {
      flexed(wants[..count], room, box)
    }

    bands.push(List.filled_by(count, i => Slot {
      child: rest[i],
      x: places[i].0,
      width: places[i].1,
    }))

    rest = rest[count..]
  }

  bands
}

fn band_wanted(box: Element, band: [Slot]) -> Want {
  wants = band.map(slot => height_wanted(slot.child, slot.width))
  if box.flow is :column { return wants[0] }
  least = largest(List.filled_by(band.size, i => limited(band[i].child, false, wants[i].least)))
  Want {
    least,
    preferred: largest(wants.map(each => each.preferred)),
    most: no_limit,
    grow: 1,
    shrink: 1,
  }
}

// Returns an offset and a size.
fn aligned(
  parent: Element,
  child: Element,
  is_width: Bool,
  preferred: Int,
  room: Int,
) -> (Int, Int) {
  if parent.align is :stretch { return (0, limited(child, is_width, room)) }
  size = limited(child, is_width, min(preferred, room))
  if size > room or parent.align is :start { return (0, size) }
  (if parent.align is :end { room - size } else { (room - size) / 2 }, size)
}

// Moves one pixel at a time, and returns each box's offset and size.
fn flexed(wants: [Want], room: Int, parent: Element) -> List<(Int, Int)> {
  var sizes = wants.map(each => each.preferred), spare = room - end_to_end(sizes, parent.gap)
  step = spare.sign()
  weights = wants.map(each => if step > 0 { each.grow } else { each.shrink })
  stops = wants.map(each => if step > 0 { each.most } else { each.least })
  price = largest(weights)
  var credits = List.filled(wants.size, price / 2), can_move = true
  while spare != 0 and can_move {
    can_move = false
    for i in 0..wants.size {
      if spare == 0 or weights[i] == 0 or sizes[i] == stops[i] { continue }
      can_move = true
      credits[i] += weights[i]
      if credits[i] < price { continue }
      credits[i] -= price
      sizes[i] += step
      spare -= step
    }
  }

  unused = max(spare, 0)
  List.filled_by(wants.size, i => {
    lead = match parent.justify {
      :start => 0
      :center => unused / 2
      :end => unused
      :between => unused * i / max(wants.size - 1, 1)
    }

    (lead + sizes[..i].sum() + i * parent.gap, sizes[i])
  })
}

fn wanted(box: Element, is_width: Bool, width: Int) -> Want {
  if is_width { width_wanted(box) } else { height_wanted(box, width) }
}

fn Want.size(self, is_squeezed: Bool) -> Int {
  if is_squeezed { @least } else { @preferred }
}

// Whether the box would want more than its maximum, if only its contents and padding had a say.
fn is_held(box: Element, is_width: Bool, width: Int, is_squeezed: Bool) -> Bool {
  unlimited = if is_width {
    Element { ..box, width: none, max_width: none }
  } else {
    Element { ..box, height: none, max_height: none }
  }

  wanted(unlimited, is_width, width).size(is_squeezed) > limits(box, is_width).1
}

// `group` is 1 for the height of broken text or of a wrapped row, 2 for any other label, and 3 for
// the rest. A held box has the group of what's inside it.
data Blamed { id: Text, group: Int }

// The box that makes this one as large as it is, which is itself if it's held, or if emptying it
// would change nothing.
fn culprit(box: Element, is_width: Bool, width: Int, is_squeezed: Bool) -> Blamed {
  if wanted(box, is_width, width).size(is_squeezed) == want(box, is_width, 0, 0).size(is_squeezed) {
    return Blamed { id: box.id, group: 3 }
  }

  Blamed { id, group } = culprit_inside(box, is_width, width, is_squeezed)
  Blamed { id: if is_held(box, is_width, width, is_squeezed) { box.id } else { id }, group }
}

fn culprit_inside(box: Element, is_width: Bool, width: Int, is_squeezed: Bool) -> Blamed {
  if wording_of(box) is some(text) {
    has_broken = broken(box, text, width).size > 1
    return Blamed { id: box.id, group: if has_broken and not is_width { 1 } else { 2 } }
  }

  bands = bands_of(box, width)
  if box.flow is :wrap and not is_width and bands.size > 1 {
    return Blamed { id: box.id, group: 1 }
  }

  is_along = (box.flow is :column) != is_width
  sized = bands.flat_map(band => band).map(slot => {
    stated = if is_width { slot.child.width } else { slot.child.height }
    yields = is_squeezed and if is_along { slot.child.shrink > 0 } else { stated is none }
    size = wanted(slot.child, is_width, slot.width).size(yields)
    (culprit(slot.child, is_width, slot.width, yields), size)
  })

  // A wrapping row that's squeezed has each box in its own band.
  is_end_to_end = is_along and not (is_squeezed and box.flow is :wrap)
  suspects = sized.sorted_by(((_, size)) => -size).map(((blamed, _)) => blamed)
  if is_end_to_end { suspects.sorted_by(each => each.group)[0] } else { suspects[0] }
}

// The first box on the way down to `blamed` whose padding doesn't fit, or else `blamed` itself.
fn unless_padding(blamed: Str, container: Element, is_width: Bool, size: Int) -> Text {
  var left = size
  for box in path_to(container, blamed) {
    left -= padding_of(box, is_width)
    if left < 0 { return box.id }
  }

  blamed
}

data Drawing { boxes: List<Rectangle> = [], overflows: List<Text> = [] }

fn Drawing.note(
  edit self,
  box: Str,
  container: Str?,
  is_width: Bool,
  pixels: Int,
  is_cut: Bool = false,
) {
  axis = if is_width { "horizontal" } else { "vertical" }
  if pixels > 0 {
    @overflows.push(wording.of_parts(box, container, pixels, axis, is_cut))
  }
}

fn Drawing.draw(edit self, box: Element, at: Rectangle, is_parent_mirrored: Bool) {
  @boxes.push(at)
  is_mirrored = is_parent_mirrored and not box.never_mirror
  inner_width = at.width - box.padding.start - box.padding.end
  inner_height = at.height - box.padding.top - box.padding.bottom
  if wording_of(box) is some(text) {
    counts = broken(box, text, at.width)
    if not text.is_whole { @boxes[@boxes.size - 1].lines = counts }
    @boxes[@boxes.size - 1].text = placed_lines(box, text, at, is_mirrored)
    missing = narrowest(text.words, text.space, box.max_lines) - inner_width
    @note(box.id, box.id, true, missing, is_cut: box.ellipsis)
    @note(box.id, box.id, false, counts.size * text.line_height - inner_height)
  }

  bands = bands_of(box, at.width)
  var band_rooms = flexed(bands.map(band => band_wanted(box, band)), inner_height, box)
  if box.flow is not :column and bands.size == 1 { band_rooms = [(0, inner_height)] }

  // Children that are end to end overflow together, and others each overflow by themselves.
  is_one_row = box.flow is :row
  is_stack = box.flow is :column or bands.size > 1
  var right = 0, bottom = 0
  for number, band in bands {
    (top, band_height) = band_rooms[number]
    for slot in band {
      Slot { child, x: offset, width } = slot
      (drop, height) = if box.flow is :column {
        (0, band_height)
      } else {
        aligned(box, child, false, height_wanted(child, width).preferred, band_height)
      }

      right = max(right, offset + width)
      bottom = max(bottom, top + drop + height)
      if not is_one_row and inner_width >= 0 {
        blamed = if box.flow is :wrap {
          unless_padding(culprit(child, true, width, child.shrink > 0).id, box, true, at.width)
        } else {
          child.id
        }

        @note(blamed, box.id, true, offset + width - inner_width)
      }

      if not is_stack and inner_height >= 0 {
        @note(child.id, box.id, false, drop + height - inner_height)
      }

      inset = box.padding.start + offset
      x = if is_mirrored { at.x + at.width - inset - width } else { at.x + inset }
      y = at.y + box.padding.top + top + drop
      @draw(child, Rectangle { id: child.id, x, y, width, height }, is_mirrored)
    }
  }

  if bands.is_empty() { return }
  if is_one_row or inner_width < 0 {
    blamed = culprit_inside(box, true, at.width, is_squeezed: true).id
    @note(unless_padding(blamed, box, true, at.width), box.id, true, right - inner_width)
  }

  if is_stack or inner_height < 0 {
    blamed = culprit_inside(box, false, at.width, is_squeezed: true).id
    @note(unless_padding(blamed, box, false, at.height), box.id, false, bottom - inner_height)
  }
}

fn drawing_of(root: Element, viewport: Viewport, is_mirrored: Bool) -> Drawing {
  var drawing = Drawing {}
  width = limited(root, true, viewport.width)
  screen_height = viewport.height.map(n => Int(n)) else height_wanted(root, width).preferred
  height = limited(root, false, screen_height)
  drawing.note(root.id, none, true, width - viewport.width)
  drawing.note(root.id, none, false, height - screen_height)
  x = if is_mirrored { viewport.width - width } else { 0 }
  drawing.draw(root, Rectangle { id: root.id, x, y: 0, width, height }, is_mirrored)
  drawing
}

fn compare_with_model(root: Element, direction: Direction, viewport: Viewport) {
  plan = plan_of(root, direction)
  expected = drawing_of(root, viewport, is_mirrored: direction is :rtl)
  expect typeset.rectangles_with_text(plan, viewport) == expected.boxes
  expect plan.rectangles(viewport) == expected.boxes.map(box => Rectangle { ..box, text: none })

  all = overflow.find(plan, viewport, with_cuts: true)
  expect overflow.find(plan, viewport) == all.filter(found => not found.fault.is_cut)
  expect all.map(found => wording.of_overflow(found, plan)).sorted() == expected.overflows.sorted()
}

test "rectangles, overflows and blame agree with the model" (
  seed: u64,
  direction: Direction,
  width: u8,
  height: u8?,
) {
  viewport = Viewport { width, height: height.map(n => Pixels(n)) }
  compare_with_model(random_tree(seed), direction, viewport)
}

// Some rules of blame only decide in one crowded screen out of hundreds.
test "they agree on many screens that are too small" {
  set_time_limit(120s)
  for seed in 0..2000 {
    viewport = Viewport { width: seed % 60, height: seed % 23 }
    compare_with_model(random_tree(u64(seed)), :ltr, viewport)
  }
}
