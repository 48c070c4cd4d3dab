// A slow, recursive layout that follows README.md's rules, and shares no code with the real one.
import ./aligning { Line }
import ./design { Direction, Element, Pixels }
import ./layout { Rectangle, Viewport }
import ./overflow
import ./samples { path_to, plan_of, random_tree, size_of }
import ./typeset
import ./wording

// One axis of a box, or the height of a band.
data Want { least: Int, preferred: Int, most: Int, grow: Int, shrink: Int }

const no_limit = 1 << 40

fn largest(sizes: [Int]) -> Int { sizes.max() else 0 }

fn end_to_end(sizes: [Int], gap: Int) -> Int { sizes.sum() + gap * max(sizes.size - 1, 0) }

fn Want.squeezed(self) -> Int {
  if @shrink > 0 { @least } else { @preferred }
}

// ## Text

// A label that's measured whole is one word.
data Wording { words: List<Int>, space: Int, line_height: Int, is_whole: Bool }

fn wording_of(box: Element) -> Wording? {
  size = size_of(try box.label)
  match size.form {
    :whole(width) => Wording { words: [width], space: 0, line_height: size.height, is_whole: true }
    :in_words(words, space) => Wording {
      words: words.map(word => Int(word)),
      space,
      line_height: size.height,
      is_whole: false,
    }
  }
}

// Tries every way to break the words, and returns the best one's widest line.
fn narrowest(words: [Int], space: Int, max_lines: Int) -> Int {
  var best = end_to_end(words, space)
  if max_lines == 1 { return best }
  for count in 1..words.size {
    rest = narrowest(words[count..], space, max_lines - 1)
    best = min(best, max(end_to_end(words[..count], space), rest))
  }

  best
}

// The number of words on each line.
fn broken(box: Element, text: Wording, width: Int) -> List<Size> {
  room = width - box.padding.start - box.padding.end
  var lines: List<List<Int>> = [[text.words[0]]]
  for word in text.words[1..] {
    if lines.size < box.max_lines
        and end_to_end(lines[lines.size - 1] + [word], text.space) > room {
      lines.push([])
    }

    lines[lines.size - 1].push(word)
  }

  lines.map(line => Size(line.size))
}

// Where each line goes, in a box that has been drawn.
fn placed_lines(box: Element, text: Wording, at: Rectangle, is_mirrored: Bool) -> List<Line> {
  left = at.x + if is_mirrored { box.padding.end } else { box.padding.start }
  right = at.x + at.width - if is_mirrored { box.padding.start } else { box.padding.end }
  var lines = List<Line>(), rest = text.words[..], y = at.y + box.padding.top
  for count in broken(box, text, at.width) {
    var width = end_to_end(rest[..count], text.space)
    is_too_wide = width > right - left
    if is_too_wide and box.ellipsis { width = max(right - left, 0) }

    // Of all the places that keep it out of the padding, in reading order, it takes the first best.
    (at_start, step) = if is_mirrored { (right - width, -1) } else { (left, 1) }
    places = List.filled_by(
      if is_too_wide { 1 } else { right - left - width + 1 },
      i => at_start + i * step,
    )
    best = match box.text_align {
      :start => places.first()
      :center => places.min_by(place => ((place - left) - (right - place - width)).abs())
      :end => places.last()
    }

    x = best else panic("there's always a place")
    lines.push(Line { x, y, width, height: text.line_height })
    rest = rest[count..]
    y += text.line_height
  }

  lines
}

fn with_text(box: Element, at: Rectangle, is_mirrored: Bool) -> Rectangle {
  text = wording_of(box) else return at
  lines = if text.is_whole { none } else { some(broken(box, text, at.width)) }
  Rectangle { ..at, lines, text: placed_lines(box, text, at, is_mirrored) }
}

// ## Sizes

fn padding_of(box: Element, is_width: Bool) -> Int {
  if is_width { box.padding.start + box.padding.end } else { box.padding.top + box.padding.bottom }
}

fn want(box: Element, is_width: Bool, least: Int, preferred: Int) -> Want {
  padding = padding_of(box, is_width)
  size = limited(box, is_width, preferred + padding)
  (low, high) = limits(box, is_width)
  Want {
    least: (least + padding).clamp(low, size),
    preferred: size,
    most: high,
    grow: box.grow,
    shrink: box.shrink,
  }
}

fn limits(box: Element, is_width: Bool) -> (Int, Int) {
  if is_width {
    return (box.min_width, box.max_width.map(n => Int(n)) else no_limit)
  }

  (box.min_height, box.max_height.map(n => Int(n)) else no_limit)
}

fn limited(box: Element, is_width: Bool, size: Int) -> Int {
  if (if is_width { box.width } else { box.height }) is some(stated) { return stated }
  (low, high) = limits(box, is_width)
  size.clamp(low, high)
}

fn width_wanted(box: Element) -> Want {
  if wording_of(box) is some(text) {
    least = if box.ellipsis { 0 } else { narrowest(text.words, text.space, box.max_lines) }
    return want(box, true, least, end_to_end(text.words, text.space))
  }

  wants = box.children.map(width_wanted)
  preferred = wants.map(each => each.preferred)
  squeezed = wants.map(each => each.squeezed())
  match box.flow {
    :row => want(box, true, end_to_end(squeezed, box.gap), end_to_end(preferred, box.gap))
    :wrap => want(box, true, largest(squeezed), end_to_end(preferred, box.gap))
    :column => {
      least = box.children.map(child => limited(child, true, width_wanted(child).least))
      want(box, true, largest(least), largest(preferred))
    }
  }
}

fn height_wanted(box: Element, width: Int) -> Want {
  if wording_of(box) is some(text) {
    height = broken(box, text, width).size * text.line_height
    return want(box, false, height, height)
  }

  wants = bands_of(box, width).map(band => band_wanted(box, band))
  least = end_to_end(wants.map(each => each.squeezed()), box.gap)
  want(box, false, least, end_to_end(wants.map(each => each.preferred), box.gap))
}

// A child, and where it is from side to side inside its parent's padding.
data Slot { child: Element, x: Int, width: Int }

// In a column, each child is a band.
fn bands_of(box: Element, width: Int) -> List<List<Slot>> {
  room = width - box.padding.start - box.padding.end
  var bands = List<List<Slot>>(), rest = box.children[..]
  while not rest.is_empty() {
    wants = rest.map(width_wanted)
    var count = if box.flow is :column { 1 } else { rest.size }
    while box.flow is :wrap
        and count > 1
        and end_to_end(wants[..count].map(each => each.preferred), box.gap) > room {
      count -= 1
    }

    places = if box.flow is :column {
      List.filled(1, aligned(box, rest[0], true, wants[0].preferred, room))
    } else {
      flexed(wants[..count], room, box)
    }

    bands.push(List.filled_by(count, i => Slot {
      child: rest[i],
      x: places[i].0,
      width: places[i].1,
    }))

    rest = rest[count..]
  }

  bands
}

fn band_wanted(box: Element, band: [Slot]) -> Want {
  wants = band.map(slot => height_wanted(slot.child, slot.width))
  if box.flow is :column { return wants[0] }
  least = largest(List.filled_by(band.size, i => limited(band[i].child, false, wants[i].least)))
  Want {
    least,
    preferred: largest(wants.map(each => each.preferred)),
    most: no_limit,
    grow: 1,
    shrink: 1,
  }
}

// Returns an offset and a size.
fn aligned(
  parent: Element,
  child: Element,
  is_width: Bool,
  preferred: Int,
  room: Int,
) -> (Int, Int) {
  if parent.align is :stretch { return (0, limited(child, is_width, room)) }
  size = limited(child, is_width, min(preferred, room))
  if size > room or parent.align is :start { return (0, size) }
  (if parent.align is :end { room - size } else { (room - size) / 2 }, size)
}

// Moves one pixel at a time, and returns each box's offset and size.
fn flexed(wants: [Want], room: Int, parent: Element) -> List<(Int, Int)> {
  var sizes = wants.map(each => each.preferred), spare = room - end_to_end(sizes, parent.gap)
  step = spare.sign()
  weights = wants.map(each => if step > 0 { each.grow } else { each.shrink })
  stops = wants.map(each => if step > 0 { each.most } else { each.least })
  price = largest(weights)
  var credits = List.filled(wants.size, price / 2), can_move = true
  while spare != 0 and can_move {
    can_move = false
    for i in 0..wants.size {
      if spare == 0 or weights[i] == 0 or sizes[i] == stops[i] { continue }
      can_move = true
      credits[i] += weights[i]
      if credits[i] < price { continue }
      credits[i] -= price
      sizes[i] += step
      spare -= step
    }
  }

  unused = max(spare, 0)
  List.filled_by(wants.size, i => {
    lead = match parent.justify {
      :start => 0
      :center => unused / 2
      :end => unused
      :between => unused * i / max(wants.size - 1, 1)
    }

    (lead + sizes[..i].sum() + i * parent.gap, sizes[i])
  })
}

// ## Placing

// A box's size, and its offset inside its parent's padding, from where reading begins and the top.
data Placed { box: Element, x: Int, y: Int, width: Int, height: Int, children: List<Placed> }

fn placed_root(root: Element, viewport: Viewport) -> Placed {
  width = limited(root, true, viewport.width)
  screen_height = viewport.height.map(n => Int(n)) else height_wanted(root, width).preferred
  placed(root, 0, 0, width, limited(root, false, screen_height))
}

fn placed(box: Element, x: Int, y: Int, width: Int, height: Int) -> Placed {
  inner_height = height - padding_of(box, false)
  bands = bands_of(box, width)
  var band_rooms = flexed(bands.map(band => band_wanted(box, band)), inner_height, box)
  if box.flow is not :column and bands.size == 1 { band_rooms = [(0, inner_height)] }

  var children = List<Placed>()
  for number, band in bands {
    (top, band_height) = band_rooms[number]
    for slot in band {
      (drop, child_height) = if box.flow is :column {
        (0, band_height)
      } else {
        preferred = height_wanted(slot.child, slot.width).preferred
        aligned(box, slot.child, false, preferred, band_height)
      }

      children.push(placed(slot.child, slot.x, top + drop, slot.width, child_height))
    }
  }

  Placed { box, x, y, width, height, children }
}

// The rectangles of this box and all those inside it, given its own top left corner on the screen.
fn Placed.rectangles(self, x: Int, y: Int, is_parent_mirrored: Bool) -> List<Rectangle> {
  is_mirrored = is_parent_mirrored and not @box.never_mirror
  at = Rectangle { id: @box.id, x, y, width: @width, height: @height }
  [with_text(@box, at, is_mirrored)] + @children.flat_map(child => {
    inset = @box.padding.start + child.x
    left = if is_mirrored { x + @width - inset - child.width } else { x + inset }
    child.rectangles(left, y + @box.padding.top + child.y, is_mirrored)
  })
}

// ## Blame

fn wanted(box: Element, is_width: Bool, width: Int) -> Want {
  if is_width { width_wanted(box) } else { height_wanted(box, width) }
}

fn Want.size(self, is_squeezed: Bool) -> Int {
  if is_squeezed { @least } else { @preferred }
}

// Whether the box would want more than its maximum, if only its contents and padding had a say.
fn is_held(box: Element, is_width: Bool, width: Int, is_squeezed: Bool) -> Bool {
  unlimited = if is_width {
    Element { ..box, width: none, max_width: none }
  } else {
    Element { ..box, height: none, max_height: none }
  }

  wanted(unlimited, is_width, width).size(is_squeezed) > limits(box, is_width).1
}

// In the order that they're blamed, where sizes add up. Only a height can come from `breaking`,
// which covers broken text and a wrapped row.
type Group = breaking | other_label | fixed

// A held box has the group of what's inside it.
data Blamed { id: Text, group: Group }

// The box that makes this one as large as it is, which is itself if it's held, or if emptying it
// would change nothing.
fn culprit(box: Element, is_width: Bool, width: Int, is_squeezed: Bool) -> Blamed {
  if wanted(box, is_width, width).size(is_squeezed) == want(box, is_width, 0, 0).size(is_squeezed) {
    return Blamed { id: box.id, group: :fixed }
  }

  Blamed { id, group } = culprit_inside(box, is_width, width, is_squeezed)
  Blamed { id: if is_held(box, is_width, width, is_squeezed) { box.id } else { id }, group }
}

fn culprit_inside(box: Element, is_width: Bool, width: Int, is_squeezed: Bool) -> Blamed {
  if wording_of(box) is some(text) {
    has_broken = broken(box, text, width).size > 1
    group: Group = if has_broken and not is_width { :breaking } else { :other_label }
    return Blamed { id: box.id, group }
  }

  bands = bands_of(box, width)
  if box.flow is :wrap and not is_width and bands.size > 1 {
    return Blamed { id: box.id, group: :breaking }
  }

  is_along = (box.flow is :column) != is_width
  sized = bands.flat_map(band => band).map(slot => {
    stated = if is_width { slot.child.width } else { slot.child.height }
    yields = is_squeezed and if is_along { slot.child.shrink > 0 } else { stated is none }
    size = wanted(slot.child, is_width, slot.width).size(yields)
    (culprit(slot.child, is_width, slot.width, yields), size)
  })

  // A wrapping row that's squeezed has each box in its own band.
  is_end_to_end = is_along and not (is_squeezed and box.flow is :wrap)
  suspects = sized.sorted_by(((_, size)) => -size).map(((blamed, _)) => blamed)
  if is_end_to_end { suspects.sorted_by(each => Int(each.group))[0] } else { suspects[0] }
}

// The first box on the way down to `blamed` whose padding doesn't fit, or else `blamed` itself.
fn unless_padding(blamed: Str, container: Element, is_width: Bool, size: Int) -> Text {
  var left = size
  for box in path_to(container, blamed) {
    left -= padding_of(box, is_width)
    if left < 0 { return box.id }
  }

  blamed
}

// ## Overflows

// An overflow in words, if there's any excess.
fn noted(
  box: Str,
  container: Str?,
  is_width: Bool,
  excess: Int,
  is_cut: Bool = false,
) -> List<Text> {
  axis = if is_width { "horizontal" } else { "vertical" }
  if excess > 0 { [wording.of_parts(box, container, excess, axis, is_cut)] } else { [] }
}

fn Placed.size(self, is_width: Bool) -> Int {
  if is_width { @width } else { @height }
}

fn Placed.room(self, is_width: Bool) -> Int { @size(is_width) - padding_of(@box, is_width) }

fn Placed.end(self, is_width: Bool) -> Int {
  if is_width { @x + @width } else { @y + @height }
}

fn Placed.screen_overflows(self, viewport: Viewport) -> List<Text> {
  too_wide = noted(@box.id, none, true, @width - viewport.width)
  screen_height = viewport.height else return too_wide
  too_wide + noted(@box.id, none, false, @height - screen_height)
}

// Every overflow and cut in this box, or in one inside it.
fn Placed.overflows(self) -> List<Text> {
  @text_overflows()
    + @child_overflows(is_width: true)
    + @child_overflows(is_width: false)
    + @children.flat_map(child => child.overflows())
}

fn Placed.text_overflows(self) -> List<Text> {
  text = wording_of(@box) else return []
  too_wide = narrowest(text.words, text.space, @box.max_lines) - @room(true)
  too_tall = broken(@box, text, @width).size * text.line_height - @room(false)
  noted(@box.id, @box.id, true, too_wide, is_cut: @box.ellipsis)
    + noted(@box.id, @box.id, false, too_tall)
}

// Children that are end to end overflow together, and others each overflow by themselves.
fn Placed.child_overflows(self, is_width: Bool) -> List<Text> {
  if @children.is_empty() { return [] }
  room = @room(is_width)
  is_stack = @box.flow is :column or bands_of(@box, @width).size > 1
  if room < 0 or (if is_width { @box.flow is :row } else { is_stack }) {
    inside = culprit_inside(@box, is_width, @width, is_squeezed: true).id
    blamed = unless_padding(inside, @box, is_width, @size(is_width))
    furthest = largest(@children.map(child => child.end(is_width)))
    return noted(blamed, @box.id, is_width, furthest - room)
  }

  @children.flat_map(child => {
    blamed = if is_width and @box.flow is :wrap {
      inside = culprit(child.box, true, child.width, child.box.shrink > 0).id
      unless_padding(inside, @box, true, @width)
    } else {
      child.box.id
    }

    noted(blamed, @box.id, is_width, child.end(is_width) - room)
  })
}

// ## The comparison

fn compare_with_model(root: Element, direction: Direction, viewport: Viewport) {
  plan = plan_of(root, direction)
  model = placed_root(root, viewport)
  is_mirrored = direction is :rtl
  boxes =
    model.rectangles(if is_mirrored { viewport.width - model.width } else { 0 }, 0, is_mirrored)
  expect typeset.rectangles_with_text(plan, viewport) == boxes
  expect plan.rectangles(viewport) == boxes.map(box => Rectangle { ..box, text: none })

  all = overflow.find(plan, viewport, with_cuts: true)
  expect overflow.find(plan, viewport) == all.filter(found => not found.fault.is_cut)
  expect all.map(found => wording.of_overflow(found, plan)).sorted()
    == (model.screen_overflows(viewport) + model.overflows()).sorted()
}

test "rectangles, overflows and blame agree with the model" (
  seed: u64,
  direction: Direction,
  width: u8,
  height: u8?,
) {
  viewport = Viewport { width, height: height.map(n => Pixels(n)) }
  compare_with_model(random_tree(seed), direction, viewport)
}

// Some rules of blame only decide in one crowded screen out of hundreds.
test "they agree on many screens that are too small" {
  set_time_limit(120s)
  for seed in 0..2000 {
    viewport = Viewport { width: seed % 60, height: seed % 23 }
    compare_with_model(random_tree(u64(seed)), :ltr, viewport)
  }
}
