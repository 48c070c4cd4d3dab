// Screens for the other tests to use.
import random
import ./design {
  Align, Direction, Edition, Element, Flow, Justify, Name, Padding, Pixels, TextAlign,
}
import ./label_size { LabelSize }
import ./layout { Plan }
import ./screen { Screen }

pub fn row(id: Name, take children: List<Element>) -> Element { Element { id, children } }

pub fn column(id: Name, take children: List<Element>) -> Element {
  Element { id, flow: :column, children }
}

pub fn wrapping_row(id: Name, take children: List<Element>) -> Element {
  Element { id, flow: :wrap, children }
}

// A box with a label of this size. The label's name is its size, as in "60x20".
pub fn label(id: Name, width: Pixels, height: Pixels = 10) -> Element {
  Element { id, label: "{width}x{height}" }
}

// A box whose label is measured in words. It's named as in "50,30,40+10x20".
pub fn phrase(id: Name, words: [Pixels], space: Pixels, height: Pixels) -> Element {
  Element { id, label: words.map(word => "{word}").join(",") + "+{space}x{height}" }
}

fn pixels_in(text: Str?) -> Pixels { text?.to_int() else panic("not a size") }

// The measurement that a label's name stands for.
pub fn size_of(name: Str) -> LabelSize {
  (across, height) = name.cut('x')
  (words, space) = across.cut('+')
  if space is none {
    return LabelSize { form: :whole(pixels_in(words)), height: pixels_in(height) }
  }

  LabelSize {
    form: :in_words(words.split(',').map(word => pixels_in(word)), pixels_in(space)),
    height: pixels_in(height),
  }
}

fn measure_labels(element: Element, edit labels: Map<Text, LabelSize>) {
  if element.label is some(name) { labels[name] = size_of(name) }
  for child in element.children { measure_labels(child, edit labels) }
}

pub fn plan_of(root: Element, direction: Direction = :ltr) -> Plan {
  var labels = Map<Text, LabelSize>()
  measure_labels(root, edit labels)
  editions = Map<Text, Edition>.of_pairs([("sample", Edition { direction, labels })])
  Plan(Frozen.of(Screen(root, editions)), "sample")
}

// The boxes from this one down to the one with this id. It's empty if there's no such box.
pub fn path_to(box: Element, id: Str) -> List<Element> {
  if box.id == id { return [box] }
  below = box.children.flat_map(child => path_to(child, id))
  if below.is_empty() { [] } else { [box] + below }
}

// A tree that uses every feature, with sizes so small that ties and exact fits are common.
pub fn random_tree(seed: u64) -> Element {
  var rng = random.new(seed)
  random_element(edit rng, "r", levels: 3)
}

fn random_element(edit rng: random.Rng, id: Str, levels: Int) -> Element {
  var element = Element { id }
  if levels > 0 and rng.below(4) <= levels {
    for i in 0..1 + rng.below(4) {
      element.children.push(random_element(edit rng, "{id}{i}", levels - 1))
    }
  } else if rng.below(5) > 0 {
    element = random_label(edit rng, id)
  }

  (min_width, width, max_width) = random_sizes(edit rng)
  (min_height, height, max_height) = random_sizes(edit rng)
  Element {
    ..element,
    flow: Flow.all[rng.below(3)],
    width,
    min_width,
    max_width,
    height,
    min_height,
    max_height,
    grow: rng.below(4),
    shrink: rng.below(4),
    padding: Padding {
      start: rng.below(3),
      end: rng.below(3),
      top: rng.below(2),
      bottom: rng.below(2),
    },
    gap: rng.below(3),
    justify: Justify.all[rng.below(4)],
    align: Align.all[rng.below(4)],
    never_mirror: rng.below(6) == 0,
  }
}

fn random_label(edit rng: random.Rng, id: Str) -> Element {
  words = List.filled_by(1 + rng.below(6), _ => Pixels(rng.below(10)))
  box = if rng.below(3) == 0 {
    phrase(id, words, rng.below(3), rng.below(6))
  } else {
    label(id, rng.below(25), rng.below(12))
  }

  Element {
    ..box,
    max_lines: 1 + rng.below(4),
    ellipsis: rng.below(5) == 0,
    text_align: TextAlign.all[rng.below(3)],
  }
}

// Returns a minimum, a stated size and a maximum.
fn random_sizes(edit rng: random.Rng) -> (Pixels, Pixels?, Pixels?) {
  minimum: Pixels = if rng.below(5) == 0 { rng.below(30) } else { 0 }
  stated: Pixels? = if rng.below(6) == 0 { minimum + rng.below(30) } else { none }
  maximum: Pixels? = if rng.below(6) == 0 { (stated else minimum) + rng.below(40) } else { none }
  (minimum, stated, maximum)
}
