// Screens for the other tests to use.
import ./design { Direction, Edition, Element, LabelSize, Name, Pixels }
import ./layout { Plan }
import ./screen { Screen }

// A box with a label of this size. The label's name is its size, as in "60x20".
pub fn label(id: Name, width: Pixels, height: Pixels = 10) -> Element {
  Element { id, label: "{width}x{height}" }
}

fn measure_labels(element: Element, edit labels: Map<Text, LabelSize>) {
  if element.label is some(name) {
    [width, height] = name.split('x').filter_map(part => part.to_int()) else panic("not a size")
    labels[name] = LabelSize { width, height }
  }

  for child in element.children { measure_labels(child, edit labels) }
}

pub fn plan_of(root: Element, direction: Direction = :ltr) -> Plan {
  var labels = Map<Text, LabelSize>()
  measure_labels(root, edit labels)
  editions = Map<Text, Edition>.of_pairs([("sample", Edition { direction, labels })])
  Plan(Frozen.of(Screen(root, editions)), "sample")
}
