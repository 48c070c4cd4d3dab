import ./design { Element }
import ./samples { label, plan_of, random_tree, wrapping_row }
import ./wording

fn all_spans(
  plan: Plan,
  from: Pixels,
  to: Pixels,
  height: Pixels? = none,
  batch: Size = 7,
  with_cuts: Bool = false,
) -> List<Span> {
  var sweep = Sweep(plan, from, to, height, with_cuts), spans = List<Span>()
  while not sweep.is_done() { spans.append(sweep.advance(batch)) }
  spans
}

fn described(root: Element, from: Pixels, to: Pixels) -> List<Text> {
  plan = plan_of(root)
  all_spans(plan, from, to).map(span => wording.of_span(span, plan))
}

test "a span stops at the ends of the range, which are both tried" {
  expect described(label("a", 50), 0, 99) == ["0 to 49, a in a: 50 horizontal"]
  expect described(label("a", 50), 30, 40) == ["30 to 40, a in a: 20 horizontal"]
  expect described(label("a", 50), 49, 49) == ["49 to 49, a in a: 1 horizontal"]
  expect described(label("a", 50), 50, 99).is_empty()
  expect described(label("a", 100_000), 99_998, 100_000) == ["99998 to 99999, a in a: 2 horizontal"]
}

test "a label that fits on a narrow screen can overflow on a wider one" {
  // Once the logo leaves the field any room at all, the field moves up beside it.
  field = Element { ..label("field", 30), width: 10, grow: 1 }
  bar = wrapping_row("bar", [Element { id: "logo", width: 50, shrink: 1 }, field])
  expect described(bar, 20, 200)
    == ["20 to 29, field in field: 10 horizontal", "60 to 79, field in field: 20 horizontal"]
}

test "a span is given out as soon as it ends" {
  var sweep = Sweep(plan_of(label("a", 50)), 40, 1000, none)
  expect sweep.advance(10).is_empty()
  expect sweep.advance(1).map(span => span.to) == [49]
}

test "spans cover exactly the widths where a preview overflows" (
  seed: u64,
  a: u8,
  b: u8,
  height: u8?,
  batch: u8,
  with_cuts: Bool,
) {
  plan = plan_of(random_tree(seed))
  (from, to) = (Pixels(min(a, b)), Pixels(max(a, b)))
  screen_height = height.map(n => Pixels(n))
  var previewed = Map<(Fault, Int), Int>()
  for width in from..=to {
    for found in overflow.find(plan, Viewport { width, height: screen_height }, with_cuts) {
      previewed[(found.fault, width)] = found.pixels
    }
  }

  var covered = Set<(Fault, Int)>()
  for span in all_spans(plan, from, to, screen_height, Int(batch) + 1, with_cuts) {
    var worst = 0
    for width in span.from..=span.to {
      expect covered.add((span.fault, width))
      worst = max(worst, previewed[(span.fault, width)])
    }

    expect span.pixels == worst
    expect not previewed.has((span.fault, span.from - 1))
    expect not previewed.has((span.fault, span.to + 1))
  }

  expect covered.size == previewed.size
}

test "asking for cuts changes no other span, nor their order" (seed: u64, height: u8?) {
  plan = plan_of(random_tree(seed))
  screen_height = height.map(n => Pixels(n))
  expect all_spans(plan, 0, 80, screen_height, with_cuts: true)
      .filter(span => not span.fault.is_cut)
    == all_spans(plan, 0, 80, screen_height)
}
