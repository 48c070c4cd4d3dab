import ./design { Element, Padding, Pixels }
import ./samples { column, label, plan_of, row }
import ./wording

// The overflows that a preview of this size finds, in words.
pub fn reports(root: Element, width: Pixels, height: Pixels? = none) -> List<Text> {
  plan = plan_of(root)
  find(plan, Viewport { width, height }).map(found => wording.of_overflow(found, plan))
}

test "an exact fit isn't an overflow, and one pixel less is" {
  bar = Element {
    ..row("bar", [label("long", 60), label("short", 30)]),
    gap: 4,
    padding: Padding { start: 1, end: 5 },
  }

  expect reports(bar, 100).is_empty()
  expect reports(bar, 99) == ["long in bar: 1 horizontal"]
}

test "each row of a page is reported by itself" {
  page =
    column("page", [row("top", [label("a", 70)]), label("b", 80), Element { id: "c", width: 90 }])
  expect reports(page, 60)
    == ["c in page: 30 horizontal", "a in top: 10 horizontal", "b in b: 20 horizontal"]
}

test "a box that's too small for its own label is responsible" {
  button = Element { ..label("button", 50, 24), max_width: 45, height: 20 }
  expect reports(row("bar", [button]), 500)
    == ["button in button: 5 horizontal", "button in button: 4 vertical"]
}

test "a root that's larger than the screen overflows it" {
  expect reports(Element { id: "page", min_width: 320, height: 50 }, 300, 40)
    == ["page in the screen: 20 horizontal", "page in the screen: 10 vertical"]
}

test "a box that's smaller than its padding has one overflow, and its children keep theirs" {
  children = [Element { id: "spacer" }, Element { id: "dot", width: 4 }, label("t", 50, 20)]
  page = Element { ..column("page", children), padding: Padding { start: 200, end: 200 } }
  expect reports(page, 320) == ["page in page: 84 horizontal", "t in t: 50 horizontal"]
  expect reports(page, 400) == ["dot in page: 4 horizontal", "t in t: 50 horizontal"]
}
