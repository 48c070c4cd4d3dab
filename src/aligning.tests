import ./design { Direction, Element, Padding, TextAlign }
import ./layout { Viewport }
import ./overflow
import ./samples { column, label, phrase, plan_of, random_tree }
import ./typeset

// The x and the width of each line in the last box.
fn placed(root: Element, direction: Direction, width: Pixels) -> List<(Int, Int)> {
  boxes = typeset.rectangles_with_text(plan_of(root, direction), Viewport { width })
  text = boxes.last()?.text else panic("the last box has no text")
  text.map(line => (line.x, line.width))
}

test "text stays left to right in a marked box, and anywhere inside one" {
  marked = each("page", "card", "t")
  (text_align, x) = each((TextAlign.start, 3), (TextAlign.center, 41), (TextAlign.end, 80))
  text = Element {
    ..label("t", 20),
    text_align,
    padding: Padding { start: 3 },
    never_mirror: marked == "t",
  }

  card = Element { ..column("card", [text]), never_mirror: marked == "card" }
  page = Element { ..column("page", [card]), never_mirror: marked == "page" }
  expect placed(page, each(Direction.all), 100) == [(x, 20)]
}

test "an ellipsis cuts any line that's too wide" {
  text = Element { ..phrase("t", [90, 20], 5, 10), max_lines: 2, ellipsis: true }
  expect placed(text, :rtl, 50) == [(0, 50), (30, 20)]
}

test "in negative room, a line still begins where the start padding ends" {
  text_align = each(TextAlign.all)
  text = Element { ..label("t", 20), text_align, padding: Padding { start: 15, end: 5 } }
  expect placed(text, :ltr, 10) == [(15, 20)]
  expect placed(text, :rtl, 10) == [(-25, 20)]
  expect placed(Element { ..text, ellipsis: true }, :ltr, 10) == [(15, 0)]
  expect placed(Element { ..text, ellipsis: true }, :rtl, 10) == [(-5, 0)]
}

test "centering leaves the odd pixel after the line, in reading order" {
  text = Element { ..label("t", 20), text_align: :center }
  expect placed(text, :ltr, 25) == [(2, 20)]
  expect placed(text, :rtl, 25) == [(3, 20)]
}

fn unaligned(box: Element) -> Element {
  Element { ..box, text_align: :start, children: box.children.map(unaligned) }
}

test "text_align changes no rectangle, lines or overflow" (
  seed: u64,
  direction: Direction,
  width: u8,
  height: u8?,
) {
  root = random_tree(seed)
  (aligned, plain) = (plan_of(root, direction), plan_of(unaligned(root), direction))
  viewport = Viewport { width, height: height.map(n => Pixels(n)) }
  expect aligned.rectangles(viewport) == plain.rectangles(viewport)
  expect overflow.find(aligned, viewport, with_cuts: true)
    == overflow.find(plain, viewport, with_cuts: true)
}
