import ./design { Direction, Element, Padding }
import ./layout { Viewport }
import ./samples { label, phrase, plan_of }

// The x and the width of each line in the last box.
fn placed(root: Element, direction: Direction, width: Pixels) -> List<(Int, Int)> {
  boxes = plan_of(root, direction).rectangles_with_text(Viewport { width })
  text = boxes.last()?.text else panic("the last box has no text")
  text.map(line => (line.x, line.width))
}

test "text stays left to right in a marked box, and anywhere inside one" {
  marked = each("page", "card", "t")
  text = Element { ..label("t", 20), padding: Padding { start: 3 }, never_mirror: marked == "t" }
  card = Element { id: "card", flow: :column, children: [text], never_mirror: marked == "card" }
  page = Element { id: "page", flow: :column, children: [card], never_mirror: marked == "page" }
  expect placed(page, each(Direction.all), 100) == [(3, 20)]
}

test "an ellipsis cuts any line that's too wide" {
  text = Element { ..phrase("t", [90, 20], 5, 10), max_lines: 2, ellipsis: true }
  expect placed(text, :rtl, 50) == [(0, 50), (30, 20)]
}

test "in negative room, a line still begins where the start padding ends" {
  text = Element { ..label("t", 20), padding: Padding { start: 15, end: 5 } }
  expect placed(text, :ltr, 10) == [(15, 20)]
  expect placed(text, :rtl, 10) == [(-25, 20)]
  expect placed(Element { ..text, ellipsis: true }, :ltr, 10) == [(15, 0)]
  expect placed(Element { ..text, ellipsis: true }, :rtl, 10) == [(-5, 0)]
}
