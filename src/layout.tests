import ./design { Align, Element, Padding }
import ./samples { label, plan_of }

fn drawn(plan: Plan, width: Pixels, height: Pixels? = none) -> List<Text> {
  plan.rectangles(Viewport { width, height })
    .map(box => "{box.id} {box.x},{box.y} {box.width}x{box.height}")
}

test "a row's padding and gaps come out of what its children share" {
  bar = Element {
    id: "bar",
    padding: Padding { start: 8, end: 2, top: 4, bottom: 1 },
    gap: 5,
    children: [label("title", 60, 20), Element { id: "space", grow: 1 }, label("menu", 30)],
  }

  expect drawn(plan_of(bar), 200)
    == ["bar 0,0 200x25", "title 8,4 60x20", "space 73,4 90x20", "menu 168,4 30x20"]
}

test "a column's children grow only if the screen has height to spare" {
  body = Element { ..label("body", 50, 30), grow: 1 }
  plan = plan_of(Element { id: "page", flow: :column, children: [body, label("foot", 50)] })
  expect drawn(plan, 80, 100) == ["page 0,0 80x100", "body 0,0 80x90", "foot 0,90 80x10"]
  expect drawn(plan, 80) == ["page 0,0 80x40", "body 0,0 80x30", "foot 0,30 80x10"]
}

test "children are aligned across their parent" {
  (align, expected) = each(
    (Align.stretch, "a 0,0 101x10"),
    (Align.start, "a 0,0 20x10"),
    (Align.center, "a 40,0 20x10"),
    (Align.end, "a 81,0 20x10"),
  )
  page = Element { id: "page", flow: :column, align, children: [label("a", 20)] }
  expect drawn(plan_of(page), 101)[1] == expected
}

test "stretching keeps to a stated size and to the limits" {
  children = [
    Element { id: "stated", width: 30 },
    Element { id: "capped", max_width: 40 },
    Element { id: "wide", min_width: 120 },
  ]
  expect drawn(plan_of(Element { id: "page", flow: :column, children }), 100)[1..]
    == ["stated 0,0 30x0", "capped 0,0 40x0", "wide 0,0 120x0"]
}

test "an empty neighbor gives way before a label is squeezed" {
  button = Element { id: "button", shrink: 9, min_width: 20, children: [label("text", 60)] }
  bar = Element { id: "bar", children: [button, Element { id: "space", width: 100, shrink: 1 }] }
  expect drawn(plan_of(bar), 70)[1..] == ["button 0,0 60x10", "text 0,0 60x10", "space 60,0 10x10"]
}

test "the root keeps its minimum on a screen that's too small" {
  root = Element { id: "page", min_width: 320, min_height: 200 }
  expect drawn(plan_of(root), 0, 0) == ["page 0,0 320x200"]
}
