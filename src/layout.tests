import ./design { Align, Element, Padding }
import ./samples { column, label, plan_of, row, wrapping_row }

fn drawn(plan: Plan, width: Pixels, height: Pixels? = none) -> List<Text> {
  plan.rectangles(Viewport { width, height })
    .map(box => "{box.id} {box.x},{box.y} {box.width}x{box.height}")
}

test "a row's padding and gaps come out of what its children share" {
  bar = Element {
    ..row("bar", [label("title", 60, 20), Element { id: "space", grow: 1 }, label("menu", 30)]),
    padding: Padding { start: 8, end: 2, top: 4, bottom: 1 },
    gap: 5,
  }

  expect drawn(plan_of(bar), 200)
    == ["bar 0,0 200x25", "title 8,4 60x20", "space 73,4 90x20", "menu 168,4 30x20"]
}

test "a column's children grow only if the screen has height to spare" {
  body = Element { ..label("body", 50, 30), grow: 1 }
  plan = plan_of(column("page", [body, label("foot", 50)]))
  expect drawn(plan, 80, 100) == ["page 0,0 80x100", "body 0,0 80x90", "foot 0,90 80x10"]
  expect drawn(plan, 80) == ["page 0,0 80x40", "body 0,0 80x30", "foot 0,30 80x10"]
}

test "children are aligned across their parent" {
  (align, expected) = each(
    (Align.stretch, "a 0,0 101x10"),
    (Align.start, "a 0,0 20x10"),
    (Align.center, "a 40,0 20x10"),
    (Align.end, "a 81,0 20x10"),
  )
  page = Element { ..column("page", [label("a", 20)]), align }
  expect drawn(plan_of(page), 101)[1] == expected
}

test "stretching keeps to a stated size and to the limits" {
  children = [
    Element { id: "stated", width: 30 },
    Element { id: "capped", max_width: 40 },
    Element { id: "wide", min_width: 120 },
  ]
  expect drawn(plan_of(column("page", children)), 100)[1..]
    == ["stated 0,0 30x0", "capped 0,0 40x0", "wide 0,0 120x0"]
}

test "an empty neighbor gives way before a label is squeezed" {
  button = Element { ..row("button", [label("text", 60)]), shrink: 9, min_width: 20 }
  bar = row("bar", [button, Element { id: "space", width: 100, shrink: 1 }])
  expect drawn(plan_of(bar), 70)[1..] == ["button 0,0 60x10", "text 0,0 60x10", "space 60,0 10x10"]
}

test "the root keeps its minimum on a screen that's too small" {
  root = Element { id: "page", min_width: 320, min_height: 200 }
  expect drawn(plan_of(root), 0, 0) == ["page 0,0 320x200"]
}

fn tags() -> Element {
  children = [label("a", 40), Element { ..label("b", 40, 20), grow: 1 }, label("c", 30)]
  Element { ..wrapping_row("tags", children), gap: 5 }
}

test "a row wraps as soon as it's one pixel short, and pushes down what's below it" {
  plan = plan_of(column("page", [tags(), label("foot", 9)]))
  expect drawn(plan, 120)[2..]
    == ["a 0,0 40x20", "b 45,0 40x20", "c 90,0 30x20", "foot 0,20 120x10"]
  expect drawn(plan, 119)[2..]
    == ["a 0,0 40x20", "b 45,0 74x20", "c 0,25 30x10", "foot 0,35 119x10"]
}

test "a wrapping row can shrink to its widest child" {
  bar = row("bar", [Element { ..tags(), shrink: 1 }])
  expect drawn(plan_of(bar), 10)[1..]
    == ["tags 0,0 40x50", "a 0,0 40x10", "b 0,15 40x20", "c 0,40 30x10"]
}

test "bands share their row's spare height" {
  expect drawn(plan_of(tags()), 85, 46)[1..] == ["a 0,0 40x26", "b 45,0 40x26", "c 0,31 30x15"]
}

test "right to left, even the padding and the odd pixel change sides" {
  children = [Element { id: "a", grow: 1 }, Element { id: "b", grow: 1 }]
  bar = Element { ..row("bar", children), padding: Padding { start: 10 } }
  expect drawn(plan_of(bar, :ltr), 111)[1..] == ["a 10,0 51x0", "b 61,0 50x0"]
  expect drawn(plan_of(bar, :rtl), 111)[1..] == ["a 50,0 51x0", "b 0,0 50x0"]
}

test "a marked box changes sides, but nothing in it does, even inside a second mark" {
  keys = Element {
    ..row("keys", [label("play", 10), label("next", 20)]),
    never_mirror: each(false, true),
  }

  player = Element {
    ..row("player", [label("back", 7), keys]),
    never_mirror: true,
    padding: Padding { start: 3 },
  }

  bar = row("bar", [player, label("title", 25)])
  expect drawn(plan_of(bar, :rtl), 100)[1..] == [
    "player 60,0 40x10",
    "back 63,0 7x10",
    "keys 70,0 30x10",
    "play 70,0 10x10",
    "next 80,0 20x10",
    "title 35,0 25x10",
  ]
}

test "right to left, what doesn't fit runs off the left edge" {
  expect drawn(plan_of(row("bar", [label("a", 50)]), :rtl), 30)[1] == "a -20,0 50x10"
}
