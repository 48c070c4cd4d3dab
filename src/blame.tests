// Examples of each rule of blame. src/blame_experiments.tests checks it on random screens.
import ./design { Element, Padding, Pixels }
import ./overflow { reports }
import ./samples { column, label, phrase, row, wrapping_row }

test "a label is blamed through the boxes around it, ahead of a wider logo" {
  logo =
    each(Element { id: "logo", width: 80 }, Element { id: "logo", padding: Padding { start: 80 } })
  button = row("button", [Element { id: "icon", width: 10 }, label("text", 30)])
  expect reports(row("bar", [logo, button]), 100) == ["text in bar: 20 horizontal"]
}

test "a label is blamed ahead of a wider group of fixed icons" {
  player = row("player", [Element { id: "play", width: 60 }, Element { id: "next", width: 60 }])
  expect reports(row("bar", [player, label("title", 80)]), 200).is_empty()
  expect reports(row("bar", [player, label("title", 100)]), 200) == ["title in bar: 20 horizontal"]
}

test "with only fixed boxes, the first of the largest is blamed" {
  children = List.filled_by(3, i => Element { id: "icon{i}", width: if i == 0 { 5 } else { 20 } })
  expect reports(row("bar", children), 40) == ["icon1 in bar: 5 horizontal"]
}

test "a column's widest row is followed, though another has a longer label" {
  card =
    column("card", [label("heading", 100), row("buttons", [label("yes", 50), label("no", 60)])])
  expect reports(row("page", [card]), 105) == ["no in page: 5 horizontal"]
}

test "a squeezed column is kept wide by what can't wrap" {
  words = wrapping_row("words", [label("a", 50), label("b", 60)])
  card = column("card", [words, label("heading", 80)])
  expect reports(row("page", [card]), 70) == ["b in page: 40 horizontal"]
  expect reports(row("page", [Element { ..card, shrink: 1 }]), 70)
    == ["heading in page: 10 horizontal"]
}

test "a label that keeps its button from shrinking is blamed, though the button has a width" {
  fits = Element { ..row("button", [label("text", 60)]), width: 100, shrink: 1 }
  expect reports(row("bar", [label("back", 20), fits]), 90).is_empty()

  translated = Element { ..fits, children: [label("text", 100)] }
  expect reports(row("bar", [label("back", 20), translated]), 90) == ["text in bar: 30 horizontal"]
}

test "a squeezed column is kept wide by what can't wrap, even at its maximum" {
  words = wrapping_row("words", [label("a", 50), label("b", 60)])
  card = Element { ..column("card", [words, label("heading", 100)]), max_width: 100, shrink: 1 }
  expect reports(row("page", [card]), 70) == ["heading in page: 30 horizontal"]
}

test "a row that wraps is responsible for the height that it adds" {
  tags = wrapping_row("tags", [label("a", 40), label("b", 40)])
  page = column("page", [tags, label("foot", 10)])
  expect reports(page, 80, 25).is_empty()
  expect reports(page, 79).is_empty()
  expect reports(page, 79, 25) == ["tags in page: 5 vertical"]
  expect reports(tags, 39, 15)
    == ["a in tags: 1 horizontal", "b in tags: 1 horizontal", "tags in tags: 5 vertical"]
}

// The words are 60, 61, 62 and so on wide.
fn paragraph(word_count: Size = 10) -> Element {
  words = List.filled_by(word_count, i => label("w{i}", 60 + i, 40))
  Element { ..wrapping_row("para", words), gap: 4, max_width: 400 }
}

test "a paragraph that its maximum holds back is blamed, and not its longest word" {
  expect reports(row("row", [paragraph()]), 320) == ["para in row: 80 horizontal"]
}

test "a box whose contents ask for exactly its maximum isn't held" {
  exact = Element { ..paragraph(5), max_width: 326 }
  expect reports(row("row", [exact]), 320) == ["w4 in row: 6 horizontal"]
  expect reports(row("row", [Element { ..exact, max_width: 325 }]), 320)
    == ["para in row: 5 horizontal"]
}

test "padding counts toward what holds a box" {
  padded = Element { ..paragraph(5), max_width: 326, padding: Padding { end: 1 } }
  expect reports(row("row", [padded]), 320) == ["para in row: 6 horizontal"]
}

test "a squeezed box is held only by the least that its contents need" {
  para = Element { ..paragraph(), shrink: 1 }
  expect reports(row("row", [para]), 320).is_empty()
  expect reports(row("row", [para]), 50) == ["w9 in row: 19 horizontal"]

  card = Element { ..row("card", [label("t", 250, 40)]), shrink: 1, max_width: 200 }
  expect reports(row("row", [card]), 150)
    == ["card in row: 50 horizontal", "t in card: 50 horizontal"]
}

test "a held box with a label in it is blamed ahead of a wider logo" {
  children = [Element { id: "logo", width: 500 }, row("card", [paragraph()]), label("more", 40, 40)]
  expect reports(row("row", children), 900) == ["para in row: 40 horizontal"]
}

test "a held box of fixed icons is blamed only if there's no label" {
  icons = [Element { id: "play", width: 60 }, Element { id: "next", width: 60 }]
  player = Element { ..wrapping_row("player", icons), max_width: 100 }
  expect reports(row("bar", [player, label("title", 30)]), 90) == ["title in bar: 40 horizontal"]
  expect reports(row("bar", [player]), 90) == ["player in bar: 10 horizontal"]
}

test "a box can be held in height, and its own overflow still names a label" {
  items = [label("a", 10, 40), label("b", 10, 40), label("c", 10, 40)]
  page = column("page", [Element { ..column("list", items), max_height: 100 }])
  expect reports(page, 320, 80) == ["list in page: 20 vertical", "a in list: 20 vertical"]
}

test "a box that's held in width passes on the blame for its height" {
  card = Element { ..column("card", [label("t", 250, 40)]), max_width: 200 }
  expect reports(column("page", [card]), 320, 30)
    == ["t in t: 50 horizontal", "t in page: 10 vertical"]
}

test "a label with an ellipsis is blamed only if it doesn't give way" {
  title = Element { ..label("title", 80), ellipsis: true }
  expect reports(row("bar", [title, label("back", 30)]), 20) == ["title in bar: 90 horizontal"]
  expect reports(row("bar", [Element { ..title, shrink: 1 }, label("back", 30)]), 20)
    == ["back in bar: 10 horizontal"]
}

test "a label with an ellipsis doesn't hold a squeezed box at its maximum" {
  children = [Element { ..label("title", 200), ellipsis: true }, label("price", 60)]
  card = Element { ..column("card", children), max_width: 100 }
  expect reports(row("bar", [card]), 50) == ["card in bar: 50 horizontal"]
  expect reports(row("bar", [Element { ..card, shrink: 1 }]), 50) == ["price in bar: 10 horizontal"]
}

fn heading() -> Element { label("title", 100, 48) }

// This takes two lines if it has less than 410 pixels.
fn body() -> Element {
  Element { ..phrase("body", [200, 200], 10, 20), max_lines: 2 }
}

test "text that has broken is blamed ahead of a taller heading, through the boxes around it" {
  page = column("page", [heading(), column("section", [body()])])
  expect reports(page, 320, 80) == ["body in page: 8 vertical"]
}

test "a row that has wrapped is blamed ahead of a taller heading" {
  children = List.filled_by(2, i => Element { id: "chip{i}", width: 200, height: 20 })
  page = column("page", [heading(), wrapping_row("chips", children)])
  expect reports(page, 320, 80) == ["chips in page: 8 vertical"]
}

test "side by side, the tallest is blamed, though its neighbor has broken" {
  beside = row("beside", [heading(), Element { ..body(), shrink: 1 }])
  expect reports(column("page", [beside]), 320, 40) == ["title in page: 8 vertical"]

  // So that row ranks as a heading does.
  page = column("page", [beside, Element { ..body(), id: "below" }])
  expect reports(page, 320, 80) == ["below in page: 8 vertical"]
}

test "a held box with broken text in it is blamed ahead of a taller heading" {
  page = column("page", [heading(), Element { ..column("section", [body()]), max_height: 36 }])
  expect reports(page, 320, 80) == ["section in page: 4 vertical", "body in section: 4 vertical"]
}

test "broken text in a box of fixed height isn't blamed ahead of a heading" {
  page = column("page", [Element { ..body(), height: 50 }, heading()])
  expect reports(page, 320, 90) == ["title in page: 8 vertical"]
}

test "breaking makes no difference to the blame for width" {
  bar = row("bar", [Element { ..body(), shrink: 1 }, label("name", 250)])
  expect reports(bar, 320) == ["name in bar: 130 horizontal"]
}

fn padded(box: Element, each_side: Pixels) -> Element {
  Element { ..box, padding: Padding { start: each_side, end: each_side } }
}

fn dot() -> Element { Element { id: "dot", width: 4 } }

test "blame stops at the box whose padding uses up the container" {
  bar = row("bar", [padded(row("card", [padded(row("inner", [dot()]), 100)]), 100)])
  expect reports(bar, 400) == ["dot in bar: 4 horizontal"]
  expect reports(bar, 320) == ["inner in bar: 84 horizontal"]
  expect reports(bar, 200) == ["inner in bar: 204 horizontal"]
  expect reports(bar, 199) == ["card in bar: 205 horizontal"]
}

test "the container's own padding counts toward that, in a wrapping row too" {
  card = padded(row("card", [dot()]), 100)
  bar = Element { ..padded(row("bar", [card]), 50), flow: each(:row, :wrap) }
  expect reports(bar, 300) == ["dot in bar: 4 horizontal"]
  expect reports(bar, 299) == ["card in bar: 5 horizontal"]
}

test "padding stops the blame for height" {
  card = Element { ..row("card", [heading()]), padding: Padding { top: 50, bottom: 50 } }
  expect reports(column("page", [card]), 320, 80) == ["card in page: 68 vertical"]
}

test "padding that doesn't fit doesn't change which sibling is chosen" {
  card = padded(row("card", [dot()]), 200)
  expect reports(row("bar", [card, label("t", 50)]), 320) == ["t in bar: 134 horizontal"]

  section = Element { ..column("section", [body()]), padding: Padding { top: 90 } }
  page = column("page", [label("title", 100, 200), section])
  expect reports(page, 320, 80) == ["section in page: 250 vertical"]
}
