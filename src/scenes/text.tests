// How text breaks into lines, overflows and is cut short, and how it may be measured.
import server/scenarios
import /src/main { with_server }
import /test/requests {
  SentBox, SentPadding, arabic, column, copies, in_words, preview, put, row, sweep,
}
import ./client { expect_refusal, outcome, send, shown, swept }
import ./screens { bilingual, text_box }

with scenarios

test "text in a column breaks to fit, as far as its lines allow" {
  with_server(() => {
    _ = send("a", [put(column("page", [SentBox { ..text_box(), max_lines: 3 }]), bilingual())])
    expect shown(preview("ar", 240)) == ["t at 0: 240x20 [5]"]
    expect shown(preview("ar", 239)) == ["t at 0: 239x40 [4,1]"]
    expect shown(preview("ar", 139)) == ["t at 0: 139x60 [2,2,1]"]
    expect shown(preview("ar", 90)) == ["t at 0: 90x60 [2,1,2]"]
    expect send("a", [preview("ar", 89)]) == [
      `{"type":"layout","version":1,"boxes":[{"id":"page","x":0,"y":0,"width":89,"height":60},`
        + `{"id":"t","x":0,"y":0,"width":89,"height":60,"lines":[1,2,2]}],`
        + `"overflows":[{"box":"t","container":"t","axis":"horizontal","pixels":1}]}`,
    ]

    expect swept(sweep("ar", 50, 300)) == ["50 to 89, t in t: 40 horizontal"]
  })
}

test "text overflows by how much wider its box would have to be, in either form" {
  with_server(() => {
    _ = send("a", [put(column("page", [SentBox { ..text_box(), max_lines: 2 }]), bilingual())])
    expect shown(preview("ar", 80)) == ["t at 0: 80x40 [1,4]", "t in t: 60 horizontal"]
    expect shown(preview("en", 80)) == ["t at 0: 80x20", "t in t: 40 horizontal"]

    _ = send("a", [put(column("page", [text_box()]), bilingual())])
    expect shown(preview("ar", 80)) == ["t at 0: 80x20 [5]", "t in t: 160 horizontal"]
  })
}

// A row with an icon of 40 pixels, and padded text that may take two lines.
fn icon_and_text(shrink: Int, ellipsis: Bool? = none) -> SentBox {
  padding = SentPadding { start: 5, end: 5 }
  text = SentBox { ..text_box(), max_lines: 2, padding, shrink, ellipsis }
  row("bar", [SentBox { id: "icon", width: 40 }, text])
}

test "text in a row breaks only if its box may shrink" {
  with_server(() => {
    _ = send("a", [put(icon_and_text(shrink: 1), bilingual())])
    expect shown(preview("ar", 200)) == ["icon at 160: 40x40", "t at 0: 160x40 [3,2]"]
    expect shown(preview("ar", 180))
      == ["icon at 140: 40x40", "t at -10: 150x40 [3,2]", "t in bar: 10 horizontal"]

    _ = send("a", [put(icon_and_text(shrink: 0), bilingual())])
    expect shown(preview("ar", 200))
      == ["icon at 160: 40x20", "t at -90: 250x20 [5]", "t in bar: 90 horizontal"]
  })
}

test "text with an ellipsis gives way, and doesn't overflow in width" {
  with_server(() => {
    _ = send("a", [put(icon_and_text(shrink: 1, ellipsis: true), bilingual())])
    expect shown(preview("ar", 180)) == ["icon at 140: 40x40", "t at 0: 140x40 [2,3]"]
    expect swept(sweep("ar", 40, 300)) == ["40 to 49, icon in bar: 10 horizontal"]
  })
}

test "cuts are reported if they're asked for, in either form" {
  with_server(() => {
    _ = send("a", [put(icon_and_text(shrink: 1, ellipsis: true), bilingual())])
    expect shown(preview("ar", 180, cuts: true))
      == ["icon at 140: 40x40", "t at 0: 140x40 [2,3]", "t in t: 10 horizontal, cut"]
    expect swept(sweep("ar", 40, 300, cuts: true))
      == ["40 to 49, icon in bar: 10 horizontal", "40 to 189, t in t: 140 horizontal, cut"]
    expect swept(sweep("en", 50, 300, cuts: true)) == ["50 to 169, t in t: 120 horizontal, cut"]
    expect swept(sweep("en", 50, 300, cuts: false)).is_empty()
  })
}

test "an ellipsis doesn't excuse lines that are too tall" {
  with_server(() => {
    text = SentBox { ..text_box(), max_lines: 3, max_height: 40, ellipsis: true }
    _ = send("a", [put(column("page", [text]), bilingual())])
    expect swept(sweep("ar", 50, 300)) == ["50 to 139, t in t: 20 vertical"]
    expect swept(sweep("ar", 50, 300, cuts: true))
      == ["50 to 89, t in t: 40 horizontal, cut", "50 to 139, t in t: 20 vertical"]
  })
}

fn many_words(count: Size) -> Text { in_words(List.filled(count, 50), 10, 20) }

test "a measurement has to be all of one form, and in range" {
  measurement: Text = each(
    `{"width":9,"words":[9],"space":1,"height":20}`,
    `{"width":9,"words":[9],"height":20}`,
    `{"width":9,"space":1,"height":20}`,
    `{"words":[9],"height":20}`,
    `{"words":[9],"space":null,"height":20}`,
    `{"words":[9],"space":1}`,
    `{"space":1,"height":20}`,
    `{"height":20}`,
    `{"words":[-1],"space":1,"height":20}`,
    `{"words":[100001],"space":1,"height":20}`,
    `{"words":[9],"space":100001,"height":20}`,
    many_words(0),
    many_words(1001),
  )
  page = column("page", [SentBox { ..text_box(), max_lines: 3 }])
  with_server(() => expect_refusal(put(page, bilingual(in_arabic: measurement)), "bad_request"))
}

test "a null in a measurement counts as left out" {
  with_server(() => {
    measured_whole = `{"width":50,"words":null,"space":null,"height":20}`
    expect outcome(put(text_box(), [arabic([("t", measured_whole)])])) == "stored"
    expect send("a", [preview("ar", 40, text: true)])[0].contains(
      `"boxes":[{"id":"t","x":0,"y":0,"width":40,"height":20,`
        + `"text":[{"x":-10,"y":0,"width":50,"height":20}]}]`
    )

    measured_in_words = `{"width":null,"words":[20,20],"space":10,"height":20}`
    expect outcome(put(text_box(), [arabic([("t", measured_in_words)])])) == "stored"
    expect send("a", [preview("ar", 40)])[0].ends_with(
      `"lines":[2]}],"overflows":[{"box":"t","container":"t","axis":"horizontal","pixels":10}]}`
    )
  })
}

// A request to store this many boxes, which each show 1,000 words on as many lines as it takes.
fn put_paragraphs(count: Size) -> Text {
  paragraphs = copies(count, SentBox { ..text_box(), max_lines: 1000 })
  put(column("page", paragraphs), bilingual(in_arabic: many_words(1000)))
}

test "the boxes can show 100,000 words" {
  set_time_limit(120s)
  with_server(() => {
    replies = send("a", [put_paragraphs(100), preview("ar", 590)])
    expect replies[1].contains(`{"id":"page","x":0,"y":0,"width":590,"height":200000}`)
    expect replies[1].count(`"lines":[` + List.filled(100, "10").join(",") + "]") == 100
    expect swept(sweep("ar", 320, 1920)).is_empty()
  })
}

test "a label's words count once for each box that shows it" {
  with_server(() => expect_refusal(put_paragraphs(101), "bad_screen"))
}

test "max_lines has to be in range" {
  root = SentBox { ..text_box(), max_lines: each(0, 1001) }
  with_server(() => expect_refusal(put(root, bilingual()), "bad_request"))
}

test "only a box with a label can break or be cut short" {
  root = each(SentBox { id: "page", max_lines: 2 }, SentBox { id: "page", ellipsis: true })
  with_server(() => expect_refusal(put(root, bilingual()), "bad_screen"))
}

test "a box with no label may spell out the defaults" {
  with_server(() => {
    root = SentBox { id: "page", max_lines: 1, ellipsis: false, text_align: "start" }
    expect outcome(put(root, bilingual())) == "stored"
  })
}
