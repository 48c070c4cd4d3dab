// Which box a preview or a span names. src/blame.tests has many more cases, without the server.
import server/scenarios
import /src/main { with_server }
import /test/requests {
  SentBox, SentPadding, arabic, cancel, column, in_words, preview, put, row, sweep, whole,
}
import ./client { outcome, send, shown, swept }
import ./screens { bilingual, paragraph_replies, put_card, put_paragraph, text_box }

with scenarios

test "a sweep names a paragraph that its maximum holds back" {
  with_server(() => {
    expect send("a", [put_paragraph(), sweep("en", 320, 500)]) == paragraph_replies
  })
}

test "text is responsible for the height that its lines add" {
  with_server(() => {
    children = [SentBox { ..text_box(), max_lines: 3 }, SentBox { id: "footer", height: 30 }]
    _ = send("a", [put(column("page", children), bilingual())])
    expect swept(sweep("ar", 90, 300, height: 80)) == ["90 to 139, t in page: 10 vertical"]
  })
}

test "a heading is blamed for height only at the widths where the paragraph is on one line" {
  with_server(() => {
    title = SentBox { id: "title", label: "title" }
    body = SentBox { id: "body", label: "body", max_lines: 2 }
    edition = arabic([("title", whole(100, 48)), ("body", in_words([200, 200], 10, 20))])
    _ = send("a", [put(column("page", [title, body]), [edition])])
    expect shown(preview("ar", 320, height: 80))[2..] == ["body in page: 8 vertical"]
    expect swept(sweep("ar", 320, 500, height: 60))
      == ["320 to 409, body in page: 28 vertical", "410 to 500, title in page: 8 vertical"]
  })
}

test "a card is blamed at the widths where its padding doesn't fit" {
  with_server(() => {
    _ = send("a", [put_card()])
    expect shown(preview("ar", 320))[2..] == ["card in bar: 84 horizontal"]
    expect swept(sweep("ar", 320, 500))
      == ["320 to 399, card in bar: 84 horizontal", "400 to 403, dot in bar: 4 horizontal"]
  })
}

fn squeezed_card(max_lines: Int) -> SentBox {
  text = SentBox { ..text_box(), max_lines }
  row("bar", [SentBox { ..column("card", [text]), shrink: 1, max_width: 100 }])
}

test "a squeezed box is held only if its text can't break to fit its maximum" {
  with_server(() => {
    _ = send("a", [put(squeezed_card(max_lines: 2), bilingual())])
    expect shown(preview("ar", 80))[2..] == ["card in bar: 20 horizontal", "t in t: 40 horizontal"]

    _ = send("a", [put(squeezed_card(max_lines: 3), bilingual())])
    expect shown(preview("ar", 80))
      == ["card at -10: 90x60", "t at -10: 90x60 [2,1,2]", "t in bar: 10 horizontal"]
  })
}

test "a root that's larger than the screen has no container" {
  with_server(() => {
    _ = send("a", [put(SentBox { id: "page", min_width: 320 }, [arabic([])])])
    expect send("a", [preview("ar", 300), sweep("ar", 300, 400)]) == [
      `{"type":"layout","version":1,"boxes":[{"id":"page","x":-20,"y":0,"width":320,"height":0}],`
        + `"overflows":[{"box":"page","axis":"horizontal","pixels":20}]}`,
      `{"type":"started","sweep":1,"version":1}`,
      `{"type":"span","sweep":1,"from":300,"to":319,"box":"page","axis":"horizontal","pixels":20}`,
      `{"type":"done","sweep":1,"version":1,"spans":1}`,
    ]

    expect outcome(cancel(1)) == "no_such_sweep"
  })
}

test "a box that's smaller than its padding overflows only if it holds something" {
  with_server(() => {
    gap = SentBox { id: "gap", width: 10, padding: SentPadding { start: 30, end: 30 } }
    _ = send("a", [put(row("bar", [gap]), [arabic([])])])
    expect shown(preview("ar", 100)) == ["gap at 90: 10x0"]

    filled = SentBox { ..gap, children: [SentBox { id: "empty" }] }
    _ = send("a", [put(row("bar", [filled]), [arabic([])])])
    expect shown(preview("ar", 100))[2..] == ["gap in gap: 50 horizontal"]
  })
}
