// Where a preview says that each line of text goes.
import json
import server/scenarios
import /src/main { with_server }
import /test/requests { SentBox, SentPadding, column, preview, put, put_json, row, sweep }
import ./client { expect_refusal, send, shown, swept }
import ./screens { bilingual, text_box }

with scenarios

test "a preview says where each line goes, if it's asked to" {
  with_server(() => {
    _ = send("a", [put(column("page", [SentBox { ..text_box(), max_lines: 3 }]), bilingual())])
    expect send("a", [preview("ar", 160, text: true), preview("en", 160, text: true)]) == [
      `{"type":"layout","version":1,"boxes":[{"id":"page","x":0,"y":0,"width":160,"height":40},`
        + `{"id":"t","x":0,"y":0,"width":160,"height":40,"lines":[3,2],"text":[`
        + `{"x":20,"y":0,"width":140,"height":20},{"x":70,"y":20,"width":90,"height":20}]}],`
        + `"overflows":[]}`,
      `{"type":"layout","version":1,"boxes":[{"id":"page","x":0,"y":0,"width":160,"height":20},`
        + `{"id":"t","x":0,"y":0,"width":160,"height":20,"text":[`
        + `{"x":0,"y":0,"width":120,"height":20}]}],"overflows":[]}`,
    ]
  })
}

// Sends a preview that asks for text, and returns the lines of every box.
fn lines_at(edition: Str, width: Int) -> List<Text> {
  reply = json.parse(send("a", [preview(edition, width, text: true)])[0])
  var lines = List<Text>()
  for box in reply.at("boxes").items() {
    text = box.get("text") else continue
    expect box.at("id").text() == "t"
    for line in text.items() {
      expect line.at("height").int() == 20
      lines.push("{line.at("width").int()} at {line.at("x").int()},{line.at("y").int()}")
    }
  }

  lines
}

test "each line is aligned by itself, from the side where reading begins" {
  with_server(() => {
    (text_align, first, second, english) =
      each(("start", 20, 70, 0), ("center", 10, 35, 20), ("end", 0, 0, 40))
    text = SentBox { ..text_box(), text_align, max_lines: 3 }
    _ = send("a", [put(column("page", [text]), bilingual())])
    expect lines_at("ar", 160) == ["140 at {first},0", "90 at {second},20"]
    expect lines_at("en", 160) == ["120 at {english},0"]
  })
}

test "lines are aligned inside the padding, and begin at the top of a tall box" {
  with_server(() => {
    (text_align, first, second, english) =
      each(("start", 50, 100, 10), ("center", 40, 65, 30), ("end", 30, 30, 50))
    padding = SentPadding { start: 10, end: 30, top: 4 }
    text = SentBox { ..text_box(), text_align, max_lines: 3, height: 100, padding }
    _ = send("a", [put(column("page", [SentBox { id: "header", height: 30 }, text]), bilingual())])
    expect lines_at("ar", 200) == ["140 at {first},34", "90 at {second},54"]
    expect lines_at("en", 200) == ["120 at {english},34"]
  })
}

test "text is centered in the room that its box has grown to" {
  with_server(() => {
    text = SentBox { ..text_box(), text_align: "center", grow: 1 }
    _ = send("a", [put(row("bar", [SentBox { id: "icon", width: 40 }, text]), bilingual())])
    expect lines_at("ar", 400) == ["240 at 60,0"]
    expect lines_at("en", 400) == ["120 at 160,0"]
  })
}

test "a line that's too wide runs past the end, unless an ellipsis cuts it" {
  with_server(() => {
    text = SentBox { ..text_box(), text_align: "center", max_lines: 2 }
    _ = send("a", [put(column("page", [text]), bilingual())])
    expect lines_at("ar", 80) == ["50 at 15,0", "180 at -100,20"]
    expect shown(preview("ar", 80, text: true)) == ["t at 0: 80x40 [1,4]", "t in t: 60 horizontal"]
    expect lines_at("en", 80) == ["120 at 0,0"]

    _ = send("a", [put(column("page", [SentBox { ..text, ellipsis: true }]), bilingual())])
    expect lines_at("ar", 80) == ["50 at 15,0", "80 at 0,20"]
    expect lines_at("en", 80) == ["80 at 0,0"]
  })
}

test "text_align makes no difference to a sweep, or to a preview without text" {
  with_server(() => {
    text = SentBox { ..text_box(), text_align: each("start", "center", "end"), max_lines: 3 }
    _ = send("a", [put(column("page", [text]), bilingual())])
    reply =
      `{"type":"layout","version":1,"boxes":[{"id":"page","x":0,"y":0,"width":160,"height":40},`
        + `{"id":"t","x":0,"y":0,"width":160,"height":40,"lines":[3,2]}],"overflows":[]}`
    expect send("a", [preview("ar", 160), preview("ar", 160, text: false)]) == [reply, reply]
    expect swept(sweep("ar", 50, 300)) == ["50 to 89, t in t: 40 horizontal"]
  })
}

test "text_align has to be start, center or end" {
  value = each(
    `"left"`,
    `"stretch"`,
    `"Center"`,
    `""`,
    `1`,
    `null`,
    `{"center":null}`,
    `{"center":{}}`,
    `["center"]`,
  )
  text = `{"id":"t","label":"t","text_align":` + value + "}"
  root = `{"id":"page","flow":"column","children":[` + text + "]}"
  with_server(() => expect_refusal(put_json(root, bilingual()), "bad_request"))
}

test "only a box with a label can align its text" {
  root = SentBox { id: "page", text_align: each("center", "end") }
  with_server(() => expect_refusal(put(root, bilingual()), "bad_screen"))
}

test "a sweep can't have the field text" {
  request = each(
    `{"type":"sweep","screen":"home","edition":"en","from":50,"to":300,"text":true}`,
    `{"type":"sweep","screen":"home","edition":"en","from":50,"to":300,"text":false}`,
  )
  with_server(() => expect_refusal(request, "bad_request"))
}
