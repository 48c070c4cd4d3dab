// Which screen a preview shows, and what its reply has.
import json
import server/scenarios
import /src/main { with_server }
import /test/requests {
  SentBox, SentEdition, arabic, copies, english, preview, put, row, sweep, whole,
}
import ./client { of_type, send }
import ./screens { put_toolbar, toolbar }

with scenarios

test "any client can preview the latest version" {
  with_server(() => {
    _ = send("a", [put_toolbar(50), put_toolbar(60)])
    expect send("b", [preview("en", 320)]) == [
      `{"type":"layout","version":2,"boxes":[{"id":"bar","x":0,"y":0,"width":320,"height":20},`
        + `{"id":"logo","x":0,"y":0,"width":40,"height":20},`
        + `{"id":"title","x":40,"y":0,"width":60,"height":20}],"overflows":[]}`,
    ]
  })
}

test "an edition is previewed in its own direction" {
  with_server(() => {
    backward = SentEdition { name: "en", direction: "rtl", labels: [("hello", whole(60, 20))] }
    replies = send("a", [put(toolbar(), [backward]), preview("en", 320)])
    expect replies[1].contains(`{"id":"logo","x":280,`)
    expect replies[1].contains(`{"id":"title","x":220,`)
  })
}

test "a preview names what doesn't fit" {
  with_server(() => {
    expect send("a", [put_toolbar(60), preview("en", 97)])[1]
      .ends_with(`"overflows":[{"box":"title","container":"bar","axis":"horizontal","pixels":3}]}`)
  })
}

test "an unknown screen or edition is refused" {
  with_server(() => {
    replies = send("a", [preview("en", 9), put_toolbar(60), preview("fr", 9)])
    expect replies[0].contains(`"code":"no_such_screen"`)
    expect replies[2].contains(`"code":"no_such_edition"`)
  })
}

test "previews and sweeps use the edition and the height that were asked for" {
  with_server(() => {
    editions = [arabic([("hello", whole(90, 30))]), english([("hello", whole(60, 20))])]
    _ = send("a", [put(toolbar(), editions)])

    (edition, too_wide, too_tall) = each(("en", 1, 5), ("ar", 31, 15))
    lines = send("a", [preview(edition, 99, height: 15), sweep(edition, 99, 99, height: 15)])
    overflows = [
      `"box":"title","container":"bar","axis":"horizontal","pixels":` + "{too_wide}}",
      `"box":"title","container":"title","axis":"vertical","pixels":` + "{too_tall}}",
    ]

    expect lines[0].ends_with(`"overflows":[{` + overflows.join(`,{`) + "]}")
    expect of_type(lines, "span")
      == overflows.map(overflow => `{"type":"span","sweep":1,"from":99,"to":99,` + overflow)
  })
}

test "a heavy box among many light ones can get less than its exact share" {
  (width, heavy, light) = each((300, 100, 10), (325, 105, 11))
  with_server(() => {
    children = [SentBox { id: "heavy", grow: 10 }] + copies(20, SentBox { id: "light", grow: 1 })
    replies = send("a", [put(row("bar", children), [arabic([])]), preview("ar", width)])
    widths = json.parse(replies[1]).at("boxes").items().map(box => box.at("width").int())
    expect widths[1..] == [heavy] + List.filled(20, light)
  })
}
