// What a cancel stops, and what its reply says was still open.
import json
import server/scenarios
import /src/design { Element, Pixels }
import /src/label_size { LabelSize }
import /src/layout { Plan, Viewport }
import /src/main { with_server }
import /src/overflow
import /src/protocol { Request }
import /src/samples { plan_of, random_tree }
import /src/screen { Screen }
import /src/sweep as sweeping { Span }
import /src/wording
import /test/requests {
  SentBox, arabic, cancel, column, copies, delete, list_screens, put, row, sweep, whole,
}
import ./client { number_in, of_type, send, start_paused_sweep, without_progress }
import ./screens { put_toolbar, text_box }

with scenarios

test "a canceled sweep says no more, and the others carry on" {
  with_server(() => {
    sweeps = [sweep("en", 0, 40_000), sweep("en", 50_000, 70_000)]
    lines = send("a", [put_toolbar(30_000)] + sweeps + [cancel(1), cancel(1)])
    answers = without_progress(lines)
    expect answers[3]
      == `{"type":"canceled","sweep":1,"open":[{"from":0,"to":13333,`
        + `"box":"title","container":"bar","axis":"horizontal","pixels":30040}]}`
    expect answers[4].contains(`"code":"no_such_sweep"`)
    expect answers[5..] == [`{"type":"done","sweep":2,"version":1,"spans":0}`]
    expect lines.last_where(line => line.contains(`"sweep":1`)) == answers[3]
  })
}

test "a sweep that's canceled before any progress has nothing open" {
  with_server(() => {
    expect send("a", [put_toolbar(30_000), sweep("en", 0, 40_000), cancel(1)])[2..]
      == [`{"type":"canceled","sweep":1,"open":[]}`]
  })
}

test "another client can't stop a sweep, even by deleting its screen" {
  with_server(() => {
    start_paused_sweep("a")
    replies = send("b", [cancel(1), delete("home")])
    expect replies[0].contains(`"code":"no_such_sweep"`)
    expect replies[1] == `{"type":"deleted","screen":"home"}`
    expect send("a", []).last() == `{"type":"done","sweep":1,"version":1,"spans":400}`
  })
}

// Adds 400 empty boxes to this root, which may show the label "t", sweeps it from 320, and cancels
// after a few batches. Returns what the sweep sent, and the width of its last `progress`.
fn canceled_partway(root: SentBox, label_width: Int, cuts: Bool? = none) -> (List<Text>, Int) {
  children = (root.children else []) + copies(400, SentBox { id: "e" })
  _ = send("a", [put(SentBox { ..root, children }, [arabic([("t", whole(label_width, 20))])])])
  lines =
    send("a", [sweep("ar", 320, 100_000, cuts: cuts)] + List.filled(6, list_screens) + [cancel(1)])
  progress = of_type(lines, "progress").last() else panic("no progress was sent")
  (of_type(lines, "span") + of_type(lines, "canceled"), number_in(progress, "width"))
}

test "a canceled sweep says what overflowed at every width that it tried" {
  with_server(() => {
    (lines, width) = canceled_partway(row("page", [text_box()]), label_width: 90_000)
    expect lines == [
      `{"type":"canceled","sweep":1,"open":[{"from":320,"to":`
        + "{width}"
        + `,"box":"t","container":"page","axis":"horizontal","pixels":89680}]}`,
    ]
  })
}

test "a canceled sweep that found nothing has nothing open" {
  with_server(() => {
    (lines, _) = canceled_partway(row("page", [text_box()]), label_width: 50)
    expect lines == [`{"type":"canceled","sweep":1,"open":[]}`]
  })
}

test "a span that has been sent isn't open, and an open cut says that it's one" {
  with_server(() => {
    children = [SentBox { ..text_box(), ellipsis: true }, SentBox { id: "wide", width: 330 }]
    (lines, width) = canceled_partway(column("page", children), label_width: 90_000, cuts: true)
    expect lines == [
      `{"type":"span","sweep":1,"from":320,"to":329,"box":"wide","container":"page",`
        + `"axis":"horizontal","pixels":10}`,
      `{"type":"canceled","sweep":1,"open":[{"from":320,"to":`
        + "{width}"
        + `,"box":"t","container":"t","axis":"horizontal","pixels":89680,"cut":true}]}`,
    ]
  })
}

// A random screen, above so many words that a batch is only some twenty widths.
fn wordy_screen(seed: u64) -> protocol.Put {
  tree = random_tree(seed)
  var editions = plan_of(tree).screen.editions
  words = List.filled(1000, Pixels(0))
  editions["sample"].labels["filler"] = LabelSize { form: :in_words(words, 0), height: 0 }
  filler = List.filled_by(60, i => Element { id: "f{i}", label: "filler" })
  root = samples.column("page", [tree] + filler)
  protocol.Put { screen: "home", root, editions }
}

// The spans that previews show up to the width `to`.
fn previewed_spans(plan: Plan, to: Int, height: Pixels?, with_cuts: Bool) -> List<Text> {
  previews = List.filled_by(to + 1, width => {
    found = overflow.find(plan, Viewport { width, height }, with_cuts)
    Map.of(found, each => (each.fault, each.pixels))
  })

  var spans = List<Text>()
  for from, preview in previews {
    for fault, _ in preview {
      if from > 0 and previews[from - 1].has(fault) { continue }
      count = previews[from..].find_where(each => not each.has(fault)) else previews.size - from
      worst = previews[from..from + count].map(each => each[fault]).max() else panic("it's empty")
      span = Span { fault, from, to: from + count - 1, pixels: worst }
      spans.push(wording.of_span(span, plan))
    }
  }

  spans
}

test "a canceled sweep's spans, with its open ones, are those that previews show" (
  seed: u64,
  height: u8?,
  cuts: Bool,
  delay: u8,
  has_neighbor: Bool,
) {
  set_time_limit(120s)
  upload = wordy_screen(seed)
  plan = Plan(Frozen.of(Screen(upload.root, upload.editions)), "sample")
  screen_height = height.map(n => Pixels(n))

  var script: List<Text> = [
    json.encode_deep(Request.put(upload)),
    sweep("sample", 0, 100_000, screen_height, cuts),
  ]
  if has_neighbor { script.push(sweep("sample", 5, 100_000)) }
  script += List.filled(Int(delay) % 10, list_screens) + [cancel(1), cancel(2)]

  with_server(() => {
    lines = send("a", script).filter(line => line.contains(`"sweep":1`))
    reached = of_type(lines, "progress").last().map(line => number_in(line, "width")) else -1
    canceled = json.parse(of_type(lines, "canceled")[0])
    told = of_type(lines, "span").map(line => wording.of_sent_span(json.parse(line).root()))
      + canceled.at("open").items().map(span => wording.of_sent_span(span))
    expect told.sorted() == previewed_spans(plan, reached, screen_height, cuts).sorted()
  })
}
