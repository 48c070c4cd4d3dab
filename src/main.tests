// These tests run the real main on a simulated network and clock.
import json
import net
import tasks
import server/scenarios { checkpoint, kill, send_sigterm, start, wait, write_bytes }
import ./design { Element, LabelSize, Pixels }
import ./layout { Plan, Viewport }
import ./overflow
import ./protocol { Request }
import ./samples { plan_of, random_tree }
import ./scenes/client { lines_of, number_in, of_type, send, shown, swept, without_progress }
import ./screen { Screen }
import ./sweep { Span }
import ./wording

with scenarios

pub fn with_server(scenario: fn()) {
  scenarios.run(main, settings: ["--listen", "127.0.0.1:8090"], scenario)
}

// A request to store the screen "home": a bar with a logo of 40 pixels, and a title.
fn put_home(title_width: Int) -> Text {
  `{"type":"put","screen":"home","root":{"id":"bar","children":[`
    + `{"id":"logo","width":40},{"id":"title","label":"hello"}]},`
    + `"editions":{"en":{"direction":"ltr","labels":{"hello":{"height":20,"width":`
    + "{title_width}}}}}}"
}

fn preview_home(width: Int) -> Text {
  `{"type":"preview","screen":"home","edition":"en","width":` + "{width}}"
}

fn sweep_home(from: Int, to: Int) -> Text {
  `{"type":"sweep","screen":"home","edition":"en",` + "\"from\":{from},\"to\":{to}}"
}

test "a sweep streams its spans, and says when it's done" {
  with_server(() => {
    expect send("a", [put_home(60), sweep_home(90, 20_000)])[1..] == [
      `{"type":"started","sweep":1,"version":1}`,
      `{"type":"span","sweep":1,"from":90,"to":99,"box":"title","container":"bar",`
        + `"axis":"horizontal","pixels":10}`,
      `{"type":"progress","sweep":1,"width":13423}`,
      `{"type":"done","sweep":1,"version":1,"spans":1}`,
    ]
  })
}

// A request to store "home" as a row with a paragraph of ten words, which is capped at 400 pixels.
fn put_paragraph() -> Text {
  words = List.filled_by(10, i => "\{\"id\":\"w{i}\",\"label\":\"w{i}\"}").join(",")
  labels = List.filled_by(10, i => "\"w{i}\":\{\"width\":{60 + i},\"height\":40}").join(",")
  `{"type":"put","screen":"home","root":{"id":"row","children":[`
    + `{"id":"para","flow":"wrap","gap":4,"max_width":400,"children":[`
    + words
    + `]}]},"editions":{"en":{"direction":"ltr","labels":{`
    + labels
    + "}}}}"
}

// The replies to that request, and to a sweep from 320 to 500.
const paragraph_replies: List<Text> = [
  `{"type":"stored","screen":"home","version":1}`,
  `{"type":"started","sweep":1,"version":1}`,
  `{"type":"span","sweep":1,"from":320,"to":399,"box":"para","container":"row",`
    + `"axis":"horizontal","pixels":80}`,
  `{"type":"done","sweep":1,"version":1,"spans":1}`,
]

test "a sweep names a paragraph that its maximum holds back" {
  with_server(() => {
    expect send("a", [put_paragraph(), sweep_home(320, 500)]) == paragraph_replies
  })
}

// This is 240 wide on one line, and needs 140 on two lines and 90 on three.
const five_words = `{"words":[50,30,40,60,20],"space":10,"height":20}`

// A request to store "home", whose label "t" is measured whole in English.
fn put_text(root: Str, arabic: Str = five_words) -> Text {
  `{"type":"put","screen":"home","root":`
    + root
    + `,"editions":{"en":{"direction":"ltr","labels":{"t":{"width":120,"height":20}}},`
    + `"ar":{"direction":"rtl","labels":{"t":`
    + "{arabic}}}}}"
}

fn text_box(fields: Str) -> Text { `{"id":"t","label":"t",` + "{fields}}" }

fn page(children: Str) -> Text { `{"id":"page","flow":"column","children":[` + "{children}]}" }

fn in_arabic(request: Str) -> Text { request.replace(`"en"`, `"ar"`) }

fn with_field(request: Str, field: Str) -> Text { request.replace("}", ",{field}}") }

test "text is responsible for the height that its lines add" {
  with_server(() => {
    _ = send("a", [put_text(page(text_box(`"max_lines":3`) + `,{"id":"footer","height":30}`))])
    expect swept(with_field(in_arabic(sweep_home(90, 300)), `"height":80`))
      == ["90 to 139, t in page: 10 vertical"]
  })
}

// A request to store "home" in Arabic, with the labels "title", "body", "t" and "long".
fn put_article(root: Str) -> Text {
  `{"type":"put","screen":"home","root":`
    + root
    + `,"editions":{"ar":{"direction":"rtl","labels":{"title":{"width":100,"height":48},`
    + `"body":{"words":[200,200],"space":10,"height":20},`
    + `"t":{"width":50,"height":20},"long":{"width":90000,"height":20}}}}}`
}

test "a heading is blamed for height only at the widths where the paragraph is on one line" {
  with_server(() => {
    children = `{"id":"title","label":"title"},{"id":"body","label":"body","max_lines":2}`
    _ = send("a", [put_article(page(children))])
    expect shown(with_field(in_arabic(preview_home(320)), `"height":80`))[2..]
      == ["body in page: 8 vertical"]
    expect swept(with_field(in_arabic(sweep_home(320, 500)), `"height":60`))
      == ["320 to 409, body in page: 28 vertical", "410 to 500, title in page: 8 vertical"]
  })
}

// A request to store a row with a card, which has 400 pixels of padding around a dot of 4.
fn put_card() -> Text {
  put_article(
    `{"id":"bar","children":[{"id":"card","padding":{"start":200,"end":200},`
      + `"children":[{"id":"dot","width":4}]}]}`
  )
}

test "a card is blamed at the widths where its padding doesn't fit" {
  with_server(() => {
    _ = send("a", [put_card()])
    expect shown(in_arabic(preview_home(320)))[2..] == ["card in bar: 84 horizontal"]
    expect swept(in_arabic(sweep_home(320, 500)))
      == ["320 to 399, card in bar: 84 horizontal", "400 to 403, dot in bar: 4 horizontal"]
  })
}

test "a squeezed box is held only if its text can't break to fit its maximum" {
  with_server(() => {
    root = `{"id":"bar","children":[{"id":"card","flow":"column","shrink":1,"max_width":100,`
      + `"children":[{"id":"t","label":"t","max_lines":2}]}]}`
    _ = send("a", [put_text(root)])
    expect shown(in_arabic(preview_home(80)))[2..]
      == ["card in bar: 20 horizontal", "t in t: 40 horizontal"]

    _ = send("a", [put_text(root.replace(`"max_lines":2`, `"max_lines":3`))])
    expect shown(in_arabic(preview_home(80)))
      == ["card at -10: 90x60", "t at -10: 90x60 [2,1,2]", "t in bar: 10 horizontal"]
  })
}

fn with_cuts(request: Str) -> Text { with_field(request, `"cuts":true`) }

test "a sweep can be given the screen's height" {
  with_server(() => {
    lines = send("a", [put_home(60), sweep_home(200, 300).replace("}", `,"height":15}`)])
    expect lines[2].ends_with(
      `"from":200,"to":300,"box":"title","container":"title","axis":"vertical","pixels":5}`
    )
  })
}

test "a sweep keeps its version, while later requests are answered from the new one" {
  with_server(() => {
    lines = send("a", [
      put_home(30_000),
      sweep_home(0, 40_000),
      put_home(70),
      preview_home(9),
      sweep_home(0, 500),
    ])
    expect without_progress(lines)[3].starts_with(`{"type":"layout","version":2,`)
    expect of_type(lines, "span").map(line => number_in(line, "to")) == [30_039, 109]
    expect of_type(lines, "done").map(line => number_in(line, "version")) == [1, 2]
  })
}

test "sweeps that race with uploads each report on one version" {
  with_server(() => {
    // Each title stops overflowing in its sweep's second batch.
    replies = simulate(only: [], () => tasks.map_index(2, i => {
      send("client-{i}", [put_home(13_400 + i), sweep_home(0, 13_500)])
    }))

    for lines in replies {
      version = number_in(of_type(lines, "started")[0], "version")
      author = replies.find_where(other => number_in(other[0], "version") == version)
        else panic("nobody uploaded that version")
      expect of_type(lines, "span")
          .map(line => (number_in(line, "from"), number_in(line, "to"), number_in(line, "pixels")))
        == [(0, 13_439 + author, 13_440 + author)]
      expect number_in(of_type(lines, "done")[0], "version") == version
    }
  })
}

// This one is cheap, so that the simulation can try many more orders.
test "short sweeps that race with uploads each report on the version that they name" {
  with_server(() => {
    replies = simulate(only: [], () => tasks.map_index(3, i => send("client-{i}", [
      put_home(i),
      sweep_home(0, 0),
    ])))
    for lines in replies {
      author = number_in(lines[2], "pixels") - 40
      expect number_in(lines[1], "version") == number_in(replies[author][0], "version")
      expect number_in(lines[3], "version") == number_in(lines[1], "version")
    }
  })
}

// Starts a sweep of 400 labels, 1 to 400 pixels wide, and doesn't read its output. Their ids are so
// long that the connection fills up, which holds the sweep partway through.
fn start_held_sweep(connection: Str) {
  widths = List.filled_by(400, i => i + 1)
  boxes = widths.map(n => "\{\"id\":\"{n.zero_pad(200)}\",\"label\":\"{n}\"}").join(",")
  labels = widths.map(n => "\"{n}\":\{\"width\":{n},\"height\":1}").join(",")
  put = `{"type":"put","screen":"home","root":{"id":"page","flow":"column","children":[`
    + boxes
    + `]},"editions":{"en":{"direction":"ltr","labels":{`
    + labels
    + "}}}}"
  _ = send(connection, [put])
  expect write_bytes(connection, "{sweep_home(0, 500)}\n", 0ms).bytes().is_empty()
  wait(1s)
}

test "an upload in the middle of a sweep doesn't reach it, and previews don't wait for it" {
  with_server(() => {
    start_held_sweep("a")
    expect send("b", [put_home(60), preview_home(9)])[1].starts_with(`{"type":"layout","version":2`)

    lines = send("a", [])
    expect of_type(lines, "span").map(line => number_in(line, "to")) == List.filled_by(400, i => i)
    expect lines.last() == `{"type":"done","sweep":1,"version":1,"spans":400}`
  })
}

test "a client isn't idle until its sweeps are done" {
  with_server(() => {
    start_held_sweep("a")
    wait(45s)
    expect of_type(send("a", []), "done").size == 1
    wait(45s)
    expect send("a", []).is_empty()
    wait(20s)
    expect send("a", []) == [`{"type":"goodbye","reason":"idle"}`]
  })
}

test "a client that stops reading pauses its own sweeps, and loses nothing if it comes back" {
  with_server(() => {
    start_held_sweep("a")
    expect of_type(send("b", [sweep_home(400, 500)]), "done").size == 1
    wait(55s)

    // Had the sweep run on into a buffer, it would be too late to cancel.
    lines = send("a", [`{"type":"cancel","sweep":1}`])
    ends = of_type(lines, "span").map(line => number_in(line, "to"))
    expect ends.size > 0 and ends == List.filled_by(ends.size, i => i)

    // Each label that's too wide for the last width tried is still open.
    canceled = json.parse(lines[lines.size - 1])
    expect canceled.at("type").text() == "canceled" and canceled.at("sweep").int() == 1
    open = canceled.at("open").items().map(span => (span.at("pixels").int(), span.at("to").int()))
    expect open.sorted() == List.filled_by(400 - ends.size, i => (ends.size + 1 + i, ends.size))
  })
}

test "a client that stops reading is disconnected after a minute, and isn't told that it's done" {
  with_server(() => {
    start_held_sweep("a")
    wait(61s)
    reply = write_bytes("a", "", 1s)
    expect reply.is_closed() and not reply.bytes().contains(`"done"`)
    expect send("b", [preview_home(9)])[0].starts_with(`{"type":"layout","version":1,`)
  })
}

test "a short sweep doesn't wait for a long one" {
  with_server(() => {
    lines = send("a", [put_home(60), sweep_home(0, 30_000), sweep_home(0, 10)])
    expect of_type(lines, "done").map(line => number_in(line, "sweep")) == [2, 1]
  })
}

test "a sweep doesn't wait for the previews behind it" {
  with_server(() => {
    lines = send("a", [put_home(60), sweep_home(0, 500)] + List.filled(200, preview_home(320)))
    expect of_type(lines, "layout").size == 200
    expect of_type(lines[..100], "done").size == 1
  })
}

type Errand = upload | preview | list | start_sweep | cancel_unknown | misspelled

table request_for(errand: Errand) -> Text {
  :upload         => put_home(70)
  :preview        => preview_home(320)
  :list           => `{"type":"list"}`
  :start_sweep    => sweep_home(0, 0)
  :cancel_unknown => `{"type":"cancel","sweep":0}`
  :misspelled     => `{"type":"lsit"}`
}

// A sweep ends each of its turns with one of these.
fn is_status(line: Str) -> Bool {
  line.starts_with(`{"type":"progress"`) or line.starts_with(`{"type":"done"`)
}

test "requests and sweeps take turns, whatever the requests are" (pattern: [Errand; 3]) {
  set_time_limit(120s)
  with_server(() => {
    backlog = List.filled_by(30, i => request_for(pattern[i % 3]))
    lines = send("a", [put_home(60), sweep_home(100, 14_000)] + backlog)
    turns = lines[2..].filter(line => not line.starts_with(`{"type":"span"`))
    expect turns.count(line => not is_status(line)) == backlog.size

    // Until one of the two runs out of work, neither goes on for long without the other.
    last_reply = turns.find_last_where(line => not is_status(line)) else panic("no replies")
    first_done = turns.find_where(line => line.starts_with(`{"type":"done","sweep":1,`))
      else panic("the sweep didn't finish")
    runs = turns[..=min(last_reply, first_done)].chunks_by(is_status)
    expect runs.all(run => run.size <= if is_status(run[0]) { 1 } else { 5 })
  })
}

test "a backward range is refused, and so is a 65th sweep" {
  set_time_limit(120s)
  with_server(() => {
    expect send("a", [put_home(60), sweep_home(2, 1)])[1].contains(`"code":"bad_request"`)

    // These are long enough that the first is still running when the last is read.
    sweeps = List.filled(65, sweep_home(100, 100_000))
    cancels = List.filled_by(64, i => `{"type":"cancel","sweep":` + "{i + 1}}")
    lines = without_progress(send("a", sweeps + cancels))
    expect lines[64].contains(`"code":"too_many_sweeps"`)
    expect of_type(lines, "canceled").size == 64
  })
}

test "a canceled sweep says no more, and the others carry on" {
  with_server(() => {
    cancel = `{"type":"cancel","sweep":1}`
    sweeps = [sweep_home(0, 40_000), sweep_home(50_000, 70_000)]
    lines = send("a", [put_home(30_000)] + sweeps + [cancel, cancel])
    answers = without_progress(lines)
    expect answers[3]
      == `{"type":"canceled","sweep":1,"open":[{"from":0,"to":13333,`
        + `"box":"title","container":"bar","axis":"horizontal","pixels":30040}]}`
    expect answers[4].contains(`"code":"no_such_sweep"`)
    expect answers[5..] == [`{"type":"done","sweep":2,"version":1,"spans":0}`]
    expect lines.last_where(line => line.contains(`"sweep":1`)) == answers[3]
  })
}

const cancel_first = `{"type":"cancel","sweep":1}`

// Sweeps these children of a row or a column that also holds 400 empty boxes, and cancels the sweep
// after a few batches. Returns what it sent, and the width of its last `progress`.
fn canceled_partway(flow: Str, children: Str, asked: Str) -> (List<Text>, Int) {
  empty = List.filled_by(400, i => "\{\"id\":\"e{i}\"}").join(",")
  _ = send("a", [put_article(page("{children},{empty}").replace("column", flow))])
  lines = send("a", [in_arabic(asked)] + List.filled(6, list_screens) + [cancel_first])
  progress = of_type(lines, "progress").last() else panic("no progress was sent")
  (of_type(lines, "span") + of_type(lines, "canceled"), number_in(progress, "width"))
}

test "a canceled sweep says what overflowed at every width that it tried" {
  with_server(() => {
    (lines, width) =
      canceled_partway("row", `{"id":"long","label":"long"}`, sweep_home(320, 100_000))
    expect lines == [
      `{"type":"canceled","sweep":1,"open":[{"from":320,"to":`
        + "{width}"
        + `,"box":"long","container":"page","axis":"horizontal","pixels":89680}]}`,
    ]
  })
}

test "a canceled sweep that found nothing has nothing open" {
  with_server(() => {
    (lines, _) = canceled_partway("row", `{"id":"t","label":"t"}`, sweep_home(320, 100_000))
    expect lines == [`{"type":"canceled","sweep":1,"open":[]}`]
  })
}

test "a span that has been sent isn't open, and an open cut says that it's one" {
  with_server(() => {
    children = `{"id":"long","label":"long","ellipsis":true},{"id":"wide","width":330}`
    (lines, width) = canceled_partway("column", children, with_cuts(sweep_home(320, 100_000)))
    expect lines == [
      `{"type":"span","sweep":1,"from":320,"to":329,"box":"wide","container":"page",`
        + `"axis":"horizontal","pixels":10}`,
      `{"type":"canceled","sweep":1,"open":[{"from":320,"to":`
        + "{width}"
        + `,"box":"long","container":"long","axis":"horizontal","pixels":89680,"cut":true}]}`,
    ]
  })
}

test "a sweep that's canceled before any progress has nothing open" {
  with_server(() => {
    expect send("a", [put_home(30_000), sweep_home(0, 40_000), cancel_first])[2..]
      == [`{"type":"canceled","sweep":1,"open":[]}`]
  })
}

// A random screen, above so many words that a batch is only some twenty widths.
fn wordy_screen(seed: u64) -> protocol.Put {
  tree = random_tree(seed)
  var editions = plan_of(tree).screen.editions
  editions["sample"].labels["filler"] = LabelSize {
    words: List.filled(1000, 0),
    space: 0,
    height: 0,
  }

  filler = List.filled_by(60, i => Element { id: "f{i}", label: "filler" })
  root = samples.column("page", [tree] + filler)
  protocol.Put { screen: "home", root, editions }
}

// The spans that previews show up to the width `to`.
fn previewed_spans(plan: Plan, to: Int, height: Pixels?, with_cuts: Bool) -> List<Text> {
  previews = List.filled_by(to + 1, width => {
    found = overflow.find(plan, Viewport { width, height }, with_cuts)
    Map.of(found, each => (each.fault, each.pixels))
  })

  var spans = List<Text>()
  for from, preview in previews {
    for fault, _ in preview {
      if from > 0 and previews[from - 1].has(fault) { continue }
      count = previews[from..].find_where(each => not each.has(fault)) else previews.size - from
      worst = previews[from..from + count].map(each => each[fault]).max() else panic("it's empty")
      span = Span { fault, from, to: from + count - 1, pixels: worst }
      spans.push(wording.of_span(span, plan))
    }
  }

  spans
}

test "a canceled sweep's spans, with its open ones, are those that previews show" (
  seed: u64,
  height: u8?,
  cuts: Bool,
  delay: u8,
  has_neighbor: Bool,
) {
  set_time_limit(120s)
  upload = wordy_screen(seed)
  plan = Plan(Frozen.of(Screen(upload.root, upload.editions)), "sample")
  screen_height = height.map(n => Pixels(n))
  asked = protocol.Sweep { screen: "home", edition: "sample", from: 0, to: 100_000 }

  var requests: List<Request> = [
    :put(upload),
    :sweep(protocol.Sweep { ..asked, height: screen_height, cuts }),
  ]
  if has_neighbor { requests.push(:sweep(protocol.Sweep { ..asked, from: 5 })) }
  requests.extend(List.filled(Int(delay) % 10, Request.list))
  for sweep_number in 1..=2 {
    requests.push(:cancel(protocol.SweepNumber { sweep: sweep_number }))
  }

  with_server(() => {
    lines = send("a", requests.map(request => json.encode_deep(request)))
      .filter(line => line.contains(`"sweep":1`))
    reached = of_type(lines, "progress").last().map(line => number_in(line, "width")) else -1
    canceled = json.parse(of_type(lines, "canceled")[0])
    told = of_type(lines, "span").map(line => wording.of_sent_span(json.parse(line).root()))
      + canceled.at("open").items().map(span => wording.of_sent_span(span))
    expect told.sorted() == previewed_spans(plan, reached, screen_height, cuts).sorted()
  })
}

const delete_home = `{"type":"delete","screen":"home"}`

test "another client can't stop a sweep, even by deleting its screen" {
  with_server(() => {
    start_held_sweep("a")
    replies = send("b", [`{"type":"cancel","sweep":1}`, delete_home])
    expect replies[0].contains(`"code":"no_such_sweep"`)
    expect replies[1] == `{"type":"deleted","screen":"home"}`
    expect send("a", []).last() == `{"type":"done","sweep":1,"version":1,"spans":400}`
  })
}

test "a line that isn't JSON closes the connection" {
  with_server(() => {
    reply = write_bytes("a", "hello\n{put_home(60)}\n", 1s)
    expect json.parse(reply.bytes()).at("code").text() == "not_json"
    expect reply.is_closed()
  })
}

// Sends this text on a new connection, closes its sending side, and returns all that comes back.
fn pipe(text: Str) -> List<Text> {
  socket = net.connect("127.0.0.1", scenarios.port)
  socket.add(text.bytes)
  _ = Net.shutdown(socket)
  var received = List<u8>()
  while socket.next() is some(bytes) { received.extend(bytes) }
  lines_of(received.utf8_lossy())
}

const list_screens = `{"type":"list"}`
const no_screens = `{"type":"screens","screens":[]}`

test "a last upload needs no newline" {
  with_server(() => {
    expect pipe(put_paragraph()) == paragraph_replies[..1]
    expect send("b", [list_screens])
      == [`{"type":"screens","screens":[{"screen":"home","version":1}]}`]
  })
}

test "a last sweep needs no newline, and runs until it's done" {
  with_server(() => {
    expect pipe("{put_paragraph()}\n{sweep_home(320, 500)}") == paragraph_replies
  })
}

test "a last request that's cut short is refused" {
  with_server(() => {
    put = put_paragraph()
    expect pipe(put[..put.size - 1]).map(line => json.parse(line).at("code").text()) == ["not_json"]
    expect send("b", [list_screens]) == [no_screens]
  })
}

test "nothing after the last newline gets no reply" {
  with_server(() => {
    expect pipe("{list_screens}\n") == [no_screens]
    expect pipe("").is_empty()
  })
}

// The replies to `put_card`, and to a sweep from 320 to 500.
const card_replies: List<Text> = [
  `{"type":"stored","screen":"home","version":1}`,
  `{"type":"started","sweep":1,"version":1}`,
  `{"type":"span","sweep":1,"from":320,"to":399,"box":"card","container":"bar",`
    + `"axis":"horizontal","pixels":84}`,
  `{"type":"span","sweep":1,"from":400,"to":403,"box":"dot","container":"bar",`
    + `"axis":"horizontal","pixels":4}`,
  `{"type":"done","sweep":1,"version":1,"spans":2}`,
]

test "a blank line before or after a sweep is skipped" {
  (before, after) = each(("", "\n"), ("\n\r\n", ""), ("", " "), ("\t\r \n", " \r\t\n\r"))
  with_server(() => {
    asked = in_arabic(sweep_home(320, 500))
    expect pipe("{put_card()}\n{before}{asked}\n{after}") == card_replies
  })
}

test "a client that sends only a newline gets nothing" {
  with_server(() => { expect pipe("\n").is_empty() })
}

test "a line with anything else on it isn't blank" {
  with_server(() => {
    line = each(" x", "\u{b}", "\u{c}", "\u{a0}", "\u{0}")
    reply = write_bytes("a", "{line}\n{list_screens}\n", 1s)
    expect json.parse(reply.bytes()).at("code").text() == "not_json"
    expect reply.is_closed()
  })
}

test "a blank line keeps a connection from being idle" {
  with_server(() => {
    for _ in 0..3 {
      expect send("a", [""]).is_empty()
      wait(45s)
    }

    expect send("a", []).is_empty()
    wait(20s)
    expect send("a", []) == [`{"type":"goodbye","reason":"idle"}`]
  })
}

test "a sweep doesn't wait for the blank lines behind it" {
  with_server(() => {
    blanks = List.filled(2000, " ".repeat(99))
    lines = send("a", [put_card(), in_arabic(sweep_home(320, 500))] + blanks + [delete_home])
    expect lines == card_replies + [`{"type":"deleted","screen":"home"}`]
  })
}

// What a client's last line may have been through.
type Damage = intact | cut(u8) | blanked | carriage_return | suffix(Text)

fn damaged(request: Str, damage: Damage) -> Text {
  match damage {
    :intact => request
    :cut(at) => request[..1 + Int(at) % request.size]
    :blanked => " "
    :carriage_return => request + "\r"
    :suffix(text) => request + text.replace("\n", "")
  }
}

test "a client that closes gets the same replies with or without a last newline" (
  is_sweeping: Bool,
  earlier: Errand?,
  last: Errand,
  damage: Damage,
) {
  set_time_limit(120s)
  var requests: List<Text> = [put_home(60)]
  if is_sweeping { requests.push(sweep_home(90, 14_000)) }
  if earlier is some(errand) { requests.push(request_for(errand)) }
  requests.push(damaged(request_for(last), damage))

  with_server(() => {
    with_newline = pipe(requests.join("\n") + "\n") + pipe("{list_screens}\n")
    kill()
    start([])
    expect pipe(requests.join("\n")) + pipe("{list_screens}\n") == with_newline
  })
}

table Blank       | text: Str {
  space           | " "
  tab             | "\t"
  carriage_return | "\r"
  newline         | "\n"
}

fn blank_text(blanks: [Blank]) -> Text { blanks.map(blank => blank.text).join("") }

// A cancel's reply shows how far the sweep had got, so it notices a blank line that takes a turn.
type Step = errand(Errand) | long_sweep | cancel
type Script = List<(List<Blank>, Step)> where it.size <= 5

test "blank lines change no reply, and lose no span" (script: Script, ending: List<Blank>) {
  set_time_limit(120s)
  var plain = "{put_home(13_400)}\n{sweep_home(0, 14_000)}\n", spaced = copy plain
  for (blanks, step) in script {
    request = match step {
      :errand(errand) => request_for(errand)
      :long_sweep => sweep_home(0, 14_000)
      :cancel => cancel_first
    }

    plain.add("{request}\n")
    spaced.add("{blank_text(blanks)}\n{request}\n")
  }

  with_server(() => {
    expected = pipe(plain)
    kill()
    start([])
    expect pipe(spaced + blank_text(ending)) == expected
  })
}

test "an idle client's unfinished line isn't carried out" {
  with_server(() => {
    expect write_bytes("a", put_home(60), 1s).bytes().is_empty()
    wait(61s)
    expect write_bytes("a", "", 1s).bytes().utf8_lossy()
      == `{"type":"goodbye","reason":"idle"}` + "\n"
    expect send("b", [list_screens]) == [no_screens]
  })
}

test "a shutdown doesn't carry out an unfinished line" {
  with_server(() => {
    expect write_bytes("a", put_home(60), 1s).bytes().is_empty()
    send_sigterm()
    expect send("a", []) == [`{"type":"goodbye","reason":"shutting_down"}`]
  })
}

// The listener reports a browser as a client that has closed, with its bytes still unread.
test "what a web page posts isn't a last request" {
  with_server(() => {
    expect pipe("POST / HTTP/1.1\r\nHost: a\r\n\r\n{put_home(60)}").is_empty()
    expect send("b", [list_screens]) == [no_screens]
  })
}

test "a shutdown doesn't wait for an idle client" {
  with_server(() => {
    _ = send("a", [put_home(60)])
    since = checkpoint()
    send_sigterm()
    expect since.exit_codes() == [0]
    expect checkpoint().at - since.at < 1000
  })
}
