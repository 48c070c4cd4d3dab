// These tests run the real main on a simulated network and clock.
import json
import net
import tasks
import server/scenarios { checkpoint, kill, send_sigterm, start, wait, write_bytes }
import ./design { Element, LabelSize, Pixels }
import ./layout { Plan, Viewport }
import ./overflow
import ./protocol { Request }
import ./samples { plan_of, random_tree }
import ./scenes/client {
  Errand, lines_of, number_in, of_type, request_for, send, start_paused_sweep, without_progress,
}
import ./scenes/screens { paragraph_replies, put_card, put_paragraph }
import ./screen { Screen }
import ./sweep { Span }
import ./wording

with scenarios

pub fn with_server(scenario: fn()) {
  scenarios.run(main, settings: ["--listen", "127.0.0.1:8090"], scenario)
}

// A request to store the screen "home": a bar with a logo of 40 pixels, and a title.
fn put_home(title_width: Int) -> Text {
  `{"type":"put","screen":"home","root":{"id":"bar","children":[`
    + `{"id":"logo","width":40},{"id":"title","label":"hello"}]},`
    + `"editions":{"en":{"direction":"ltr","labels":{"hello":{"height":20,"width":`
    + "{title_width}}}}}}"
}

fn preview_home(width: Int) -> Text {
  `{"type":"preview","screen":"home","edition":"en","width":` + "{width}}"
}

fn sweep_home(from: Int, to: Int) -> Text {
  `{"type":"sweep","screen":"home","edition":"en",` + "\"from\":{from},\"to\":{to}}"
}

fn page(children: Str) -> Text { `{"id":"page","flow":"column","children":[` + "{children}]}" }

fn in_arabic(request: Str) -> Text { request.replace(`"en"`, `"ar"`) }

fn with_field(request: Str, field: Str) -> Text { request.replace("}", ",{field}}") }

// A request to store "home" in Arabic, with the labels "title", "body", "t" and "long".
fn put_article(root: Str) -> Text {
  `{"type":"put","screen":"home","root":`
    + root
    + `,"editions":{"ar":{"direction":"rtl","labels":{"title":{"width":100,"height":48},`
    + `"body":{"words":[200,200],"space":10,"height":20},`
    + `"t":{"width":50,"height":20},"long":{"width":90000,"height":20}}}}}`
}

fn with_cuts(request: Str) -> Text { with_field(request, `"cuts":true`) }

test "a client isn't idle until its sweeps are done" {
  with_server(() => {
    start_paused_sweep("a")
    wait(45s)
    expect of_type(send("a", []), "done").size == 1
    wait(45s)
    expect send("a", []).is_empty()
    wait(20s)
    expect send("a", []) == [`{"type":"goodbye","reason":"idle"}`]
  })
}

test "a client that stops reading pauses its own sweeps, and loses nothing if it comes back" {
  with_server(() => {
    start_paused_sweep("a")
    expect of_type(send("b", [sweep_home(400, 500)]), "done").size == 1
    wait(55s)

    // Had the sweep run on into a buffer, it would be too late to cancel.
    lines = send("a", [`{"type":"cancel","sweep":1}`])
    ends = of_type(lines, "span").map(line => number_in(line, "to"))
    expect ends.size > 0 and ends == List.filled_by(ends.size, i => i)

    // Each label that's too wide for the last width tried is still open.
    canceled = json.parse(lines[lines.size - 1])
    expect canceled.at("type").text() == "canceled" and canceled.at("sweep").int() == 1
    open = canceled.at("open").items().map(span => (span.at("pixels").int(), span.at("to").int()))
    expect open.sorted() == List.filled_by(400 - ends.size, i => (ends.size + 1 + i, ends.size))
  })
}

test "a client that stops reading is disconnected after a minute, and isn't told that it's done" {
  with_server(() => {
    start_paused_sweep("a")
    wait(61s)
    reply = write_bytes("a", "", 1s)
    expect reply.is_closed() and not reply.bytes().contains(`"done"`)
    expect send("b", [preview_home(9)])[0].starts_with(`{"type":"layout","version":1,`)
  })
}

test "a canceled sweep says no more, and the others carry on" {
  with_server(() => {
    cancel = `{"type":"cancel","sweep":1}`
    sweeps = [sweep_home(0, 40_000), sweep_home(50_000, 70_000)]
    lines = send("a", [put_home(30_000)] + sweeps + [cancel, cancel])
    answers = without_progress(lines)
    expect answers[3]
      == `{"type":"canceled","sweep":1,"open":[{"from":0,"to":13333,`
        + `"box":"title","container":"bar","axis":"horizontal","pixels":30040}]}`
    expect answers[4].contains(`"code":"no_such_sweep"`)
    expect answers[5..] == [`{"type":"done","sweep":2,"version":1,"spans":0}`]
    expect lines.last_where(line => line.contains(`"sweep":1`)) == answers[3]
  })
}

const cancel_first = `{"type":"cancel","sweep":1}`

// Sweeps these children of a row or a column that also holds 400 empty boxes, and cancels the sweep
// after a few batches. Returns what it sent, and the width of its last `progress`.
fn canceled_partway(flow: Str, children: Str, asked: Str) -> (List<Text>, Int) {
  empty = List.filled_by(400, i => "\{\"id\":\"e{i}\"}").join(",")
  _ = send("a", [put_article(page("{children},{empty}").replace("column", flow))])
  lines = send("a", [in_arabic(asked)] + List.filled(6, list_screens) + [cancel_first])
  progress = of_type(lines, "progress").last() else panic("no progress was sent")
  (of_type(lines, "span") + of_type(lines, "canceled"), number_in(progress, "width"))
}

test "a canceled sweep says what overflowed at every width that it tried" {
  with_server(() => {
    (lines, width) =
      canceled_partway("row", `{"id":"long","label":"long"}`, sweep_home(320, 100_000))
    expect lines == [
      `{"type":"canceled","sweep":1,"open":[{"from":320,"to":`
        + "{width}"
        + `,"box":"long","container":"page","axis":"horizontal","pixels":89680}]}`,
    ]
  })
}

test "a canceled sweep that found nothing has nothing open" {
  with_server(() => {
    (lines, _) = canceled_partway("row", `{"id":"t","label":"t"}`, sweep_home(320, 100_000))
    expect lines == [`{"type":"canceled","sweep":1,"open":[]}`]
  })
}

test "a span that has been sent isn't open, and an open cut says that it's one" {
  with_server(() => {
    children = `{"id":"long","label":"long","ellipsis":true},{"id":"wide","width":330}`
    (lines, width) = canceled_partway("column", children, with_cuts(sweep_home(320, 100_000)))
    expect lines == [
      `{"type":"span","sweep":1,"from":320,"to":329,"box":"wide","container":"page",`
        + `"axis":"horizontal","pixels":10}`,
      `{"type":"canceled","sweep":1,"open":[{"from":320,"to":`
        + "{width}"
        + `,"box":"long","container":"long","axis":"horizontal","pixels":89680,"cut":true}]}`,
    ]
  })
}

test "a sweep that's canceled before any progress has nothing open" {
  with_server(() => {
    expect send("a", [put_home(30_000), sweep_home(0, 40_000), cancel_first])[2..]
      == [`{"type":"canceled","sweep":1,"open":[]}`]
  })
}

// A random screen, above so many words that a batch is only some twenty widths.
fn wordy_screen(seed: u64) -> protocol.Put {
  tree = random_tree(seed)
  var editions = plan_of(tree).screen.editions
  editions["sample"].labels["filler"] = LabelSize {
    words: List.filled(1000, 0),
    space: 0,
    height: 0,
  }

  filler = List.filled_by(60, i => Element { id: "f{i}", label: "filler" })
  root = samples.column("page", [tree] + filler)
  protocol.Put { screen: "home", root, editions }
}

// The spans that previews show up to the width `to`.
fn previewed_spans(plan: Plan, to: Int, height: Pixels?, with_cuts: Bool) -> List<Text> {
  previews = List.filled_by(to + 1, width => {
    found = overflow.find(plan, Viewport { width, height }, with_cuts)
    Map.of(found, each => (each.fault, each.pixels))
  })

  var spans = List<Text>()
  for from, preview in previews {
    for fault, _ in preview {
      if from > 0 and previews[from - 1].has(fault) { continue }
      count = previews[from..].find_where(each => not each.has(fault)) else previews.size - from
      worst = previews[from..from + count].map(each => each[fault]).max() else panic("it's empty")
      span = Span { fault, from, to: from + count - 1, pixels: worst }
      spans.push(wording.of_span(span, plan))
    }
  }

  spans
}

test "a canceled sweep's spans, with its open ones, are those that previews show" (
  seed: u64,
  height: u8?,
  cuts: Bool,
  delay: u8,
  has_neighbor: Bool,
) {
  set_time_limit(120s)
  upload = wordy_screen(seed)
  plan = Plan(Frozen.of(Screen(upload.root, upload.editions)), "sample")
  screen_height = height.map(n => Pixels(n))
  asked = protocol.Sweep { screen: "home", edition: "sample", from: 0, to: 100_000 }

  var requests: List<Request> = [
    :put(upload),
    :sweep(protocol.Sweep { ..asked, height: screen_height, cuts }),
  ]
  if has_neighbor { requests.push(:sweep(protocol.Sweep { ..asked, from: 5 })) }
  requests.extend(List.filled(Int(delay) % 10, Request.list))
  for sweep_number in 1..=2 {
    requests.push(:cancel(protocol.SweepNumber { sweep: sweep_number }))
  }

  with_server(() => {
    lines = send("a", requests.map(request => json.encode_deep(request)))
      .filter(line => line.contains(`"sweep":1`))
    reached = of_type(lines, "progress").last().map(line => number_in(line, "width")) else -1
    canceled = json.parse(of_type(lines, "canceled")[0])
    told = of_type(lines, "span").map(line => wording.of_sent_span(json.parse(line).root()))
      + canceled.at("open").items().map(span => wording.of_sent_span(span))
    expect told.sorted() == previewed_spans(plan, reached, screen_height, cuts).sorted()
  })
}

const delete_home = `{"type":"delete","screen":"home"}`

test "another client can't stop a sweep, even by deleting its screen" {
  with_server(() => {
    start_paused_sweep("a")
    replies = send("b", [`{"type":"cancel","sweep":1}`, delete_home])
    expect replies[0].contains(`"code":"no_such_sweep"`)
    expect replies[1] == `{"type":"deleted","screen":"home"}`
    expect send("a", []).last() == `{"type":"done","sweep":1,"version":1,"spans":400}`
  })
}

test "a line that isn't JSON closes the connection" {
  with_server(() => {
    reply = write_bytes("a", "hello\n{put_home(60)}\n", 1s)
    expect json.parse(reply.bytes()).at("code").text() == "not_json"
    expect reply.is_closed()
  })
}

// Sends this text on a new connection, closes its sending side, and returns all that comes back.
fn pipe(text: Str) -> List<Text> {
  socket = net.connect("127.0.0.1", scenarios.port)
  socket.add(text.bytes)
  _ = Net.shutdown(socket)
  var received = List<u8>()
  while socket.next() is some(bytes) { received.extend(bytes) }
  lines_of(received.utf8_lossy())
}

const list_screens = `{"type":"list"}`
const no_screens = `{"type":"screens","screens":[]}`

test "a last upload needs no newline" {
  with_server(() => {
    expect pipe(put_paragraph()) == paragraph_replies[..1]
    expect send("b", [list_screens])
      == [`{"type":"screens","screens":[{"screen":"home","version":1}]}`]
  })
}

test "a last sweep needs no newline, and runs until it's done" {
  with_server(() => {
    expect pipe("{put_paragraph()}\n{sweep_home(320, 500)}") == paragraph_replies
  })
}

test "a last request that's cut short is refused" {
  with_server(() => {
    put = put_paragraph()
    expect pipe(put[..put.size - 1]).map(line => json.parse(line).at("code").text()) == ["not_json"]
    expect send("b", [list_screens]) == [no_screens]
  })
}

test "nothing after the last newline gets no reply" {
  with_server(() => {
    expect pipe("{list_screens}\n") == [no_screens]
    expect pipe("").is_empty()
  })
}

// The replies to `put_card`, and to a sweep from 320 to 500.
const card_replies: List<Text> = [
  `{"type":"stored","screen":"home","version":1}`,
  `{"type":"started","sweep":1,"version":1}`,
  `{"type":"span","sweep":1,"from":320,"to":399,"box":"card","container":"bar",`
    + `"axis":"horizontal","pixels":84}`,
  `{"type":"span","sweep":1,"from":400,"to":403,"box":"dot","container":"bar",`
    + `"axis":"horizontal","pixels":4}`,
  `{"type":"done","sweep":1,"version":1,"spans":2}`,
]

test "a blank line before or after a sweep is skipped" {
  (before, after) = each(("", "\n"), ("\n\r\n", ""), ("", " "), ("\t\r \n", " \r\t\n\r"))
  with_server(() => {
    asked = in_arabic(sweep_home(320, 500))
    expect pipe("{put_card()}\n{before}{asked}\n{after}") == card_replies
  })
}

test "a client that sends only a newline gets nothing" {
  with_server(() => { expect pipe("\n").is_empty() })
}

test "a line with anything else on it isn't blank" {
  with_server(() => {
    line = each(" x", "\u{b}", "\u{c}", "\u{a0}", "\u{0}")
    reply = write_bytes("a", "{line}\n{list_screens}\n", 1s)
    expect json.parse(reply.bytes()).at("code").text() == "not_json"
    expect reply.is_closed()
  })
}

test "a blank line keeps a connection from being idle" {
  with_server(() => {
    for _ in 0..3 {
      expect send("a", [""]).is_empty()
      wait(45s)
    }

    expect send("a", []).is_empty()
    wait(20s)
    expect send("a", []) == [`{"type":"goodbye","reason":"idle"}`]
  })
}

test "a sweep doesn't wait for the blank lines behind it" {
  with_server(() => {
    blanks = List.filled(2000, " ".repeat(99))
    lines = send("a", [put_card(), in_arabic(sweep_home(320, 500))] + blanks + [delete_home])
    expect lines == card_replies + [`{"type":"deleted","screen":"home"}`]
  })
}

// What a client's last line may have been through.
type Damage = intact | cut(u8) | blanked | carriage_return | suffix(Text)

fn damaged(request: Str, damage: Damage) -> Text {
  match damage {
    :intact => request
    :cut(at) => request[..1 + Int(at) % request.size]
    :blanked => " "
    :carriage_return => request + "\r"
    :suffix(text) => request + text.replace("\n", "")
  }
}

test "a client that closes gets the same replies with or without a last newline" (
  is_sweeping: Bool,
  earlier: Errand?,
  last: Errand,
  damage: Damage,
) {
  set_time_limit(120s)
  var requests: List<Text> = [put_home(60)]
  if is_sweeping { requests.push(sweep_home(90, 14_000)) }
  if earlier is some(errand) { requests.push(request_for(errand)) }
  requests.push(damaged(request_for(last), damage))

  with_server(() => {
    with_newline = pipe(requests.join("\n") + "\n") + pipe("{list_screens}\n")
    kill()
    start([])
    expect pipe(requests.join("\n")) + pipe("{list_screens}\n") == with_newline
  })
}

table Blank       | text: Str {
  space           | " "
  tab             | "\t"
  carriage_return | "\r"
  newline         | "\n"
}

fn blank_text(blanks: [Blank]) -> Text { blanks.map(blank => blank.text).join("") }

// A cancel's reply shows how far the sweep had got, so it notices a blank line that takes a turn.
type Step = errand(Errand) | long_sweep | cancel
type Script = List<(List<Blank>, Step)> where it.size <= 5

test "blank lines change no reply, and lose no span" (script: Script, ending: List<Blank>) {
  set_time_limit(120s)
  var plain = "{put_home(13_400)}\n{sweep_home(0, 14_000)}\n", spaced = copy plain
  for (blanks, step) in script {
    request = match step {
      :errand(errand) => request_for(errand)
      :long_sweep => sweep_home(0, 14_000)
      :cancel => cancel_first
    }

    plain.add("{request}\n")
    spaced.add("{blank_text(blanks)}\n{request}\n")
  }

  with_server(() => {
    expected = pipe(plain)
    kill()
    start([])
    expect pipe(spaced + blank_text(ending)) == expected
  })
}

test "an idle client's unfinished line isn't carried out" {
  with_server(() => {
    expect write_bytes("a", put_home(60), 1s).bytes().is_empty()
    wait(61s)
    expect write_bytes("a", "", 1s).bytes().utf8_lossy()
      == `{"type":"goodbye","reason":"idle"}` + "\n"
    expect send("b", [list_screens]) == [no_screens]
  })
}

test "a shutdown doesn't carry out an unfinished line" {
  with_server(() => {
    expect write_bytes("a", put_home(60), 1s).bytes().is_empty()
    send_sigterm()
    expect send("a", []) == [`{"type":"goodbye","reason":"shutting_down"}`]
  })
}

// The listener reports a browser as a client that has closed, with its bytes still unread.
test "what a web page posts isn't a last request" {
  with_server(() => {
    expect pipe("POST / HTTP/1.1\r\nHost: a\r\n\r\n{put_home(60)}").is_empty()
    expect send("b", [list_screens]) == [no_screens]
  })
}

test "a shutdown doesn't wait for an idle client" {
  with_server(() => {
    _ = send("a", [put_home(60)])
    since = checkpoint()
    send_sigterm()
    expect since.exit_codes() == [0]
    expect checkpoint().at - since.at < 1000
  })
}
