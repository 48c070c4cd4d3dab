// These tests run the real main on a simulated network and clock.
import json
import net
import tasks
import server/scenarios { checkpoint, kill, send_sigterm, start, wait, write_bytes }
import ./scenes/client {
  Errand, lines_of, number_in, of_type, request_for, send, start_paused_sweep, without_progress,
}
import ./scenes/screens { paragraph_replies, put_card, put_paragraph }

with scenarios

pub fn with_server(scenario: fn()) {
  scenarios.run(main, settings: ["--listen", "127.0.0.1:8090"], scenario)
}

// A request to store the screen "home": a bar with a logo of 40 pixels, and a title.
fn put_home(title_width: Int) -> Text {
  `{"type":"put","screen":"home","root":{"id":"bar","children":[`
    + `{"id":"logo","width":40},{"id":"title","label":"hello"}]},`
    + `"editions":{"en":{"direction":"ltr","labels":{"hello":{"height":20,"width":`
    + "{title_width}}}}}}"
}

fn preview_home(width: Int) -> Text {
  `{"type":"preview","screen":"home","edition":"en","width":` + "{width}}"
}

fn sweep_home(from: Int, to: Int) -> Text {
  `{"type":"sweep","screen":"home","edition":"en",` + "\"from\":{from},\"to\":{to}}"
}

fn in_arabic(request: Str) -> Text { request.replace(`"en"`, `"ar"`) }

test "a client isn't idle until its sweeps are done" {
  with_server(() => {
    start_paused_sweep("a")
    wait(45s)
    expect of_type(send("a", []), "done").size == 1
    wait(45s)
    expect send("a", []).is_empty()
    wait(20s)
    expect send("a", []) == [`{"type":"goodbye","reason":"idle"}`]
  })
}

test "a client that stops reading pauses its own sweeps, and loses nothing if it comes back" {
  with_server(() => {
    start_paused_sweep("a")
    expect of_type(send("b", [sweep_home(400, 500)]), "done").size == 1
    wait(55s)

    // Had the sweep run on into a buffer, it would be too late to cancel.
    lines = send("a", [`{"type":"cancel","sweep":1}`])
    ends = of_type(lines, "span").map(line => number_in(line, "to"))
    expect ends.size > 0 and ends == List.filled_by(ends.size, i => i)

    // Each label that's too wide for the last width tried is still open.
    canceled = json.parse(lines[lines.size - 1])
    expect canceled.at("type").text() == "canceled" and canceled.at("sweep").int() == 1
    open = canceled.at("open").items().map(span => (span.at("pixels").int(), span.at("to").int()))
    expect open.sorted() == List.filled_by(400 - ends.size, i => (ends.size + 1 + i, ends.size))
  })
}

test "a client that stops reading is disconnected after a minute, and isn't told that it's done" {
  with_server(() => {
    start_paused_sweep("a")
    wait(61s)
    reply = write_bytes("a", "", 1s)
    expect reply.is_closed() and not reply.bytes().contains(`"done"`)
    expect send("b", [preview_home(9)])[0].starts_with(`{"type":"layout","version":1,`)
  })
}

const cancel_first = `{"type":"cancel","sweep":1}`

const delete_home = `{"type":"delete","screen":"home"}`

test "a line that isn't JSON closes the connection" {
  with_server(() => {
    reply = write_bytes("a", "hello\n{put_home(60)}\n", 1s)
    expect json.parse(reply.bytes()).at("code").text() == "not_json"
    expect reply.is_closed()
  })
}

// Sends this text on a new connection, closes its sending side, and returns all that comes back.
fn pipe(text: Str) -> List<Text> {
  socket = net.connect("127.0.0.1", scenarios.port)
  socket.add(text.bytes)
  _ = Net.shutdown(socket)
  var received = List<u8>()
  while socket.next() is some(bytes) { received.extend(bytes) }
  lines_of(received.utf8_lossy())
}

const list_screens = `{"type":"list"}`
const no_screens = `{"type":"screens","screens":[]}`

test "a last upload needs no newline" {
  with_server(() => {
    expect pipe(put_paragraph()) == paragraph_replies[..1]
    expect send("b", [list_screens])
      == [`{"type":"screens","screens":[{"screen":"home","version":1}]}`]
  })
}

test "a last sweep needs no newline, and runs until it's done" {
  with_server(() => {
    expect pipe("{put_paragraph()}\n{sweep_home(320, 500)}") == paragraph_replies
  })
}

test "a last request that's cut short is refused" {
  with_server(() => {
    put = put_paragraph()
    expect pipe(put[..put.size - 1]).map(line => json.parse(line).at("code").text()) == ["not_json"]
    expect send("b", [list_screens]) == [no_screens]
  })
}

test "nothing after the last newline gets no reply" {
  with_server(() => {
    expect pipe("{list_screens}\n") == [no_screens]
    expect pipe("").is_empty()
  })
}

// The replies to `put_card`, and to a sweep from 320 to 500.
const card_replies: List<Text> = [
  `{"type":"stored","screen":"home","version":1}`,
  `{"type":"started","sweep":1,"version":1}`,
  `{"type":"span","sweep":1,"from":320,"to":399,"box":"card","container":"bar",`
    + `"axis":"horizontal","pixels":84}`,
  `{"type":"span","sweep":1,"from":400,"to":403,"box":"dot","container":"bar",`
    + `"axis":"horizontal","pixels":4}`,
  `{"type":"done","sweep":1,"version":1,"spans":2}`,
]

test "a blank line before or after a sweep is skipped" {
  (before, after) = each(("", "\n"), ("\n\r\n", ""), ("", " "), ("\t\r \n", " \r\t\n\r"))
  with_server(() => {
    asked = in_arabic(sweep_home(320, 500))
    expect pipe("{put_card()}\n{before}{asked}\n{after}") == card_replies
  })
}

test "a client that sends only a newline gets nothing" {
  with_server(() => { expect pipe("\n").is_empty() })
}

test "a line with anything else on it isn't blank" {
  with_server(() => {
    line = each(" x", "\u{b}", "\u{c}", "\u{a0}", "\u{0}")
    reply = write_bytes("a", "{line}\n{list_screens}\n", 1s)
    expect json.parse(reply.bytes()).at("code").text() == "not_json"
    expect reply.is_closed()
  })
}

test "a blank line keeps a connection from being idle" {
  with_server(() => {
    for _ in 0..3 {
      expect send("a", [""]).is_empty()
      wait(45s)
    }

    expect send("a", []).is_empty()
    wait(20s)
    expect send("a", []) == [`{"type":"goodbye","reason":"idle"}`]
  })
}

test "a sweep doesn't wait for the blank lines behind it" {
  with_server(() => {
    blanks = List.filled(2000, " ".repeat(99))
    lines = send("a", [put_card(), in_arabic(sweep_home(320, 500))] + blanks + [delete_home])
    expect lines == card_replies + [`{"type":"deleted","screen":"home"}`]
  })
}

// What a client's last line may have been through.
type Damage = intact | cut(u8) | blanked | carriage_return | suffix(Text)

fn damaged(request: Str, damage: Damage) -> Text {
  match damage {
    :intact => request
    :cut(at) => request[..1 + Int(at) % request.size]
    :blanked => " "
    :carriage_return => request + "\r"
    :suffix(text) => request + text.replace("\n", "")
  }
}

test "a client that closes gets the same replies with or without a last newline" (
  is_sweeping: Bool,
  earlier: Errand?,
  last: Errand,
  damage: Damage,
) {
  set_time_limit(120s)
  var requests: List<Text> = [put_home(60)]
  if is_sweeping { requests.push(sweep_home(90, 14_000)) }
  if earlier is some(errand) { requests.push(request_for(errand)) }
  requests.push(damaged(request_for(last), damage))

  with_server(() => {
    with_newline = pipe(requests.join("\n") + "\n") + pipe("{list_screens}\n")
    kill()
    start([])
    expect pipe(requests.join("\n")) + pipe("{list_screens}\n") == with_newline
  })
}

table Blank       | text: Str {
  space           | " "
  tab             | "\t"
  carriage_return | "\r"
  newline         | "\n"
}

fn blank_text(blanks: [Blank]) -> Text { blanks.map(blank => blank.text).join("") }

// A cancel's reply shows how far the sweep had got, so it notices a blank line that takes a turn.
type Step = errand(Errand) | long_sweep | cancel
type Script = List<(List<Blank>, Step)> where it.size <= 5

test "blank lines change no reply, and lose no span" (script: Script, ending: List<Blank>) {
  set_time_limit(120s)
  var plain = "{put_home(13_400)}\n{sweep_home(0, 14_000)}\n", spaced = copy plain
  for (blanks, step) in script {
    request = match step {
      :errand(errand) => request_for(errand)
      :long_sweep => sweep_home(0, 14_000)
      :cancel => cancel_first
    }

    plain.add("{request}\n")
    spaced.add("{blank_text(blanks)}\n{request}\n")
  }

  with_server(() => {
    expected = pipe(plain)
    kill()
    start([])
    expect pipe(spaced + blank_text(ending)) == expected
  })
}

test "an idle client's unfinished line isn't carried out" {
  with_server(() => {
    expect write_bytes("a", put_home(60), 1s).bytes().is_empty()
    wait(61s)
    expect write_bytes("a", "", 1s).bytes().utf8_lossy()
      == `{"type":"goodbye","reason":"idle"}` + "\n"
    expect send("b", [list_screens]) == [no_screens]
  })
}

test "a shutdown doesn't carry out an unfinished line" {
  with_server(() => {
    expect write_bytes("a", put_home(60), 1s).bytes().is_empty()
    send_sigterm()
    expect send("a", []) == [`{"type":"goodbye","reason":"shutting_down"}`]
  })
}

// The listener reports a browser as a client that has closed, with its bytes still unread.
test "what a web page posts isn't a last request" {
  with_server(() => {
    expect pipe("POST / HTTP/1.1\r\nHost: a\r\n\r\n{put_home(60)}").is_empty()
    expect send("b", [list_screens]) == [no_screens]
  })
}

test "a shutdown doesn't wait for an idle client" {
  with_server(() => {
    _ = send("a", [put_home(60)])
    since = checkpoint()
    send_sigterm()
    expect since.exit_codes() == [0]
    expect checkpoint().at - since.at < 1000
  })
}
