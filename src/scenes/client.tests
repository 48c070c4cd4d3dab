// What a client does in a scene, and how it reads the replies.
import json
import net
import server/scenarios { wait, write_bytes }
import /src/wording
import /test/requests { SentBox, cancel, column, english, list_screens, preview, put, sweep, whole }
import ./screens { bilingual, put_toolbar, text_box }

// Sends requests together on the named connection, and returns the lines that then arrive.
pub fn send(connection: Str, requests: [Text]) -> List<Text> {
  text = requests.map(request => request + "\n").join("")
  lines_of(write_bytes(connection, text, 1s).bytes().utf8_lossy())
}

// Sends these bytes on a new connection, closes its sending side, and returns all that comes back.
pub fn pipe(sent: [u8]) -> List<Text> {
  socket = net.connect("127.0.0.1", scenarios.port)
  socket.add(sent)
  _ = Net.shutdown(socket)
  var received = List<u8>()
  while socket.next() is some(bytes) { received.extend(bytes) }
  lines_of(received.utf8_lossy())
}

fn lines_of(text: Str) -> List<Text> { text.lines().map(line => copy line) }

pub fn of_type(lines: [Text], name: Str) -> List<Text> {
  lines.filter(line => line.starts_with("\{\"type\":\"{name}\""))
}

pub fn without_progress(lines: [Text]) -> List<Text> {
  lines.filter(line => not line.starts_with(`{"type":"progress"`))
}

pub fn number_in(line: Str, field: Str) -> Int {
  json.parse(line).at(field).int() catch _ { panic("the field is missing") }
}

// Sends a request, and returns its reply's type, or its code if it's refused.
pub fn outcome(request: Str) -> Text {
  reply = json.parse(send("a", [request])[0])
  reply.at("code").opt_text() else reply.at("type").text()
}

// Sends a preview, and returns each box but the root, and then each overflow.
pub fn shown(request: Str) -> List<Text> {
  reply = json.parse(send("a", [request])[0])
  boxes = reply.at("boxes").items().map(box => {
    size = "{box.at("width").int()}x{box.at("height").int()}"
    lines = box.get("lines").map(counts => " " + counts.json()) else ""
    "{box.at("id").text()} at {box.at("x").int()}: {size}{lines}"
  })

  boxes[1..] + reply.at("overflows").items().map(found => wording.of_sent_overflow(found))
}

// Sends a sweep, and returns its spans.
pub fn swept(request: Str) -> List<Text> {
  lines = send("a", [request])
  spans = of_type(lines, "span").map(line => wording.of_sent_span(json.parse(line).root()))
  expect number_in(of_type(lines, "done")[0], "spans") == spans.size
  spans
}

// Checks that a request is refused, and changes nothing about a screen that was stored before it.
pub fn expect_refusal(request: Str, code: Str) {
  stored = put(column("page", [SentBox { ..text_box(), max_lines: 3 }]), bilingual())
  replies = send("a", [stored, preview("ar", 100), request, preview("ar", 100)])
  expect json.parse(replies[2]).at("code").text() == code
  expect replies[1].starts_with(`{"type":"layout"`) and replies[3] == replies[1]
}

// Starts a sweep of 400 labels, 1 to 400 pixels wide, and doesn't read its output. Their ids are so
// long that the connection fills up, which pauses the sweep partway through.
pub fn start_paused_sweep(connection: Str) {
  widths = List.filled_by(400, i => i + 1)
  page = column("page", widths.map(n => SentBox { id: n.zero_pad(200), label: "{n}" }))
  _ = send(connection, [put(page, [english(widths.map(n => ("{n}", whole(n, 1))))])])
  expect write_bytes(connection, sweep("en", 0, 500) + "\n", 0ms).bytes().is_empty()
  wait(1s)
}

// The kinds of request that generated tests mix. They need the toolbar to have been stored.
pub type Errand = upload | preview | list | start_sweep | cancel_unknown | misspelled

pub table request_for(errand: Errand) -> Text {
  :upload         => put_toolbar(70)
  :preview        => preview("en", 320)
  :list           => list_screens
  :start_sweep    => sweep("en", 0, 0)
  :cancel_unknown => cancel(0)
  :misspelled     => `{"type":"lsit"}`
}
