// Checks the built server, for what a simulation can't show: real sockets, the largest sizes, and
// sweeps that take time. PROGRAM is the server's path, and PORT is a free port.
import exec
import json
import net
import settings
import ./requests {
  SentBox, SentEdition, SentPadding, arabic, cancel, column, copies, delete, in_words, list_screens,
  preview, put, put_json, row, sweep, whole,
}

type Client { socket: net.Conn, unread: List<u8> = [] }

fn Client.new(port: net.Port) -> Client { Client { socket: net.connect("127.0.0.1", port) } }

fn Client.send(self, request: Str) { @socket.add("{request}\n".bytes) }

fn Client.receive(edit self) -> Text {
  while not @unread.has('\n') {
    @unread.extend(@socket.next() else panic("the server hung up"))
  }

  end = @unread.find_or_end('\n')
  line = @unread[..end].utf8_lossy()
  @unread.remove_range(0, end + 1)
  line
}

// Skips what sweeps stream, and checks the message that follows.
fn Client.wait_for(edit self, expected: Str) -> Text {
  loop {
    line = @receive()
    if line.contains(expected) { return line }
    kind = json.parse(line).at("type").text()
    if kind != "span" and kind != "progress" {
      Log.line("expected {expected}, but got {line.first_bytes(200)}")
      panic("an unexpected message")
    }
  }
}

fn Client.ask(edit self, request: Str, expected: Str) {
  @send(request)
  _ = @wait_for(expected)
}

// A box that shows the only label that these checks use.
fn word_box(id: Str) -> SentBox { SentBox { id, label: "word" } }

// These two return the editions, with that label as tall as can be.
fn word_of_width(width: Int) -> List<SentEdition> { [arabic([("word", whole(width, 100_000))])] }

fn widest_words(count: Size) -> List<SentEdition> {
  [arabic([("word", in_words(List.filled(count, 100_000), 100_000, 100_000))])]
}

// A row with as many copies of this box as a screen can have, and the longest ids.
fn largest_row_of(box: SentBox) -> SentBox {
  row("row", List.filled_by(9999, i => SentBox { ..box, id: i.zero_pad(200) }))
}

// A sweep of this screen from 0 to 100,000 would take minutes.
fn put_largest_row(label_width: Int, screen: Str = "home") -> Text {
  root = largest_row_of(SentBox { ..word_box(""), grow: 1000, shrink: 999 })
  put(root, word_of_width(label_width), screen)
}

// The root is written by hand, since it can be deeper than a SentBox could be.
fn put_nested(depth: Size, screen: Str = "home") -> Text {
  openings = List.filled_by(depth, i => `{"id":"` + "{i}" + `","children":[`)
  put_json(openings.join("") + "]}".repeat(depth), word_of_width(1), screen)
}

// This needs a new server, since it expects the first version numbers.
fn check_many_clients(port: net.Port) {
  var clients = List<Client>(), versions = List<Int>()
  for _ in 0..100 { clients.push(Client(port)) }
  for client in clients { client.send(put_nested(1)) }
  for edit client in clients {
    versions.push(json.parse(client.receive()).at("version").int())
  }

  if versions.sorted() != List.filled_by(100, i => i + 1) { panic("wrong versions") }
}

fn check_limits(port: net.Port) {
  var client = Client(port)
  client.ask(put_nested(256), `"stored"`)
  client.ask(preview("ar", 100_000), `"overflows":[]`)
  client.ask(put_nested(257), "nested too deeply")
  client.ask(put_nested(100_000), `"error"`)

  client = Client(port)
  client.ask(put_largest_row(100_000).pad_end(4 << 20), `"stored"`)
  client.ask(preview("ar", 100_000), `"pixels":999800000}]`)
  client.ask(preview("ar", 100_000).pad_end((4 << 20) + 1), `"line_too_long"`)
}

// The most words make the widest row or the tallest column, and all the other boxes grow to match.
fn check_most_words(port: net.Port) {
  var client = Client(port)
  text = SentBox { ..word_box("t"), max_lines: 1000, ellipsis: true }
  growers = copies(9896, SentBox { id: "g", grow: 1000 })
  wide = column("both", [row("texts", copies(100, text)), row("rest", growers)])
  client.ask(put(row("root", [wide]), widest_words(1000)), `"stored"`)
  client.ask(
    preview("ar", 100_000),
    `[{"box":"t0","container":"root","axis":"horizontal","pixels":19989900000}]`,
  )

  narrow = copies(100, SentBox { ..text, width: 99_999 })
  tall = row("root", [column("texts", narrow), column("rest", growers)])
  client.ask(put(tall, widest_words(1000)), `"stored"`)
  client.ask(preview("ar", 100_000), `{"id":"rest","x":1,"y":0,"width":0,"height":10000000000}`)
  client.ask(
    preview("ar", 100_000, text: true),
    `{"x":1,"y":9999900000,"width":99999,"height":100000}]},{"id":"rest",`,
  )
  client.ask(sweep("ar", 99_999, 100_000, cuts: true), `"started"`)
  _ = client.wait_for(`"box":"t99","container":"t99","axis":"horizontal","pixels":1,"cut":true}`)
  _ = client.wait_for(`"spans":100}`)
}

// The sweep would take minutes, so these requests all arrive in the middle of it.
fn check_requests_during_a_sweep(port: net.Port) {
  var client = Client(port)
  client.ask(put_largest_row(1), `"stored"`)
  client.ask(sweep("ar", 0, 100_000), `"started"`)
  _ = client.wait_for(`"progress"`)
  client.ask(preview("ar", 100_000), `"overflows":[]`)
  client.ask(put_largest_row(2), `"stored"`)
  _ = client.wait_for(`"progress"`)
  client.ask(cancel(1), `"canceled"`)

  // The batch that was running when the sweep was canceled mustn't be reported.
  client.send(sweep("ar", 50_000, 50_000))
  for _ in 0..2 {
    if not client.receive().contains(`"sweep":2`) { panic("a canceled sweep carried on") }
  }
}

// Cancels a sweep once it has got to this width, and checks all that it sends. In `expected`, LAST
// stands for the width of its last `progress`.
fn Client.cancel_at(edit self, width: Int, expected: [Str]) {
  var lines = List<Text>(), last = -1
  while not (lines.last() is some(line) and line.contains(`"canceled"`)) {
    received = @receive()
    message = json.parse(received)
    if message.at("type").text() != "progress" {
      lines.push(received)
      continue
    }

    was_asked = last >= width
    last = message.at("width").int()
    if last >= width and not was_asked { @send(cancel(1)) }
  }

  if lines.join("\n") != expected.join("\n").replace("LAST", "{last}") {
    Log.line("the sweep sent {lines.join(" ").first_bytes(500)}")
    panic("a canceled sweep didn't say what it had found")
  }
}

// Starts a sweep that would take minutes, since it adds 9,000 empty boxes to this root.
fn long_sweep(port: net.Port, root: SentBox, label_width: Int) -> Client {
  var client = Client(port)
  children = (root.children else []) + copies(9000, SentBox { id: "e", grow: 0 })
  client.ask(put(SentBox { ..root, children }, word_of_width(label_width)), `"stored"`)
  client.ask(sweep("ar", 320, 100_000, cuts: true), `"started"`)
  client
}

fn check_open_spans(port: net.Port) {
  var client = long_sweep(port, row("bar", [word_box("long")]), label_width: 90_000)
  client.cancel_at(320, [
    `{"type":"canceled","sweep":1,"open":[{"from":320,"to":LAST,"box":"long","container":"bar","axis":"horizontal","pixels":89680}]}`,
  ])

  client = long_sweep(port, row("bar", [word_box("t")]), label_width: 50)
  client.cancel_at(320, [`{"type":"canceled","sweep":1,"open":[]}`])

  children = [SentBox { ..word_box("long"), ellipsis: true }, SentBox { id: "wide", width: 330 }]
  client = long_sweep(port, column("page", children), label_width: 90_000)
  client.cancel_at(340, [
    `{"type":"span","sweep":1,"from":320,"to":329,"box":"wide","container":"page","axis":"horizontal","pixels":10}`,
    `{"type":"canceled","sweep":1,"open":[{"from":320,"to":LAST,"box":"long","container":"long","axis":"horizontal","pixels":89680,"cut":true}]}`,
  ])
}

fn check_half_closed_client(port: net.Port) {
  var client = Client(port)
  client.ask(put_largest_row(1), `"stored"`)
  client.send(sweep("ar", 9900, 10_100) + "\n" + preview("ar", 100_000))
  _ = Net.shutdown(client.socket)
  for expected in [`"started"`, `"layout"`, `"from":9900,"to":9998,`, `"spans":1}`] {
    _ = client.wait_for(expected)
  }
}

// Sends a last line with no newline.
fn Client.finish_with(self, request: Str) {
  @socket.add(request.bytes)
  _ = Net.shutdown(@socket)
}

fn check_last_lines(port: net.Port) {
  largest = put_largest_row(1).pad_end(4 << 20)
  for (ending, expected) in [("", `"stored"`), ("\r", `"stored"`), (" ", `"line_too_long"`)] {
    var client = Client(port)
    client.finish_with(largest + ending)
    _ = client.wait_for(expected)
  }

  // The first sweep would take minutes, so the last line arrives in the middle of it.
  var client = Client(port)
  client.ask(put_largest_row(1), `"stored"`)
  client.ask(sweep("ar", 0, 100_000), `"started"`)
  client.finish_with(sweep("ar", 9900, 10_100))
  for expected in [`"started","sweep":2,`, `"from":9900,"to":9998,`, `"done","sweep":2,`] {
    _ = client.wait_for(expected)
  }
}

fn check_blank_lines(port: net.Port) {
  var client = Client(port)
  client.ask(put_nested(1), `"stored"`)
  client.send(sweep("ar", 0, 9) + "\n".repeat(16 << 20))
  for expected in [`"started"`, `"done"`] { _ = client.wait_for(expected) }
  client.ask(preview("ar", 100_000), `"layout"`)

  // Blank lines have the same limit as any line, even while a sweep is running.
  client.ask(put_largest_row(1), `"stored"`)
  longest = " ".repeat(4 << 20)
  for is_sweeping in [false, true] {
    client = Client(port)
    if is_sweeping { client.ask(sweep("ar", 0, 100_000), `"started"`) }
    client.ask("{longest}\r\n" + preview("ar", 100_000), `"layout"`)
    client.ask("{longest}\n{longest} ", `"line_too_long"`)
  }
}

// Sends uploads under new names until one is refused, and returns the names of the others.
fn Client.fill_memory(edit self, prefix: Str, upload: fn(Str) -> Text) -> List<Text> {
  var names = List<Text>()
  loop {
    name = "{prefix}{names.size}"
    @send(upload(name))
    reply = @receive()
    if reply.contains("short of memory") { return names }
    if not reply.contains(`"stored"`) { panic("an unexpected message") }
    names.push(name)
  }
}

// The runtime's measure of memory wobbles by a megabyte, so one refusal here doesn't promise the
// next. src/scenes/uploads.tests checks exactly which requests are refused.
fn check_short_memory(port: net.Port) {
  server = start_server(port, [exec.EnvVar { name: "STET_MEMORY", value: "256M" }])
  var client = Client(port)

  // Every label here overflows on both axes, which makes for a very long preview.
  cramped = SentBox { ..word_box(""), width: 0, height: 0, shrink: 999 }
  client.ask(put(largest_row_of(cramped), word_of_width(1)), `"stored"`)

  // This one is longer still, since it also has nearly the most lines of text.
  padding = SentPadding { start: 100_000, top: 100_000 }
  wordy = largest_row_of(SentBox { ..cramped, max_lines: 10, padding })
  client.ask(put(wordy, widest_words(10), screen: "wordy"), `"stored"`)
  large = client.fill_memory("large", name => put_largest_row(1, screen: name))
  if large.size < 15 {
    panic("an upload was refused while there was plenty of memory")
  }

  _ = client.fill_memory("small", name => put_nested(200, screen: name))

  client.ask(preview("ar", 100_000), `"type":"layout","version":1,`)
  client.ask(
    preview("ar", 100_000, text: true, screen: "wordy"),
    `{"x":-100000,"y":1000000,"width":100000,"height":100000}]}],"overflows":[{`,
  )
  for name in large[..5] { client.ask(delete(name), `"deleted"`) }

  client.ask(put_largest_row(1), `"stored"`)
  client.ask(sweep("ar", 0, 0), `"started"`)
  _ = client.wait_for(`"done"`)
  stop_server(server)
}

// README.md says how many connections a memory limit allows.
fn check_connection_limit(port: net.Port, memory: Setting, allowed: Size) {
  server = start_server(port, [exec.EnvVar { name: "STET_MEMORY", value: memory }])
  var clients = List<Client>()
  for _ in 0..allowed {
    var client = Client(port)
    client.ask(list_screens, `"screens"`)
    clients.push(client)
  }

  var one_more = Client(port)
  _ = one_more.wait_for(`{"type":"goodbye","reason":"full"}`)
  for edit client in clients { client.ask(list_screens, `"screens"`) }
  stop_server(server)
}

// A shutdown doesn't wait for sweeps, and says why they stopped.
fn check_shutdown(port: net.Port, take server: exec.Child) {
  var sweepers = [Client(port), Client(port)]
  sweepers[0].ask(put_largest_row(1), `"stored"`)
  for edit client in sweepers { client.ask(sweep("ar", 0, 100_000), `"started"`) }
  _ = Net.shutdown(sweepers[0].socket)
  _ = sweepers[0].wait_for(`"progress"`)
  stop_server(server)
  for edit client in sweepers { _ = client.wait_for(`"shutting_down"`) }
}

fn start_server(port: net.Port, take variables: List<exec.EnvVar> = []) -> exec.Child {
  program = Env.get("PROGRAM") else panic("PROGRAM isn't set")
  command = exec.any_program(program, ["--listen", "127.0.0.1:{port}"])
  :started(server) = exec.start(command, exec.Start {
    output: :pipe,
    error: :inherit,
    settings: variables,
  }) else panic("the server didn't start")

  if Exec.stream(server, :output)?.next() is none { panic("the server didn't start") }
  server
}

fn stop_server(take server: exec.Child) {
  if exec.stop(server, :term, 10s) is not :exited(0) { panic("the server didn't stop cleanly") }
}

fn main() {
  port = settings.port("PORT") else panic("PORT isn't set")
  check_short_memory(port + 1)
  check_connection_limit(port + 2, "256M", 32)
  check_connection_limit(port + 3, "1G", 128)

  server = start_server(port)
  check_many_clients(port)
  check_limits(port)
  check_most_words(port)
  check_requests_during_a_sweep(port)
  check_open_spans(port)
  check_half_closed_client(port)
  check_last_lines(port)
  check_blank_lines(port)
  check_shutdown(port, server)
}
