// Checks the built server, for what a simulation can't show: real sockets, the largest sizes, and
// sweeps that take time. PROGRAM is the server's path, and PORT is a free port.
import exec
import json
import net
import settings

type Client { socket: net.Conn, unread: List<u8> = [] }

fn Client.new(port: net.Port) -> Client { Client { socket: net.connect("127.0.0.1", port) } }

fn Client.send(self, request: Str) { @socket.add("{request}\n".bytes) }

fn Client.receive(edit self) -> Text {
  while not @unread.has('\n') {
    @unread.extend(@socket.next() else panic("the server hung up"))
  }

  end = @unread.find_or_end('\n')
  line = @unread[..end].utf8_lossy()
  @unread.remove_range(0, end + 1)
  line
}

// Skips what sweeps stream, and checks the message that follows.
fn Client.wait_for(edit self, expected: Str) -> Text {
  loop {
    line = @receive()
    if line.contains(expected) { return line }
    kind = json.parse(line).at("type").text()
    if kind != "span" and kind != "progress" {
      Log.line("expected {expected}, but got {line.first_bytes(200)}")
      panic("an unexpected message")
    }
  }
}

fn Client.ask(edit self, request: Str, expected: Str) {
  @send(request)
  _ = @wait_for(expected)
}

fn put(root: Str, label_width: Int) -> Text {
  `{"type":"put","screen":"s","root":`
    + root
    + `,"editions":{"ar":{"direction":"rtl","labels":{"word":{"height":100000,"width":`
    + "{label_width}}}}}}"
}

// A row with as many boxes as a screen can have, and the longest ids.
fn largest_row() -> Text {
  children = List.filled_by(
    9999,
    i => `{"label":"word","grow":1000,"shrink":999,"id":"` + i.zero_pad(200) + `"}`,
  )
  `{"id":"row","children":[` + children.join(",") + "]}"
}

fn nested(depth: Size) -> Text {
  List.filled_by(depth, i => `{"id":"` + "{i}" + `","children":[`).join("") + "]}".repeat(depth)
}

fn sweep(from: Int, to: Int) -> Text {
  `{"type":"sweep","screen":"s","edition":"ar",` + "\"from\":{from},\"to\":{to}}"
}

const preview = `{"type":"preview","screen":"s","edition":"ar","width":100000}`

const text_preview = `{"type":"preview","screen":"s","edition":"ar","width":100000,"text":true}`

fn check_many_clients(port: net.Port) {
  var clients = List<Client>(), versions = List<Int>()
  for _ in 0..100 { clients.push(Client(port)) }
  for client in clients { client.send(put(nested(1), 1)) }
  for edit client in clients {
    versions.push(json.parse(client.receive()).at("version").int())
  }

  if versions.sorted() != List.filled_by(100, i => i + 1) { panic("wrong versions") }
}

fn check_limits(port: net.Port) {
  var client = Client(port)
  client.ask(put(nested(256), 1), `"stored"`)
  client.ask(preview, `"overflows":[]`)
  client.ask(put(nested(257), 1), "nested too deeply")
  client.ask(put(nested(100_000), 1), `"error"`)

  client = Client(port)
  client.ask(put(largest_row(), 100_000).pad_end(4 << 20), `"stored"`)
  client.ask(preview, `"pixels":999800000}]`)
  client.ask(preview.pad_end((4 << 20) + 1), `"line_too_long"`)
}

// Stores the label "word" as this many words, with the largest sizes.
fn put_words(root: Str, count: Size) -> Text {
  words = List.filled(count, "100000").join(",")
  put(root, 1).replace(`"width":1}`, `"space":100000,"words":[` + words + "]}")
}

fn boxes(prefix: Str, count: Size, fields: Str) -> Text {
  List.filled_by(count, i => "\{\"id\":\"{prefix}{i}\",{fields}}").join(",")
}

fn group(id: Str, flow: Str, children: Str) -> Text {
  "\{\"id\":\"{id}\",\"flow\":\"{flow}\",\"children\":[{children}]}"
}

// The most words make the widest row or the tallest column, and all the other boxes grow to match.
fn check_most_words(port: net.Port) {
  var client = Client(port)
  texts = boxes("t", 100, `"label":"word","max_lines":1000,"ellipsis":true`)
  growers = boxes("g", 9896, `"grow":1000`)
  wide = group("both", "column", group("texts", "row", texts) + "," + group("rest", "row", growers))
  client.ask(put_words(group("root", "row", wide), 1000), `"stored"`)
  client.ask(preview, `[{"box":"t0","container":"root","axis":"horizontal","pixels":19989900000}]`)

  narrow = boxes("t", 100, `"label":"word","max_lines":1000,"width":99999,"ellipsis":true`)
  tall = group("texts", "column", narrow) + "," + group("rest", "column", growers)
  client.ask(put_words(group("root", "row", tall), 1000), `"stored"`)
  client.ask(preview, `{"id":"rest","x":1,"y":0,"width":0,"height":10000000000}`)
  client.ask(text_preview, `{"x":1,"y":9999900000,"width":99999,"height":100000}]},{"id":"rest",`)
  client.ask(sweep(99_999, 100_000).replace("}", `,"cuts":true}`), `"started"`)
  _ = client.wait_for(`"box":"t99","container":"t99","axis":"horizontal","pixels":1,"cut":true}`)
  _ = client.wait_for(`"spans":100}`)
}

// The sweep would take minutes, so these requests all arrive in the middle of it.
fn check_requests_during_a_sweep(port: net.Port) {
  var client = Client(port)
  client.ask(put(largest_row(), 1), `"stored"`)
  client.ask(sweep(0, 100_000), `"started"`)
  _ = client.wait_for(`"progress"`)
  client.ask(preview, `"overflows":[]`)
  client.ask(put(largest_row(), 2), `"stored"`)
  _ = client.wait_for(`"progress"`)
  client.ask(`{"type":"cancel","sweep":1}`, `"canceled"`)

  // The batch that was running when the sweep was canceled mustn't be reported.
  client.send(sweep(50_000, 50_000))
  for _ in 0..2 {
    if not client.receive().contains(`"sweep":2`) { panic("a canceled sweep carried on") }
  }
}

// Cancels a sweep once it has got to this width, and checks all that it sends. In `expected`, LAST
// stands for the width of its last `progress`.
fn Client.cancel_at(edit self, width: Int, expected: [Str]) {
  var lines = List<Text>(), last = -1
  while not (lines.last() is some(line) and line.contains(`"canceled"`)) {
    received = @receive()
    message = json.parse(received)
    if message.at("type").text() != "progress" {
      lines.push(received)
      continue
    }

    was_asked = last >= width
    last = message.at("width").int()
    if last >= width and not was_asked { @send(`{"type":"cancel","sweep":1}`) }
  }

  if lines.join("\n") != expected.join("\n").replace("LAST", "{last}") {
    Log.line("the sweep sent {lines.join(" ").first_bytes(500)}")
    panic("a canceled sweep didn't say what it had found")
  }
}

// Starts a sweep that would take minutes, of these boxes and 9,000 empty ones.
fn long_sweep(port: net.Port, root: Str, flow: Str, children: Str, label_width: Int) -> Client {
  var client = Client(port)
  empty = boxes("e", 9000, `"grow":0`)
  client.ask(put(group(root, flow, "{children},{empty}"), label_width), `"stored"`)
  client.ask(sweep(320, 100_000).replace("}", `,"cuts":true}`), `"started"`)
  client
}

fn check_open_spans(port: net.Port) {
  var client = long_sweep(port, "bar", "row", `{"id":"long","label":"word"}`, 90_000)
  client.cancel_at(320, [
    `{"type":"canceled","sweep":1,"open":[{"from":320,"to":LAST,"box":"long","container":"bar","axis":"horizontal","pixels":89680}]}`,
  ])

  client = long_sweep(port, "bar", "row", `{"id":"t","label":"word"}`, 50)
  client.cancel_at(320, [`{"type":"canceled","sweep":1,"open":[]}`])

  children = `{"id":"long","label":"word","ellipsis":true},{"id":"wide","width":330}`
  client = long_sweep(port, "page", "column", children, 90_000)
  client.cancel_at(340, [
    `{"type":"span","sweep":1,"from":320,"to":329,"box":"wide","container":"page","axis":"horizontal","pixels":10}`,
    `{"type":"canceled","sweep":1,"open":[{"from":320,"to":LAST,"box":"long","container":"long","axis":"horizontal","pixels":89680,"cut":true}]}`,
  ])
}

fn check_half_closed_client(port: net.Port) {
  var client = Client(port)
  client.ask(put(largest_row(), 1), `"stored"`)
  client.send(sweep(9900, 10_100) + "\n" + preview)
  _ = Net.shutdown(client.socket)
  for expected in [`"started"`, `"layout"`, `"from":9900,"to":9998,`, `"spans":1}`] {
    _ = client.wait_for(expected)
  }
}

// Sends a last line with no newline.
fn Client.finish_with(self, request: Str) {
  @socket.add(request.bytes)
  _ = Net.shutdown(@socket)
}

fn check_last_lines(port: net.Port) {
  largest = put(largest_row(), 1).pad_end(4 << 20)
  for (ending, expected) in [("", `"stored"`), ("\r", `"stored"`), (" ", `"line_too_long"`)] {
    var client = Client(port)
    client.finish_with(largest + ending)
    _ = client.wait_for(expected)
  }

  // The first sweep would take minutes, so the last line arrives in the middle of it.
  var client = Client(port)
  client.ask(sweep(0, 100_000), `"started"`)
  client.finish_with(sweep(9900, 10_100))
  for expected in [`"started","sweep":2,`, `"from":9900,"to":9998,`, `"done","sweep":2,`] {
    _ = client.wait_for(expected)
  }
}

fn check_blank_lines(port: net.Port) {
  var client = Client(port)
  client.ask(put(nested(1), 1), `"stored"`)
  client.send(sweep(0, 9) + "\n".repeat(16 << 20))
  for expected in [`"started"`, `"done"`] { _ = client.wait_for(expected) }
  client.ask(preview, `"layout"`)

  // Blank lines have the same limit as any line, even while a sweep is running.
  client.ask(put(largest_row(), 1), `"stored"`)
  longest = " ".repeat(4 << 20)
  for is_sweeping in [false, true] {
    client = Client(port)
    if is_sweeping { client.ask(sweep(0, 100_000), `"started"`) }
    client.ask("{longest}\r\n{preview}", `"layout"`)
    client.ask("{longest}\n{longest} ", `"line_too_long"`)
  }
}

// Stores copies of a screen under new names until one is refused, and returns their names.
fn Client.fill_memory(edit self, prefix: Str, root: Str) -> List<Text> {
  var names = List<Text>()
  loop {
    name = "\"{prefix}{names.size}\""
    @send(put(root, 1).replace(`"s"`, name))
    reply = @receive()
    if reply.contains("short of memory") { return names }
    if not reply.contains(`"stored"`) { panic("an unexpected message") }
    names.push(name)
  }
}

// The runtime's measure of memory wobbles by a megabyte, so one refusal here doesn't promise the
// next. src/main.tests checks exactly which requests are refused.
fn check_short_memory(port: net.Port) {
  server = start_server(port, [exec.EnvVar { name: "STET_MEMORY", value: "256M" }])
  var client = Client(port)

  // Every label here overflows on both axes, which makes for a very long preview.
  client.ask(put(largest_row().replace(`"grow":1000`, `"width":0,"height":0`), 1), `"stored"`)

  // This one is longer still, since it also has nearly the most lines of text.
  wordy = largest_row().replace(
    `"grow":1000`,
    `"width":0,"height":0,"max_lines":10,"padding":{"start":100000,"top":100000}`,
  )
  client.ask(put_words(wordy, 10).replace(`"s"`, `"wordy"`), `"stored"`)
  large = client.fill_memory("large", largest_row())
  if large.size < 15 {
    panic("an upload was refused while there was plenty of memory")
  }

  _ = client.fill_memory("small", nested(200))

  client.ask(preview, `"type":"layout","version":1,`)
  client.ask(
    text_preview.replace(`"s"`, `"wordy"`),
    `{"x":-100000,"y":1000000,"width":100000,"height":100000}]}],"overflows":[{`,
  )
  for name in large[..5] {
    client.ask(`{"type":"delete","screen":` + name + "}", `"deleted"`)
  }

  client.ask(put(largest_row(), 1), `"stored"`)
  client.ask(sweep(0, 0), `"started"`)
  _ = client.wait_for(`"done"`)
  if exec.stop(server, :term, 10s) is not :exited(0) { panic("the server didn't stop cleanly") }
}

// README.md says how many connections a memory limit allows.
fn check_connection_limit(port: net.Port, memory: Setting, allowed: Size) {
  server = start_server(port, [exec.EnvVar { name: "STET_MEMORY", value: memory }])
  var clients = List<Client>()
  for _ in 0..allowed {
    var client = Client(port)
    client.ask(`{"type":"list"}`, `"screens"`)
    clients.push(client)
  }

  var one_more = Client(port)
  _ = one_more.wait_for(`{"type":"goodbye","reason":"full"}`)
  for edit client in clients { client.ask(`{"type":"list"}`, `"screens"`) }
  if exec.stop(server, :term, 10s) is not :exited(0) { panic("the server didn't stop cleanly") }
}

fn start_server(port: net.Port, take variables: List<exec.EnvVar> = []) -> exec.Child {
  program = Env.get("PROGRAM") else panic("PROGRAM isn't set")
  command = exec.any_program(program, ["--listen", "127.0.0.1:{port}"])
  :started(server) = exec.start(command, exec.Start {
    output: :pipe,
    error: :inherit,
    settings: variables,
  }) else panic("the server didn't start")

  if Exec.stream(server, :output)?.next() is none { panic("the server didn't start") }
  server
}

fn main() {
  port = settings.port("PORT") else panic("PORT isn't set")
  check_short_memory(port + 1)
  check_connection_limit(port + 2, "256M", 32)
  check_connection_limit(port + 3, "1G", 128)

  server = start_server(port)
  check_many_clients(port)
  check_limits(port)
  check_most_words(port)
  check_requests_during_a_sweep(port)
  check_open_spans(port)
  check_half_closed_client(port)
  check_last_lines(port)
  check_blank_lines(port)

  // A shutdown doesn't wait for sweeps, and says why they stopped.
  var sweepers = [Client(port), Client(port)]
  for edit client in sweepers { client.ask(sweep(0, 100_000), `"started"`) }
  _ = Net.shutdown(sweepers[0].socket)
  _ = sweepers[0].wait_for(`"progress"`)
  if exec.stop(server, :term, 10s) is not :exited(0) { panic("the server didn't stop cleanly") }
  for edit client in sweepers { _ = client.wait_for(`"shutting_down"`) }
}
