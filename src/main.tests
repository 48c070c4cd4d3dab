// Starts the real main on a simulated network and clock, and tests how its connections end. The
// other tests that do so are in scenes/, by subject.
import json
import server/scenarios { checkpoint, send_sigterm, wait, write_bytes }
import /test/requests { cancel, preview, sweep }
import ./scenes/client { number_in, of_type, pipe, send, start_paused_sweep }
import ./scenes/screens { put_toolbar }

with scenarios

pub fn with_server(scenario: fn()) {
  scenarios.run(main, settings: ["--listen", "127.0.0.1:8090"], scenario)
}

const readme: [u8] = embed "../README.md"

test "the example in README.md gets the replies that it shows" {
  messages =
    readme.utf8_lossy().lines().filter(line => line.starts_with(`{"type":`)).map(line => copy line)
  with_server(() => { expect send("a", messages[..3]) == messages[3..] })
}

test "a client isn't idle until its sweeps are done" {
  with_server(() => {
    start_paused_sweep("a")
    wait(45s)
    expect of_type(send("a", []), "done").size == 1
    wait(45s)
    expect send("a", []).is_empty()
    wait(20s)
    expect send("a", []) == [`{"type":"goodbye","reason":"idle"}`]
  })
}

test "a client that stops reading pauses its own sweeps, and loses nothing if it comes back" {
  with_server(() => {
    start_paused_sweep("a")
    expect of_type(send("b", [sweep("en", 400, 500)]), "done").size == 1
    wait(55s)

    // Had the sweep run on into a buffer, it would be too late to cancel.
    lines = send("a", [cancel(1)])
    ends = of_type(lines, "span").map(line => number_in(line, "to"))
    expect ends.size > 0 and ends == List.filled_by(ends.size, i => i)

    // Each label that's too wide for the last width tried is still open.
    canceled = json.parse(lines[lines.size - 1])
    expect canceled.at("type").text() == "canceled" and canceled.at("sweep").int() == 1
    open = canceled.at("open").items().map(span => (span.at("pixels").int(), span.at("to").int()))
    expect open.sorted() == List.filled_by(400 - ends.size, i => (ends.size + 1 + i, ends.size))
  })
}

test "a client that stops reading is disconnected after a minute, and isn't told that it's done" {
  with_server(() => {
    start_paused_sweep("a")
    wait(61s)
    reply = write_bytes("a", "", 1s)
    expect reply.is_closed() and not reply.bytes().contains(`"done"`)
    expect send("b", [preview("en", 9)])[0].starts_with(`{"type":"layout","version":1,`)
  })
}

test "a line that isn't JSON closes the connection" {
  with_server(() => {
    reply = write_bytes("a", "hello\n{put_toolbar(60)}\n", 1s)
    expect json.parse(reply.bytes()).at("code").text() == "not_json"
    expect reply.is_closed()
  })
}

test "a shutdown doesn't wait for an idle client" {
  with_server(() => {
    _ = send("a", [put_toolbar(60)])
    since = checkpoint()
    send_sigterm()
    expect since.exit_codes() == [0]
    expect checkpoint().at - since.at < 1000
  })
}

test "an HTTP request line with no ending is just a line that isn't JSON" {
  with_server(() => {
    expect pipe("GET / HTTP/1.1").map(line => json.parse(line).at("code").text()) == ["not_json"]
  })
}

test "a connection that begins as HTTP or TLS gets no reply" {
  with_server(() => {
    expect pipe("GET / HTTP/1.1\r\n\r\n").is_empty()

    handshake: List<u8> = [0x16, 0x03, 0x01, 0x02, 0x00, 0x01, 0x00, 0x01, 0xfc, 0x03, 0x03]
    expect pipe(handshake + List.filled(506, u8(0))).is_empty()
  })
}
