// These tests run the real main on a simulated network and clock.
import json
import tasks
import server/scenarios { checkpoint, send_sigterm, write_bytes }

with scenarios

fn with_server(scenario: fn()) {
  scenarios.run(main, settings: ["--listen", "127.0.0.1:8090"], scenario)
}

// Sends requests together on the named connection, and returns the lines that then arrive.
fn send(connection: Str, requests: [Text]) -> List<Text> {
  text = requests.map(request => request + "\n").join("")
  write_bytes(connection, text, 1s).bytes().utf8_lossy().lines().map(line => copy line)
}

// A request to store the screen "home": a bar with a logo of 40 pixels, and a title.
fn put_home(title_width: Int) -> Text {
  `{"type":"put","screen":"home","root":{"id":"bar","children":[`
    + `{"id":"logo","width":40},{"id":"title","label":"hello"}]},`
    + `"editions":{"en":{"direction":"ltr","labels":{"hello":{"height":20,"width":`
    + "{title_width}}}}}}"
}

fn preview_home(width: Int) -> Text {
  `{"type":"preview","screen":"home","edition":"en","width":` + "{width}}"
}

fn number_in(line: Str, field: Str) -> Int {
  json.parse(line).at(field).int() catch _ { panic("the field is missing") }
}

test "each upload makes a new version" {
  with_server(() => {
    expect send("a", [put_home(60)]) == [`{"type":"stored","screen":"home","version":1}`]
    expect send("b", [put_home(70)]) == [`{"type":"stored","screen":"home","version":2}`]
  })
}

test "clients that upload at once each get a different version" {
  with_server(() => {
    replies = simulate(only: [], () => tasks.map_index(3, i => send("client-{i}", [put_home(i)])))
    expect replies.map(lines => number_in(lines[0], "version")).sorted() == [1, 2, 3]
  })
}

test "any client can preview the latest version" {
  with_server(() => {
    _ = send("a", [put_home(50), put_home(60)])
    expect send("b", [preview_home(320)]) == [
      `{"type":"layout","version":2,"boxes":[{"id":"bar","x":0,"y":0,"width":320,"height":20},`
        + `{"id":"logo","x":0,"y":0,"width":40,"height":20},`
        + `{"id":"title","x":40,"y":0,"width":60,"height":20}],"overflows":[]}`,
    ]
  })
}

test "an edition is previewed in its own direction" {
  with_server(() => {
    replies = send("a", [put_home(60).replace("ltr", "rtl"), preview_home(320)])
    expect replies[1].contains(`{"id":"logo","x":280,`)
    expect replies[1].contains(`{"id":"title","x":220,`)
  })
}

test "a preview names what doesn't fit" {
  with_server(() => {
    expect send("a", [put_home(60), preview_home(97)])[1]
      .ends_with(`"overflows":[{"box":"title","container":"bar","axis":"horizontal","pixels":3}]}`)
  })
}

test "an unknown screen or edition is refused" {
  with_server(() => {
    replies = send("a", [preview_home(9), put_home(60), preview_home(9).replace(`"en"`, `"fr"`)])
    expect replies[0].contains(`"code":"no_such_screen"`)
    expect replies[2].contains(`"code":"no_such_edition"`)
  })
}

test "a refused upload leaves the last version in place" {
  with_server(() => {
    replies = send("a", [put_home(60), put_home(70).replace("logo", "bar"), preview_home(320)])
    expect replies[1].contains(`"code":"bad_screen"`)
    expect number_in(replies[2], "version") == 1
  })
}

test "a bad request says what's wrong, and the connection carries on" {
  with_server(() => {
    misspelled = put_home(60).replace(`"width":40`, `"widht":40`)
    replies = send("a", [put_home(-1), misspelled, put_home(60)])
    expect replies[0].starts_with(`{"type":"error","code":"bad_request",`)
    expect replies[0].contains(`editions.en.labels.hello.width\": must be 0 to 100000`)
    expect replies[1].contains("root.children[0].widht")
    expect number_in(replies[2], "version") == 1
  })
}

test "a line that isn't JSON closes the connection" {
  with_server(() => {
    reply = write_bytes("a", "hello\n{put_home(60)}\n", 1s)
    expect json.parse(reply.bytes()).at("code").text() == "not_json"
    expect reply.is_closed()
  })
}

test "a shutdown doesn't wait for an idle client" {
  with_server(() => {
    _ = send("a", [put_home(60)])
    since = checkpoint()
    send_sigterm()
    expect since.exit_codes() == [0]
    expect checkpoint().at - since.at < 1000
  })
}
