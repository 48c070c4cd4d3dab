// What becomes of a last line that has no newline.
import json
import server/scenarios { kill, send_sigterm, start, wait, write_bytes }
import /src/main { with_server }
import /test/requests { list_screens, sweep }
import ./client { Errand, pipe, request_for, send }
import ./screens { paragraph_replies, put_paragraph, put_toolbar }

with scenarios

const no_screens = `{"type":"screens","screens":[]}`

test "a last upload needs no newline" {
  with_server(() => {
    expect pipe(put_paragraph()) == paragraph_replies[..1]
    expect send("b", [list_screens])
      == [`{"type":"screens","screens":[{"screen":"home","version":1}]}`]
  })
}

test "a last sweep needs no newline, and runs until it's done" {
  with_server(() => {
    expect pipe("{put_paragraph()}\n{sweep("en", 320, 500)}") == paragraph_replies
  })
}

test "a last request that's cut short is refused" {
  with_server(() => {
    upload = put_paragraph()
    expect pipe(upload[..upload.size - 1]).map(line => json.parse(line).at("code").text())
      == ["not_json"]
    expect send("b", [list_screens]) == [no_screens]
  })
}

test "nothing after the last newline gets no reply" {
  with_server(() => {
    expect pipe("{list_screens}\n") == [no_screens]
    expect pipe("").is_empty()
  })
}

test "an idle client's unfinished line isn't carried out" {
  with_server(() => {
    expect write_bytes("a", put_toolbar(60), 1s).bytes().is_empty()
    wait(61s)
    expect write_bytes("a", "", 1s).bytes().utf8_lossy()
      == `{"type":"goodbye","reason":"idle"}` + "\n"
    expect send("b", [list_screens]) == [no_screens]
  })
}

test "a shutdown doesn't carry out an unfinished line" {
  with_server(() => {
    expect write_bytes("a", put_toolbar(60), 1s).bytes().is_empty()
    send_sigterm()
    expect send("a", []) == [`{"type":"goodbye","reason":"shutting_down"}`]
  })
}

// The listener reports a browser as a client that has closed, with its bytes still unread.
test "what a web page posts isn't a last request" {
  with_server(() => {
    expect pipe("POST / HTTP/1.1\r\nHost: a\r\n\r\n{put_toolbar(60)}").is_empty()
    expect send("b", [list_screens]) == [no_screens]
  })
}

// What a client's last line may have been through.
type Damage = intact | cut(u8) | blanked | carriage_return | suffix(Text)

fn damaged(request: Str, damage: Damage) -> Text {
  match damage {
    :intact => request
    :cut(at) => request[..1 + Int(at) % request.size]
    :blanked => " "
    :carriage_return => request + "\r"
    :suffix(text) => request + text.replace("\n", "")
  }
}

test "a client that closes gets the same replies with or without a last newline" (
  is_sweeping: Bool,
  earlier: Errand?,
  last: Errand,
  damage: Damage,
) {
  set_time_limit(120s)
  var script: List<Text> = [put_toolbar(60)]
  if is_sweeping { script.push(sweep("en", 90, 14_000)) }
  if earlier is some(errand) { script.push(request_for(errand)) }
  script.push(damaged(request_for(last), damage))

  with_server(() => {
    with_newline = pipe(script.join("\n") + "\n") + pipe("{list_screens}\n")
    kill()
    start([])
    expect pipe(script.join("\n")) + pipe("{list_screens}\n") == with_newline
  })
}
