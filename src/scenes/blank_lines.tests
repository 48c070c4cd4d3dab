// Blank lines are skipped, wherever they come.
import json
import server/scenarios { kill, start, wait, write_bytes }
import /src/main { with_server }
import /test/requests { cancel, delete, list_screens, sweep }
import ./client { Errand, pipe, request_for, send }
import ./screens { put_card, put_toolbar }

with scenarios

// The replies to `put_card`, and to a sweep from 320 to 500.
const card_replies: List<Text> = [
  `{"type":"stored","screen":"home","version":1}`,
  `{"type":"started","sweep":1,"version":1}`,
  `{"type":"span","sweep":1,"from":320,"to":399,"box":"card","container":"bar",`
    + `"axis":"horizontal","pixels":84}`,
  `{"type":"span","sweep":1,"from":400,"to":403,"box":"dot","container":"bar",`
    + `"axis":"horizontal","pixels":4}`,
  `{"type":"done","sweep":1,"version":1,"spans":2}`,
]

test "a blank line before or after a sweep is skipped" {
  (before, after) = each(("", "\n"), ("\n\r\n", ""), ("", " "), ("\t\r \n", " \r\t\n\r"))
  with_server(() => {
    asked = sweep("ar", 320, 500)
    expect pipe("{put_card()}\n{before}{asked}\n{after}") == card_replies
  })
}

test "a client that sends only a newline gets nothing" {
  with_server(() => { expect pipe("\n").is_empty() })
}

test "a line with anything else on it isn't blank" {
  with_server(() => {
    line = each(" x", "\u{b}", "\u{c}", "\u{a0}", "\u{0}")
    reply = write_bytes("a", "{line}\n{list_screens}\n", 1s)
    expect json.parse(reply.bytes()).at("code").text() == "not_json"
    expect reply.is_closed()
  })
}

test "a blank line keeps a connection from being idle" {
  with_server(() => {
    for _ in 0..3 {
      expect send("a", [""]).is_empty()
      wait(45s)
    }

    expect send("a", []).is_empty()
    wait(20s)
    expect send("a", []) == [`{"type":"goodbye","reason":"idle"}`]
  })
}

test "a sweep doesn't wait for the blank lines behind it" {
  with_server(() => {
    blanks = List.filled(2000, " ".repeat(99))
    lines = send("a", [put_card(), sweep("ar", 320, 500)] + blanks + [delete("home")])
    expect lines == card_replies + [`{"type":"deleted","screen":"home"}`]
  })
}

table Blank       | text: Str {
  space           | " "
  tab             | "\t"
  carriage_return | "\r"
  newline         | "\n"
}

fn blank_text(blanks: [Blank]) -> Text { blanks.map(blank => blank.text).join("") }

// A cancel's reply shows how far the sweep had got, so it notices a blank line that takes a turn.
type Step = errand(Errand) | long_sweep | cancel
type Script = List<(List<Blank>, Step)> where it.size <= 5

test "blank lines change no reply, and lose no span" (script: Script, ending: List<Blank>) {
  set_time_limit(120s)
  var plain = "{put_toolbar(13_400)}\n{sweep("en", 0, 14_000)}\n", spaced = copy plain
  for (blanks, step) in script {
    request = match step {
      :errand(errand) => request_for(errand)
      :long_sweep => sweep("en", 0, 14_000)
      :cancel => cancel(1)
    }

    plain.add("{request}\n")
    spaced.add("{blank_text(blanks)}\n{request}\n")
  }

  with_server(() => {
    expected = pipe(plain)
    kill()
    start([])
    expect pipe(spaced + blank_text(ending)) == expected
  })
}
