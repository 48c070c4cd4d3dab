// Storing, listing and deleting screens.
import json
import runtime
import tasks
import server/scenarios
import /src/main { with_server }
import /test/requests {
  SentBox, SentEdition, arabic, delete, english, in_words, list_screens, preview, put, put_json,
  row, sweep, whole,
}
import ./client { number_in, outcome, send }
import ./screens { put_toolbar, text_box }

with scenarios

test "each upload makes a new version" {
  with_server(() => {
    expect send("a", [put_toolbar(60)]) == [`{"type":"stored","screen":"home","version":1}`]
    expect send("b", [put_toolbar(70)]) == [`{"type":"stored","screen":"home","version":2}`]
  })
}

test "clients that upload at once each get a different version" {
  with_server(() => {
    replies =
      simulate(only: [], () => tasks.map_index(3, i => send("client-{i}", [put_toolbar(i)])))
    expect replies.map(lines => number_in(lines[0], "version")).sorted() == [1, 2, 3]
  })
}

test "a refused upload leaves the last version in place" {
  with_server(() => {
    repeats_an_id = put(row("bar", [SentBox { id: "bar" }]), [english([])])
    replies = send("a", [put_toolbar(60), repeats_an_id, preview("en", 320)])
    expect replies[1].contains(`"code":"bad_screen"`)
    expect number_in(replies[2], "version") == 1
  })
}

test "a bad request says what's wrong, and the connection carries on" {
  with_server(() => {
    misspelled = put_json(`{"id":"bar","children":[{"id":"logo","widht":40}]}`, [english([])])
    replies = send("a", [put_toolbar(-1), misspelled, put_toolbar(60)])
    expect replies[0].starts_with(`{"type":"error","code":"bad_request",`)
    expect replies[0].contains(`editions.en.labels.hello.width\": must be 0 to 100000`)
    expect replies[1].contains("root.children[0].widht")
    expect number_in(replies[2], "version") == 1
  })
}

test "a deleted screen is gone, and its version's number isn't used again" {
  with_server(() => {
    lines = send("a", [put_toolbar(60), delete("home"), delete("home"), preview("en", 9)])
    expect lines[2..].all(line => line.contains(`"code":"no_such_screen"`))
    expect send("a", [put_toolbar(60), put_toolbar(60, screen: "about"), list_screens])[2]
      == `{"type":"screens","screens":[{"screen":"about","version":3},{"screen":"home","version":2}]}`
  })
}

// test/run.stet does this with real memory, and the largest screens.
test "when memory is short, uploads and sweeps are refused, but previews and deletions work" {
  with_server(() => {
    _ = send("a", [put_toolbar(60)])
    runtime.simulate_memory_shortage(true)
    replies = send("a", [put_toolbar(70), sweep("en", 0, 9), preview("en", 9), delete("home")])
    expect replies[..2].all(line => line.starts_with(`{"type":"error","code":"full",`))
    expect replies[2].starts_with(`{"type":"layout","version":1,`)
    expect replies[3..] == [`{"type":"deleted","screen":"home"}`]

    // The refused requests used up no numbers.
    runtime.simulate_memory_shortage(false)
    expect send("a", [put_toolbar(60), sweep("en", 0, 9)])[1]
      == `{"type":"started","sweep":1,"version":2}`
  })
}

test "a measurement that no box shows has to be valid, but its words don't count" {
  set_time_limit(120s)
  with_server(() => {
    used: List<(Text, Text)> = [("t", whole(50, 20))]
    unused = List.filled_by(101, i => ("u{i}", in_words(List.filled(1000, 1), 1, 20)))
    expect outcome(put(text_box(), [arabic(used + unused)])) == "stored"
    expect outcome(put(text_box(), [arabic(used + [("u", `{"height":20}`)])])) == "bad_request"
  })
}

test "a name's length is counted in bytes" {
  with_server(() => {
    longest = "ع".repeat(100)
    expect outcome(put(SentBox { id: longest }, [arabic([])])) == "stored"
    expect outcome(put(SentBox { id: "{longest}a" }, [arabic([])])) == "bad_request"

    root = SentBox { id: "a" }
    expect outcome(put(root, [SentEdition { ..arabic([]), name: longest }])) == "stored"
    expect outcome(put(root, [SentEdition { ..arabic([]), name: "{longest}a" }])) == "bad_screen"
  })
}

fn refusal_message(root: SentBox) -> Text {
  json.parse(send("a", [put(root, [arabic([])])])[0]).at("message").text()
}

test "a box with several faults is refused for the first of them" {
  with_server(() => {
    sizes = SentBox { id: "a", min_width: 5, width: 4, min_height: 5, height: 4 }
    expect refusal_message(SentBox { ..sizes, ellipsis: true, text_align: "end" })
      == "box a has max_lines or an ellipsis, but no label"
    expect refusal_message(SentBox { ..sizes, text_align: "end" })
      == "box a has a text_align, but no label"
    expect refusal_message(sizes) == "box a needs min_width <= width <= max_width"
    expect refusal_message(SentBox { ..sizes, min_width: none })
      == "box a needs min_height <= height <= max_height"
    expect outcome(put(SentBox { ..sizes, min_width: none, min_height: none }, [arabic([])]))
      == "stored"
  })
}
