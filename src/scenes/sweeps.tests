// What a sweep sends, which version it uses, and how it shares its connection.
import tasks
import server/scenarios
import /src/main { with_server }
import /test/requests { cancel, preview, sweep }
import ./client {
  Errand, number_in, of_type, request_for, send, start_paused_sweep, without_progress,
}
import ./screens { put_toolbar }

with scenarios

test "a sweep streams its spans, and says when it's done" {
  with_server(() => {
    expect send("a", [put_toolbar(60), sweep("en", 90, 20_000)])[1..] == [
      `{"type":"started","sweep":1,"version":1}`,
      `{"type":"span","sweep":1,"from":90,"to":99,"box":"title","container":"bar",`
        + `"axis":"horizontal","pixels":10}`,
      `{"type":"progress","sweep":1,"width":13423}`,
      `{"type":"done","sweep":1,"version":1,"spans":1}`,
    ]
  })
}

test "a sweep can be given the screen's height" {
  with_server(() => {
    lines = send("a", [put_toolbar(60), sweep("en", 200, 300, height: 15)])
    expect lines[2].ends_with(
      `"from":200,"to":300,"box":"title","container":"title","axis":"vertical","pixels":5}`
    )
  })
}

test "a backward range is refused, and so is a 65th sweep" {
  set_time_limit(120s)
  with_server(() => {
    expect send("a", [put_toolbar(60), sweep("en", 2, 1)])[1].contains(`"code":"bad_request"`)

    // These are long enough that the first is still running when the last is read.
    sweeps = List.filled(65, sweep("en", 100, 100_000))
    cancels = List.filled_by(64, i => cancel(i + 1))
    lines = without_progress(send("a", sweeps + cancels))
    expect lines[64].contains(`"code":"too_many_sweeps"`)
    expect of_type(lines, "canceled").size == 64
  })
}

test "a sweep keeps its version, while later requests are answered from the new one" {
  with_server(() => {
    lines = send("a", [
      put_toolbar(30_000),
      sweep("en", 0, 40_000),
      put_toolbar(70),
      preview("en", 9),
      sweep("en", 0, 500),
    ])
    expect without_progress(lines)[3].starts_with(`{"type":"layout","version":2,`)
    expect of_type(lines, "span").map(line => number_in(line, "to")) == [30_039, 109]
    expect of_type(lines, "done").map(line => number_in(line, "version")) == [1, 2]
  })
}

test "sweeps that race with uploads each report on one version" {
  with_server(() => {
    // Each title stops overflowing in its sweep's second batch.
    replies = simulate(only: [], () => tasks.map_index(2, i => {
      send("client-{i}", [put_toolbar(13_400 + i), sweep("en", 0, 13_500)])
    }))

    for lines in replies {
      version = number_in(of_type(lines, "started")[0], "version")
      author = replies.find_where(other => number_in(other[0], "version") == version)
        else panic("nobody uploaded that version")
      expect of_type(lines, "span")
          .map(line => (number_in(line, "from"), number_in(line, "to"), number_in(line, "pixels")))
        == [(0, 13_439 + author, 13_440 + author)]
      expect number_in(of_type(lines, "done")[0], "version") == version
    }
  })
}

// This one is cheap, so that the simulation can try many more orders.
test "short sweeps that race with uploads each report on the version that they name" {
  with_server(() => {
    replies = simulate(only: [], () => tasks.map_index(3, i => send("client-{i}", [
      put_toolbar(i),
      sweep("en", 0, 0),
    ])))
    for lines in replies {
      author = number_in(lines[2], "pixels") - 40
      expect number_in(lines[1], "version") == number_in(replies[author][0], "version")
      expect number_in(lines[3], "version") == number_in(lines[1], "version")
    }
  })
}

test "an upload in the middle of a sweep doesn't reach it, and previews don't wait for it" {
  with_server(() => {
    start_paused_sweep("a")
    expect send("b", [put_toolbar(60), preview("en", 9)])[1]
      .starts_with(`{"type":"layout","version":2`)

    lines = send("a", [])
    expect of_type(lines, "span").map(line => number_in(line, "to")) == List.filled_by(400, i => i)
    expect lines.last() == `{"type":"done","sweep":1,"version":1,"spans":400}`
  })
}

test "a short sweep doesn't wait for a long one" {
  with_server(() => {
    lines = send("a", [put_toolbar(60), sweep("en", 0, 30_000), sweep("en", 0, 10)])
    expect of_type(lines, "done").map(line => number_in(line, "sweep")) == [2, 1]
  })
}

test "a sweep doesn't wait for the previews behind it" {
  with_server(() => {
    lines = send("a", [put_toolbar(60), sweep("en", 0, 500)] + List.filled(200, preview("en", 320)))
    expect of_type(lines, "layout").size == 200
    expect of_type(lines[..100], "done").size == 1
  })
}

// A sweep ends each of its turns with one of these.
fn is_status(line: Str) -> Bool {
  line.starts_with(`{"type":"progress"`) or line.starts_with(`{"type":"done"`)
}

test "requests and sweeps take turns, whatever the requests are" (pattern: [Errand; 3]) {
  set_time_limit(120s)
  with_server(() => {
    backlog = List.filled_by(30, i => request_for(pattern[i % 3]))
    lines = send("a", [put_toolbar(60), sweep("en", 100, 14_000)] + backlog)
    turns = lines[2..].filter(line => not line.starts_with(`{"type":"span"`))
    expect turns.count(line => not is_status(line)) == backlog.size

    // Until one of the two runs out of work, neither goes on for long without the other.
    last_reply = turns.find_last_where(line => not is_status(line)) else panic("no replies")
    first_done = turns.find_where(line => line.starts_with(`{"type":"done","sweep":1,`))
      else panic("the sweep didn't finish")
    runs = turns[..=min(last_reply, first_done)].chunks_by(is_status)
    expect runs.all(run => run.size <= if is_status(run[0]) { 1 } else { 5 })
  })
}
