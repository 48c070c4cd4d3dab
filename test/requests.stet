// Writes the requests that the tests send. It shares no type with the server, so that a test
// notices if a field's name, range or default changes. A field that's none isn't sent.
import json { Json }

pub data SentBox is Json {
  id: Text,
  label: Text? = none,
  max_lines: Int? = none,
  ellipsis: Bool? = none,
  text_align: Text? = none,
  flow: Text? = none,
  width: Int? = none,
  min_width: Int? = none,
  max_width: Int? = none,
  height: Int? = none,
  min_height: Int? = none,
  max_height: Int? = none,
  grow: Int? = none,
  shrink: Int? = none,
  padding: SentPadding? = none,
  gap: Int? = none,
  children: List<SentBox>? = none,
}

pub data SentPadding is Json { start: Int? = none, end: Int? = none, top: Int? = none }

pub fn row(id: Str, take children: List<SentBox>) -> SentBox { SentBox { id, children } }

pub fn column(id: Str, take children: List<SentBox>) -> SentBox {
  SentBox { id, flow: "column", children }
}

// Copies of a box, whose ids are its own followed by 0, 1, 2 and so on.
pub fn copies(count: Size, box: SentBox) -> List<SentBox> {
  List.filled_by(count, i => SentBox { ..box, id: "{box.id}{i}" })
}

// These two return a label's measurement, as JSON.
pub fn whole(width: Int, height: Int) -> Text {
  json.object().put("width", width).put("height", height).finish()
}

pub fn in_words(words: [Int], space: Int, height: Int) -> Text {
  json.object().ints("words", words).put("space", space).put("height", height).finish()
}

// `labels` has each label's name and measurement.
pub data SentEdition { name: Text, direction: Text, labels: List<(Text, Text)> }

pub fn english(take labels: List<(Text, Text)>) -> SentEdition {
  SentEdition { name: "en", direction: "ltr", labels }
}

pub fn arabic(take labels: List<(Text, Text)>) -> SentEdition {
  SentEdition { name: "ar", direction: "rtl", labels }
}

pub fn put(root: SentBox, editions: [SentEdition], screen: Str = "home") -> Text {
  encoded = json.encode_deep(root) catch _ { panic("a root this deep needs put_json") }
  put_json(encoded, editions, screen)
}

// This is for a root that a SentBox can't express, such as one with a misspelled field.
pub fn put_json(root: Str, editions: [SentEdition], screen: Str = "home") -> Text {
  var by_name = json.object()
  for edition in editions {
    var labels = json.object()
    for (name, measurement) in edition.labels { labels = labels.raw(name, measurement) }
    fields = json.object().text("direction", edition.direction).object("labels", labels)
    by_name = by_name.object(edition.name, fields)
  }

  request("put").text("screen", screen).raw("root", root).object("editions", by_name).finish()
}

pub fn preview(
  edition: Str,
  width: Int,
  height: Int? = none,
  cuts: Bool? = none,
  text: Bool? = none,
  screen: Str = "home",
) -> Text {
  json.encode(Preview { screen, edition, width, height, cuts, text })
}

pub fn sweep(edition: Str, from: Int, to: Int, height: Int? = none, cuts: Bool? = none) -> Text {
  json.encode(Sweep { screen: "home", edition, from, to, height, cuts })
}

pub fn cancel(number: Int) -> Text { request("cancel").put("sweep", number).finish() }

pub fn delete(screen: Str) -> Text { request("delete").text("screen", screen).finish() }

pub const list_screens = `{"type":"list"}`

fn request(name: Str) -> json.Writer { json.object().text("type", name) }

data Preview {
  request: Text = "preview",
  screen: Text,
  edition: Text,
  width: Int,
  height: Int?,
  cuts: Bool?,
  text: Bool?,
}

data Sweep {
  request: Text = "sweep",
  screen: Text,
  edition: Text,
  from: Int,
  to: Int,
  height: Int?,
  cuts: Bool?,
}

Preview is Json { request as "type" }
Sweep is Json { request as "type" }
