// What a client does in a scene, and how it reads the replies.
import json
import server/scenarios { write_bytes }

// Sends requests together on the named connection, and returns the lines that then arrive.
pub fn send(connection: Str, requests: [Text]) -> List<Text> {
  text = requests.map(request => request + "\n").join("")
  lines_of(write_bytes(connection, text, 1s).bytes().utf8_lossy())
}

pub fn lines_of(text: Str) -> List<Text> { text.lines().map(line => copy line) }

pub fn of_type(lines: [Text], name: Str) -> List<Text> {
  lines.filter(line => line.starts_with("\{\"type\":\"{name}\""))
}

pub fn without_progress(lines: [Text]) -> List<Text> {
  lines.filter(line => not line.starts_with(`{"type":"progress"`))
}

pub fn number_in(line: Str, field: Str) -> Int {
  json.parse(line).at(field).int() catch _ { panic("the field is missing") }
}
