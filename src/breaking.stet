// Breaks a label's words into lines.
import ./design { LineLimit, Pixels, Words }

// The width of these words on one line.
pub fn line_width(words: [Pixels], space: Pixels) -> Int { words.sum(word => word + space) - space }

// Returns the number of words on each line. Each takes as many as fit the room, and at least one.
// The last line allowed takes all that are left.
pub fn lines(words: Words, space: Pixels, max_lines: LineLimit, room: Int) -> List<Size> {
  var counts = List<Size>(), start = 0
  while start < words.size {
    rest = words[start..]
    count = if counts.size + 1 == max_lines {
      rest.size
    } else {
      max(fitting(rest, space, room), 1)
    }

    counts.push(count)
    start += count
  }

  counts
}

// The narrowest room in which the words fit on at most `max_lines` lines.
pub fn least_room(words: Words, space: Pixels, max_lines: LineLimit) -> Int {
  var too_narrow = -1, enough = line_width(words, space)
  while enough - too_narrow > 1 {
    middle = (too_narrow + enough) / 2
    if can_fit(words, space, max_lines, middle) { enough = middle } else { too_narrow = middle }
  }

  enough
}

fn can_fit(words: [Pixels], space: Pixels, max_lines: LineLimit, room: Int) -> Bool {
  var start = 0
  for _ in 0..max_lines {
    count = fitting(words[start..], space, room)
    if count == 0 { break }
    start += count
  }

  start == words.size
}

// How many of these words, from the first, fit on one line.
fn fitting(words: [Pixels], space: Pixels, room: Int) -> Size {
  var next_start = 0
  for at, word in words {
    if next_start + word > room { return at }
    next_start += word + space
  }

  words.size
}
