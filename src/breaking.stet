// Breaks a label's words into lines.
import ./design { LineLimit, Pixels, Words }

// The width of these words on one line.
pub fn line_width(words: [Pixels], space: Pixels) -> Int {
  claim result == width_of(words, space)

  words.sum() + (words.size - 1) * space
}

// Returns the number of words on each line. Each takes as many as fit the room, and at least one.
// The last line allowed takes all that are left.
pub fn lines(words: Words, space: Pixels, max_lines: LineLimit, room: Int) -> List<Size> {
  claim result == greedy(words, space, max_lines, room)
  claim has_each_word_once(result, words) and result.size <= max_lines

  var counts = List<Size>(), start = 0
  while start < words.size {
    invariant counts + greedy(words[start..], space, max_lines - counts.size, room)
      == greedy(words, space, max_lines, room)

    rest = words[start..]
    count = if counts.size + 1 == max_lines {
      rest.size
    } else {
      max(fitting(rest, space, room), 1)
    }

    counts.push(count)
    start += count
  }

  counts
}

// How many lines that makes. A sweep needs only this, and counts them without building the list.
pub fn line_count(words: Words, space: Pixels, max_lines: LineLimit, room: Int) -> Size {
  claim result == greedy(words, space, max_lines, room).size

  var start = 0
  for count in 1..max_lines {
    invariant start < words.size
    invariant count - 1 + greedy(words[start..], space, max_lines - count + 1, room).size
      == greedy(words, space, max_lines, room).size

    start += max(fitting(words[start..], space, room), 1)
    if start == words.size { return count }
  }

  max_lines
}

// The width of each line, given the number of words on each.
pub fn line_widths(words: [Pixels], space: Pixels, counts: [Size]) -> List<Size> {
  claim result.size == counts.size
  claim every number, width in result { width_of_line(number, counts, words, space) == width }

  var widths = List<Size>(), start = 0
  for count in counts {
    invariant start == counts[..widths.size].sum()

    widths.push(line_width(words[start..start + count], space))
    start += count
  }

  widths
}

// The narrowest room in which the words fit on at most `max_lines` lines.
pub fn least_room(words: Words, space: Pixels, max_lines: LineLimit) -> Int {
  claim is_least_room(result, words, space, max_lines)

  var too_narrow = -1, enough = line_width(words, space)
  while enough - too_narrow > 1 {
    invariant greedy_fits(words, space, max_lines, enough)
      and not greedy_fits(words, space, max_lines, too_narrow)

    middle = (too_narrow + enough) / 2
    if can_fit(words, space, max_lines, middle) { enough = middle } else { too_narrow = middle }
  }

  enough
}

fn can_fit(words: [Pixels], space: Pixels, max_lines: LineLimit, room: Int) -> Bool {
  claim result == greedy_fits(words, space, max_lines, room)

  var start = 0
  for used in 0..max_lines {
    invariant greedy_fits(words, space, max_lines, room)
      == if used == max_lines {
        start == words.size
      } else {
        greedy_fits(words[start..], space, max_lines - used, room)
      }

    count = fitting(words[start..], space, room)
    if count == 0 { break }
    start += count
  }

  start == words.size
}

// How many of these words, from the first, fit on one line.
fn fitting(words: [Pixels], space: Pixels, room: Int) -> Size {
  claim result == most_that_fit(words, space, room)

  var next_start = 0
  for at, word in words {
    invariant next_start == width_of(words[..at], space) + space
    invariant at == 0 or width_of(words[..at], space) <= room

    if next_start + word > room { return at }
    next_start += word + space
  }

  words.size
}

// Text needs more than its room only if no way of breaking it would fit. Otherwise every line fits.
pub proof fn fits_if_any_way_does(
  words: Words,
  space: Pixels,
  max_lines: LineLimit,
  room: Int,
  least: Int,
  way: [Size],
) {
  require is_least_room(least, words, space, max_lines)
  claim if least > room and way.size <= max_lines { not all_fit(way, words, space, room) }
  claim if least <= room {
    all_fit(greedy(words, space, max_lines, room), words, space, room)
  }

  if least <= room {
    greedy_is_best(greedy(words, space, max_lines, least), words, 0, space, max_lines, least, room)
  } else if way.size <= max_lines and all_fit(way, words, space, room) {
    greedy_is_best(way, words, 0, space, max_lines, room, least - 1)
  }
}

// ## What the claims mean

// A way of breaking words is the number on each line, so they can't get out of order.
pub spec fn has_each_word_once(way: [Size], words: [Pixels]) -> Bool {
  way.sum() == words.size and every count in way { count >= 1 }
}

// These lines hold all the words, and none is wider than the room.
pub spec fn all_fit(way: [Size], words: [Pixels], space: Pixels, room: Int) -> Bool {
  count = way.first() else return words.is_empty()
  1 <= count <= words.size
    and width_of(words[..count], space) <= room
    and all_fit(way[1..], words[count..], space, room)
}

pub spec fn width_of(words: [Pixels], space: Pixels) -> Int {
  words.sum() + (words.size - 1) * space
}

// The width of the words that a way of breaking puts on one of its lines, if there are such words.
pub spec fn width_of_line(number: Int, way: [Size], words: [Pixels], space: Pixels) -> Int? {
  count = try way.get(number)
  start = way[..number].sum()
  if 0 <= start <= words.size - count { width_of(words[start..start + count], space) } else { none }
}

// Each line takes as many words as fit and at least one, and the last allowed takes the rest.
pub spec fn greedy(words: [Pixels], space: Pixels, max_lines: Int, room: Int) -> [Size] {
  decreases words.size
  claim has_each_word_once(result, words) and result.size <= max(max_lines, 1)

  if words.is_empty() { return [] }
  count = if max_lines <= 1 { words.size } else { max(most_that_fit(words, space, room), 1) }
  [count] + greedy(words[count..], space, max_lines - 1, room)
}

spec fn most_that_fit(words: [Pixels], space: Pixels, room: Int) -> Int {
  claim 0 <= result <= words.size
  claim result == 0 or width_of(words[..result], space) <= room
  claim every count in result + 1..=words.size { width_of(words[..count], space) > room }

  if words.is_empty() or width_of(words, space) <= room { return words.size }
  most_that_fit(words[..words.size - 1], space, room)
}

pub spec fn is_least_room(room: Int, words: [Pixels], space: Pixels, max_lines: LineLimit) -> Bool {
  greedy_fits(words, space, max_lines, room) and not greedy_fits(words, space, max_lines, room - 1)
}

spec fn greedy_fits(words: [Pixels], space: Pixels, max_lines: Int, room: Int) -> Bool {
  all_fit(greedy(words, space, max_lines, room), words, space, room)
}

// ## For the proof

// With as much room or more, the greedy lines never fall behind those of any way that fits. So far
// they're `ahead` by this many words.
proof fn greedy_is_best(
  way: [Size],
  words: [Pixels],
  ahead: Int,
  space: Pixels,
  max_lines: Int,
  room: Int,
  more_room: Int,
) {
  require all_fit(way, words, space, room) and way.size <= max_lines
  require 0 <= ahead <= words.size and room <= more_room
  claim greedy_fits(words[ahead..], space, max_lines, more_room)

  if way.first() is some(count) and ahead < words.size {
    if ahead >= count {
      greedy_is_best(way[1..], words[count..], ahead - count, space, max_lines, room, more_room)
    } else {
      rest = words[ahead..]
      prove width_of(rest[..count - ahead], space) <= room
      if max_lines > 1 {
        taken = most_that_fit(rest, space, more_room)
        greedy_is_best(
          way[1..],
          words[count..],
          ahead + taken - count,
          space,
          max_lines - 1,
          room,
          more_room,
        )
      }
    }
  }
}
