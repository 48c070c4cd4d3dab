const sample: Words = [50, 30, 40, 60, 20]

expect [1, 2, 3, 4, 1000].map(max_lines => least_room(sample, 10, max_lines))
  == [240, 140, 90, 80, 60]

test "a line takes as many words as fit, and at least one" {
  expect lines(sample, 10, 1000, 240) == [5]
  expect lines(sample, 10, 1000, 239) == [4, 1]
  expect lines(sample, 10, 1000, 55) == [1, 1, 1, 1, 1]
}

test "the last line allowed takes all that are left" {
  expect lines(sample, 10, 1, 80) == [5]
  expect lines(sample, 10, 2, 80) == [1, 4]
}

test "words with no width fit in no room, but not in less, or after a word that's too wide" {
  expect least_room([0, 0, 0], 0, 3) == 0
  expect lines([0, 0, 0], 0, 3, 0) == [3]
  expect lines([0, 0, 0], 0, 3, -1) == [1, 1, 1]
  expect lines([9, 0, 0], 0, 3, 8) == [1, 2]
}

test "the widest words can be broken" {
  words: Words = List.filled(1000, 100_000)
  expect least_room(words, 100_000, 1) == 199_900_000
  expect least_room(words, 100_000, 999) == 300_000
  expect least_room(words, 100_000, 1000) == 100_000
}

// Every way to put this many words on lines.
fn all_ways(count: Size) -> List<List<Size>> {
  if count == 0 { return [[]] }
  var ways = List<List<Size>>()
  for first in 1..=count {
    for rest in all_ways(count - first) { ways.push([first] + rest) }
  }

  ways
}

fn widest_line(way: [Size], words: [Pixels], space: Pixels) -> Int {
  count = way.first() else return 0
  max(words[..count].sum() + (count - 1) * space, widest_line(way[1..], words[count..], space))
}

// These are so small that ties and exact fits are common.
type Small = Int where 0 <= it <= 7

test "the lines fit unless no way of breaking the words would" (
  widths: [Small; 8],
  last: Small,
  space: Small,
  breaks: Small,
) {
  words: Words = widths[..=last].map(width => Pixels(width))
  max_lines = breaks + 1
  ways = all_ways(words.size).filter(way => way.size <= max_lines)
  least = least_room(words, space, max_lines)
  expect ways.map(way => widest_line(way, words, space)).min() == least

  for room in -1..=line_width(words, space) + 1 {
    chosen = lines(words, space, max_lines, room)
    expect ways.has(chosen)
    expect line_count(words, space, max_lines, room) == chosen.size
    expect (widest_line(chosen, words, space) <= room) == (room >= least)
  }
}
