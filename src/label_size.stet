// How an edition measures a label, and what follows from that in each of its two forms.
import json { Json }
import ./breaking
import ./design { LineLimit, Pixels, Words }

// Only a label that's measured in words can break. `space` goes between neighbors on a line.
pub type Form = whole(width: Pixels) | in_words(words: Words, space: Pixels)

// `height` is that of one line.
pub data LabelSize { form: Form, height: Pixels }

// A label that's measured whole counts as one word.
pub fn LabelSize.word_count(self) -> Size {
  match @form {
    :whole(_) => 1
    :in_words(words, _) => words.size
  }
}

// How much work it is to break the label into lines.
pub fn LabelSize.words_to_break(self) -> Size {
  match @form {
    :whole(_) => 0
    :in_words(words, _) => words.size
  }
}

// The label's width on one line.
pub fn LabelSize.full_width(self) -> Int {
  match @form {
    :whole(width) => width
    :in_words(words, space) => breaking.line_width(words, space)
  }
}

// The narrowest room that the label fits in.
pub fn LabelSize.least_width(self, max_lines: LineLimit) -> Int {
  claim @is_least_width(result, max_lines)

  match @form {
    :whole(width) => width
    :in_words(words, space) => breaking.least_room(words, space, max_lines)
  }
}

// The number of words on each line. It's none for a label that's measured whole.
pub fn LabelSize.lines(self, max_lines: LineLimit, room: Int) -> List<Size>? {
  match @form {
    :whole(_) => none
    :in_words(words, space) => breaking.lines(words, space, max_lines, room)
  }
}

// The width of each line, given the number of words on each.
pub fn LabelSize.line_widths(self, counts: [Size]) -> List<Size> {
  claim every number, width in result { @width_of_line(number, counts) == width }

  match @form {
    :whole(width) => [width]
    :in_words(words, space) => breaking.line_widths(words, space, counts)
  }
}

// ## In JSON

// A measurement's form is told by which fields it has, and a null counts as left out.
pub data SentSize is Json {
  width: Pixels? = none,
  words: Words? = none,
  space: Pixels? = none,
  height: Pixels,
}
  where (width is none) != (words is none) and (words is none) == (space is none),
    "needs either width, or words and space"

pub LabelSize is StandIn {
  fn stand_in(self) -> SentSize {
    match @form {
      :whole(width) => SentSize { width, height: @height }
      :in_words(words, space) => SentSize { words, space, height: @height }
    }
  }

  fn from_stand_in(take sent: SentSize) -> LabelSize? {
    // Every measurement that's valid is read, and nothing about it is lost.
    claim result is some(size) and size.stand_in() == old sent

    SentSize { width, words, space, height } = take sent
    if width is some(pixels) { return LabelSize { form: :whole(pixels), height } }
    LabelSize { form: :in_words(try words, try space), height }
  }
}

// ## What the claims mean

pub spec fn LabelSize.is_least_width(self, least: Int, max_lines: LineLimit) -> Bool {
  match @form {
    :whole(width) => least == width
    :in_words(words, space) => breaking.is_least_room(least, words, space, max_lines)
  }
}

pub spec fn LabelSize.width_of_line(self, number: Int, counts: [Size]) -> Int? {
  match @form {
    :whole(width) => width
    :in_words(words, space) => breaking.width_of_line(number, counts, words, space)
  }
}
