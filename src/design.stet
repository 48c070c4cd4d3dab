// A screen as the designers' tool sends it. Each value's range is checked as it's read, and
// screen.stet checks that the values make sense together.
import json { Json }
import ./label_size { LabelSize }

pub type Name = Text where 1 <= it.size <= 200
pub type Pixels = Int where 0 <= it <= 100_000
pub type Weight = Int where 0 <= it <= 1000
pub type LineLimit = Int where 1 <= it <= 1000

// The width of each word, in reading order.
pub type Words = List<Pixels> where 1 <= it.size <= 1000

// How a box arranges its children. `wrap` is a row that starts a new band of them, below, when it
// runs out of room.
pub type Flow = row | column | wrap

// Where children go along a row or a column, if they leave some of it empty.
pub type Justify = start | center | end | between

// Where each child goes across a row or a column.
pub type Align = stretch | start | center | end

// Where each line of a label goes across its box.
pub type TextAlign = start | center | end

// `start` is the side where reading begins.
pub data Padding { start: Pixels = 0, end: Pixels = 0, top: Pixels = 0, bottom: Pixels = 0 }

// A box, with everything inside it.
pub data Element {
  id: Name,
  label: Name? = none,
  max_lines: LineLimit = 1,
  ellipsis: Bool = false,
  text_align: TextAlign = :start,
  children: List<Element> = [],
  flow: Flow = :row,
  width: Pixels? = none,
  min_width: Pixels = 0,
  max_width: Pixels? = none,
  height: Pixels? = none,
  min_height: Pixels = 0,
  max_height: Pixels? = none,
  grow: Weight = 0,
  shrink: Weight = 0,
  padding: Padding = Padding {},
  gap: Pixels = 0,
  justify: Justify = :start,
  align: Align = :stretch,
  never_mirror: Bool = false,
}

pub type Direction = ltr | rtl

// One language's reading direction and measurements.
pub data Edition { direction: Direction, labels: Map<Text, LabelSize> = Map() }

pub Element is Json
pub Edition is Json
