// Lays out one edition of a screen at one size. Labels, measures and extents are listed in the
// order of its nodes.
import ./aligning { Line }
import ./breaking { greedy, has_each_word_once }
import ./design { Direction, Pixels }
import ./flex { Extent }
import ./label_size { LabelSize }
import ./measure { Measures, speaks_for }
import ./mirror { is_inside_mark }
import ./place { is_filled, keeps_limits }
import ./refusal { Refusal }
import ./screen { Screen }
import ./wrapping { WrappedRows, has_the_children }

// The part of the work that's the same at every size.
pub type Plan {
  pub readonly screen: Frozen<Screen>,
  pub readonly direction: Direction,
  pub readonly labels: List<LabelSize?>,
  pub readonly widths: Measures,
}
  claim speaks_for(@widths.demands, @screen.nodes, :horizontal)
  claim @labels.size == @screen.nodes.size and @widths.contents.size == @labels.size
  claim every i, node in @screen.nodes { (@labels[i] is none) == (node.label is none) }
  claim every i, node in @screen.nodes {
    if @labels[i] is some(label) {
      label.is_least_width(@widths.contents[i].least, node.max_lines)
    }
  }

pub fn Plan.new(screen: Frozen<Screen>, edition_name: Str) -> Plan {
  claim fails == not screen.editions.has(edition_name)
  claim if succeeds { identical(result.screen, screen) }
  claim if succeeds { result.direction == screen.editions[edition_name].direction }
  claim if succeeds {
    every i, node in screen.nodes {
      if node.label is some(label) {
        result.labels.get(i) is some(some(size))
          and screen.editions[edition_name].labels.get(label) == size
      } else {
        result.labels.get(i) is some(none)
      }
    }
  }

  edition = screen.editions.get(edition_name)
    else fail Refusal(:no_such_edition, "the screen has no edition {edition_name}")
  labels = screen.nodes.map(node => node.label.map(label => edition.labels[label]))
  widths = measure.boxes(screen.nodes, :horizontal, Map(), at => {
    measure.label_width(try labels[at], screen.nodes[at])
  })

  Plan { screen, direction: edition.direction, labels, widths }
}

pub spec fn Plan.differs_only_in_direction(self, other: Plan) -> Bool {
  identical(other, Plan { ..self, direction: other.direction })
}

// With no height, the screen scrolls, and so it's as tall as it needs to be.
pub data Viewport { width: Pixels, height: Pixels? = none }

// Where the boxes go when they're read from left to right. `broken` has the boxes whose text is
// taller than it would be on one line.
pub data Layout {
  horizontal: List<Extent>,
  vertical: List<Extent>,
  heights: Measures,
  wrapped: WrappedRows,
  broken: List<Size>,
}

pub fn Plan.lay_out(self, viewport: Viewport) -> Layout {
  claim keeps_limits(result.horizontal, @screen.nodes, :horizontal)
  claim keeps_limits(result.vertical, @screen.nodes, :vertical)

  // No pixel is lost in any row or column.
  claim every at in 0..@screen.nodes.size {
    is_filled(at, result.horizontal, @screen.nodes, @widths.demands, :horizontal, result.wrapped)
      and is_filled(
        at, result.vertical, @screen.nodes, result.heights.demands, :vertical, result.wrapped,
      )
  }

  claim speaks_for(result.heights.demands, @screen.nodes, :vertical)
  claim has_the_children(result.wrapped, @screen.nodes)

  nodes = @screen.nodes
  var wrapped: WrappedRows = Map()
  horizontal = place.extents(nodes, @widths.demands, :horizontal, viewport.width, edit wrapped)
  var broken = List<Size>()
  heights = measure.boxes(nodes, :vertical, wrapped, at => {
    label = try @labels[at]
    line_count = @line_count(at, label, horizontal[at].size)

    // Blame looks for the height that breaking adds, and lines with no height add none.
    if line_count > 1 and label.height > 0 { broken.push(at) }
    measure.label_height(label, line_count)
  })

  vertical = place.extents(nodes, heights.demands, :vertical, viewport.height, edit wrapped)
  Layout { horizontal, vertical, heights, wrapped, broken }
}

fn Plan.line_count(self, at: Size, label: LabelSize, width: Int) -> Size {
  // This runs at every width of a sweep, and most labels can't break.
  :in_words(words, space) = label.form else return 1
  node = @screen.nodes[at]
  if node.max_lines == 1 { return 1 }
  breaking.line_count(words, space, node.max_lines, room: width - node.horizontal.padding())
}

// x and y are measured from the screen's top left corner. `lines` has the number of words on each
// line, if the box has a label that's measured in words. Only typeset.stet sets `text`.
pub data Rectangle {
  id: Text,
  x: Int,
  y: Int,
  width: Int,
  height: Int,
  lines: List<Size>? = none,
  text: List<Line>? = none,
}

pub fn Plan.rectangles(self, viewport: Viewport) -> List<Rectangle> {
  claim result.size == @screen.nodes.size

  // No box is ever smaller than its minimum, or larger than its maximum.
  claim every i, node in @screen.nodes {
    result[i].id == node.id
      and node.horizontal.allows(result[i].width)
      and node.vertical.allows(result[i].height)
  }

  // Every word is on exactly one line, and there are never more lines than the box allows.
  claim every i, node in @screen.nodes {
    if @labels[i] is some(label) and label.form is :in_words(words, space) {
      result[i].lines is some(lines)
        and has_each_word_once(lines, words)
        and lines.size <= node.sent.max_lines
        and lines
          == greedy(words, space, node.max_lines, result[i].width - node.horizontal.padding())
    } else {
      result[i].lines is none
    }
  }

  // Each box has its size and place from the layout, counted from where its parent begins reading.
  claim if @lay_out(viewport) returns laid {
    every i, node in @screen.nodes {
      result[i].width == laid.horizontal[i].size
        and result[i].height == laid.vertical[i].size
        and result[i].y == laid.vertical[i].start
        and if node.parent is some(parent) {
          laid.horizontal[i].start - laid.horizontal[parent].start
            == if @direction is :ltr or is_inside_mark(@screen.value, i) {
              result[i].x - result[parent].x
            } else {
              result[parent].x + result[parent].width - (result[i].x + result[i].width)
            }
        }
    }
  }

  layout = @lay_out(viewport)
  horizontal = match @direction {
    :ltr => layout.horizontal
    :rtl => mirror.flip(@screen.value, layout.horizontal, viewport.width)
  }

  List.filled_by(@screen.nodes.size, at => Rectangle {
    id: @screen.nodes[at].id,
    x: horizontal[at].start,
    y: layout.vertical[at].start,
    width: horizontal[at].size,
    height: layout.vertical[at].size,
    lines: @lines(at, horizontal[at].size),
  })
}

fn Plan.lines(self, at: Size, width: Int) -> List<Size>? {
  label = try @labels[at]
  node = @screen.nodes[at]
  label.lines(node.max_lines, room: width - node.horizontal.padding())
}
