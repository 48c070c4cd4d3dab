// Places the lines of a label in a box that has already been laid out.
import ./design { Pixels }
import ./flex { Extent }
import ./screen { Node }

// x and y are measured from the screen's top left corner.
pub data Line { x: Int, y: Int, width: Int, height: Int }

// Where a box is on the screen, and whether reading begins at its right.
pub data Frame { across: Extent, top: Int, is_mirrored: Bool }

pub fn place_lines(widths: [Size], height: Pixels, node: Node, frame: Frame) -> List<Line> {
  claim result.size == widths.size
  claim every number, line in result {
    is_aligned(line, widths[number], node, frame)
      and line.y == frame.top + node.vertical.padding_before + number * height
      and line.height == height
  }

  room = frame.across.size - node.horizontal.padding()
  List.filled_by(widths.size, number => {
    width = if node.ellipsis { min(widths[number], max(room, 0)) } else { widths[number] }
    unused = max(room - width, 0)
    offset = match node.text_align {
      :start => 0
      :center => unused / 2
      :end => unused
    }

    inset = node.horizontal.padding_before + offset
    Line {
      x: if frame.is_mirrored {
        frame.across.end() - inset - width
      } else {
        frame.across.start + inset
      },
      y: frame.top + node.vertical.padding_before + number * height,
      width,
      height,
    }
  })
}

// Whether a line has the right width and x, given how wide its words and spaces are.
pub spec fn is_aligned(line: Line, full_width: Int, node: Node, frame: Frame) -> Bool {
  left = line.x - frame.across.start
  right = frame.across.size - left - line.width

  // How far the line is from the padding, where reading begins and where it ends.
  before = (if frame.is_mirrored { right } else { left }) - node.horizontal.padding_before
  after = (if frame.is_mirrored { left } else { right }) - node.horizontal.padding_after
  room = before + line.width + after
  if full_width > room {
    return before == 0 and line.width == if node.ellipsis { max(room, 0) } else { full_width }
  }

  line.width == full_width and match node.text_align {
    :start => before == 0
    :center => before <= after <= before + 1
    :end => after == 0
  }
}
