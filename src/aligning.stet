// Places the lines of a label in a box that has already been laid out.
import ./design { Pixels }
import ./flex { Extent }
import ./screen { Node }

// x and y are measured from the screen's top left corner.
pub data Line { x: Int, y: Int, width: Int, height: Int }

// Where a box is on the screen, and whether reading begins at its right.
pub data Frame { across: Extent, top: Int, is_mirrored: Bool }

pub fn place_lines(widths: [Int], height: Pixels, node: Node, frame: Frame) -> List<Line> {
  room = frame.across.size - node.horizontal.padding()
  List.filled_by(widths.size, number => {
    width = if node.ellipsis { min(widths[number], max(room, 0)) } else { widths[number] }
    unused = max(room - width, 0)
    offset = match node.text_align {
      :start => 0
      :center => unused / 2
      :end => unused
    }

    inset = node.horizontal.padding_before + offset
    Line {
      x: if frame.is_mirrored {
        frame.across.end() - inset - width
      } else {
        frame.across.start + inset
      },
      y: frame.top + node.vertical.padding_before + number * height,
      width,
      height,
    }
  })
}
