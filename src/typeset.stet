// Adds the place of each line of text to a preview's rectangles.
import ./aligning { Frame, Line, is_aligned }
import ./flex { Extent }
import ./layout { Plan, Rectangle, Viewport }
import ./mirror { is_inside_mark }

// The plan's rectangles, with the place of each line in every box that has a label.
pub fn rectangles_with_text(plan: Plan, viewport: Viewport) -> List<Rectangle> {
  // Asking for text changes nothing else about a box, and each line is where the rules put it.
  claim result.size == plan.screen.nodes.size
  claim if plan.rectangles(viewport) returns plain {
    every i, box in result { box == Rectangle { ..plain[i], text: box.text } }
  }

  claim every i, box in result { has_its_text(plan, i, box) }

  is_protecting = mirror.protecting(plan.screen.value)
  var boxes = plan.rectangles(viewport)
  for at, edit box in boxes {
    box.text =
      placed_lines(plan, at, box, is_mirrored: plan.direction is :rtl and not is_protecting[at])
  }

  boxes
}

// The lines of a label that's measured whole.
const one_word: List<Size> = [1]

fn placed_lines(plan: Plan, at: Size, box: Rectangle, is_mirrored: Bool) -> List<Line>? {
  label = try plan.labels[at]
  frame = Frame { across: Extent { start: box.x, size: box.width }, top: box.y, is_mirrored }
  aligning.place_lines(
    label.line_widths(box.lines else one_word),
    label.height,
    plan.screen.nodes[at],
    frame,
  )
}

// ## What the claims mean

spec fn has_its_text(plan: Plan, at: Int, box: Rectangle) -> Bool {
  node = plan.screen.nodes.get(at) else return false
  some(some(label)) = plan.labels.get(at) else return box.text is none
  text = box.text else return false
  is_mirrored =
    plan.direction is :rtl and not node.never_mirror and not is_inside_mark(plan.screen.value, at)
  frame = Frame { across: Extent { start: box.x, size: box.width }, top: box.y, is_mirrored }
  text.size == (box.lines?.size else 1) and every number, line in text {
    label.width_of_line(number, box.lines else [1]) is some(width)
      and is_aligned(line, width, node, frame)
      and line.y == box.y + node.vertical.padding_before + number * label.height
      and line.height == label.height
  }
}
