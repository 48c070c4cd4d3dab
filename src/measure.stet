// Works out what each box asks for on one axis, from the labels up to the root.
import ./design { Pixels }
import ./flex { Demand }
import ./label_size { LabelSize }
import ./screen { Axis, Node }
import ./wrapping { WrappedRows }

// The room that a box's contents would like, and the least that they fit in.
pub data Contents { least: Size, preferred: Size }

// For each node, the size of its label or its children, and what the box asks for as a result.
pub data Measures { contents: List<Contents>, demands: List<Demand> }

// Each box's demand has the designer's weights and limits. Its contents can only raise the minimum.
pub spec fn speaks_for(demands: [Demand], nodes: [Node], axis: Axis) -> Bool {
  demands.size == nodes.size and every i, node in nodes {
    demands[i].minimum >= node.sizing(axis).minimum
      and demands[i].maximum == node.sizing(axis).maximum
      and demands[i].grow == node.grow
      and demands[i].shrink == node.shrink
  }
}

// `label_at` gives the size of the label in a box that has one. Heights depend on how the rows have
// wrapped, so the widths have to be settled first. It's inline so that each axis gets its own loop,
// which speeds up a sweep.
pub inline fn boxes(
  nodes: [Node],
  axis: Axis,
  wrapped: WrappedRows,
  label_at: fn(Size) -> Contents?,
) -> Measures {
  claim speaks_for(result.demands, nodes, axis) and result.contents.size == nodes.size
  claim every at, size in result.contents {
    if label_at(at) is some(label) { size == label }
  }

  unmeasured = Demand { minimum: 0, preferred: 0, maximum: none, grow: 0, shrink: 0 }
  var demands = List.filled(nodes.size, unmeasured)
  var contents = List.filled(nodes.size, Contents { least: 0, preferred: 0 })
  for at in reverse 0..nodes.size {
    node = nodes[at]
    size = if label_at(at) is some(label) {
      label
    } else if node.flow is :wrap and axis is :horizontal {
      wrapping_row(node.children.map(child => demands[child]), node.gap)
    } else if node.runs_along(axis) {
      end_to_end(node.children.map(child => demands[child]), node.gap)
    } else if node.flow is :wrap and wrapped.get(at) is some(bands) {
      end_to_end(band_heights(bands, nodes, demands), node.gap)
    } else {
      side_by_side(node.children, nodes, demands, axis)
    }

    demands[at] = demand(node, axis, size)
    contents[at] = size
  }

  Measures { contents, demands }
}

// Text would like to be one line, but can break into as many as its box allows.
pub fn label_width(label: LabelSize, node: Node) -> Contents {
  Contents { least: label.least_width(node.max_lines), preferred: label.full_width() }
}

pub fn label_height(label: LabelSize, line_count: Size) -> Contents {
  height = label.height * line_count
  Contents { least: height, preferred: height }
}

// The least that a box fits in across its parent, where its `shrink` doesn't apply.
pub fn least_across(node: Node, demand: Demand, axis: Axis) -> Int {
  node.sizing(axis).stated else demand.minimum
}

// The least room that a box needs for its contents. A label that's cut short needs none.
pub fn least_inside(node: Node, axis: Axis, contents: Contents) -> Size {
  if node.cuts_short(axis) { 0 } else { contents.least }
}

// A box stops shrinking when its contents would stop fitting, so that its neighbors give way first.
fn demand(node: Node, axis: Axis, contents: Contents) -> Demand {
  sizing = node.sizing(axis)
  padding = sizing.padding()
  preferred = sizing.resolve(contents.preferred + padding)
  minimum = max(sizing.minimum, min(least_inside(node, axis, contents) + padding, preferred))
  Demand { minimum, preferred, maximum: sizing.maximum, grow: node.grow, shrink: node.shrink }
}

// The bands of a wrapped row share its height equally, as far as their boxes allow.
pub fn band_heights(bands: [List<Size>], nodes: [Node], heights: [Demand]) -> List<Demand> {
  bands.map(band => {
    Contents { least, preferred } = side_by_side(band, nodes, heights, :vertical)
    Demand { minimum: least, preferred, maximum: none, grow: 1, shrink: 1 }
  })
}

fn end_to_end(parts: [Demand], gap: Pixels) -> Contents {
  gaps = flex.gaps(parts.size, gap)
  Contents {
    least: gaps + parts.sum(part => part.smallest()),
    preferred: gaps + parts.sum(part => part.preferred),
  }
}

// A wrapping row would like to be one band, but can put each box in a band of its own.
fn wrapping_row(parts: [Demand], gap: Pixels) -> Contents {
  var least = 0
  for part in parts { least = max(least, part.smallest()) }
  Contents { ..end_to_end(parts, gap), least }
}

fn side_by_side(children: [Size], nodes: [Node], demands: [Demand], axis: Axis) -> Contents {
  var least = 0, preferred = 0
  for at in children {
    least = max(least, least_across(nodes[at], demands[at], axis))
    preferred = max(preferred, demands[at].preferred)
  }

  Contents { least, preferred }
}
