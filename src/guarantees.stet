// What a designer can rely on in a preview, proved across all the steps that make one. Nothing here
// runs. Those about sweeps are in sweep.stet.
import ./aligning { Line }
import ./blame { has_room }
import ./breaking { all_fit }
import ./design { Edition, Element }
import ./layout { Plan, Rectangle, Viewport }
import ./mirror { is_inside_mark }
import ./overflow
import ./place
import ./screen { Screen, as_written }
import ./typeset

// ## Sizes

// From upload to preview, each box that was sent gets a rectangle within the limits that it was
// sent with.
pub proof fn limits_hold_as_sent(
  root: Element,
  editions: Map<Text, Edition>,
  edition: Str,
  viewport: Viewport,
) {
  claim if Screen(root, editions) returns stored
      and Plan(Frozen.of(stored), edition) returns plan
      and plan.rectangles(viewport) returns drawn {
    drawn.size == as_written(root).size and every i, box in as_written(root) {
      drawn[i].id == box.id
        and box.min_width <= drawn[i].width <= (box.max_width else drawn[i].width)
        and box.min_height <= drawn[i].height <= (box.max_height else drawn[i].height)
    }
  }
}

// What a designer would notice, without `is_filled`: a row or a column has no pixel to spare if one
// of its children may grow without limit.
pub proof fn a_growing_child_leaves_nothing_over(
  plan: Plan,
  viewport: Viewport,
  at: Size,
  grower: Size,
) {
  spec nodes = plan.screen.nodes

  require at < nodes.size
    and grower < nodes.size
    and nodes[at].children.has(grower)
    and nodes[grower].sent.grow > 0

  spec box = nodes[at].sent
  spec gaps = (box.children.size - 1) * box.gap
  claim if plan.rectangles(viewport) returns drawn
      and box.flow is :row
      and nodes[grower].sent.max_width is none {
    nodes[at].children.sum(child => drawn.get(child)?.width else 0)
        + gaps
        + box.padding.start
        + box.padding.end
      >= drawn[at].width
  }

  claim if plan.rectangles(viewport) returns drawn
      and box.flow is :column
      and nodes[grower].sent.max_height is none {
    nodes[at].children.sum(child => drawn.get(child)?.height else 0)
        + gaps
        + box.padding.top
        + box.padding.bottom
      >= drawn[at].height
  }

  if plan.rectangles(viewport) returns drawn and plan.lay_out(viewport) returns laid {
    if box.flow is :row and nodes[grower].sent.max_width is none {
      place.grower_takes_the_rest(
        at, grower, laid.horizontal, nodes, plan.widths.demands, :horizontal, laid.wrapped,
      )
      prove every child in nodes[at].children {
        drawn.get(child)?.width == laid.horizontal.get(child)?.size
      }
    }

    if box.flow is :column and nodes[grower].sent.max_height is none {
      place.grower_takes_the_rest(
        at, grower, laid.vertical, nodes, laid.heights.demands, :vertical, laid.wrapped,
      )
    }
  }
}

// ## Text

// Text is too wide for its box, or cut, only if no way of breaking it within `max_lines` would fit.
// Otherwise every line fits.
pub proof fn text_overflows_only_if_it_must(
  plan: Plan,
  viewport: Viewport,
  with_cuts: Bool,
  at: Size,
  way: [Size],
) {
  require at < plan.screen.nodes.size

  spec box = plan.screen.nodes[at].sent

  claim if plan.labels[at] is some(label)
      and label.form is :in_words(words, space)
      and plan.rectangles(viewport) returns drawn
      and overflow.find(plan, viewport, with_cuts) returns overflows {
    room = drawn[at].width - box.padding.start - box.padding.end
    if any found in overflows {
      found.fault.container == at and found.fault.axis is :horizontal
    } {
      way.size > box.max_lines or not all_fit(way, words, space, room)
    } else {
      (box.ellipsis and not with_cuts)
        or (drawn[at].lines is some(lines) and all_fit(lines, words, space, room))
    }
  }

  if plan.labels[at] is some(label)
      and label.form is :in_words(words, space)
      and plan.rectangles(viewport) returns drawn {
    room = drawn[at].width - box.padding.start - box.padding.end
    least = plan.widths.contents[at].least
    breaking.fits_if_any_way_does(words, space, box.max_lines, room, least, way)
  }
}

// A line that's no wider than its room never reaches into the padding on either side, and a box
// with an ellipsis draws nothing there.
pub proof fn text_keeps_out_of_the_padding(plan: Plan, viewport: Viewport, at: Size) {
  require at < plan.screen.nodes.size

  spec box = plan.screen.nodes[at].sent
  spec is_mirrored =
    plan.direction is :rtl and not box.never_mirror and not is_inside_mark(plan.screen.value, at)
  claim if typeset.rectangles_with_text(plan, viewport) returns drawn
      and drawn[at].text is some(text) {
    left = drawn[at].x + if is_mirrored { box.padding.end } else { box.padding.start }
    right = drawn[at].x
      + drawn[at].width
      - if is_mirrored { box.padding.start } else { box.padding.end }
    every line in text {
      if line.width <= right - left or (box.ellipsis and line.width > 0) {
        left <= line.x and line.x + line.width <= right
      }
    }
  }
}

// ## Blame

// No box is blamed if the padding around it is alone more than its container's size.
pub proof fn padding_is_not_blamed_on_its_contents(
  plan: Plan,
  viewport: Viewport,
  with_cuts: Bool,
) {
  claim if plan.rectangles(viewport) returns drawn
      and overflow.find(plan, viewport, with_cuts) returns overflows {
    every found in overflows {
      if found.fault.container is some(at) {
        drawn.get(at) is some(container)
          and has_room(
            found.fault.box,
            at,
            if found.fault.axis is :horizontal { container.width } else { container.height },
            plan.screen.nodes,
            found.fault.axis,
          )
      }
    }
  }
}

// ## Mirroring

// Right-to-left is the exact mirror image of left-to-right, except that a box inside a marked one
// keeps its place in its parent.
pub proof fn directions_mirror_each_other(ltr: Plan, rtl: Plan, viewport: Viewport) {
  require ltr.direction is :ltr and rtl.direction is :rtl and ltr.differs_only_in_direction(rtl)
  claim if ltr.rectangles(viewport) returns left and rtl.rectangles(viewport) returns right {
    every i, node in ltr.screen.nodes {
      right[i] == Rectangle { ..left[i], x: right[i].x }
        and if is_inside_mark(ltr.screen.value, i) and node.parent is some(parent) {
          right[i].x - right[parent].x == left[i].x - left[parent].x
        } else {
          right[i].x == viewport.width - left[i].x - left[i].width
        }
    }
  }
}

// Lines of text are mirrored too, except that in a marked box, or inside one, they keep their
// places.
pub proof fn text_is_mirrored_too(ltr: Plan, rtl: Plan, viewport: Viewport, at: Size) {
  require ltr.direction is :ltr and rtl.direction is :rtl and ltr.differs_only_in_direction(rtl)
  require at < ltr.screen.nodes.size

  spec is_protected = ltr.screen.nodes[at].sent.never_mirror or is_inside_mark(ltr.screen.value, at)
  claim if ltr.rectangles(viewport) returns _
      and rtl.rectangles(viewport) returns _
      and typeset.rectangles_with_text(ltr, viewport) returns left
      and typeset.rectangles_with_text(rtl, viewport) returns right
      and left[at].text is some(text) {
    right[at].text is some(mirrored) and mirrored.size == text.size and every i, line in text {
      mirrored[i] == Line { ..line, x: mirrored[i].x }
        and if is_protected {
          mirrored[i].x - right[at].x == line.x - left[at].x
        } else {
          mirrored[i].x == viewport.width - line.x - line.width
        }
    }
  }

  directions_mirror_each_other(ltr, rtl, viewport)
}

// So those rules cover any two editions that measure their labels alike.
pub proof fn same_labels_make_the_same_plan(screen: Frozen<Screen>, a: Str, b: Str) {
  require screen.editions.has(a) and screen.editions.has(b)
  require screen.editions[a].labels == screen.editions[b].labels
  claim if Plan(screen, a) returns first and Plan(screen, b) returns second {
    first.differs_only_in_direction(second) and second.direction == screen.editions[b].direction
  }
}
