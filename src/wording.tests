// Puts an overflow or a span into words, in the same way wherever a test got it from.
import json
import ./layout { Plan }
import ./overflow { Overflow }
import ./sweep { Span }

// As in "title in bar: 20 horizontal", or "page in the screen: 5 vertical".
pub fn of_parts(box: Str, container: Str?, pixels: Int, axis: Str, is_cut: Bool = false) -> Text {
  "{box} in {container else "the screen"}: {pixels} {axis}" + if is_cut { ", cut" } else { "" }
}

fn with_widths(from: Int, to: Int, worst: Str) -> Text { "{from} to {to}, {worst}" }

pub fn of_overflow(found: Overflow, plan: Plan) -> Text {
  Overflow { fault, pixels } = found
  nodes = plan.screen.nodes
  container: Text? = fault.container.map(at => nodes[at].id)
  of_parts(nodes[fault.box].id, container, pixels, fault.axis.name, fault.is_cut)
}

pub fn of_span(span: Span, plan: Plan) -> Text {
  Span { fault, from, to, pixels } = span
  with_widths(from, to, of_overflow(Overflow { fault, pixels }, plan))
}

// These two read what the server sent, where a field that doesn't apply has to be left out.
pub fn of_sent_overflow(sent: json.Node) -> Text {
  cut = sent.get("cut")
  if cut is some(value) { expect value.bool() }
  container = sent.get("container").map(id => id.text())
  axis = sent.at("axis").text()
  of_parts(sent.at("box").text(), container, sent.at("pixels").int(), axis, cut is not none)
}

pub fn of_sent_span(sent: json.Node) -> Text {
  with_widths(sent.at("from").int(), sent.at("to").int(), of_sent_overflow(sent))
}
