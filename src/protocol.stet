// The messages on the wire. Each is one line of JSON, whose "type" says what it is.
import format { Flat }
import json { Json }
import ./design { Edition, Element, Name, Pixels }
import ./layout { Rectangle }
import ./overflow { Fault }
import ./refusal { Refusal }
import ./screen { Axis, Node }

pub type Request =
  | put(Put)
  | preview(Preview)
  | sweep(Sweep)
  | cancel(SweepNumber)
  | list
  | delete(ScreenName)

pub data Put { screen: Name, root: Element, editions: Map<Text, Edition> }

pub data Preview {
  screen: Name,
  edition: Name,
  width: Pixels,
  height: Pixels? = none,
  cuts: Bool = false,
  text: Bool = false,
}

pub data Sweep {
  screen: Name,
  edition: Name,
  from: Pixels,
  to: Pixels,
  height: Pixels? = none,
  cuts: Bool = false,
} where from <= to, "needs from <= to"

pub data SweepNumber { sweep: Int }
pub data ScreenName { screen: Name }

pub Request is Json { tag = :member("type") }

// What the server sends.
pub type Message =
  | stored(ScreenVersion)
  | layout(Layout)
  | started(Started)
  | span(Span)
  | progress(Progress)
  | done(Done)
  | canceled(Canceled)
  | screens(Listing)
  | deleted(ScreenName)
  | error(Refusal)
  | goodbye(Goodbye)

pub data ScreenVersion { screen: Text, version: Int }
pub data Layout { version: Int, boxes: List<Rectangle>, overflows: List<Overflow> }
pub data Overflow { fault: Flat<NamedFault>, pixels: Int, cut: Bool? = none }
pub data NamedFault { box: Text, container: Text?, axis: Axis }
pub data Started { sweep: Int, version: Int }
pub data Span { sweep: Int, span: Flat<NamedSpan> }
pub data NamedSpan { from: Int, to: Int, fault: Flat<NamedFault>, pixels: Int, cut: Bool? = none }
pub data Progress { sweep: Int, width: Int }
pub data Done { sweep: Int, version: Int, spans: Int }
pub data Canceled { sweep: Int, open: List<NamedSpan> }
pub data Listing { screens: List<ScreenVersion> }
pub data Goodbye { reason: GoodbyeReason }
pub type GoodbyeReason = full | idle | line_too_long | shutting_down

pub Message is Json { tag = :member("type") }

pub fn parse(line: [u8]) -> Request {
  json.decode_strict<Request>(line) catch e {
    fail Refusal(if e.cause is :not_json { :not_json } else { :bad_request }, e.public_message())
  }
}

pub fn Message.line(self) -> Text { json.encode(self) + "\n" }

pub spec fn names(named: NamedFault, fault: Fault, nodes: [Node]) -> Bool {
  nodes.get(fault.box)?.id == named.box
    and named.axis == fault.axis
    and if fault.container is some(at) {
      at < nodes.size and named.container == nodes[at].id
    } else {
      named.container is none
    }
}

pub fn name_fault(fault: Fault, nodes: [Node]) -> Flat<NamedFault> {
  claim names(result.value, fault, nodes)

  container: Text? = fault.container.map(at => nodes[at].id)
  Flat(NamedFault { box: nodes[fault.box].id, container, axis: fault.axis })
}

// Only a cut has the field `cut`, so it's never false.
pub fn cut_field(fault: Fault) -> Bool? {
  if fault.is_cut { true } else { none }
}
