// Tries each width in a range, and gathers the overflows into spans of widths.
//
// No width can be skipped: a row that stops wrapping can overflow on a wider screen where it fit on
// a narrower one.
import ./design { Pixels }
import ./layout { Plan, Viewport }
import ./overflow { Fault, Overflow }

// A fault shows at every width from `from` to `to`, inclusive. `pixels` is the worst that it gets.
pub data Span { fault: Fault, from: Pixels, to: Pixels, pixels: Int }

// What a sweep was asked to try. It owns its plan, so no change to the catalog can reach it.
pub data Scope { plan: Frozen<Plan>, from: Pixels, to: Pixels, height: Pixels?, with_cuts: Bool }
  where from <= to

// `open` has the spans that reach the latest width, and `given` those that have been returned.
pub type Sweep {
  pub readonly scope: Scope,
  pub readonly next_width: Size,
  open: Map<Fault, Span> = Map(),
  pub readonly given: ProofOnly<List<Span>> = proof_only([]),
}
  claim @scope.from <= @next_width <= @scope.to + 1
  claim every span in @given { span.to < @next_width and is_exact(span, @scope) }
  claim has_no_repeats(@given)
  claim every fault, span in @open {
    span.fault == fault
      and span.to == @next_width - 1
      and span.to < @scope.to
      and is_exact_so_far(span, @scope)
  }
  claim every span in @given { span.to + 1 < @next_width or span.to == @scope.to }
  claim misses_nothing(@given, @open, @scope, @next_width)

pub fn Sweep.new(
  take plan: Plan,
  from: Pixels,
  to: Pixels,
  height: Pixels?,
  with_cuts: Bool = false,
) -> Sweep {
  claim identical(result.scope.plan.value, plan) and result.scope.height == height
  claim result.scope.from == from and result.scope.to == to and result.scope.with_cuts == with_cuts
  claim result.next_width == from and result.given == []

  Sweep { scope: Scope { plan: Frozen.of(plan), from, to, height, with_cuts }, next_width: from }
}

pub fn Sweep.is_done(self) -> Bool { @next_width > @scope.to }

// The spans that have begun and haven't been returned. Each goes up to the latest width tried.
pub fn Sweep.open_spans(self) -> List<Span> {
  claim every span in result { span.to == @next_width - 1 and is_exact_so_far(span, @scope) }
  claim has_no_repeats(@given + result)

  @open.values()
}

// Tries up to `count` more widths, and returns the spans that are now known to have ended.
pub fn Sweep.advance(edit self, count: Size) -> List<Span> uses nothing {
  // Every width is tried on the plan that the sweep began with.
  claim identical(@scope, old @scope)
  claim before overflow.find(plan, _, _) { identical(plan, (old @scope).plan.value) }
  claim @next_width == min(old @next_width + count, @scope.to + 1)
  claim @given == old @given + result

  var ended = List<Span>()
  for tried in 0..count {
    invariant identical(@scope, old @scope) and @next_width == old @next_width + tried
    invariant @given == old @given + ended

    if @is_done() { break }
    ended.append(@try_next_width())
  }

  ended
}

fn Sweep.try_next_width(edit self) -> List<Span> {
  proved require @next_width <= @scope.to
  claim identical(@scope, old @scope) and @next_width == old @next_width + 1
  claim @given == old @given + result

  width: Pixels = @next_width
  overflows =
    overflow.find(@scope.plan.value, Viewport { width, height: @scope.height }, @scope.with_cuts)
  prove every fault: Fault { previewed(@scope, width, fault) == worst(overflows, fault) }
  extend_spans(edit @open, overflows, width)
  prove every fault, span in @open { span.fault == fault and is_exact_so_far(span, @scope) } by {
    if worst(overflows, fault) is some(pixels) {
      if (old @open).get(fault) is some(earlier) {
        prove is_exact_so_far(earlier, @scope)
        prove is_exact_so_far(span, @scope)
      } else {
        prove width == @scope.from or previewed(@scope, width - 1, fault) is none
        prove previewed(@scope, span.from, span.fault) == span.pixels
      }
    }
  }

  ended =
    remove_spans(edit @open, ending_before: if width == @scope.to { width + 1 } else { width })
  prove every span in ended { is_exact(span, @scope) }
  prove every span in ended {
    every earlier in @given { earlier.fault != span.fault or earlier.to < span.from }
  }

  @given = proof_only(@given + ended)
  @next_width += 1
  ended
}

// Carries each fault's span on to this width, or begins one here.
fn extend_spans(edit open: Map<Fault, Span>, overflows: [Overflow], width: Pixels) {
  claim every fault: Fault {
    open.get(fault) == extended((old open).get(fault), fault, width, worst(overflows, fault))
  }

  for at, found in overflows {
    invariant every fault: Fault {
      open.get(fault)
        == extended((old open).get(fault), fault, width, worst(overflows[..at], fault))
    }

    begun = Span { fault: found.fault, from: width, to: width, pixels: found.pixels }
    edit span = open.get_or_insert(found.fault, begun)
    span.to = width
    span.pixels = max(span.pixels, found.pixels)
  }
}

fn remove_spans(edit open: Map<Fault, Span>, ending_before: Int) -> List<Span> {
  proved require every fault, span in open { span.fault == fault }
  claim every span in result {
    (old open).get(span.fault) == span and span.to < ending_before
  }

  claim every fault, span in old open {
    if span.to < ending_before { result.has(span) } else { open.get(fault) == span }
  }

  claim every fault, span in open { (old open).get(fault) == span and span.to >= ending_before }
  claim has_no_repeats(result)

  var ended = List<Span>()
  for _, span in open {
    if span.to < ending_before { ended.push(span) }
  }

  if not ended.is_empty() { open.retain((_, span) => span.to >= ending_before) }
  ended
}

// A finished sweep misses nothing and invents nothing.
pub proof fn spans_match_previews(sweep: Sweep, viewport: Viewport, fault: Fault) {
  require sweep.is_done()
  require sweep.scope.from <= viewport.width <= sweep.scope.to
    and viewport.height == sweep.scope.height
  claim if overflow.find(
    sweep.scope.plan.value, viewport, sweep.scope.with_cuts,
  ) returns overflows {
    covers(sweep.given, fault, viewport.width) == any found in overflows { found.fault == fault }
  }
}

// Nor does one that's stopped early, up to the latest width tried, if its open spans are counted.
pub proof fn spans_so_far_match_previews(sweep: Sweep, viewport: Viewport, fault: Fault) {
  require sweep.scope.from <= viewport.width < sweep.next_width
    and viewport.height == sweep.scope.height
  claim if overflow.find(
    sweep.scope.plan.value, viewport, sweep.scope.with_cuts,
  ) returns overflows {
    (covers(sweep.given, fault, viewport.width)
        or covers(sweep.open_spans(), fault, viewport.width))
      == any found in overflows { found.fault == fault }
  }
}

// ## What the claims mean

// By how many pixels a preview at this width shows this fault, if it does.
pub spec fn previewed(scope: Scope, width: Int, fault: Fault) -> Int? {
  opaque
  if width < scope.from or width > scope.to { return none }
  worst(
    overflow.find(scope.plan.value, Viewport { width, height: scope.height }, scope.with_cuts),
    fault,
  )
}

pub spec fn worst(overflows: [Overflow], fault: Fault) -> Int? {
  claim (result is none) == every found in overflows { found.fault != fault }
  claim if result is some(pixels) {
    (any found in overflows { found.fault == fault and found.pixels == pixels })
      and every found in overflows { found.fault != fault or found.pixels <= pixels }
  }

  last = overflows.last() else return none
  earlier = worst(overflows[..overflows.size - 1], fault)
  if last.fault == fault { max(last.pixels, earlier else last.pixels) } else { earlier }
}

// The fault shows at each of the span's widths and at neither of its neighbors, and `pixels` is the
// worst.
pub spec fn is_exact(span: Span, scope: Scope) -> Bool {
  is_exact_so_far(span, scope) and previewed(scope, span.to + 1, span.fault) is none
}

pub spec fn is_exact_so_far(span: Span, scope: Scope) -> Bool {
  opaque
  scope.from <= span.from <= span.to <= scope.to
    and previewed(scope, span.from - 1, span.fault) is none
    and (every width in span.from..=span.to {
      previewed(scope, width, span.fault) is some(pixels) and pixels <= span.pixels
    })
    and any width in span.from..=span.to { previewed(scope, width, span.fault) == span.pixels }
}

// No two spans have the same fault at the same width.
pub spec fn has_no_repeats(spans: [Span]) -> Bool {
  every later in 0..spans.size {
    every earlier in 0..later {
      spans[earlier].fault != spans[later].fault or spans[earlier].to < spans[later].from
    }
  }
}

pub spec fn covers(spans: [Span], fault: Fault, width: Int) -> Bool {
  any span in spans { span.fault == fault and span.from <= width <= span.to }
}

spec fn misses_nothing(
  given: [Span],
  open: Map<Fault, Span>,
  scope: Scope,
  next_width: Int,
) -> Bool {
  every width in scope.from..next_width {
    every fault: Fault {
      previewed(scope, width, fault) is none
        or covers(given, fault, width)
        or (open.get(fault) is some(span) and span.from <= width)
    }
  }
}

spec fn extended(span: Span?, fault: Fault, width: Pixels, excess: Int?) -> Span? {
  pixels = excess else return span
  earlier = span else return Span { fault, from: width, to: width, pixels }
  Span { ..earlier, to: width, pixels: max(earlier.pixels, pixels) }
}
