// Tries each width in a range, and gathers the overflows into spans of widths.
//
// No width can be skipped: a row that stops wrapping can overflow on a wider screen where it fit on
// a narrower one.
import ./design { Pixels }
import ./layout { Plan, Viewport }
import ./overflow { Fault }

// A fault shows at every width from `from` to `to`, inclusive. `pixels` is the worst that it gets.
pub data Span { fault: Fault, from: Pixels, to: Pixels, pixels: Int }

// A sweep owns its plan, so nothing that happens to the catalog can reach it.
pub type Sweep {
  pub readonly plan: Frozen<Plan>,
  pub readonly next_width: Size,
  pub readonly last_width: Pixels,
  height: Pixels?,
  open: Map<Fault, Span> = Map(),
}

pub fn Sweep.new(take plan: Plan, from: Pixels, to: Pixels, height: Pixels?) -> Sweep {
  Sweep { plan: Frozen.of(plan), next_width: from, last_width: to, height }
}

pub fn Sweep.is_done(self) -> Bool { @next_width > @last_width }

// Tries up to `count` more widths, and returns the spans that are now known to have ended.
pub fn Sweep.advance(edit self, count: Size) -> List<Span> uses nothing {
  // Every width is tried on the plan that the sweep began with.
  claim identical(@plan, old @plan)
  claim before overflow.find(plan, _) { identical(plan, (old @plan).value) }
  claim if not (old self).is_done() { @next_width == min(old @next_width + count, @last_width + 1) }

  var ended = List<Span>()
  for _ in 0..count {
    if @is_done() { break }
    width: Pixels = @next_width
    for found in overflow.find(@plan.value, Viewport { width, height: @height }) {
      begun = Span { fault: found.fault, from: width, to: width, pixels: found.pixels }
      edit span = @open.get_or_insert(found.fault, begun)
      span.to = width
      span.pixels = max(span.pixels, found.pixels)
    }

    is_last = width == @last_width
    @open.retain((_, span) => {
      has_ended = is_last or span.to < width
      if has_ended { ended.push(span) }
      not has_ended
    })

    @next_width += 1
  }

  ended
}
