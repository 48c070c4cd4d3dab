// Carries out requests. Nothing here waits, so each one is answered at once.
import runtime
import shared_state
import server/config
import ./background { Background }
import ./catalog { Screens }
import ./layout { Plan, Viewport }
import ./overflow
import ./protocol { Message, Request }
import ./refusal { Refusal }
import ./screen { Screen, as_written }
import ./sweep { Sweep }
import ./typeset

pub fn run(request: Request, edit sweeps: Background) -> Message {
  claim sweeps.follows(old sweeps)
  claim before Background.cancel(_, number) { request is :cancel(asked) and asked.sweep == number }
  claim if succeeds and request is :cancel(_) {
    last Background.cancel returned stopped and result is :canceled(told) and told == stopped
  }

  claim before catalog.Catalog.delete(_, name) {
    request is :delete(asked) and asked.screen == name
  }

  match request {
    :put(upload) => :stored(put(upload))
    :preview(asked) => :layout(preview(asked))
    :sweep(asked) => :started(start_sweep(asked, edit sweeps))
    :cancel(asked) => :canceled(sweeps.cancel(asked.sweep))
    :list => :screens(list())
    :delete(asked) => {
      shared_state.change(Screens, (screens, _) => screens.delete(asked.screen))
      :deleted(asked)
    }
  }
}

fn put(upload: protocol.Put) -> protocol.ScreenVersion {
  // What was sent is filed under the name that it was sent with, as the version that the reply
  // names.
  claim if succeeds {
    last catalog.Catalog.put(_, name, filed) returned number
      and name == upload.screen
      and number == result.version
      and filed.nodes.map(node => node.sent) == as_written(upload.root)
      and identical(filed.editions, upload.editions)
  }

  check_memory()
  checked = Frozen.of(Screen(upload.root, upload.editions))
  version = shared_state.change(Screens, (screens, _) => screens.put(upload.screen, checked))
  protocol.ScreenVersion { screen: upload.screen, version }
}

fn preview(asked: protocol.Preview) -> protocol.Layout {
  (version, plan) = latest_plan(asked.screen, asked.edition)
  viewport = Viewport { width: asked.width, height: asked.height }
  overflows = overflow.find(plan, viewport, asked.cuts).map(found => protocol.Overflow {
    fault: protocol.name_fault(found.fault, plan.screen.nodes),
    pixels: found.pixels,
    cut: protocol.cut_field(found.fault),
  })

  boxes = if asked.text {
    typeset.rectangles_with_text(plan, viewport)
  } else {
    plan.rectangles(viewport)
  }

  protocol.Layout { version, boxes, overflows }
}

fn start_sweep(asked: protocol.Sweep, edit sweeps: Background) -> protocol.Started {
  claim sweeps.follows(old sweeps)

  // The sweep is of the widths that were asked for, and of the version that the reply names.
  claim if succeeds {
    sweeps.begun.get(result.sweep - 1) is some(terms)
      and (terms.scope.from, terms.scope.to, terms.scope.height, terms.scope.with_cuts)
        == (asked.from, asked.to, asked.height, asked.cuts)
      and terms.version == result.version
      and last catalog.Catalog.find(_, name) returned found
      and name == asked.screen
      and found.number == result.version
      and identical(terms.scope.plan.screen, found.screen)
  }

  check_memory()
  (version, plan) = latest_plan(asked.screen, asked.edition)
  number = sweeps.start(version, Sweep(plan, asked.from, asked.to, asked.height, asked.cuts))
  protocol.Started { sweep: number, version }
}

fn list() -> protocol.Listing {
  listed = shared_state.read(Screens, screens => screens.names().map(name => {
    protocol.ScreenVersion { screen: name, version: screens.find(name).number }
  }))

  protocol.Listing { screens: listed }
}

// Returns the number of a screen's latest version, and the plan for one edition of that version.
fn latest_plan(name: Str, edition: Str) -> (Int, Plan) {
  version = shared_state.read(Screens, screens => screens.find(name))
  (version.number, Plan(version.screen, edition))
}

// Reading or previewing the largest screen takes tens of megabytes for a moment. If what's stored
// left no room for that, the connection would be reset with no reply.
const working_memory = 64 << 20

fn check_memory() {
  // A small server can't spare it all.
  kept_free = min(working_memory, (runtime.read(:memory_limit) else 0) / 4)
  if not config.has_memory_for_growth(kept_free) {
    fail Refusal(:full, "the server is short of memory")
  }
}
