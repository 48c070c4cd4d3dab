// Carries out requests. Nothing here waits, so each one is answered at once.
import shared_state
import server/config
import ./catalog { Screens }
import ./protocol { Message, Request }
import ./refusal { Refusal }
import ./screen { Screen }

pub fn run(request: Request) -> Message {
  match request {
    :put(upload) => :stored(put(upload))
  }
}

fn put(upload: protocol.Put) -> protocol.ScreenVersion {
  check_memory()
  checked = Frozen.of(Screen(upload.root, upload.editions))
  version = shared_state.change(Screens, (screens, _) => screens.put(upload.screen, checked))
  protocol.ScreenVersion { screen: upload.screen, version }
}

fn check_memory() {
  if not config.has_memory_for_growth() { fail Refusal(:full, "the server is short of memory") }
}
