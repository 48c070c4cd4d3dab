// The sweeps that one connection has running. They take turns, one short batch of widths each.
import cores
import ./layout { Plan }
import ./protocol { Message }
import ./refusal { Refusal }
import ./sweep { Span, Sweep }

const max_running = 64

// This is a few milliseconds of work, which is all that a request on the connection waits for.
const boxes_per_batch = 40_000

data Job { number: Int, version: Int, sweep: Sweep, span_count: Int = 0 }

pub type Background { jobs: Deque<Job> = Deque(), last_number: Int = 0 }
  claim @jobs.size <= max_running

pub fn Background.new() -> Background { Background {} }

pub fn Background.has_work(self) -> Bool { @jobs.size > 0 }

// Returns the sweep's number.
pub fn Background.start(edit self, version: Int, take sweep: Sweep) -> Int {
  if @jobs.size >= max_running {
    fail Refusal(:too_many_sweeps, "a connection can run {max_running} sweeps at once")
  }

  @last_number += 1
  @jobs.push_back(Job { number: @last_number, version, sweep })
  @last_number
}

pub fn Background.cancel(edit self, number: Int) {
  if not @jobs.any(job => job.number == number) {
    fail Refusal(:no_such_sweep, "sweep {number} isn't running on this connection")
  }

  @jobs.retain(job => job.number != number)
}

// Runs the next batch on a helper thread, and returns what to tell the client. Returns none if this
// task was canceled, and then the sweep is lost.
pub fn Background.run_batch(edit self) -> List<Message>? {
  var job = @jobs.pop_front() else panic("there's no sweep to run")
  (advanced, spans) = try cores.compute(() => after_batch(copy job.sweep))
  job.sweep = advanced
  job.span_count += spans.size

  var messages = spans.map(span => job.span_message(span))
  messages.push(job.status_message())
  if not job.sweep.is_done() { @jobs.push_back(job) }
  messages
}

fn after_batch(take sweep: Sweep) -> (Sweep, List<Span>) {
  spans = sweep.advance(boxes_per_batch.ceil_div(sweep.plan.screen.nodes.size))
  (sweep, spans)
}

fn Job.span_message(self, span: Span) -> Message {
  fault = protocol.name_fault(span.fault, @sweep.plan.screen.nodes)
  :span(protocol.Span { sweep: @number, from: span.from, to: span.to, fault, pixels: span.pixels })
}

fn Job.status_message(self) -> Message {
  if @sweep.is_done() {
    :done(protocol.Done { sweep: @number, version: @version, spans: @span_count })
  } else {
    :progress(protocol.Progress { sweep: @number, width: @sweep.next_width - 1 })
  }
}
