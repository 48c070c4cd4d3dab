// The sweeps that one connection has running. They take turns, one short batch of widths each.
import ./layout { Plan }
import ./protocol { Message }
import ./refusal { Refusal }
import ./sweep { Span, Sweep }

const max_running = 64

// This is a few milliseconds of work, so spans are sent promptly and sweeps take short turns.
const boxes_per_batch = 40_000

pub type Job { number: Int, version: Int, sweep: Sweep, span_count: Int = 0 }

pub type Background { jobs: Deque<Job> = Deque(), last_number: Int = 0 }
  claim @jobs.size <= max_running

pub fn Background.new() -> Background { Background {} }

// Returns the sweep's number.
pub fn Background.start(edit self, version: Int, take sweep: Sweep) -> Int {
  if @jobs.size >= max_running {
    fail Refusal(:too_many_sweeps, "a connection can run {max_running} sweeps at once")
  }

  @last_number += 1
  @jobs.push_back(Job { number: @last_number, version, sweep })
  @last_number
}

pub fn Background.cancel(edit self, number: Int) {
  if not @jobs.any(job => job.number == number) {
    fail Refusal(:no_such_sweep, "sweep {number} isn't running on this connection")
  }

  @jobs.retain(job => job.number != number)
}

// The job whose turn it is. Its batch runs on a copy, so requests can be answered meanwhile.
pub fn Background.next_job(self) -> Job? { @jobs.first() }

// A job after its turn, and the spans that ended during it.
pub type Batch { job: Job, spans: List<Span> }

pub fn Job.run_batch(self) -> Batch uses nothing {
  // A job keeps the version that it began with.
  claim result.job.version == @version and identical(result.job.sweep.scope.plan, @sweep.scope.plan)

  var job = self
  spans = job.sweep.advance(boxes_per_batch.ceil_div(@sweep.scope.plan.screen.nodes.size))
  job.span_count += spans.size
  Batch { job, spans }
}

// Ends a job's turn, and returns what to tell the client, which is nothing if it has been canceled.
pub fn Background.finish(edit self, take batch: Batch) -> List<Message> {
  Batch { job, spans } = take batch
  if @jobs.first()?.number != job.number { return [] }
  _ = @jobs.pop_front()

  var messages = spans.map(span => job.span_message(span))
  messages.push(job.status_message())
  if not job.sweep.is_done() { @jobs.push_back(job) }
  messages
}

fn Job.span_message(self, span: Span) -> Message {
  fault = protocol.name_fault(span.fault, @sweep.scope.plan.screen.nodes)
  :span(protocol.Span { sweep: @number, from: span.from, to: span.to, fault, pixels: span.pixels })
}

fn Job.status_message(self) -> Message {
  if @sweep.is_done() {
    :done(protocol.Done { sweep: @number, version: @version, spans: @span_count })
  } else {
    :progress(protocol.Progress { sweep: @number, width: @sweep.next_width - 1 })
  }
}
