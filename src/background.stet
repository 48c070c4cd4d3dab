// The sweeps that one connection has running. They take turns, one short batch of widths each.
import format { Flat }
import ./layout { Plan }
import ./protocol { Message }
import ./refusal { Refusal }
import ./sweep { Scope, Span, Sweep }

const max_running = 64

// This is a few milliseconds of work, so spans are sent promptly and sweeps take short turns.
const boxes_per_batch = 40_000

// Breaking this many words into lines takes about as long as laying out a box.
const words_per_box = 32

pub type Job {
  pub readonly number: Int,
  pub readonly version: Int,
  pub readonly sweep: Sweep,
  span_count: Int = 0,
}
  claim @span_count == @sweep.given.size

// What a sweep was started with.
pub data Terms { version: Int, scope: Scope }

// `begun` has the terms of every sweep that has been started, in the order of their numbers.
pub type Background {
  pub readonly jobs: Deque<Job> = Deque(),
  pub readonly last_number: Int = 0,
  pub readonly begun: ProofOnly<List<Terms>> = proof_only([]),
}
  claim @jobs.size <= max_running
  claim @begun.size == @last_number
  claim every i, job in @jobs.items() {
    every earlier in 0..i { @jobs.items()[earlier].number != job.number }
  }

  // Between any two batches, a sweep has the version, the plan and the widths that it began with.
  claim every job in @jobs.items() {
    1 <= job.number <= @begun.size
      and job.version == @begun[job.number - 1].version
      and identical(job.sweep.scope, @begun[job.number - 1].scope)
  }
  claim every method {
    @begun.size >= (old @begun).size and identical(@begun[..(old @begun).size], old @begun)
  }

// Sweeps may have been started or canceled since `earlier`, but none has been changed.
pub spec fn Background.follows(self, earlier: Background) -> Bool {
  @last_number >= earlier.last_number and every job in @jobs.items() {
    job.number > earlier.last_number or any same in earlier.jobs.items() { identical(same, job) }
  }
}

// This is the job as it stands, unless it has been canceled.
pub spec fn Background.is_current(self, job: Job) -> Bool {
  job.number <= @last_number
    and every queued in @jobs.items() { queued.number != job.number or identical(queued, job) }
}

pub fn Background.new() -> Background { Background {} }

// Returns the sweep's number.
pub fn Background.start(edit self, version: Int, take sweep: Sweep) -> Int {
  proved require sweep.given == []
  claim @follows(old self)
  claim if succeeds {
    result == @begun.size
      and result > old @last_number
      and @begun[result - 1].version == version
      and identical(@begun[result - 1].scope, (old sweep).scope)
  }

  claim if succeeds { @jobs.items().last()?.number == result }

  if @jobs.size >= max_running {
    fail Refusal(:too_many_sweeps, "a connection can run {max_running} sweeps at once")
  }

  @last_number += 1
  @begun = proof_only(@begun + [Terms { version, scope: sweep.scope }])
  @jobs.push_back(Job { number: @last_number, version, sweep })
  @last_number
}

// A job in the queue is as it was at its last `progress`, even while its next batch is running.
pub fn Background.cancel(edit self, number: Int) -> protocol.Canceled {
  claim @follows(old self)

  // Just that sweep is stopped.
  claim every job in @jobs.items() { job.number != number }
  claim every job in (old @jobs).items() {
    job.number == number or any kept in @jobs.items() { identical(kept, job) }
  }

  // The reply has each of its open spans, and no other.
  claim every job in (old @jobs).items() {
    if job.number == number {
      succeeds
        and result.sweep == number
        and result.open.size == job.sweep.open_spans().size
        and every i, span in job.sweep.open_spans() { job.names(span, result.open[i]) }
    }
  }

  stopped = @jobs.filter(job => job.number == number).first()
    else fail Refusal(:no_such_sweep, "sweep {number} isn't running on this connection")
  open = stopped.sweep.open_spans().map(span => stopped.name_span(span))
  @jobs.retain(job => job.number != number)
  protocol.Canceled { sweep: number, open }
}

// The job whose turn it is. Its batch runs on a copy, so requests can be answered meanwhile.
pub fn Background.next_job(self) -> Job? {
  claim if result is some(job) { @is_current(job) }

  @jobs.first()
}

// A job after its turn, and the spans that ended during it. `before` is the job before its turn,
// whose version and plan it keeps.
pub type Batch { job: Job, spans: List<Span>, pub readonly before: ProofOnly<Job> }
  claim @job.number == @before.number and @job.version == @before.version
  claim identical(@job.sweep.scope, @before.sweep.scope)
  claim @job.sweep.given == @before.sweep.given + @spans

pub fn Job.run_batch(self) -> Batch uses nothing {
  claim identical(result.before, self)
  claim @sweep.is_done() or result.job.sweep.next_width > @sweep.next_width

  var sweep = @sweep
  spans = sweep.advance(widths_per_batch(@sweep.scope.plan.value))
  job = Job { number: @number, version: @version, sweep, span_count: @span_count + spans.size }
  Batch { job, spans, before: proof_only(self) }
}

fn widths_per_batch(plan: Plan) -> Size {
  words = plan.labels.sum(label => label?.words_to_break() else 0)
  boxes_per_batch.ceil_div(plan.screen.nodes.size + words / words_per_box)
}

// Ends a job's turn, and returns what to tell the client, which is nothing if it has been canceled.
pub fn Background.finish(edit self, take batch: Batch) -> List<Message> {
  // The batch carried on from where the last one stopped, so no span is skipped or sent twice.
  proved require @is_current(batch.before)
  spec after = (old batch).job
  spec ended = (old batch).spans
  claim if (old @jobs).items().first()?.number == after.number {
    result.size == ended.size + 1
      and (every i, span in ended { after.reports(span, result[i]) })
      and after.has_status(result[ended.size])
      and identical(
        @jobs.items(),
        (old @jobs).items()[1..] + if after.sweep.is_done() { [] } else { [after] },
      )
  } else {
    result.is_empty() and identical(@jobs.items(), (old @jobs).items())
  }

  Batch { job, spans, .. } = take batch
  if @jobs.first()?.number != job.number { return [] }
  _ = @jobs.pop_front()

  var messages = spans.map(span => job.span_message(span))
  messages.push(job.status_message())
  if not job.sweep.is_done() { @jobs.push_back(job) }
  messages
}

spec fn Job.reports(self, span: Span, message: Message) -> Bool {
  message is :span(told) and told.sweep == @number and @names(span, told.span.value)
}

spec fn Job.names(self, span: Span, told: protocol.NamedSpan) -> Bool {
  (told.from, told.to, told.pixels) == (span.from, span.to, span.pixels)
    and protocol.names(told.fault.value, span.fault, @sweep.scope.plan.screen.nodes)
    and if span.fault.is_cut { told.cut == true } else { told.cut is none }
}

spec fn Job.has_status(self, message: Message) -> Bool {
  if @sweep.next_width > @sweep.scope.to {
    message is :done(told)
      and told.sweep == @number
      and told.version == @version
      and told.spans == @sweep.given.size
  } else {
    message is :progress(told) and told.sweep == @number and told.width == @sweep.next_width - 1
  }
}

fn Job.span_message(self, span: Span) -> Message {
  claim @reports(span, result)

  :span(protocol.Span { sweep: @number, span: Flat(@name_span(span)) })
}

fn Job.name_span(self, span: Span) -> protocol.NamedSpan {
  protocol.NamedSpan {
    from: span.from,
    to: span.to,
    fault: protocol.name_fault(span.fault, @sweep.scope.plan.screen.nodes),
    pixels: span.pixels,
    cut: protocol.cut_field(span.fault),
  }
}

fn Job.status_message(self) -> Message {
  if @sweep.is_done() {
    :done(protocol.Done { sweep: @number, version: @version, spans: @span_count })
  } else {
    :progress(protocol.Progress { sweep: @number, width: @sweep.next_width - 1 })
  }
}
