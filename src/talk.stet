// Handles one connection. It answers each request as it arrives, while a helper thread works on the
// connection's sweeps. Only this task writes, so a client that stops reading pauses its own sweeps.
import cores
import net
import tasks
import server/listener
import ./background { Background, Batch, Job }
import ./commands
import ./protocol { Goodbye, GoodbyeReason, Message }

const max_line_size = 4 << 20
const messages_per_write = 256

// Blank lines are made of these bytes, and are skipped.
const blank = ascii_set(" \t\r\n")

pub const options: listener.Options = listener.Options {
  shutdown_timeout: 4s,
  files_per_connection: 0,
  memory_per_connection: max_line_size,  // This sets the limit on connections in README.md.
  limits: tasks.Limits { cpu: :per_slice(10s), memory: 512 << 20 },
}

// Tells a connection's task that the batch running beside it has ended.
shared port BatchEnded = Flag { raise, is_raised }

type Flag { wake: tasks.Notify, is_up: Bool = false }

fn Flag.raise(edit self) {
  @is_up = true
  @wake.wake_all()
}

fn Flag.is_raised(self) -> Bool { @is_up }

// The client sent a line that isn't JSON, so it may be speaking some other protocol.
type WrongProtocol {}

pub fn handle_connection(edit connection: listener.Connection) {
  var sweeps = Background()
  serve_requests(edit connection, edit sweeps) catch :closed {
    // The client may have closed only its sending side. If it has gone, a write soon fails.
    while sweeps.next_job() is some(job) {
      connection.mark_idle()
      if listener.is_draining() { fail listener.EndReason.draining }
      send_all(edit connection, sweeps.finish(compute_batch(job)))
    }
  }
}

fn serve_requests(edit connection: listener.Connection, edit sweeps: Background) {
  wake = tasks.Notify.new()
  loop {
    {
      if sweeps.next_job() is some(job) {
        batch = answer_during_batch(edit connection, edit sweeps, job, wake)
        send_all(edit connection, sweeps.finish(batch))
      } else {
        connection.idle_timeout = options.idle_timeout
        connection.mark_idle()  // A shutdown doesn't wait for a connection between requests.
        line = connection.read_line(max_line_size) catch :closed { last_line(edit connection) }
        answer(edit connection, edit sweeps, line)
      }
    } catch WrongProtocol(_) {
      return
    }
  }
}

fn answer_during_batch(
  edit connection: listener.Connection,
  edit sweeps: Background,
  job: Job,
  wake: tasks.Notify,
) -> Batch {
  proved require sweeps.is_current(job)
  claim if succeeds { sweeps.is_current(result.before) }

  connection.idle_timeout = forever  // A client that's waiting for a sweep isn't idle.
  with BatchEnded = Flag { wake } {
    (_, batch) = tasks.all(
      () => answer_until_batch_ends(edit connection, edit sweeps, wake),
      () => {
        computed = compute_batch(job)
        BatchEnded.raise()
        computed
      },
    )
    batch
  }
}

fn answer_until_batch_ends(
  edit connection: listener.Connection,
  edit sweeps: Background,
  wake: tasks.Notify,
) {
  claim sweeps.follows(old sweeps)

  loop {
    skip_buffered_blank_lines(edit connection)
    connection.mark_idle()
    arrived = connection.read_line_or(
      max_line_size,
      wake,
      () => BatchEnded.is_raised(),
    ) catch :closed {
      last_line(edit connection)
    }

    line = arrived else return
    answer(edit connection, edit sweeps, line)

    // A line that has arrived is read even after the batch ends, and there may always be another.
    if BatchEnded.is_raised() { return }
  }
}

// Reading a blank line would use up a request's turn, and a sweep could finish ahead of the cancel
// behind it. This doesn't wait for more, so a stream of blank lines can't hold up a sweep either.
// It leaves a line that may be too long for the next read to refuse.
fn skip_buffered_blank_lines(edit connection: listener.Connection) {
  arrived = connection.buffered().first_items(max_line_size)
  newline = arrived[..arrived.skip(0, blank)].find_last('\n') else return
  connection.skip(newline + 1)
}

// Reads what a client that has closed its sending side sent after its last newline, as if a newline
// had followed it. This fails with :closed if there's nothing. So it does if the listener has shut
// out a web browser, whose bytes `buffered` would still show.
fn last_line(edit connection: listener.Connection) -> List<u8> {
  var line = connection.read_some(max(connection.buffered_size(), 1))
  if line.ends_with("\r") { _ = line.pop() }
  if line.size > max_line_size { fail listener.EndReason.too_long }
  line
}

fn answer(edit connection: listener.Connection, edit sweeps: Background, line: [u8]) {
  claim sweeps.follows(old sweeps)

  if line.skip(0, blank) == line.size { return }

  reply = commands.run(protocol.parse(line), edit sweeps) catch refusal { Message.error(refusal) }
  connection.send(reply.line())
  if reply is :error(refusal) and refusal.code is :not_json { fail WrongProtocol {} }
}

// This fails only if it's canceled, and then the job is still waiting for its turn.
fn compute_batch(job: Job) -> Batch {
  claim if succeeds { identical(result.before, job) }

  cores.compute(() => job.run_batch()) else fail listener.EndReason.aborted
}

fn send_all(edit connection: listener.Connection, messages: [Message]) {
  for chunk in messages.chunks(messages_per_write) {
    connection.send(chunk.map(message => message.line()).join(""))
  }

  connection.flush()
}

// The listener calls this whenever a connection ends, unless handle_connection returned normally.
pub fn send_goodbye(socket: net.Conn, end: listener.EndReason) {
  reason: GoodbyeReason = match end {
    :full => :full
    :idle => :idle
    :too_long => :line_too_long
    :draining => :shutting_down
    :stopped(_) | :closed | :aborted => return
  }

  _ = Net.write(socket, Message.goodbye(Goodbye { reason }).line())
}
