// Handles one connection. It answers each request as it arrives, and runs the connection's sweeps
// whenever none is waiting. So a client that stops reading only pauses its own sweeps.
import net
import tasks
import server/listener
import ./background { Background }
import ./catalog { Screens }
import ./commands
import ./protocol { Goodbye, GoodbyeReason, Message }

const max_line_size = 4 << 20
const messages_per_write = 256

// Only its own task gives a connection work, so nothing has to wake it.
const never_woken = tasks.Notify.new()

pub const options: listener.Options = listener.Options {
  shutdown_timeout: 4s,
  files_per_connection: 0,
  memory_per_connection: max_line_size,
  limits: tasks.Limits { cpu: :per_slice(10s), memory: 512 << 20 },
}

pub fn handle_connection(edit connection: listener.Connection) {
  var sweeps = Background()
  serve_requests(edit connection, edit sweeps) catch :closed {
    // The client may have closed only its sending side. If it has gone, a write soon fails.
    while sweeps.has_work() {
      connection.mark_idle()
      if listener.is_draining() { fail listener.EndReason.draining }
      stream_batch(edit connection, edit sweeps)
    }
  }
}

fn serve_requests(edit connection: listener.Connection, edit sweeps: Background) {
  loop {
    connection.mark_idle()  // A shutdown doesn't wait for a connection that is between requests.
    line = next_line(edit connection, may_wait: not sweeps.has_work()) else {
      stream_batch(edit connection, edit sweeps)
      continue
    }

    reply = commands.run(protocol.parse(line), edit sweeps) catch refusal { Message.error(refusal) }
    connection.send(reply.line())

    // The client may be speaking some other protocol.
    if reply is :error(refusal) and refusal.code is :not_json { return }
  }
}

fn next_line(edit connection: listener.Connection, may_wait: Bool) -> List<u8>? {
  // A client that's waiting for a sweep isn't idle, however long it takes.
  connection.idle_timeout = if may_wait { options.idle_timeout } else { forever }
  if may_wait { return connection.read_line(max_line_size) }
  connection.read_line_or(max_line_size, never_woken, () => true)
}

fn stream_batch(edit connection: listener.Connection, edit sweeps: Background) {
  // A sweep that has begun never looks at the catalog again.
  claim never uses Screens

  connection.flush()
  messages = sweeps.run_batch() else fail listener.EndReason.aborted
  for chunk in messages.chunks(messages_per_write) {
    connection.send(chunk.map(message => message.line()).join(""))
  }
}

// The listener calls this whenever a connection ends, unless handle_connection returned normally.
pub fn send_goodbye(socket: net.Conn, end: listener.EndReason) {
  reason: GoodbyeReason = match end {
    :full => :full
    :idle => :idle
    :too_long => :line_too_long
    :draining => :shutting_down
    :stopped(_) | :closed | :aborted => return
  }

  _ = Net.write(socket, Message.goodbye(Goodbye { reason }).line())
}
