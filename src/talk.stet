// Handles one connection: it reads each request, and sends the reply.
import net
import tasks
import server/listener
import ./commands
import ./protocol { Goodbye, GoodbyeReason, Message }

const max_line_size = 4 << 20

pub const options: listener.Options = listener.Options {
  shutdown_timeout: 4s,
  files_per_connection: 0,
  memory_per_connection: max_line_size,
  limits: tasks.Limits { cpu: :per_slice(10s), memory: 512 << 20 },
}

pub fn handle_connection(edit connection: listener.Connection) {
  loop {
    connection.mark_idle()  // A shutdown doesn't wait for a connection that is between requests.
    line = connection.read_line(max_line_size)
    reply = commands.run(protocol.parse(line)) catch refusal { Message.error(refusal) }
    connection.send(reply.line())

    // The client may be speaking some other protocol.
    if reply is :error(refusal) and refusal.code is :not_json { return }
  }
}

// The listener calls this whenever a connection ends, unless handle_connection returned normally.
pub fn send_goodbye(socket: net.Conn, end: listener.EndReason) {
  reason: GoodbyeReason = match end {
    :full => :full
    :idle => :idle
    :too_long => :line_too_long
    :draining => :shutting_down
    :stopped(_) | :closed | :aborted => return
  }

  _ = Net.write(socket, Message.goodbye(Goodbye { reason }).line())
}
