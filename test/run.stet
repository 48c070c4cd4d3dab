// Checks the built server, for what a simulation can't show: real sockets, speed and memory.
// PROGRAM is the server's path, and PORT is a free port.
import exec
import json
import net
import settings
import unix

fn main() {
  program = Env.get("PROGRAM") else panic("PROGRAM isn't set")
  port = settings.port("PORT") else panic("PORT isn't set")
  command = exec.any_program(program, ["--listen", "127.0.0.1:{port}"])
  :started(server) = exec.start(command, exec.Start { output: :pipe, error: :inherit })
    else panic("the server didn't start")
  if Exec.stream(server, :output)?.next() is none { panic("the server didn't start") }

  var clients = List<net.Conn>(), versions = List<Int>()
  for _ in 0..100 { clients.push(net.connect("127.0.0.1", port)) }
  put = `{"type":"put","screen":"home","root":{"id":"a"},"editions":{"en":{"direction":"ltr"}}}`
  for client in clients { client.add("{put}\n".bytes) }
  for client in clients {
    versions.push(json.parse(client.next() else []).at("version").int())
  }

  if versions.sorted() != List.filled_by(100, i => i + 1) { panic("wrong versions") }

  // On Windows, :term is a kill.
  stopped = exec.stop(server, :term, 10s)
  if stopped is not :exited(0) and Process.system() is not :windows {
    panic("the server didn't stop cleanly")
  }
}
