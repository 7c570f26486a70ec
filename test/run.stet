// Runs the built server on real sockets. It starts in an empty folder, with the program's path in
// PROGRAM and a free port in PORT.
import exec
import io
import net
import settings
import unix

const bothnia_json: [u8] = embed "../ships/bothnia.json"

fn main() {
  program = Env.get("PROGRAM") else panic("PROGRAM isn't set")
  port = settings.port("PORT") else panic("PORT isn't set")
  io.save("ship.json", bothnia_json)
  command = exec.any_program(program, ["--listen", "127.0.0.1:{port}", "--ship", "ship.json"])
  :started(server) = exec.start(command, exec.Start { output: :pipe, error: :inherit })
    else panic("the server didn't start")
  if Exec.stream(server, :output)?.next() is none { panic("the server didn't start") }

  var clients = List<net.Conn>()
  for _ in 0..100 { clients.push(net.connect("127.0.0.1", port)) }
  for client in clients { client.add("TANKS\n".bytes) }
  for client in clients {
    if not (client.next() else []).starts_with("OK 6\n") { panic("the tanks weren't listed") }
  }

  // On Windows, :term is a kill.
  stopped = exec.stop(server, :term, 10s)
  if stopped is not :exited(0) and Process.system() is not :windows {
    panic("the server didn't stop cleanly")
  }
}
