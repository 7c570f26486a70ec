// Handles one connection: it reads each line, carries it out, and sends the reply.
import net
import tasks
import server/listener
import ./protocol { Command }
import ./replies
import ./ship { Ship }

const max_line_size = 256

pub const options: listener.Options = listener.Options {
  idle_timeout: 30m,  // An officer may think for a long time between commands.
  read_timeout: 60s,
  files_per_connection: 0,
  shutdown_timeout: 4s,
  limits: tasks.Limits { cpu: :per_slice(10s), memory: 1 << 20 },
}

pub fn handle_connection(edit connection: listener.Connection, ship: Ship) {
  loop {
    connection.mark_idle()  // A shutdown doesn't wait for a connection that is between requests.
    line = connection.read_line(max_line_size)
    if line.trim().is_empty() { continue }

    command = protocol.parse(line) catch why {
      connection.send("{replies.bad_line(why)}\n")

      // A client that doesn't know the verbs may be speaking some other protocol.
      if why is :unknown_verb { return }
      continue
    }

    connection.send("{carry_out(ship, command)}\n")
    if command is :quit { return }
  }
}

fn carry_out(ship: Ship, command: Command) -> Text {
  match command {
    :status => replies.status(ship)
    :stability => replies.balance(ship)
    :tanks => replies.tanks(ship)
    :pumps => replies.pumps(ship)
    :help => replies.help()
    :quit => "OK bye"
  }
}

// The listener calls this whenever a connection ends, unless handle_connection returned normally.
pub fn send_goodbye(socket: net.Conn, reason: listener.EndReason) {
  match reason {
    :full => _ = Net.write(socket, "ERR server-full\n")
    :too_long => _ = Net.write(socket, "ERR line-too-long\n")
    :draining | :idle | :stopped(_) | :closed | :aborted => {}
  }
}
