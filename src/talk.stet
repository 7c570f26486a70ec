// Handles one connection: it reads each line, carries it out, and sends the reply.
import net
import shared_state { SharedState }
import tasks
import server/listener
import ./commands
import ./protocol
import ./rehearsal { Rehearsal }
import ./replies
import ./ship_clock { ShipClock }

pub shared port Shared = SharedState<Rehearsal>

const max_line_size = 256

pub const options: listener.Options = listener.Options {
  idle_timeout: 30m,  // An officer may think for a long time between commands.
  read_timeout: 60s,
  files_per_connection: 0,
  shutdown_timeout: 4s,
  http: true,  // An HTTP request is answered too, and then closed like any other unknown command.
  limits: tasks.Limits { cpu: :per_slice(10s), memory: 4 << 20 },  // PUMPS can be 140 KB.
}

pub fn handle_connection(edit connection: listener.Connection, clock: ShipClock) {
  var has_sent_verb = false
  loop {
    connection.mark_idle()  // A shutdown doesn't wait for a connection that is between requests.
    line = connection.read_line(max_line_size)
    if line.trim().is_empty() { continue }

    command = protocol.parse(line) catch why {
      connection.send("{replies.bad_line(why)}\n")

      // A client that doesn't know the verbs may be speaking some other protocol.
      if why is :unknown_verb and not has_sent_verb { return }
      has_sent_verb = true
      continue
    }

    has_sent_verb = true

    // No timer moves the water. Each command first brings the ship up to date, in the same change.
    reply = shared_state.change(Shared, (rehearsal, _) => {
      commands.carry_out(edit rehearsal, command, clock.now())
    })

    connection.send("{reply}\n")
    if command is :quit { return }
  }
}

// The listener calls this whenever a connection ends, unless handle_connection returned normally.
pub fn send_goodbye(socket: net.Conn, reason: listener.EndReason) {
  match reason {
    :full => _ = Net.write(socket, "ERR server-full\n")
    :too_long => _ = Net.write(socket, "ERR line-too-long\n")
    :draining | :idle | :stopped(_) | :closed | :aborted => {}
  }
}
