// ballast --listen HOST:PORT --ship FILE [--speed N]
//
// A console on which officers rehearse moving an icebreaker's ballast. README.md has the commands.

import cli
import net
import settings
import shared_state
import tasks
import server/config
import server/listener
import ./rehearsal { Rehearsal }
import ./ship_clock { ShipClock, Speed }
import ./ship_file { ShipFile }
import ./talk { Shared }

data Options is cli.Cli {
  listen: net.Address,  // where officers connect
  ship: cli.File,       // the JSON file that describes the ship
  speed: Speed = 1,     // how many of the ship's seconds pass in a real one
}

// The exit code is 2 for a bad option or ship file, and 1 for any other failure.
fn main() {
  Options { listen: address, ship: file, speed } = cli.read<Options>("ballast")
  ship = settings.json_file<ShipFile>(file.path()).to_ship() catch ship_file.Flaw(flaw) {
    fail config.exit_error(2, "{file}: {flaw}")
  }

  clock = ShipClock { started: Clock.monotonic(), speed }
  with Shared = shared_state.new(Rehearsal(ship)) {
    has_listened = listener.serve(
      address.host,
      address.port,
      talk.options,
      port => Console.line("listening on {address.line_with_port(port)}"),
      connection => talk.handle_connection(edit connection, clock),
      talk.send_goodbye,
    )
    if not has_listened { tasks.quit(1) }
  }
}
