// ballast --listen HOST:PORT --ship FILE
//
// A console on which officers rehearse moving an icebreaker's ballast. README.md has the commands.

import cli
import net
import settings
import tasks
import server/config
import server/listener
import ./ship_file { ShipFile }
import ./talk

data Options is cli.Cli {
  listen: net.Address,  // where officers connect
  ship: cli.File,       // the JSON file that describes the ship
}

// The exit code is 2 for a bad option or ship file, and 1 for any other failure.
fn main() {
  Options { listen: address, ship: file } = cli.read<Options>("ballast")
  ship = settings.json_file<ShipFile>(file.path()).to_ship() catch ship_file.Flaw(flaw) {
    fail config.exit_error(2, "{file}: {flaw}")
  }

  has_listened = listener.serve(
    address.host,
    address.port,
    talk.options,
    port => Console.line("listening on {address.line_with_port(port)}"),
    connection => talk.handle_connection(edit connection, ship),
    talk.send_goodbye,
  )
  if not has_listened { tasks.quit(1) }
}
