// Dancing Manhole Covers: a TCP server for a game of secret orders in a town's storm drains.

import cli
import net
import tasks
import server/listener
import ./hall { Shared }
import ./keyring { Keyring }
import ./session
import ./town { Town }

// A key is read out in just one place, which tells it to its owner alone.
claim never uses Keyring.reminder except [Town.show_key]

type Seconds = Int where 1 <= it <= 600

data Options is cli.Cli {
  listen: net.Address,    // where players connect
  seconds: Seconds = 90,  // how long players have to give their orders for each storm
}

// The exit code is 2 for a bad option, and 1 for any other failure.
fn main() {
  Options { listen: address, seconds } = cli.read<Options>("manholes")
  with Shared = hall.new(Duration.from_seconds(seconds)) {
    has_listened = listener.serve(
      address.host,
      address.port,
      session.options,
      port => Console.line("listening on {address.line_with_port(port)}"),
      connection => session.handle_connection(edit connection),
      session.send_goodbye,
      background: hall.keep_time,
    )
    if not has_listened { tasks.quit(1) }
  }
}
