// spelld --listen HOST:PORT [--compute-limit 2m]
//
// A spelling server for editors. README.md describes its protocol.

import cli
import cores
import net
import tasks
import server/config
import server/listener
import ./talk

data Options is cli.Cli {
  listen: net.Address,           // where editors connect
  compute_limit: Duration = 2m,  // how long a connection may compute without a pause
}

// The exit code is 2 for a bad option, and 1 for any other failure.
fn main() {
  Options { listen: address, compute_limit } = cli.read<Options>("spelld")

  // Connections share nothing, so any core can serve any of them.
  cores.each(config.core_count(address.port), _ => {
    has_listened = listener.serve(
      address.host,
      address.port,
      talk.options(compute_limit),
      port => Console.line("listening on {address.line_with_port(port)}"),
      connection => talk.handle_connection(edit connection, compute_limit),
      talk.send_goodbye,
    )
    if not has_listened { tasks.quit(1) }
  })
}
