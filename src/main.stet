// pairing-desk --listen HOST:PORT
//
// Pairs the next round of chess tournament sections. README.md describes the protocol.

import cli
import net
import runtime
import tasks
import server/listener
import ./memory { Ledger, Memory }
import ./talk

data Options is cli.Cli {
  listen: net.Address,  // where arbiters connect
}

// The exit code is 2 for a bad option, and 1 for any other failure.
fn main() {
  Options { listen: address } = cli.read<Options>("pairing-desk")
  with Memory = Ledger(runtime.read(:memory_limit) else Size.largest()) {
    has_listened = listener.serve(
      address.host,
      address.port,
      talk.options,
      port => Console.line("listening on {address.line_with_port(port)}"),
      connection => talk.handle_connection(edit connection),
      talk.send_goodbye,
    )
    if not has_listened { tasks.quit(1) }
  }
}
