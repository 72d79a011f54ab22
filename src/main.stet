// stowage --listen HOST:PORT [--archive-mb N]
//
// Fits furniture cartons into shipping containers. README.md describes the protocol.

import cli
import net
import tasks
import server/listener
import ./archive { Shelf }
import ./quota { Quota, Slots }
import ./talk

type Megabytes = Int where 1 <= it <= 1_000_000

data Options is cli.Cli {
  listen: net.Address,          // where clients connect
  archive_mb: Megabytes = 512,  // the memory for arrangements that have handles
}

// The exit code is 2 for a bad option, and 1 for any other failure.
fn main() {
  Options { listen: address, archive_mb } = cli.read<Options>("stowage")
  with Quota = Slots.new(), Shelf = archive.new(archive_mb << 20) {
    has_listened = listener.serve(
      address.host,
      address.port,
      talk.options,
      port => Console.line("listening on {address.line_with_port(port)}"),
      connection => talk.handle_connection(edit connection),
      talk.send_goodbye,
    )
    if not has_listened { tasks.quit(1) }
  }
}
