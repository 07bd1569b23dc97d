// lore --listen HOST:PORT --lore FOLDER
//
// Sends an encyclopedia in installments, so that a download can stop at any point and leave no
// visible article without its background. README.md describes the protocol.
import cli
import net
import tasks
import server/listener
import ./catalog { Catalog }
import ./shelf
import ./talk

data Options is cli.Cli {
  listen: net.Address,  // where callers connect
  lore: cli.File,       // the folder that holds the encyclopedia
}

// The exit code is 2 for a bad option, and 1 for any other failure.
fn main() {
  Options { listen: address, lore } = cli.read<Options>("lore")
  folder = lore.path()
  catalog = Catalog.new(shelf.scan(folder))
  has_listened = listener.serve(
    address.host,
    address.port,
    talk.options,
    port => Console.line("listening on {address.line_with_port(port)}"),
    connection => talk.handle_connection(edit connection, catalog, folder),
    talk.send_goodbye,
  )
  if not has_listened { tasks.quit(1) }
}
