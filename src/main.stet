// lore --listen HOST:PORT --lore FOLDER
//
// Sends an encyclopedia in installments, so that a download can stop at any point and leave no
// visible article without its background. README.md describes the protocol.
import cli
import cores
import io
import net
import tasks
import server/listener
import ./allowance
import ./catalog { Catalog, Faults, NoArticles }
import ./reports
import ./shelf
import ./talk

data Options is cli.Cli {
  listen: net.Address,  // where callers connect
  lore: cli.File,       // the folder that holds the encyclopedia
}

fn load_catalog(folder: Path) -> Catalog {
  articles = shelf.scan(folder) catch io.Error(e) { fail reports.failed_scan(e) }
  Catalog.new(articles) catch e {
    match e {
      NoArticles(_) => fail reports.no_articles(folder)
      Faults(faults) => {
        reports.log_faults(faults)
        fail reports.faulty_encyclopedia(faults)
      }
    }
  }
}

// The exit code is 2 for a bad option, and 1 for any other failure. The tests in scenes/ call this.
pub fn main() {
  Options { listen: address, lore } = cli.read<Options>("lore")
  folder = lore.path()
  catalog = load_catalog(folder)
  cores.each(cores.count(), _ => {
    has_listened = listener.serve(
      address.host,
      address.port,
      allowance.options(catalog),
      port => Console.line("listening on {address.line_with_port(port)}"),
      connection => talk.handle_connection(edit connection, catalog, folder),
      talk.send_goodbye,
    )
    if not has_listened { tasks.quit(1) }
  })
}
