// lore --listen HOST:PORT --lore FOLDER
//
// Sends an encyclopedia in installments, so that a download can stop at any point and leave no
// visible article without its background. README.md describes the protocol.
import cli
import cores
import error
import io
import net
import tasks
import server/listener
import ./allowance
import ./catalog { Catalog, Faults, NoArticles }
import ./logged
import ./shelf
import ./talk

data Options is cli.Cli {
  listen: net.Address,  // where callers connect
  lore: cli.File,       // the folder that holds the encyclopedia
}

const near_miss_advice = """
  To list background, write "requires: NAME NAME" on a line of its own, with nothing but an indent
  before it, and all of its names on that line. If the line is prose, reword it.
  """

fn load_catalog(folder: Path) -> Catalog {
  articles = shelf.scan(folder) catch io.Error(e) { fail error.other(logged.file_failure(e)) }
  Catalog.new(articles) catch e {
    match e {
      NoArticles(_) => fail error.other("{logged.in_full(folder.display())} has no articles")
      Faults(found) => fail report_faults(found)
    }
  }
}

// Prints each fault, and returns the error that ends the program.
fn report_faults(found: Faults) -> error.Error {
  for (name, missing) in found.loose_ends { Log.line(logged.loose_end(name, missing)) }

  if found.near_misses.is_empty() { return error.other("the encyclopedia has loose ends") }

  // Log.line would cut the longest names short.
  for (name, line_number) in found.near_misses {
    io.print_error("\"{name}\" line {line_number} is nearly a requires: line")
  }

  io.print_error(near_miss_advice)
  error.other("the encyclopedia has near misses")
}

// The exit code is 2 for a bad option, and 1 for any other failure. The tests in scenes/ call this.
pub fn main() {
  Options { listen: address, lore } = cli.read<Options>("lore")
  folder = lore.path()
  catalog = load_catalog(folder)
  cores.each(cores.count(), _ => {
    has_listened = listener.serve(
      address.host,
      address.port,
      allowance.options(catalog),
      port => Console.line("listening on {address.line_with_port(port)}"),
      connection => talk.handle_connection(edit connection, catalog, folder),
      talk.send_goodbye,
    )
    if not has_listened { tasks.quit(1) }
  })
}
