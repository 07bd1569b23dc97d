// Handles one connection: it reads the caller's request, and sends the download.
import net
import tasks
import server/listener { Connection }
import ./batches { encode, fill_batch, is_checked }
import ./catalog { Catalog }
import ./download { Download }
import ./protocol { Refusal, command_of }
import ./request { Request }
import ./request_spec {
  are_holdings_in, asks_for_refresh, asks_to_drop, dropped_in, is_gone_in, refreshed_in, topics_in,
}
import ./shelf

pub fn handle_connection(edit connection: Connection, catalog: Catalog, folder: Path) {
  // **The request.** A download starts from just what the caller's lines say, up to its `go`.
  claim before Download.new(groups, by_name, topics, refreshed, held, gone, dropped) {
    groups == catalog.groups
      and by_name == catalog.by_name
      and command_of(lines_read().last() else []) == :go
      and topics == topics_in(lines_read(), catalog)
      and refreshed == refreshed_in(lines_read(), catalog)
      and are_holdings_in(held, lines_read(), catalog)
      and is_gone_in(gone, lines_read(), catalog)
      and dropped == dropped_in(lines_read(), catalog)
      and (asks_for_refresh(lines_read()) or not asks_to_drop(lines_read()))
  }

  // **No gaps.** The download doesn't go on past a piece that couldn't be read.
  claim before Download.next(_) { shelf.read_piece never failed }

  // **No half-copied articles.** A marker only covers those whose files this download has checked.
  claim before encode(step, _, _) {
    if step is :ready(articles) {
      every id in articles { is_checked(id, catalog, folder) }
    }
  }

  var batch = List<u8>()
  {
    request = read_request(edit connection, catalog)
    for name in request.unknown { batch.extend(protocol.unknown_line(name)) }

    send_download(edit connection, edit batch, request.into_download(), catalog, folder)
  } catch Refusal(refusal) {
    batch.extend(protocol.error_line(refusal))
  }

  connection.send(batch)
}

// Leaves the last batch unsent, so that an error can be added to it.
fn send_download(
  edit connection: Connection,
  edit batch: List<u8>,
  take download: Download,
  catalog: Catalog,
  folder: Path,
) {
  proved require download.held.articles == catalog.articles and download.announced().size == 0
  claim before Download.next(_) { shelf.read_piece never failed }
  claim before encode(step, _, _) {
    if step is :ready(articles) {
      every id in articles { is_checked(id, catalog, folder) }
    }
  }

  while not fill_batch(edit batch, edit download, catalog, folder) {
    // This keeps the proof that there are no gaps short.
    invariant shelf.read_piece never failed
    invariant every id in download.announced() { is_checked(id, catalog, folder) }

    connection.send(batch)
    batch.clear()

    // A download may take hours and can be resumed, so a shutdown doesn't wait for it.
    if not tasks.yield_now() or listener.is_draining() { fail Refusal.stopping }
  }
}

fn read_request(edit connection: Connection, catalog: Catalog) -> Request {
  from catalog

  claim if succeeds {
    identical(result.catalog, catalog)
      and result.lines == lines_read()
      and command_of(lines_read().last() else []) == :go
      and (result.is_refresh or not result.has_drop)
  }

  var request = Request.new(catalog)
  connection.mark_idle()
  loop {
    if request.add(connection.read_line(protocol.max_line_size)) { return request }
  }
}

// All the lines that have been read from the connection so far.
spec fn lines_read() -> [List<u8>] { Connection.read_line.calls.map(call => call.result else []) }

// The listener calls this whenever a connection ends, unless handle_connection returned normally.
pub fn send_goodbye(socket: net.Conn, reason: listener.EndReason) {
  // A caller that's turned away or cut off is never told that it has anything.
  claim before Net.write(_, bytes) { bytes.starts_with("error ") }

  refusal: Refusal = match reason {
    :full => :busy
    :too_long => :bad_line
    :draining => :stopping
    :idle => :timeout
    :stopped(_) | :closed | :aborted => return
  }

  _ = Net.write(socket, protocol.error_line(refusal))
}
