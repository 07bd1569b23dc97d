// Handles one connection: it reads the caller's request, and sends the download.
import net
import tasks
import server/listener { Connection }
import ./catalog { Catalog }
import ./download { Download, Step }
import ./groups { ArticleId }
import ./holdings { Holdings }
import ./protocol
import ./shelf

// The rest of a request is bounded by the size of the catalog, however many lines it has.
const max_unknown_topics = 1000

// Messages are sent in batches, and other callers get their turn after each.
const full_batch_size = 64 << 10
const max_batch_steps = 1000

pub fn options(catalog: Catalog) -> listener.Options {
  // At worst, a caller wants and holds every article, and they're all in one chain or circle.
  memory = (2 << 20) + 160 * catalog.articles.size
  listener.Options {
    shutdown_timeout: 4s,
    memory_per_connection: memory,
    limits: tasks.Limits { cpu: :per_slice(10s), memory: 4 * memory },
  }
}

// The caller is sent `error` and this reason, and the connection is closed.
data Refusal { reason: Text }

data Request {
  topics: Set<ArticleId> = Set(),  // most wanted first
  unknown: Set<Text> = Set(),      // topics that no article is named for
  held: Holdings,
}

pub fn handle_connection(edit connection: Connection, catalog: Catalog, folder: Path) {
  var batch = List<u8>()
  {
    Request { topics, unknown, held } = read_request(edit connection, catalog)
    for name in unknown { batch.extend("unknown {name}\n") }

    var download = Download.new(catalog.groups, topics.keys(), held)
    while not fill_batch(edit batch, edit download, catalog, folder) {
      connection.send(batch)
      batch.clear()

      // A download may take hours and can be resumed, so a shutdown doesn't wait for it.
      if not tasks.yield_now() or listener.is_draining() { fail Refusal { reason: "stopping" } }
    }
  } catch Refusal(refusal) {
    batch.extend("error {refusal.reason}\n")
  }

  connection.send(batch)
}

// Adds the download's next messages to the batch, and returns true if they include its last.
fn fill_batch(
  edit batch: List<u8>,
  edit download: Download,
  catalog: Catalog,
  folder: Path,
) -> Bool {
  proved require download.held.articles == catalog.articles

  for _ in 0..max_batch_steps {
    step = download.next()
    batch.extend(encode(step, catalog, folder))
    if step is :end { return true }
    if batch.size >= full_batch_size { break }
  }

  false
}

fn read_request(edit connection: Connection, catalog: Catalog) -> Request {
  from catalog

  var request = Request { held: Holdings.new(catalog.articles) }
  connection.mark_idle()
  loop {
    line = connection.read_line(protocol.max_line_size)

    // A caller may hold articles that have since been removed.
    match protocol.parse_command(line) else fail Refusal { reason: "bad-line" } {
      :want(name) => request.want(name, catalog)
      :have(name, revision) => request.held.note_shown(catalog.find(name) else continue, revision)
      :part(name, revision, size) => {
        id = catalog.find(name) else continue
        request.held.note_part(id, revision, size) catch _ {
          fail Refusal { reason: "oversized {name}" }
        }
      }
      :go => return request
    }
  }
}

// A topic that has been removed mustn't keep a caller who reconnects from finishing the others.
fn Request.want(edit self, name: Str, catalog: Catalog) {
  if catalog.find(name) is some(id) { @topics.add(id) } else { @unknown.add(name) }
  if @unknown.size > max_unknown_topics { fail Refusal { reason: "too-many-unknown" } }
}

fn encode(step: Step, catalog: Catalog, folder: Path) -> List<u8> {
  proved require if step is :piece(id, from, to) {
    id < catalog.articles.size and catalog.articles[id].is_piece(from, to)
  }

  match step {
    :announce(id) => protocol.article_line(catalog.articles[id]).into_bytes()
    :piece(id, from, to) => {
      article = catalog.articles[id]
      bytes = shelf.read_piece(folder, article, from, to) catch e {
        Log.line("can't send an article: {e}")
        fail Refusal { reason: "unreadable {article.name}" }
      }

      protocol.piece(article, from, bytes)
    }
    :ready(articles) => "ready {articles.size}\n".into_bytes()
    :finished(topic) => "finished {catalog.articles[topic].name}\n".into_bytes()
    :end => copy "end\n".bytes
    :pass => []
  }
}

// The listener calls this whenever a connection ends, unless handle_connection returned normally.
pub fn send_goodbye(socket: net.Conn, reason: listener.EndReason) {
  // A caller that's turned away or cut off is never told that it has anything.
  claim before Net.write(_, bytes) { bytes.starts_with("error ") }

  match reason {
    :full => _ = Net.write(socket, "error busy\n")
    :too_long => _ = Net.write(socket, "error bad-line\n")
    :draining => _ = Net.write(socket, "error stopping\n")
    :idle => _ = Net.write(socket, "error timeout\n")
    :stopped(_) | :closed | :aborted => {}
  }
}
