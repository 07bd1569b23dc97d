// Handles one connection: it reads the caller's request, and sends the download.
import net
import tasks
import server/listener { Connection }
import ./catalog { Catalog }
import ./download { Download, Step }
import ./groups { ArticleId }
import ./holdings { Holdings }
import ./protocol
import ./shelf

// The rest of a request is bounded by the size of the catalog, however many lines it has.
const max_unknown_topics = 1000

pub const options: listener.Options = listener.Options { shutdown_timeout: 4s }

// The caller is sent `error` and this reason, and the connection is closed.
data Refusal { reason: Text }

data Request {
  topics: Set<ArticleId> = Set(),  // most wanted first
  unknown: Set<Text> = Set(),      // topics that no article is named for
  held: Holdings,
}

pub fn handle_connection(edit connection: Connection, catalog: Catalog, folder: Path) {
  {
    Request { topics, unknown, held } = read_request(edit connection, catalog)
    for name in unknown { connection.send("unknown {name}\n") }

    var download = Download.new(catalog.groups, topics.keys(), held)
    loop {
      step = download.next()
      connection.send(encode(step, catalog, folder))
      if step is :end { return }
    }
  } catch Refusal(refusal) {
    connection.send("error {refusal.reason}\n")
  }
}

fn read_request(edit connection: Connection, catalog: Catalog) -> Request {
  from catalog

  var request = Request { held: Holdings.new(catalog.articles) }
  connection.mark_idle()
  loop {
    line = connection.read_line(protocol.max_line_size)

    // A caller may hold articles that have since been removed.
    match protocol.parse_command(line) else fail Refusal { reason: "bad-line" } {
      :want(name) => request.want(name, catalog)
      :have(name, revision) => request.held.note_shown(catalog.find(name) else continue, revision)
      :part(name, revision, size) => {
        id = catalog.find(name) else continue
        request.held.note_part(id, revision, size) catch _ {
          fail Refusal { reason: "oversized {name}" }
        }
      }
      :go => return request
    }
  }
}

// A topic that has been removed mustn't keep a caller who reconnects from finishing the others.
fn Request.want(edit self, name: Str, catalog: Catalog) {
  if catalog.find(name) is some(id) { @topics.add(id) } else { @unknown.add(name) }
  if @unknown.size > max_unknown_topics { fail Refusal { reason: "too-many-unknown" } }
}

fn encode(step: Step, catalog: Catalog, folder: Path) -> List<u8> {
  match step {
    :announce(id) => protocol.article_line(catalog.articles[id]).into_bytes()
    :piece(id, from, to) => {
      article = catalog.articles[id]
      bytes = shelf.read_piece(folder, article, from, to) catch e {
        Log.line("can't send an article: {e}")
        fail Refusal { reason: "unreadable {article.name}" }
      }

      protocol.piece(article, from, bytes)
    }
    :ready(articles) => "ready {articles.size}\n".into_bytes()
    :finished(topic) => "finished {catalog.articles[topic].name}\n".into_bytes()
    :end => copy "end\n".bytes
    :pass => []
  }
}

// The listener calls this whenever a connection ends, unless handle_connection returned normally.
pub fn send_goodbye(socket: net.Conn, reason: listener.EndReason) {
  match reason {
    :full => _ = Net.write(socket, "error busy\n")
    :too_long => _ = Net.write(socket, "error bad-line\n")
    :draining | :idle | :stopped(_) | :closed | :aborted => {}
  }
}
