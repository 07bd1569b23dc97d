// Handles one connection: it reads the caller's request, and sends the download.
import net
import tasks
import server/listener { Connection }
import ./catalog { Catalog }
import ./download { Download, Step }
import ./groups { ArticleId }
import ./holdings { Holdings }
import ./protocol
import ./shelf

pub const options: listener.Options = listener.Options { shutdown_timeout: 4s }

// The caller is sent `error` and this reason, and the connection is closed.
data Refusal { reason: Text }

pub fn handle_connection(edit connection: Connection, catalog: Catalog, folder: Path) {
  {
    var download = read_request(edit connection, catalog)
    loop {
      step = download.next()
      connection.send(encode(step, catalog, folder))
      if step is :end { return }
    }
  } catch Refusal(refusal) {
    connection.send("error {refusal.reason}\n")
  }
}

fn read_request(edit connection: Connection, catalog: Catalog) -> Download {
  from catalog

  var topics = Set<ArticleId>(), held = Holdings.new(catalog.articles)
  connection.mark_idle()
  loop {
    line = connection.read_line(protocol.max_line_size)

    // A caller may hold articles that have since been removed.
    match protocol.parse_command(line) else fail Refusal { reason: "bad-line" } {
      :want(name) => topics.add(catalog.find(name) else fail Refusal { reason: "unknown {name}" })
      :have(name, revision) => held.note_shown(catalog.find(name) else continue, revision)
      :part(name, revision, size) => {
        id = catalog.find(name) else continue
        held.note_part(id, revision, size) catch _ { fail Refusal { reason: "oversized {name}" } }
      }
      :go => return Download.new(catalog.groups, topics.keys(), held)
    }
  }
}

fn encode(step: Step, catalog: Catalog, folder: Path) -> List<u8> {
  match step {
    :announce(id) => protocol.article_line(catalog.articles[id]).into_bytes()
    :piece(id, from, to) => {
      article = catalog.articles[id]
      bytes = shelf.read_piece(folder, article, from, to) catch e {
        Log.line("can't send an article: {e}")
        fail Refusal { reason: "unreadable {article.name}" }
      }

      protocol.piece(article, from, bytes)
    }
    :ready(articles) => "ready {articles.size}\n".into_bytes()
    :finished(topic) => "finished {catalog.articles[topic].name}\n".into_bytes()
    :end => copy "end\n".bytes
    :pass => []
  }
}

// The listener calls this whenever a connection ends, unless handle_connection returned normally.
pub fn send_goodbye(socket: net.Conn, reason: listener.EndReason) {
  match reason {
    :full => _ = Net.write(socket, "error busy\n")
    :too_long => _ = Net.write(socket, "error bad-line\n")
    :draining | :idle | :stopped(_) | :closed | :aborted => {}
  }
}
