// Handles one connection: it reads the caller's request, and sends the download.
import net
import tasks
import server/listener { Connection }
import ./article { block_size }
import ./catalog { Catalog }
import ./groups { ArticleId }
import ./protocol
import ./route { Route }
import ./shelf

pub const options: listener.Options = listener.Options { shutdown_timeout: 4s }

// The caller is sent `error` and this reason, and the connection is closed.
data Refusal { reason: Text }

pub fn handle_connection(edit connection: Connection, catalog: Catalog, folder: Path) {
  {
    topics = read_request(edit connection, catalog)
    send_download(edit connection, catalog, folder, topics)
  } catch Refusal(refusal) {
    connection.send("error {refusal.reason}\n")
  }
}

fn read_request(edit connection: Connection, catalog: Catalog) -> List<ArticleId> {
  var topics = Set<ArticleId>()
  connection.mark_idle()
  loop {
    line = connection.read_line(protocol.max_line_size)
    match protocol.parse_command(line) else fail Refusal { reason: "bad-line" } {
      :want(name) => topics.add(catalog.find(name) else fail Refusal { reason: "unknown {name}" })
      :go => return topics.keys()
    }
  }
}

fn send_download(edit connection: Connection, catalog: Catalog, folder: Path, topics: [ArticleId]) {
  var route = Route.new(catalog.groups, copy topics)
  loop {
    match route.next() {
      :group(group) => {
        members = catalog.groups.members[group]
        for id in members { send_article(edit connection, catalog, folder, id) }
        connection.send("ready {members.size}\n")
      }
      :finished(topic) => connection.send("finished {catalog.articles[topic].name}\n")
      :end => return connection.send("end\n")
    }
  }
}

fn send_article(edit connection: Connection, catalog: Catalog, folder: Path, id: ArticleId) {
  article = catalog.articles[id]
  connection.send(protocol.article_line(article))
  for from in 0..article.size by block_size {
    bytes = shelf.read_piece(folder, article, from, min(from + block_size, article.size)) catch e {
      Log.line("can't send an article: {e}")
      fail Refusal { reason: "unreadable {article.name}" }
    }

    connection.send(protocol.piece(article, from, bytes))
  }
}

// The listener calls this whenever a connection ends, unless handle_connection returned normally.
pub fn send_goodbye(socket: net.Conn, reason: listener.EndReason) {
  match reason {
    :full => _ = Net.write(socket, "error busy\n")
    :too_long => _ = Net.write(socket, "error bad-line\n")
    :draining | :idle | :stopped(_) | :closed | :aborted => {}
  }
}
