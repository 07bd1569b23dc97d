// What the tests in this folder share. They run the real main on a simulated network, disk and
// clock, and it serves the folder `lore`.
import crc
import io
import net
import tasks
import server/scenarios { close, send_sigterm, start, wait, write_bytes_until }
import ./caller { revision_of }
import ../../main

pub const arguments: List<Text> = ["--listen", "127.0.0.1:8090", "--lore", "lore"]

// ## Two small encyclopedias

// The queen and the war refer to each other, and both rest on the map.
pub const world: List<(Str, [u8])> = [
  ("lore/harbor", "requires: map"),
  ("lore/map", "abc"),
  ("lore/queen", "requires: war map"),
  ("lore/war", "requires: queen"),
]

// p/b and p/c refer to each other, p/a and z rest on the map, and p-old/ sorts just before p/.
pub const nested: List<(Str, [u8])> = [
  ("lore/map", "abc"),
  ("lore/p-old/e", "e"),
  ("lore/p/a", "requires: map"),
  ("lore/p/b", "requires: p/c"),
  ("lore/p/c", "requires: p/b"),
  ("lore/p/q/d", "d"),
  ("lore/z", "requires: map\nz"),
]

// ## Running the server

// A running server, and what each of its articles held when it started.
pub type Server { articles: Map<Text, List<u8>> }

pub fn Server.contents_of(self, name: Str) -> [u8] {
  @articles.get(name) else panic("the server has no {name}")
}

pub fn with_server(files: [(Str, [u8])], scene: fn(Server)) {
  settings = arguments.map(word => word[..])
  scenarios.run(main.main, settings: settings, files: files, () => scene(just_started()))
}

// Serves these articles, each a name and its contents.
pub fn with_articles(articles: [(Text, List<u8>)], scene: fn(Server)) {
  paths = articles.map(article => "lore/{article.0}")
  with_server(List.filled_by(articles.size, i => (paths[i][..], articles[i].1[..])), scene)
}

const sample = embed "../../../sample/"

// Serves sample/, as README.md's examples do.
pub fn with_sample(scene: fn(Server)) {
  with_articles(sample.map(((name, contents)) => ("{name}", copy contents)), scene)
}

// Stops the server if it's running, and starts it on what the folder has now.
pub fn restart() -> Server {
  start(arguments)
  just_started()
}

// The server, so long as no file has changed since it started.
pub fn just_started() -> Server {
  var articles = Map<Text, List<u8>>()
  for entry in io.walk("lore", enter: _ => true) {
    if entry.stat.kind is :file { articles[entry.name] = io.read(entry.path) }
  }

  Server { articles }
}

// ## Asking it

// Makes a request, and outlines its reply. It's how most tests talk to the server:
//
//     server.ask("want queen, have map NOW, part war NOW 4")
//       == "queen[0], war[4], ready 2, finished queen, end"
//
// The next three functions are its stages, for a test that has to get between them.
pub fn Server.ask(self, lines: Str) -> Text { @outline(exchange(@request(lines))) }

// Spells out these lines, which commas divide, and adds `go`. As a revision, NOW stands for the
// server's, and OLD for one that no article has.
pub fn Server.request(self, lines: Str) -> Text {
  spelled = lines.split_text(", ").map(line => match line.words().list() {
    [_, name, "NOW", ..] => line.replace("NOW", revision_of(@contents_of(name)))
    else => line.replace("OLD", "0000000000000000")
  })

  "{spelled.join("\n")}\ngo\n"
}

// Sends these bytes on a new connection, and returns all that comes before the server closes it.
pub fn exchange(request: [u8], connection: Str = "caller") -> List<u8> {
  reply = write_bytes_until(connection, request, 5s, _ => false)
  expect reply.is_closed()
  close(connection)
  copy reply.bytes()
}

// Joins a reply's lines with commas, but shortens an `article` line and its pieces to the name and
// the pieces' offsets, as in `atlas[0 65536]` or `blank[]`. It checks every byte that it leaves
// out, so only one reply has each outline.
pub fn Server.outline(self, reply: [u8]) -> Text {
  var rest = reply, messages = List<Text>()
  while not rest.is_empty() {
    (bytes, after) = rest.cut('\n')
    rest = after else panic("the reply ends partway through a line")
    line = bytes.utf8() else panic("a line isn't text")
    if line.words().list() is ["article", name, ..] {
      contents = @contents_of(name)
      expect line == "article {name} {revision_of(contents)} {contents.size}"

      var offsets = List<Text>()
      while rest.strip_prefix("piece {name} ") is some(piece) {
        offset = piece.cut(' ').0.to_int() else panic("a piece has no offset")
        rest = rest.strip_prefix(piece_at(offset, name, contents))
          else panic("the piece of {name} at {offset} is wrong")
        offsets.push("{offset}")
      }

      messages.push("{name}[{offsets.join(" ")}]")
    } else {
      messages.push(line)
    }
  }

  messages.join(", ")
}

// The whole message for the piece that runs from this offset to the end of its block.
fn piece_at(offset: Int, name: Str, contents: [u8]) -> List<u8> {
  bytes = contents[offset..].first_items(65_536 - offset % 65_536)
  concat(["piece {name} {offset} {bytes.size} {crc.crc32(0, bytes).hex(8)}\n", bytes, "\n"])
}

// A line for each number below `count`, to pass to `ask`.
pub fn numbered_lines(count: Size, line: fn(Int) -> Text) -> Text {
  List.filled_by(count, i => line(i)).join(", ")
}

// ## Slow callers

// It's far more than a connection holds, so a stalled download stops partway through it.
pub fn large_atlas() -> Text { "x".repeat(1 << 20) }

// Sends these bytes, and waits while the reply backs up unread.
pub fn stall(request: Str) -> net.Conn {
  socket = net.connect("127.0.0.1", scenarios.port)
  socket.add(request)
  wait(1s)
  socket
}

pub fn read_to_end(socket: net.Conn) -> List<u8> {
  var reply = List<u8>()
  while socket.next() is some(chunk) { reply.extend(chunk) }
  reply
}

// Sends SIGTERM, and then reads the rest of a stalled reply.
pub fn read_through_shutdown(slow: net.Conn) -> List<u8> {
  (reply, _) = tasks.all(
    () => {
      _ = tasks.sleep(100ms)
      read_to_end(slow)
    },
    () => send_sigterm(),
  )
  reply
}
