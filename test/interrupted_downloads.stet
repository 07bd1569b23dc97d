// Runs the built server on real sockets and files, with a large encyclopedia. Half of its articles
// are one circle, the rest are a chain that rests on the circle, and all of them need a large
// atlas.
import crc
import tasks
import server/listener
import ./support/built { Server, with_server, write_article }

const article_count = 20_000
const circle_size = article_count / 2
const atlas_size = 50 << 20
const topic = "{article_count - 1}"

fn requirement_of(article: Int) -> Int {
  if article == 0 { circle_size - 1 } else { article - 1 }
}

// The bytes `from..to` of the file with this name.
fn contents_of(name: Str, from: Int, to: Int) -> List<u8> {
  article = name.to_int() else return List.filled_by(to - from, i => u8((from + i) % 251))
  copy prose_of(article).bytes[from..to]
}

fn prose_of(article: Int) -> Text {
  "requires: atlas {requirement_of(article)}\n{"lore ".repeat(100)}"
}

// Returns the size of all the files.
fn write_encyclopedia() -> Int {
  write_article("lore", "atlas", contents_of("atlas", 0, atlas_size))
  var total = atlas_size
  for article in 0..article_count {
    contents = prose_of(article)
    write_article("lore", "{article}", contents)
    total += contents.size
  }

  total
}

data Held { revision: Text, size: Int, received: Int = 0, is_shown: Bool = false }

type Caller { held: Map<Text, Held> = Map(), received: Int = 0 }

fn Caller.request(self) -> Text {
  lines = @held.map((name, held) => if held.is_shown {
    "have {name} {held.revision}\n"
  } else {
    "part {name} {held.revision} {held.received}\n"
  })

  "want {topic}\n{lines.join("")}"
}

// Keeps just `allowance` more bytes of articles, which may end partway through a piece, and hangs
// up. Returns whether it reached the end.
fn Caller.connect(edit self, server: Server, allowance: Int) -> Bool {
  socket = server.send(@request())
  var connection = listener.wrap_outgoing(socket.id(), 60s), announced = List<Text>()

  limit = @received + allowance
  while @received < limit {
    line = connection.read_line(2000).utf8_lossy()
    match line.words().list() {
      ["article", name, revision, size] => {
        if not @held.has(name) { @held[name] = Held { revision, size: number(size) } }
        announced.push(name)
      }
      ["piece", name, offset, size, checksum] => {
        edit held = @held.get(name) else panic("{name} wasn't announced")
        if number(offset) != held.received { panic("a piece of {name} is out of place") }
        bytes = connection.read_exact(number(size))
        if connection.read_exact(1) != ['\n'] { panic("a piece of {name} doesn't end its line") }
        if crc.crc32(0, bytes).hex(8) != checksum { panic("a piece of {name} fails its check") }
        if bytes != contents_of(name, held.received, held.received + bytes.size) {
          panic("a piece of {name} has the wrong bytes")
        }

        kept = min(bytes.size, limit - @received)
        held.received += kept
        @received += kept
      }
      ["ready", _] => @show(replace(edit announced, []))
      ["finished", _] => {}
      ["end"] => return true
      else => panic("an unexpected line: {line}")
    }
  }

  false
}

fn Caller.show(edit self, names: [Text]) {
  for name in names {
    edit held = @held.get(name) else panic("{name} wasn't announced")
    if held.received != held.size { panic("{name} is ready too soon") }
    held.is_shown = true
  }

  for article in names.filter_map(name => name.to_int()) {
    if not @shows("atlas") or not @shows("{requirement_of(article)}") {
      panic("{article} is ready without its background")
    }
  }
}

fn Caller.shows(self, name: Str) -> Bool { @held.get(name)?.is_shown else false }

fn number(word: Str) -> Int { word.to_int() else panic("{word} isn't a number") }

fn main() {
  total_size = write_encyclopedia()

  // Eight callers download at once, and each keeps losing its connection.
  with_server("lore", server => {
    _ = tasks.map_index(8, i => {
      var caller = Caller {}
      while not caller.connect(server, (i + 1) * 2_000_000) {}
      if not caller.shows(topic) { panic("the topic isn't ready") }
      if caller.received != total_size { panic("{caller.received} bytes came, not {total_size}") }
    })
  })
}
