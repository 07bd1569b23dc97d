// A caller for the built server. It checks each byte against the article that the script wrote,
// and then only counts it, so that many callers can hold a large encyclopedia.
import crc
import server/listener { Connection }
import ./built { Server, revision_of }

pub data Article { contents: List<u8>, revision: Text, requires: List<Text> }

// Its contents are a `requires:` line, if it needs one, and then the body.
pub fn Article.new(requires: [Text], body: [u8]) -> Article {
  first_line = if requires.is_empty() { "" } else { "requires: {requires.join(" ")}\n" }
  contents = concat([first_line, body])
  Article { revision: revision_of(contents), contents, requires }
}

pub data Held { size: Size = 0, is_shown: Bool = false }

pub type Caller {
  pub readonly articles: read Map<Text, Article>,  // all that it may hold, of any edition
  pub readonly held: Map<Text, Held> = Map(),
  pub readonly received: Int = 0,  // the bytes of articles that it has kept from any reply
}

pub fn Caller.new(articles: Map<Text, Article>) -> Caller { Caller { articles } }

pub fn Caller.shows(self, name: Str) -> Bool { @held.get(name)?.is_shown else false }

pub fn Caller.shown(self) -> List<Text> { @held.keys().filter(name => @shows(name)) }

// Acts as if an earlier download had brought all of an article, and marked it ready.
pub fn Caller.keep_shown(edit self, name: Str) {
  @held[name] = Held { size: @article(name).contents.size, is_shown: true }
}

// Hides and deletes these articles, and checks that the rest still have their background.
pub fn Caller.delete(edit self, names: Set<Text>) {
  @held.retain((name, _) => not names.has(name))
  @check_background(@shown())
}

// ## Lines for a request

pub fn Caller.have_line(self, name: Str) -> Text { "have {name} {@article(name).revision}\n" }

pub fn Caller.part_line(self, name: Str, size: Size) -> Text {
  "part {name} {@article(name).revision} {size}\n"
}

pub fn Caller.held_lines(self) -> Text {
  @held
    .map((name, held) => if held.is_shown { @have_line(name) } else { @part_line(name, held.size) })
    .join("")
}

// ## Taking in a reply

// Makes a request, shows what becomes ready, and returns the reply's other lines. With an
// allowance, it hangs up once it has kept that many more bytes, even partway through a piece.
pub fn Caller.ask(edit self, server: Server, lines: Str, allowance: Int? = none) -> List<Text> {
  socket = server.send(lines)
  var connection = listener.wrap_outgoing(socket.id(), 60s)
  var announced = List<Text>(), others = List<Text>()
  limit = if allowance is some(size) { @received + size } else { Int.max_value() }
  while @received < limit {
    line = connection.read_line(2000).utf8_lossy()
    match line.words().list() {
      ["article", name, revision, size] => {
        @begin(name, revision, number(size))
        announced.push(name)
      }
      ["piece", name, offset, size, checksum] => {
        bytes = read_piece(edit connection, number(size), checksum)
        @add_piece(name, number(offset), bytes, min(bytes.size, limit - @received))
      }
      ["ready", _] => @show(replace(edit announced, []))
      ["end" | "error", ..] => return others + [line]
      else => others.push(line)
    }
  }

  others
}

fn read_piece(edit connection: Connection, size: Size, checksum: Str) -> List<u8> {
  bytes = connection.read_exact(size)
  if connection.read_exact(1) != ['\n'] { panic("a piece doesn't end its line") }
  if crc.crc32(0, bytes).hex(8) != checksum { panic("a piece fails its check") }
  bytes
}

fn Caller.begin(edit self, name: Str, revision: Str, size: Int) {
  if @shows(name) { panic("{name} came twice") }
  if revision != @article(name).revision or size != @article(name).contents.size {
    panic("{name} has the wrong revision or size")
  }

  if not @held.has(name) { @held[name] = Held {} }
}

// Checks all of a piece, and keeps its first `kept` bytes.
fn Caller.add_piece(edit self, name: Str, offset: Int, bytes: [u8], kept: Int) {
  if @held.get(name)?.size != offset { panic("a piece of {name} is out of place") }
  if not @article(name).contents[offset..].starts_with(bytes) {
    panic("a piece of {name} has the wrong bytes")
  }

  @held[name] = Held { size: offset + kept }
  @received += kept
}

fn Caller.show(edit self, names: [Text]) {
  for name in names {
    if @held.get(name)?.size != @article(name).contents.size { panic("{name} is ready too soon") }
    @keep_shown(name)
  }

  @check_background(names)
}

fn Caller.check_background(self, names: [Text]) {
  for name in names {
    for other in @article(name).requires {
      if not @shows(other) { panic("{name} is shown without {other}") }
    }
  }
}

fn Caller.article(self, name: Str) -> read Article {
  @articles.get(name) else panic("no article is called {name}")
}

fn number(word: Str) -> Int { word.to_int() else panic("{word} isn't a number") }
