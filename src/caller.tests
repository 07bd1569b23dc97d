// A caller that's written from the protocol's description. It checks everything that it's sent.
import codec
import crc
import sha256

pub data Held { revision: Text, size: Int, bytes: List<u8> = [] }

pub type Caller {
  pub readonly shown: Map<Text, Held> = Map(),
  pub readonly staged: Map<Text, Held> = Map(),
}

pub fn Caller.new() -> Caller { Caller {} }

pub fn revision_of(contents: [u8]) -> Text { codec.hex(sha256.sha256(contents)[..8]) }

pub fn Caller.shows(self, name: Str, contents: [u8]) -> Bool {
  @shown.get(name) is some(held) and held.bytes == contents
}

// Acts as if an earlier download had brought the first `size` bytes of an article.
pub fn Caller.keep_start(edit self, name: Str, contents: [u8], size: Size) {
  @staged[name] = Held {
    revision: revision_of(contents),
    size: contents.size,
    bytes: copy contents[..size],
  }
}

// Acts as if an earlier download had brought all of an article, and marked it ready.
pub fn Caller.keep_shown(edit self, name: Str, contents: [u8]) {
  @keep_start(name, contents, contents.size)
  @show(name)
}

pub fn Caller.request(self, topics: [Text]) -> Text {
  var lines = topics.map(name => "want {name}")
  for name, held in @shown { lines.push("have {name} {held.revision}") }
  for name, held in @staged { lines.push("part {name} {held.revision} {held.bytes.size}") }
  "{lines.join("\n")}\ngo\n".trim_start()
}

// Takes in a reply, which may be cut off anywhere. Calls `inspect` after each whole message, with
// the words of its line.
pub fn Caller.receive(edit self, reply: [u8], inspect: fn(Caller, [Str])) {
  var rest = reply, announced = List<Text>(), going = List<Text>()
  loop {
    (line, after) = rest.cut('\n')
    rest = after else return
    words = (line.utf8() else panic("a line isn't text")).words().list()
    match words {
      ["article", name, revision, size] => {
        @begin(name, Held { revision, size: number(size) })
        announced.push(name)
      }
      ["piece", name, offset, size, checksum] => {
        if rest.size <= number(size) { return }
        bytes = rest[..number(size)]
        expect crc.crc32(0, bytes).hex(8) == checksum and rest[bytes.size] == '\n'
        @add_piece(name, number(offset), bytes)
        rest = rest[bytes.size + 1..]
      }
      ["ready", count] => {
        expect number(count) == announced.size
        for name in announced { @show(name) }
        announced.clear()
      }
      ["gone" | "dropped", name] => {
        expect @shown.has(name) or @staged.has(name)
        going.push(name)
      }
      ["retire", count] => {
        expect number(count) == going.size and going.size > 0 and announced.is_empty()
        @shown.retain((name, _) => not going.has(name))
        @staged.retain((name, _) => not going.has(name))
        going.clear()
      }
      ["finished", _] | ["end"] => expect announced.is_empty() and going.is_empty()
      else => panic("an unexpected line: {words}")
    }

    inspect(self, words)
  }
}

fn number(word: Str) -> Int { word.to_int() else panic("{word} isn't a number") }

fn Caller.begin(edit self, name: Str, take empty: Held) {
  expect @shown.get(name)?.revision != empty.revision  // Nothing that's shown comes again.
  if @staged.get(name)?.revision != empty.revision { @staged[name] = empty }
}

fn Caller.add_piece(edit self, name: Str, offset: Int, bytes: [u8]) {
  edit held = @staged.get(name) else panic("{name} wasn't announced")
  expect offset == held.bytes.size and bytes.size > 0  // No byte comes twice, or is left out.
  held.bytes.extend(bytes)
}

fn Caller.show(edit self, name: Str) {
  held = @staged.swap_remove(name) else panic("{name} was announced twice")
  expect held.bytes.size == held.size and revision_of(held.bytes) == held.revision
  @shown[name] = held
}
