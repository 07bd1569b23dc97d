// A caller that's written from the protocol's description. It checks everything that it's sent.
import codec
import crc
import sha256

pub data Held {
  revision: Text,
  size: Int,
  bytes: List<u8> = [],
  is_damaged: Bool = false,  // by the test, since the server must never be the cause
}

pub type Caller {
  pub readonly shown: Map<Text, Held> = Map(),
  pub readonly staged: Map<Text, Held> = Map(),
  leaving: Set<Text> = Set(),  // the list that README.md has it keep when too much is gone
}

pub fn Caller.new() -> Caller { Caller {} }

pub fn revision_of(contents: [u8]) -> Text { codec.hex(sha256.sha256(contents)[..8]) }

pub fn Caller.shows(self, name: Str, contents: [u8]) -> Bool {
  @shown.get(name) is some(held) and held.bytes == contents
}

// Acts as if an earlier download had brought the first `size` bytes of an article.
pub fn Caller.keep_start(edit self, name: Str, contents: [u8], size: Size) {
  @staged[name] = Held {
    revision: revision_of(contents),
    size: contents.size,
    bytes: copy contents[..size],
  }
}

// Acts as if an earlier download had brought all of an article, and marked it ready.
pub fn Caller.keep_shown(edit self, name: Str, contents: [u8]) {
  @keep_start(name, contents, contents.size)
  @show(name)
}

// Changes a byte that the caller has kept out of sight.
pub fn Caller.damage(edit self, name: Str, at: Int) {
  edit held = @staged.get(name) else panic("{name} isn't held")
  held.bytes[at] ^= 1
  held.is_damaged = true
}

pub fn Caller.request(self, topics: [Text]) -> Text {
  var lines = topics.map(name => "want {name}")
  for name, held in @shown {
    lines.push(
      if @leaving.has(name) {
        "part {name} {held.revision} {held.size}"
      } else {
        "have {name} {held.revision}"
      }
    )
  }

  for name, held in @staged { lines.push("part {name} {held.revision} {held.bytes.size}") }
  "{lines.join("\n")}\ngo\n".trim_start()
}

// Takes in a reply, which may be cut off anywhere. Calls `inspect` after each whole message, with
// the words of its line. Hangs up at a group that has a damaged article.
pub fn Caller.receive(edit self, reply: [u8], inspect: fn(Caller, [Str])) {
  var rest = reply, announced = List<Text>(), going = List<Text>()
  loop {
    (line, after) = rest.cut('\n')
    rest = after else return
    words = (line.utf8() else panic("a line isn't text")).words().list()
    match words {
      ["article", name, revision, size] => {
        @begin(name, Held { revision, size: number(size) })
        announced.push(name)
      }
      ["piece", name, offset, size, checksum] => {
        if rest.size <= number(size) { return }
        bytes = rest[..number(size)]
        expect crc.crc32(0, bytes).hex(8) == checksum and rest[bytes.size] == '\n'
        @add_piece(name, number(offset), bytes)
        rest = rest[bytes.size + 1..]
      }
      ["ready", count] => {
        expect number(count) == announced.size
        if @discard_damaged(announced) { return }
        for name in announced { @show(name) }
        announced.clear()
      }
      ["gone" | "dropped", name] => {
        expect @shown.has(name) or @staged.has(name)
        going.push(name)
      }
      ["retire", count] => {
        expect number(count) == going.size and going.size > 0 and announced.is_empty()
        @shown.retain((name, _) => not going.has(name))
        @staged.retain((name, _) => not going.has(name))
        going.clear()
      }
      ["finished", _] | ["end"] => expect announced.is_empty() and going.is_empty()
      else => panic("an unexpected line: {words}")
    }

    inspect(self, words)
  }
}

fn number(word: Str) -> Int { word.to_int() else panic("{word} isn't a number") }

fn Caller.begin(edit self, name: Str, take empty: Held) {
  if @shown.get(name)?.revision == empty.revision {
    // Nothing that's shown comes again. One that was listed as a `part` gets just its marker.
    expect @leaving.has(name)
    @staged.swap_remove(name)
  } else if @staged.get(name)?.revision != empty.revision {
    @staged[name] = empty
  }
}

fn Caller.add_piece(edit self, name: Str, offset: Int, bytes: [u8]) {
  edit held = @staged.get(name) else panic("{name} wasn't announced")
  expect offset == held.bytes.size and bytes.size > 0  // No byte comes twice, or is left out.
  held.bytes.extend(bytes)
}

// Checks each new article of a group against its revision, and returns true if any fails.
fn Caller.discard_damaged(edit self, group: [Text]) -> Bool {
  var has_failed = false
  for name in group {
    held = @staged.get(name) else continue
    expect held.bytes.size == held.size
    if revision_of(held.bytes) != held.revision {
      expect held.is_damaged
      @staged.swap_remove(name)
      has_failed = true
    }
  }

  has_failed
}

fn Caller.show(edit self, name: Str) {
  was_leaving = @leaving.swap_remove(name)
  if was_leaving and @shown.has(name) and not @staged.has(name) { return }

  @shown[name] = @staged.swap_remove(name) else panic("{name} was announced twice")
}

// ## README.md's steps for when too much is gone

// Step 1. Starts the list with what the drops cover, and returns the requests that find the rest.
pub fn Caller.start_list(edit self, drops: [Text], batch_size: Size) -> List<Text> {
  var held = copy @staged
  for name, article in @shown { held[name] = article }
  @leaving = Set.of(held.keys().filter(name => drops.any(drop => covers(drop, name))))

  lines = held.map((name, article) => "part {name} {article.revision} 0\n")
  lines.chunks(batch_size).map(batch => "refresh\n{batch.join("")}go\n")
}

fn covers(drop: Str, name: Str) -> Bool {
  drop == "/" or drop == name or (drop.ends_with("/") and name.starts_with(drop))
}

// Takes in the reply to one of step 1's requests, which may be cut off anywhere.
pub fn Caller.add_to_list(edit self, reply: [u8]) {
  lines = reply.split('\n').map(line => line.utf8_lossy())
  @leaving.extend(lines[..lines.size - 1].filter_map(line => "{try line.strip_prefix("gone ")}"))
}

// Step 2.
pub fn Caller.request_what_stays(self, topics: [Text]) -> Text {
  @request(topics + @shown.keys().filter(name => not @leaving.has(name)))
}

// Takes in the reply to step 2, which may be cut off anywhere, and takes step 3 if it's whole.
pub fn Caller.receive_what_stays(edit self, reply: [u8], inspect: fn(Caller, [Str])) {
  var rest = reply, has_ended = false
  while rest.strip_prefix("unknown ")?.cut('\n') is some((name, some(after))) {
    @leaving.add(name.utf8_lossy())
    rest = after
  }

  @receive(rest, (now, words) => {
    has_ended = words is ["end"]
    inspect(now, words)
  })

  if has_ended {
    leaving = replace(edit @leaving, Set())
    @shown.retain((name, _) => not leaving.has(name))
    @staged.retain((name, _) => not leaving.has(name))
  }
}
