// Renames a folder of 60,000 articles under a caller who shows them all, and has that caller follow
// README.md against the built server.
import server/listener
import ./support/built { Server, revision_of, with_server, write_article }

const article_count = 60_000

// The first requires the map, and each of the others requires the one before it.
fn encyclopedia(folder: Str) -> Map<Text, Text> {
  var articles = Map<Text, Text>.of_pairs([("map", "abc")]), previous = "map"
  for i in 0..article_count {
    name = "{folder}/{i.zero_pad(5)}"
    articles[name] = "requires: {previous}"
    previous = name
  }

  articles
}

// No article here has more than one piece, or more than one revision.
type Caller { server: Server, shown: Map<Text, Text> }

// Sends a request, shows what becomes ready, and returns the reply's other lines.
fn Caller.ask(edit self, lines: [Text]) -> List<Text> {
  socket = @server.send("{lines.join("\n")}\n")
  var connection = listener.wrap_outgoing(socket.id(), 60s)

  var staged = Map<Text, Text>(), others = List<Text>()
  loop {
    line = connection.read_line(2000).utf8_lossy()
    match line.words().list() {
      ["article", name, ..] => if @shown.has(name) { panic("{name} came twice") }
      ["piece", name, ..] => staged[name] = connection.read_line(2000).utf8_lossy()
      ["ready", _] => {
        for name, contents in staged { @shown[name] = contents }
        @check_background(staged)
        staged.clear()
      }
      ["end" | "error", ..] => return others + [line]
      else => others.push(line)
    }
  }
}

fn Caller.check_background(self, articles: Map<Text, Text>) {
  for name, contents in articles {
    if contents.strip_prefix("requires: ") is some(other) and not @shown.has(other) {
      panic("{name} is shown without {other}")
    }
  }
}

fn Caller.check_routine_update(edit self, ending: Str) {
  held = @shown.map((name, contents) => "have {name} {revision_of(contents)}")
  reply = @ask(["want /", "refresh"] + held)
  if reply != ["finished /", ending] { panic("an update ended in {reply.last_items(2)}") }
}

// Follows README.md's steps for after `error too-many-gone`.
fn Caller.recover(edit self) {
  var leaving = Set<Text>()
  parts = @shown.map((name, contents) => "part {name} {revision_of(contents)} 0")
  for batch in parts.chunks(50_000) {
    for line in @ask(batch + ["refresh"]) {
      if line.strip_prefix("gone ") is some(name) { leaving.add(name) }
    }
  }

  lines = @shown.map((name, contents) => if leaving.has(name) {
    "part {name} {revision_of(contents)} {contents.size}"
  } else {
    "want {name}\nhave {name} {revision_of(contents)}"
  })

  reply = @ask(["want /"] + lines)
  if not reply.all(line => line.starts_with("finished ") or line == "end") {
    panic("step 2 brought more than markers")
  }

  @shown.retain((name, _) => not leaving.has(name))
  @check_background(@shown)
}

fn main() {
  renamed = encyclopedia("realms")
  for name, contents in renamed { write_article("lore", name, contents) }

  with_server("lore", server => {
    var caller = Caller { server, shown: encyclopedia("lands") }
    caller.check_routine_update("error too-many-gone")
    if caller.shown.size != 1 + 2 * article_count { panic("both folders should be shown by now") }

    caller.recover()
    if caller.shown != renamed { panic("the copy isn't the server's encyclopedia") }
    caller.check_routine_update("end")
  })
}
