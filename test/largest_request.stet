// Sends the built server the request that needs the most memory. It wants, holds, drops and
// refreshes every article of a large encyclopedia, which is one long chain that rests on one large
// circle. It names as many unknown topics as it may, and as many missing articles as a refresh can
// retire.
import codec
import exec
import io
import net
import settings
import sha256
import server/listener

const article_count = 100_000
const circle_size = article_count / 2
const unknown_count = 1000
const gone_count = 50_000
const stale = "0000000000000000"

fn contents_of(article: Int) -> Text {
  "requires: {if article == 0 { circle_size - 1 } else { article - 1 }}\n"
}

fn request() -> Text {
  var lines = List.filled_by(unknown_count, i => "want {"{i}".pad_start(1024, 'x')}")
  for article in reverse 0..article_count {
    contents = contents_of(article)
    lines.push("want {article}")
    lines.push("part {article} {codec.hex(sha256.sha256(contents)[..8])} {contents.size}")
    lines.push("have {article} {stale}")
    lines.push("drop {article}")
  }

  for i in 0..gone_count { lines.push("have {i.zero_pad(40)} {stale}") }
  "{lines.join("\n")}\nwant /\ndrop /\nrefresh\ngo\n"
}

fn main() {
  program = Env.get("PROGRAM") else panic("PROGRAM isn't set")
  port = settings.port("PORT") else panic("PORT isn't set")
  io.make_folders("lore")
  for article in 0..article_count {
    io.save("lore/{article}", contents_of(article), durable: false)
  }

  command = exec.any_program(program, ["--listen", "127.0.0.1:{port}", "--lore", "lore"])
  :started(server) = exec.start(command, exec.Start { output: :pipe, error: :inherit })
    else panic("the server didn't start")
  if Exec.stream(server, :output)?.next() is none { panic("the server didn't start") }

  socket = net.connect("127.0.0.1", port)
  var connection = listener.wrap_outgoing(socket.id(), 60s), counts = Map<Text, Int>()
  connection.send(request())
  while not counts.has("end") {
    line = connection.read_line(2000).utf8_lossy()
    if line.starts_with("error") { panic("the request was refused: {line}") }
    counts.increment(line.cut(' ').0)
  }

  // Every article gets its marker, and no piece is sent. None is dropped, since all are wanted.
  expected = Map<Text, Int>.of_pairs([
    ("unknown", unknown_count),
    ("article", article_count),
    ("ready", 1 + article_count - circle_size),
    ("finished", article_count + 1),
    ("gone", gone_count),
    ("retire", 1),
    ("end", 1),
  ])
  if counts != expected { panic("the reply had {counts}") }
  if exec.stop(server, :term, 10s) is not :exited(0) { panic("the server didn't stop cleanly") }
}
