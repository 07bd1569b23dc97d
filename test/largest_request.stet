// Sends the built server the request that needs the most memory. It wants, holds, drops and
// refreshes every article of a large encyclopedia, which is one long chain that rests on one large
// circle. It names as many unknown topics as it may, and as many missing articles as a refresh can
// retire.
import ./support/built { read_reply, revision_of, stale, with_server, write_article }

const article_count = 100_000
const circle_size = article_count / 2
const unknown_count = 1000
const gone_count = 50_000

fn contents_of(article: Int) -> Text {
  "requires: {if article == 0 { circle_size - 1 } else { article - 1 }}\n"
}

fn request() -> Text {
  var lines = List.filled_by(unknown_count, i => "want {"{i}".pad_start(1024, 'x')}")
  for article in reverse 0..article_count {
    contents = contents_of(article)
    lines.push("want {article}")
    lines.push("part {article} {revision_of(contents)} {contents.size}")
    lines.push("have {article} {stale}")
    lines.push("drop {article}")
  }

  for i in 0..gone_count { lines.push("have {i.zero_pad(40)} {stale}") }
  "{lines.join("\n")}\nwant /\ndrop /\nrefresh\n"
}

fn check_counts(reply: Str) {
  if not reply.ends_with("\nend\n") { panic("the reply ended in {reply.last_bytes(80)}") }

  var counts = Map<Text, Int>()
  for line in reply.lines() { counts.increment(line.cut(' ').0) }

  // Every article gets its marker, and no piece is sent. None is dropped, since all are wanted.
  expected = Map<Text, Int>.of_pairs([
    ("unknown", unknown_count),
    ("article", article_count),
    ("ready", 1 + article_count - circle_size),
    ("finished", article_count + 1),
    ("gone", gone_count),
    ("retire", 1),
    ("end", 1),
  ])
  if counts != expected { panic("the reply had {counts}") }
}

fn main() {
  for article in 0..article_count { write_article("lore", "{article}", contents_of(article)) }
  with_server("lore", server => check_counts(read_reply(server.send(request()))))
}
