// Renames a folder of 60,000 articles under a caller who shows them all, and has that caller follow
// README.md against the built server.
import ./support/built { Server, with_server, write_article }
import ./support/caller { Article, Caller }

const article_count = 60_000

// The first requires the map, and each of the others requires the one before it.
fn encyclopedia(folder: Str) -> Map<Text, Article> {
  var articles = Map<Text, Article>.of_pairs([("map", Article.new([], "abc"))]), previous = "map"
  for i in 0..article_count {
    name = "{folder}/{i.zero_pad(5)}"
    articles[name] = Article.new([previous], "")
    previous = name
  }

  articles
}

fn check_routine_update(edit caller: Caller, server: Server, ending: Str) {
  reply = caller.ask(server, "want /\nrefresh\n{caller.held_lines()}")
  if reply != ["finished /", ending] { panic("an update ended in {reply.last_items(2)}") }
}

// Follows README.md's steps for after `error too-many-gone`.
fn recover(edit caller: Caller, server: Server) {
  var leaving = Set<Text>()
  parts = caller.held.map((name, _) => caller.part_line(name, 0))
  for batch in parts.chunks(50_000) {
    for line in caller.ask(server, "{batch.join("")}refresh\n") {
      if line.strip_prefix("gone ") is some(name) { leaving.add(name) }
    }
  }

  lines = caller.held.map((name, held) => if leaving.has(name) {
    caller.part_line(name, held.size)
  } else {
    "want {name}\n{caller.have_line(name)}"
  })

  reply = caller.ask(server, "want /\n{lines.join("")}")
  if not reply.all(line => line.starts_with("finished ") or line == "end") {
    panic("step 2 brought more than markers")
  }

  caller.delete(leaving)
}

fn main() {
  earlier = encyclopedia("lands")
  renamed = encyclopedia("realms")
  var both = copy earlier
  for name, article in renamed {
    both[name] = article
    write_article("lore", name, article.contents)
  }

  with_server("lore", server => {
    var caller = Caller.new(both)
    for name, _ in earlier { caller.keep_shown(name) }

    check_routine_update(edit caller, server, "error too-many-gone")
    if caller.shown().size != 1 + 2 * article_count { panic("both folders should be shown by now") }

    recover(edit caller, server)
    if caller.shown() != renamed.keys() { panic("the copy isn't the server's encyclopedia") }
    check_routine_update(edit caller, server, "end")
  })
}
