// Eight callers download a large encyclopedia from the built server at once, and each keeps losing
// its connection. Half of the articles are one circle, the rest are a chain that rests on the
// circle, and all of them need a large atlas.
import tasks
import ./support/built { Server, with_server, write_article }
import ./support/caller { Article, Caller }

const article_count = 20_000
const circle_size = article_count / 2
const atlas_size = 50 << 20
const topic = "{article_count - 1}"

fn encyclopedia() -> Map<Text, Article> {
  var articles = Map<Text, Article>()
  articles["atlas"] = Article.new([], List.filled_by(atlas_size, i => u8(i % 251)))
  for i in 0..article_count {
    previous = if i == 0 { circle_size - 1 } else { i - 1 }
    articles["{i}"] = Article.new(["atlas", "{previous}"], "lore ".repeat(100))
  }

  articles
}

// Hangs up and asks again after every `allowance` bytes of articles.
fn check_download(server: Server, articles: Map<Text, Article>, allowance: Int) {
  var caller = Caller.new(articles), ending = List<Text>()
  while ending.is_empty() {
    ending = caller.ask(server, "want {topic}\n{caller.held_lines()}", allowance)
  }

  if ending != ["finished {topic}", "end"] { panic("a download ended in {ending}") }
  if not caller.shows(topic) { panic("the topic isn't ready") }

  total_size = articles.map((_, article) => article.contents.size).sum()
  if caller.received != total_size { panic("{caller.received} bytes came, not {total_size}") }
}

fn main() {
  articles = encyclopedia()
  for name, article in articles { write_article("lore", name, article.contents) }

  with_server("lore", server => {
    _ = tasks.map_index(8, i => check_download(server, articles, (i + 1) * 2_000_000))
  })
}
