// The index of the whole encyclopedia. It never changes once the server has started.
import ./article { Article }

// A position in the catalog's list of articles.
pub type ArticleId = Size

pub type Catalog {
  pub readonly articles: List<Article>,
  pub readonly requires: List<List<ArticleId>>,  // for each article, those that it names
  ids: Map<Text, ArticleId>,
}

// Each pair is an article, and a name that it requires but no article has.
pub data LooseEnds { pairs: List<(Text, Text)> }

// The articles' names have to differ, as those of a folder's files do.
pub fn Catalog.new(take articles: List<Article>) -> Catalog fails LooseEnds {
  var ids = Map<Text, ArticleId>()
  for id, article in articles { ids[article.name] = id }

  requires = resolve(articles, ids)
  Catalog { articles, requires, ids }
}

pub fn Catalog.find(self, name: Str) -> ArticleId? { @ids.get(name) }

fn resolve(articles: [Article], ids: Map<Text, ArticleId>) -> List<List<ArticleId>>
    fails LooseEnds {
  var pairs = List<(Text, Text)>()
  for article in articles {
    for name in article.requires {
      if not ids.has(name) { pairs.push((article.name, name)) }
    }
  }

  if not pairs.is_empty() { fail LooseEnds { pairs } }
  articles.map(
    article => article.requires.map(name => ids.get(name) else panic("it was found above"))
  )
}
