// The index of the whole encyclopedia. It never changes once the server has started.
import ./article { Article }
import ./groups { ArticleId, Groups }

pub type Catalog {
  pub readonly articles: List<Article>,
  pub readonly groups: Groups,
  ids: Map<Text, ArticleId>,
}

// Each pair is an article, and a name that it requires but no article has.
pub data LooseEnds { pairs: List<(Text, Text)> }

// The articles' names have to differ, as those of a folder's files do.
pub fn Catalog.new(take articles: List<Article>) -> Catalog fails LooseEnds {
  var ids = Map<Text, ArticleId>()
  for id, article in articles { ids[article.name] = id }

  groups = Groups.new(resolve(articles, ids))
  Catalog { articles, groups, ids }
}

pub fn Catalog.find(self, name: Str) -> ArticleId? { @ids.get(name) }

fn resolve(articles: [Article], ids: Map<Text, ArticleId>) -> List<List<ArticleId>>
    fails LooseEnds {
  var pairs = List<(Text, Text)>()
  for article in articles {
    for name in article.requires {
      if not ids.has(name) { pairs.push((article.name, name)) }
    }
  }

  if not pairs.is_empty() { fail LooseEnds { pairs } }
  articles.map(
    article => article.requires.map(name => ids.get(name) else panic("it was found above"))
  )
}
