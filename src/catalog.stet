// The index of the whole encyclopedia. It never changes once the server has started.
import ./article { Article }

// A position in the catalog's list of articles.
pub type ArticleId = Size

pub type Catalog { pub readonly articles: List<Article>, ids: Map<Text, ArticleId> }

// The articles' names have to differ, as those of a folder's files do.
pub fn Catalog.new(take articles: List<Article>) -> Catalog {
  var ids = Map<Text, ArticleId>()
  for id, article in articles { ids[article.name] = id }

  Catalog { articles, ids }
}

pub fn Catalog.find(self, name: Str) -> ArticleId? { @ids.get(name) }
