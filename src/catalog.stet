// The index of the whole encyclopedia. It never changes once the server has started.
import ./article { Article }
import ./groups { ArticleId, Groups }

pub type Catalog {
  pub readonly articles: List<Article>,
  pub readonly groups: Groups,
  ids: Map<Text, ArticleId>,
}
  claim every name, id in @ids { id < @articles.size and @articles[id].name == name }
  claim every article in @articles { @ids.has(article.name) }
  claim is_resolved(@articles, @groups.requires)

// Each name that an article requires has become the id of the article with that name.
pub spec fn is_resolved(articles: [Article], requires: [List<ArticleId>]) -> Bool {
  requires.size == articles.size and every id, article in articles {
    requires[id].size == article.requires.size and every i, other in requires[id] {
      other < articles.size and articles[other].name == article.requires[i]
    }
  }
}

// Each pair is an article, and a name that it requires but no article has.
pub data LooseEnds { pairs: List<(Text, Text)> }

// The articles' names have to differ, as those of a folder's files do.
pub fn Catalog.new(take articles: List<Article>) -> Catalog fails LooseEnds {
  claim if succeeds { result.articles == old articles }

  var ids = Map<Text, ArticleId>()
  for id, article in articles { ids[article.name] = id }

  groups = Groups.new(resolve(articles, ids))
  Catalog { articles, groups, ids }
}

pub fn Catalog.find(self, name: Str) -> ArticleId? {
  claim if result is some(id) { id < @articles.size and @articles[id].name == name }
  claim if result is none {
    every article in @articles { article.name != name }
  }

  @ids.get(name)
}

fn resolve(articles: [Article], ids: Map<Text, ArticleId>) -> List<List<ArticleId>>
    fails LooseEnds {
  proved require every name, id in ids { id < articles.size and articles[id].name == name }
  claim if succeeds { is_resolved(articles, result) }

  var pairs = List<(Text, Text)>()
  for article in articles {
    for name in article.requires {
      if not ids.has(name) { pairs.push((article.name, name)) }
    }
  }

  if not pairs.is_empty() { fail LooseEnds { pairs } }
  articles.map(
    article => article.requires.map(name => ids.get(name) else panic("it was found above"))
  )
}
