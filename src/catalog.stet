// The index of the whole encyclopedia. It never changes once the server has started.
import ./article { Article }
import ./groups { ArticleId, Groups }
import ./topics { Topic, is_in_folder, is_name_order }

pub type Catalog {
  pub readonly articles: List<Article>,
  pub readonly groups: Groups,
  pub readonly by_name: List<ArticleId>,  // all of them, in the byte order of their names
  ids: Map<Text, ArticleId>,
}
  claim every name, id in @ids { id < @articles.size and @articles[id].name == name }
  claim every article in @articles { @ids.has(article.name) }
  claim is_resolved(@articles, @groups.requires)
  claim is_name_order(@by_name, @articles)

  // **No near misses.** Such an article may have background that wasn't found.
  claim every article in @articles { article.near_miss_line is none }

  // **Never empty.** A refresh would retire all that a caller has.
  claim not @articles.is_empty()

// Each name that an article requires has become the id of the article with that name.
pub spec fn is_resolved(articles: [Article], requires: [List<ArticleId>]) -> Bool {
  requires.size == articles.size and every id, article in articles {
    requires[id].size == article.requires.size and every i, other in requires[id] {
      other < articles.size and articles[other].name == article.requires[i]
    }
  }
}

pub data NoArticles {}

// All that keeps an encyclopedia's articles from being served.
pub data Faults {
  near_misses: List<(Text, Int)>,  // an article, and the line of its first
  loose_ends: List<(Text, Text)>,  // an article, and a name that it requires but no article has
}

// The articles' names have to differ, as those of a folder's files do.
pub fn Catalog.new(take articles: List<Article>) -> Catalog fails NoArticles | Faults {
  claim if succeeds { result.articles == old articles }

  // Nothing else is refused, and a refusal has every near miss.
  claim fails
    == ((old articles).is_empty() or any article in old articles {
      article.near_miss_line is not none or any name in article.requires {
        every other in old articles { other.name != name }
      }
    })

  claim if fails NoArticles(_) { (old articles).is_empty() }

  claim if fails Faults(found) {
    every article in old articles {
      if article.near_miss_line is some(line) { found.near_misses.has((article.name, line)) }
    }
  }

  if articles.is_empty() { fail NoArticles {} }

  var ids = Map<Text, ArticleId>()
  for id, article in articles { ids[article.name] = id }

  near_misses = articles.filter_map(article => (article.name, try article.near_miss_line))
  loose_ends = find_loose_ends(articles, ids)
  if not near_misses.is_empty() or not loose_ends.is_empty() {
    fail Faults { near_misses, loose_ends }
  }

  groups = Groups.new(resolve(articles, ids))
  by_name = topics.sort_by_name(articles)
  Catalog { articles, groups, by_name, ids }
}

pub fn Catalog.find(self, name: Str) -> ArticleId? {
  claim if result is some(id) { id < @articles.size and @articles[id].name == name }
  claim if result is none {
    every article in @articles { article.name != name }
  }

  @ids.get(name)
}

// What a name in a `want` or a `drop` stands for. Returns none if that's no articles at all.
pub fn Catalog.find_topic(self, name: Str) -> Topic? {
  claim if result is some(topic) {
    @name_of(topic) == name and topic.is_within(@by_name, @articles.size)
  }

  // **Whole folders.** A folder stands for all of its articles, and for no others.
  claim match result {
    some(:article(id)) => not name.ends_with("/") and @articles[id].name == name
    some(:folder(folder)) => name.ends_with("/") and every id, article in @articles {
      Topic.folder(folder).articles(@by_name).has(id) == is_in_folder(article.name, name)
    }
    none => every article in @articles {
      if name.ends_with("/") { not is_in_folder(article.name, name) } else { article.name != name }
    }
  }

  if name.ends_with("/") {
    :folder(try topics.find_folder(name, @by_name, @articles))
  } else {
    :article(try @find(name))
  }
}

pub fn Catalog.name_of(self, topic: Topic) -> Str {
  match topic {
    :article(id) => @articles[id].name
    :folder(folder) => folder.name(@by_name, @articles)
  }
}

fn find_loose_ends(articles: [Article], ids: Map<Text, ArticleId>) -> List<(Text, Text)> {
  var pairs = List<(Text, Text)>()
  for article in articles {
    for name in article.requires {
      if not ids.has(name) { pairs.push((article.name, name)) }
    }
  }

  pairs
}

fn resolve(articles: [Article], ids: Map<Text, ArticleId>) -> List<List<ArticleId>> {
  proved require every name, id in ids { id < articles.size and articles[id].name == name }
  claim is_resolved(articles, result)

  articles.map(
    article => article.requires.map(name => ids.get(name) else panic("there are no loose ends"))
  )
}
