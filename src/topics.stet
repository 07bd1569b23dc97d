// What a `want` or a `drop` line can name: one article, or a folder of them.
import ./article { Article }
import ./groups { ArticleId }

// A caller may name every folder there is, so this holds neither a name nor a list. In the byte
// order of the names, a folder's articles are those at `start..end`, and they all begin with the
// same `prefix_size` bytes.
pub data Folder { start: Size, end: Size, prefix_size: Size }

pub type Topic = article(ArticleId) | folder(Folder)

// Whether an article's name is in the folder that a `want` line names, as README.md has it.
pub spec fn is_in_folder(name: [u8], folder: [u8]) -> Bool {
  folder == "/" or folder.is_prefix_of(name)
}

// Whether the list has all of the articles, once each, in the byte order of their names.
pub spec fn is_name_order(by_name: [ArticleId], articles: [Article]) -> Bool {
  (every id in by_name { id < articles.size })
    and (every id in 0..articles.size { by_name.has(id) })
    and every i in 0..by_name.size {
      every j in 0..i {
        by_name[j] != by_name[i] and articles[by_name[j]].name <= articles[by_name[i]].name
      }
    }
}

pub fn sort_by_name(articles: [Article]) -> List<ArticleId> {
  claim is_name_order(result, articles)

  var ids = List.filled_by(articles.size, id => ArticleId(id))
  ids.sort_by(id => articles[id].name[..])
  ids
}

// The articles that a topic stands for, in the order in which they're taken.
pub spec fn Topic.articles(self, by_name: [ArticleId]) -> [ArticleId] {
  match self {
    :article(id) => [id]
    :folder(folder) => by_name.slice(folder.start, folder.end) else []
  }
}

// Whether a topic stands for some of an encyclopedia's articles.
pub spec fn Topic.is_within(self, by_name: [ArticleId], article_count: Int) -> Bool {
  @articles(by_name).size > 0 and every id in @articles(by_name) { id < article_count }
}

pub fn Topic.article_at(self, index: Size, by_name: [ArticleId]) -> ArticleId? {
  claim result == @articles(by_name).get(index)

  match self {
    :article(id) => if index == 0 { id } else { none }
    :folder(folder) => by_name[folder.start..folder.end].get(index)
  }
}

// For each article, whether any of these topics stands for it.
pub fn mark_articles(topics: Set<Topic>, by_name: [ArticleId], article_count: Size) -> List<Bool> {
  proved require every topic in topics { topic.is_within(by_name, article_count) }
  claim result.size == article_count and every id, is_found in result {
    is_found == any topic in topics { topic.articles(by_name).has(id) }
  }

  var is_marked = List.filled(article_count, false)
  for topic in topics {
    match topic {
      :article(id) => is_marked[id] = true
      :folder(folder) => for id in by_name[folder.start..folder.end] { is_marked[id] = true }
    }
  }

  is_marked
}

// Returns none if the folder has no articles.
pub fn find_folder(name: Str, by_name: [ArticleId], articles: [Article]) -> Folder? {
  proved require name.ends_with("/") and is_name_order(by_name, articles)
  claim (result is none) == every article in articles { not is_in_folder(article.name, name) }
  claim if result is some(folder) {
    folder.start < folder.end <= by_name.size and every i, id in by_name {
      (folder.start <= i < folder.end) == is_in_folder(articles[id].name, name)
    }
  }

  claim if result is some(folder) { folder.name(by_name, articles) == name }

  prefix = if name == "/" { "" } else { name }
  start = by_name.partition_point(id => articles[id].name < prefix)
  end = start + by_name[start..].partition_point(id => articles[id].name.starts_with(prefix))
  if start < end { Folder { start, end, prefix_size: prefix.size } } else { none }
}

pub fn Folder.name(self, by_name: [ArticleId], articles: [Article]) -> Str {
  if @prefix_size == 0 { "/" } else { articles[by_name[@start]].name[..@prefix_size] }
}

// Counts `/` too. There may be many more folders than articles.
pub fn count_folders(by_name: [ArticleId], articles: [Article]) -> Int {
  var count = 1, previous: Str = ""
  for id in by_name {
    name = articles[id].name
    for at, byte in name.bytes {
      if byte == '/' and not previous.bytes.starts_with(name.bytes[..at + 1]) { count += 1 }
    }

    previous = name
  }

  count
}
