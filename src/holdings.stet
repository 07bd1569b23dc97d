// What one caller holds at the right revision. Older revisions are no use, so they aren't kept.
import ./article { Article, Revision }
import ./groups { ArticleId }

pub type Holdings {
  pub readonly articles: [Article],
  pub readonly bytes: Map<ArticleId, Size> = Map(),  // how much it has of each one's beginning
  pub readonly shown: Set<ArticleId> = Set(),        // those that an earlier download made ready
}
  claim every id, size in @bytes { id < @articles.size and size <= @articles[id].size }
  claim every id in @shown { @is_whole(id) }

// Even an empty article isn't whole until the caller has heard of it.
pub spec fn Holdings.is_whole(self, id: ArticleId) -> Bool {
  id < @articles.size and @bytes.get(id) == @articles[id].size
}

// Whether nothing differs from `before` but what's held of one article.
pub spec fn Holdings.differs_only_in(self, before: Holdings, id: ArticleId) -> Bool {
  @articles == before.articles and every other: ArticleId {
    other == id
      or (@bytes.get(other) == before.bytes.get(other)
        and @shown.has(other) == before.shown.has(other))
  }
}

// The caller says that it has more of a revision than there is.
pub data Oversized {}

pub fn Holdings.new(articles: [Article]) -> Holdings { Holdings { articles } }

// Notes that the caller has all of a revision, and shows it.
pub fn Holdings.note_shown(edit self, id: ArticleId, revision: Revision) {
  claim @differs_only_in(old self, id)
  claim if revision == @articles[id].revision { @shown.has(id) } else { identical(self, old self) }

  if revision != @articles[id].revision { return }
  @bytes[id] = @articles[id].size
  @shown.add(id)
}

// Notes that the caller has the first `size` bytes of a revision, which may be all of them.
pub fn Holdings.note_part(edit self, id: ArticleId, revision: Revision, size: Size)
    fails Oversized {
  claim @differs_only_in(old self, id) and @shown == old @shown
  claim fails == (revision == @articles[id].revision and size > @articles[id].size)
  claim if succeeds and revision == @articles[id].revision {
    @bytes.get(id) == max(size, (old self).size_held(id))
  } else {
    identical(self, old self)
  }

  if revision != @articles[id].revision { return }
  if size > @articles[id].size { fail Oversized {} }
  @note_bytes(id, size)
}

pub fn Holdings.note_bytes(edit self, id: ArticleId, size: Size) {
  proved require id < @articles.size and size <= @articles[id].size

  @bytes[id] = max(size, @size_held(id))
}

pub fn Holdings.size_held(self, id: ArticleId) -> Size { @bytes.get(id) else 0 }
