// What one caller holds at the right revision. Older revisions are no use, so they aren't kept.
import ./article { Article, Revision }
import ./groups { ArticleId }

pub type Holdings {
  pub readonly articles: [Article],
  pub readonly bytes: Map<ArticleId, Size> = Map(),  // how much it has of each one's beginning
  pub readonly shown: Set<ArticleId> = Set(),        // those that an earlier download made ready
}

// The caller says that it has more of a revision than there is.
pub data Oversized {}

pub fn Holdings.new(articles: [Article]) -> Holdings { Holdings { articles } }

// Notes that the caller has all of a revision, and shows it.
pub fn Holdings.note_shown(edit self, id: ArticleId, revision: Revision) {
  if revision != @articles[id].revision { return }
  @bytes[id] = @articles[id].size
  @shown.add(id)
}

// Notes that the caller has the first `size` bytes of a revision, which may be all of them.
pub fn Holdings.note_part(edit self, id: ArticleId, revision: Revision, size: Size)
    fails Oversized {
  if revision != @articles[id].revision { return }
  if size > @articles[id].size { fail Oversized {} }
  @note_bytes(id, size)
}

pub fn Holdings.note_bytes(edit self, id: ArticleId, size: Size) {
  @bytes[id] = max(size, @size_held(id))
}

pub fn Holdings.size_held(self, id: ArticleId) -> Size { @bytes.get(id) else 0 }
