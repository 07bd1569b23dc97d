// Small encyclopedias for generated tests, and a slow, plain way to find an article's background.
pub const article_count = 7

pub type Id = Int where 0 <= it < article_count

// Each link is an article, and one that it requires.
pub fn requires_of(links: [(Id, Id)]) -> List<List<Size>> {
  var requires = List.filled(article_count, List<Size>())
  for (from, to) in links { requires[from].push(to) }
  requires
}

// The article itself, and all that it requires, however indirectly.
pub fn background(links: [(Id, Id)], article: Int) -> Set<Int> {
  var found = Set.of([article])
  for _ in 0..article_count {
    for (from, to) in links {
      if found.has(from) { found.add(to) }
    }
  }

  found
}

// Whether two articles are the same, or on one circle of references.
pub fn are_in_a_circle(links: [(Id, Id)], a: Int, b: Int) -> Bool {
  background(links, a).has(b) and background(links, b).has(a)
}
