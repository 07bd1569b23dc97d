import ./plain { Id, are_in_a_circle, article_count, background, requires_of }

test "a circle is one group, which needs what any of its members requires" {
  groups = Groups.new([[1], [2, 3], [0], [3], []])
  circle = groups.group_of[0]
  expect groups.members[circle] == [0, 1, 2]
  expect groups.needs[circle] == [groups.group_of[3]]
  expect groups.needs[groups.group_of[3]] == []
  expect groups.members.size == 3
}

test "two articles share a group exactly when they're in a circle" (links: [(Id, Id)]) {
  groups = Groups.new(requires_of(links))
  for a in 0..article_count {
    for b in 0..article_count {
      expect groups.members[groups.group_of[a]].has(b) == are_in_a_circle(links, a, b)
    }
  }
}

test "the background of several articles is all that a plain search finds from any of them" (
  links: [(Id, Id)],
  articles: [Id],
) {
  groups = Groups.new(requires_of(links))
  is_marked = groups.mark_background(articles.map(article => ArticleId(article)))
  for other in 0..article_count {
    expect is_marked[groups.group_of[other]]
      == articles.any(article => background(links, article).has(other))
  }
}

test "an empty encyclopedia has no groups" { expect Groups.new([]).members == [] }

test "an index and the thousand articles that refer back to it are one group" {
  var requires: List<List<ArticleId>> = [List.filled_by(1000, i => ArticleId(i + 1))]
  requires.grow_by(1000, [0])
  expect Groups.new(requires).members.size == 1
}
