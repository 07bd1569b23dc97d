// Puts articles that refer to each other in a circle into one group. Any other article is a group
// by itself. A group is the unit that becomes ready, and the groups form no circles of their own.
import graph { Graph }

// A position in the catalog's list of articles.
pub type ArticleId = Size

// A position in the list of groups.
pub type GroupId = Size

pub type Groups {
  pub readonly requires: List<List<ArticleId>>,  // for each article, those that it names
  pub readonly group_of: List<GroupId>,          // for each article
  pub readonly members: List<List<ArticleId>>,   // for each group
  pub readonly needs: List<List<GroupId>>,       // for each group, the others that its members name
}
  claim @group_of.size == @requires.size and @needs.size == @members.size
  claim lists_members(@members, @group_of)
  claim every articles in @members { is_rising(articles) }
  claim lists_needs(@needs, @requires, @group_of)

// Each article is a member of its own group, and of no other.
pub spec fn lists_members(members: [List<ArticleId>], group_of: [GroupId]) -> Bool {
  (every article, group in group_of { group < members.size and members[group].has(article) })
    and every group, articles in members {
      every article in articles { group_of.get(article) == group }
    }
}

// Whether these articles are in the catalog's order, and so none of them comes twice.
pub spec fn is_rising(articles: [ArticleId]) -> Bool {
  every i in 0..articles.size {
    every j in 0..i { articles[j] < articles[i] }
  }
}

// A group needs just the other groups that its members refer to, and they all have lower numbers.
pub spec fn lists_needs(
  needs: [List<GroupId>],
  requires: [List<ArticleId>],
  group_of: [GroupId],
) -> Bool {
  (every article, required in requires {
    every other in required { is_need_recorded(needs, group_of, article, other) }
  })
    and every group, needed_groups in needs {
      every needed in needed_groups {
        needed < group and refers_to(requires, group_of, group, needed)
      }
    }
}

// Whether `other` is in the article's own group, or in one that this group needs.
pub spec fn is_need_recorded(
  needs: [List<GroupId>],
  group_of: [GroupId],
  article: Int,
  other: Int,
) -> Bool {
  group = group_of.get(article) else return false
  needed = group_of.get(other) else return false
  needed == group or (group < needs.size and needs[group].has(needed))
}

// Whether a member of one group names a member of another.
pub spec fn refers_to(
  requires: [List<ArticleId>],
  group_of: [GroupId],
  group: Int,
  needed: Int,
) -> Bool {
  any article, required in requires {
    group_of.get(article) == group and any other in required { group_of.get(other) == needed }
  }
}

// Whether a group is `goal` itself, or part of its background.
pub spec fn Groups.is_background(self, group: Int, goal: Int) -> Bool {
  decreases @needs.size - group

  group == goal
    or (group >= 0 and any above in group + 1..@needs.size {
      @needs[above].has(group) and @is_background(above, goal)
    })
}

// Whether an article is `goal` itself, or something that `goal` requires, however indirectly.
pub spec fn Groups.rests_on(self, goal: Int, article: Int) -> Bool {
  @group_of.get(goal) is some(top)
    and @group_of.get(article) is some(group)
    and @is_background(group, top)
}

// The background of a group's background is its own too.
pub proof fn background_carries_over(groups: Groups, group: Int, middle: Int, goal: Int) {
  require groups.is_background(group, middle), groups.is_background(middle, goal)
  claim groups.is_background(group, goal)
  decreases groups.needs.size - group

  if group == middle { return }
  prove every above in group + 1..groups.needs.size {
    if groups.is_background(above, middle) { groups.is_background(above, goal) }
  } by {
    background_carries_over(groups, above, middle, goal)
  }
}

// Whether each of these articles requires the next.
pub spec fn Groups.is_chain(self, chain: [ArticleId]) -> Bool {
  (every article in chain { article < @requires.size })
    and every i in 1..chain.size { @requires[chain[i - 1]].has(chain[i]) }
}

// **Circles.** The articles on a chain that comes back to its start are all in one group.
pub proof fn circle_is_one_group(groups: Groups, chain: [ArticleId]) {
  require groups.is_chain(chain), chain.size > 0, chain[0] == chain[chain.size - 1]
  claim every article in chain { groups.group_of[article] == groups.group_of[chain[0]] }

  prove every i in 0..chain.size { groups.group_of[chain[i]] == groups.group_of[chain[0]] } by {
    // Group numbers never rise along a chain, so this one's is between those of the two ends.
    chain_descends(groups, chain, 0, i)

    // The chain's end is its start.
    chain_descends(groups, chain, i, chain.size - 1)
  }
}

proof fn chain_descends(groups: Groups, chain: [ArticleId], from: Int, to: Int) {
  require groups.is_chain(chain), 0 <= from <= to < chain.size
  claim groups.group_of[chain[to]] <= groups.group_of[chain[from]]
  decreases to - from

  if from < to { chain_descends(groups, chain, from, to - 1) }
}

pub fn Groups.new(take requires: List<List<ArticleId>>) -> Groups {
  claim result.requires == old requires

  circles = Graph
    .of(requires, (edges, required) => {
      for other in required { edges.add(other) }
    })
    .strongly_connected_components()
  group_of: List<GroupId> = circles.labels.map(label => GroupId(label))
  members = list_members(group_of, circles.count)
  needs = list_needs(requires, group_of, circles.count)
  Groups { requires, group_of, members, needs }
}

// For each group, whether it has one of these articles or is part of their background.
pub fn Groups.mark_background(self, articles: [ArticleId]) -> List<Bool> {
  proved require every article in articles { article < @group_of.size }
  claim result.size == @needs.size and every group, is_found in result {
    is_found == any article in articles { @is_background(group, @group_of[article]) }
  }

  var is_marked = List.filled(@needs.size, false)
  for done, article in articles {
    invariant is_marked.size == @needs.size and every group, is_found in is_marked {
      is_found == any other in articles[..done] { group == @group_of[other] }
    }

    is_marked[@group_of[article]] = true
  }

  // A group only needs lower ones, so one pass from the top reaches them all.
  for group in reverse 0..@needs.size {
    invariant every other in 0..@needs.size {
      is_marked[other] == any article in articles {
        other == @group_of[article] or any above in group..@needs.size {
          @needs[above].has(other) and @is_background(above, @group_of[article])
        }
      }
    }

    if not is_marked[group] { continue }

    spec before = is_marked
    for done, needed in @needs[group] {
      invariant is_marked.size == @needs.size and every other, is_found in is_marked {
        is_found == (before[other] or @needs[group][..done].has(other))
      }

      is_marked[needed] = true
    }
  }

  is_marked
}

fn list_members(group_of: [GroupId], group_count: Size) -> List<List<ArticleId>> {
  claim result.size == group_count and lists_members(result, group_of)
  claim every articles in result { is_rising(articles) }

  var members = List.filled(group_count, List<ArticleId>())
  for article, group in group_of {
    invariant every articles in members {
      is_rising(articles) and every member in articles { member < article }
    }

    members[group].push(article)
  }

  members
}

// A group is listed once for each reference to it.
fn list_needs(
  requires: [List<ArticleId>],
  group_of: [GroupId],
  group_count: Size,
) -> List<List<GroupId>> {
  claim result.size == group_count and lists_needs(result, requires, group_of)

  var needs = List.filled(group_count, List<GroupId>())
  for article, required in requires {
    group = group_of[article]
    for other in required {
      needed = group_of[other]
      if needed > group {
        panic("the graph library numbers a group after all that it needs")
      }

      if needed < group { needs[group].push(needed) }
    }
  }

  needs
}
