// Puts articles that refer to each other in a circle into one group. Any other article is a group
// by itself. A group is the unit that becomes ready, and the groups form no circles of their own.
import graph { Graph }

// A position in the catalog's list of articles.
pub type ArticleId = Size

// A position in the list of groups.
pub type GroupId = Size

pub type Groups {
  pub readonly requires: List<List<ArticleId>>,  // for each article, those that it names
  pub readonly group_of: List<GroupId>,          // for each article
  pub readonly members: List<List<ArticleId>>,   // for each group
  pub readonly needs: List<List<GroupId>>,       // for each group, the others that its members name
}

pub fn Groups.new(take requires: List<List<ArticleId>>) -> Groups {
  circles = Graph
    .of(requires, (edges, required) => {
      for other in required { edges.add(other) }
    })
    .strongly_connected_components()
  group_of: List<GroupId> = circles.labels.map(label => GroupId(label))
  members = list_members(group_of, circles.count)
  needs = list_needs(requires, group_of, circles.count)
  Groups { requires, group_of, members, needs }
}

fn list_members(group_of: [GroupId], group_count: Size) -> List<List<ArticleId>> {
  var members = List.filled(group_count, List<ArticleId>())
  for article, group in group_of { members[group].push(article) }

  members
}

// A group is listed once for each reference to it.
fn list_needs(
  requires: [List<ArticleId>],
  group_of: [GroupId],
  group_count: Size,
) -> List<List<GroupId>> {
  var needs = List.filled(group_count, List<GroupId>())
  for article, required in requires {
    group = group_of[article]
    for other in required {
      needed = group_of[other]
      if needed > group {
        panic("the graph library numbers a group after all that it needs")
      }

      if needed < group { needs[group].push(needed) }
    }
  }

  needs
}
