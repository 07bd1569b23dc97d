// Lists each group's members, and each topic as it's finished.
fn stops_for(requires: [List<ArticleId>], by_name: [ArticleId], topics: [Topic]) -> Text {
  groups = Groups.new(copy requires)
  var route = Route.new(groups, by_name, copy topics, []), seen = List<Text>()
  loop {
    match route.next() {
      :group(group) => seen.push("{groups.members[group]}")
      :goal_met => {}
      :finished(:article(id)) => seen.push("finished {id}")
      :finished(:folder(_)) => seen.push("finished folder")
      :end => return seen.join(" ")
    }
  }
}

fn stops(requires: [List<ArticleId>], articles: [ArticleId]) -> Text {
  stops_for(requires, [], articles.map(id => Topic.article(id)))
}

test "background comes first, and shared background comes once" {
  expect stops([[1, 2], [3], [3], [], []], [0]) == "[3] [1] [2] [0] finished 0"
}

test "a topic is finished before anything is sent for the next" {
  requires: List<List<ArticleId>> = [[2], [2, 3], [], []]
  expect stops(requires, [0, 1]) == "[2] [0] finished 0 [3] [1] finished 1"
  expect stops(requires, [1, 0]) == "[2] [3] [1] finished 1 [0] finished 0"
}

test "a topic that came with an earlier one is finished in its turn" {
  expect stops([[1], [0, 2], []], [0, 2, 1]) == "[2] [0, 1] finished 0 finished 2 finished 1"
}

test "a folder's articles come in the order of their names, each after its background" {
  folder = topics.Folder { start: 1, end: 4, prefix_size: 2 }
  expect stops_for([[], [], [4], [], []], [0, 3, 2, 1, 4], [:folder(folder), :article(2)])
    == "[3] [4] [2] [1] finished folder finished 2"
}

test "a long chain of requirements is no trouble" {
  requires: List<List<ArticleId>> =
    List.filled_by(50_000, i => if i == 0 { List<ArticleId>() } else { [i - 1] })
  expect stops(requires, [49_999]).ends_with("[49998] [49999] finished 49999")
}
