// Lists each group's members, and each topic as it's finished.
fn stops(requires: [List<ArticleId>], topics: [ArticleId]) -> Text {
  groups = Groups.new(copy requires)
  var route = Route.new(groups, copy topics), seen = List<Text>()
  loop {
    match route.next() {
      :group(group) => seen.push("{groups.members[group]}")
      :finished(topic) => seen.push("finished {topic}")
      :end => return seen.join(" ")
    }
  }
}

test "background comes first, and shared background comes once" {
  expect stops([[1, 2], [3], [3], [], []], [0]) == "[3] [1] [2] [0] finished 0"
}

test "a topic is finished before anything is sent for the next" {
  requires: List<List<ArticleId>> = [[2], [2, 3], [], []]
  expect stops(requires, [0, 1]) == "[2] [0] finished 0 [3] [1] finished 1"
  expect stops(requires, [1, 0]) == "[2] [3] [1] finished 1 [0] finished 0"
}

test "a topic that came with an earlier one is finished in its turn" {
  expect stops([[1], [0, 2], []], [0, 2, 1]) == "[2] [0, 1] finished 0 finished 2 finished 1"
}

test "a long chain of requirements is no trouble" {
  requires: List<List<ArticleId>> =
    List.filled_by(50_000, i => if i == 0 { List<ArticleId>() } else { [i - 1] })
  expect stops(requires, [49_999]).ends_with("[49998] [49999] finished 49999")
}
