// The order of one download: topic by topic, a folder article by article, and then the articles of
// a refresh. Each group comes after the groups that it needs. It's worked out as the download goes,
// so a huge one starts at once.
import ./groups { ArticleId, GroupId, Groups }
import ./topics { Topic }

pub type Stop = group(GroupId) | goal_met | finished(Topic) | end

// A group that's waiting for its needs, of which the first `needs_met` have been given.
data Visit { group: GroupId, needs_met: Size = 0 }

spec fn Visit.needs_left(self, groups: Groups) -> Int { groups.needs[@group].size - @needs_met }

pub type Route {
  pub readonly groups: read Groups,
  pub readonly by_name: [ArticleId],
  pub readonly topics: List<Topic>,         // most wanted first
  pub readonly refreshed: List<ArticleId>,  // those to take after the last topic
  pub readonly finished_count: Size = 0,
  pub readonly goals_met: Size = 0,  // of the current topic's, or else of the refresh's
  pub readonly given: Set<GroupId> = Set(),
  path: List<Visit> = [],  // starts at the current goal's group, and each needs the next
}
  claim @finished_count <= @topics.size and @goals_met <= @goals().size
  claim every topic in @topics { topic.is_within(@by_name, @groups.group_of.size) }
  claim every article in @refreshed { article < @groups.group_of.size }
  claim every i in 0..@finished_count {
    every article in @topics[i].articles(@by_name) { @has_given(article) }
  }
  claim every i in 0..@goals_met { @has_given(@goals()[i]) }
  claim every group in @given {
    group < @groups.needs.size and every needed in @groups.needs[group] { @given.has(needed) }
  }
  claim if not @path.is_empty() {
    @goal_group() is some(goal) and is_path(@path, @groups, @given, goal)
  }

// The articles of the most wanted topic that's still unfinished, or those of the refresh if there's
// no such topic. Each is the goal in its turn.
pub spec fn Route.goals(self) -> [ArticleId] {
  if @topics.get(@finished_count) is some(topic) { topic.articles(@by_name) } else { @refreshed }
}

pub spec fn Route.goal_group(self) -> GroupId? {
  @groups.group_of.get(try @goals().get(@goals_met))
}

pub spec fn Route.has_given(self, article: Int) -> Bool {
  @groups.group_of.get(article) is some(group) and @given.has(group)
}

spec fn is_path(path: [Visit], groups: Groups, given: Set<GroupId>, goal: Int) -> Bool {
  path.size > 0
    and path[0].group == goal
    and (every i in 0..path.size {
      every j in 0..i { path[i].group < path[j].group }
    })
    and every visit in path {
      visit.group < groups.needs.size
        and not given.has(visit.group)
        and groups.is_background(visit.group, goal)
        and visit.needs_met <= groups.needs[visit.group].size
        and every i in 0..visit.needs_met { given.has(groups.needs[visit.group][i]) }
    }
}

// Whether a group belongs to the current goal.
pub spec fn Route.is_due(self, group: Int) -> Bool {
  @goal_group() is some(goal) and @groups.is_background(group, goal)
}

// The topics that aren't finished, and then the current one's goals that aren't met together with
// the groups that might still be given.
pub spec fn Route.stops_left(self) -> (Int, Int) {
  groups_left = range_list(0, @groups.needs.size).count(group => not @given.has(group))
  (@topics.size - @finished_count, @goals().size - @goals_met + groups_left)
}

// Whether two routes are for the same request, however far along each of them is.
pub spec fn Route.has_plan_of(self, other: Route) -> Bool {
  @groups == other.groups
    and @by_name == other.by_name
    and @topics == other.topics
    and @refreshed == other.refreshed
}

pub fn Route.new(
  groups: Groups,
  by_name: [ArticleId],
  take topics: List<Topic>,
  take refreshed: List<ArticleId>,
) -> Route {
  proved require every topic in topics { topic.is_within(by_name, groups.group_of.size) }
  proved require every article in refreshed { article < groups.group_of.size }
  claim result.groups == groups and result.by_name == by_name
  claim result.topics == old topics and result.refreshed == old refreshed
  claim result.finished_count == 0 and result.goals_met == 0 and result.given.is_empty()

  Route { groups, by_name, topics, refreshed }
}

pub fn Route.next(edit self) -> Stop {
  claim @has_plan_of(old self)
  claim every group: GroupId {
    @given.has(group) == ((old @given).has(group) or result == :group(group))
  }

  claim match result {
    :group(group) => not (old @given).has(group)
      and @is_due(group)
      and @finished_count == old @finished_count
      and @goals_met == old @goals_met
      and not (old self).has_given(@goals()[@goals_met])
    :goal_met => @finished_count == old @finished_count and old @goals_met < @goals().size
    :finished(topic) =>
      @finished_count == old @finished_count + 1 and topic == @topics[old @finished_count]
    :end => @finished_count == old @finished_count
      and @finished_count == @topics.size
      and @goals_met == old @goals_met
      and @goals_met == @refreshed.size
  }

  claim if result is :end {
    @stops_left() == (old self).stops_left()
  } else {
    @stops_left() < (old self).stops_left()
  }

  claim terminates

  article = @goal() else {
    topic = @topics.get(@finished_count) else return :end
    @finished_count += 1
    @goals_met = 0
    return :finished(topic)
  }

  goal = @groups.group_of[article]
  if @given.has(goal) {
    @goals_met += 1
    return :goal_met
  }

  if @path.is_empty() { @path.push(Visit { group: goal }) }
  loop {
    invariant is_path(@path, @groups, @given, goal)

    // The search goes down to a group with a lower number, or on to the next need.
    decreases (@path[@path.size - 1].group, @path[@path.size - 1].needs_left(@groups))

    last = @path.size - 1
    Visit { group, needs_met } = @path[last]
    match @groups.needs[group].get(needs_met) {
      some(needed) if @given.has(needed) => @path[last].needs_met += 1
      some(needed) => @path.push(Visit { group: needed })
      none => {
        @path.truncate(last)
        @given.add(group)
        proof count_differs_at(
          range_list(0, @groups.needs.size),
          group,
          other => not (old @given).has(other),
          other => not @given.has(other),
        )
        return :group(group)
      }
    }
  }
}

fn Route.goal(self) -> ArticleId? {
  claim result == @goals().get(@goals_met)

  topic = @topics.get(@finished_count) else return @refreshed.get(@goals_met)
  topic.article_at(@goals_met, @by_name)
}
