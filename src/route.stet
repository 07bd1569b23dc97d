// The order of one download: topic by topic, and each group after the groups that it needs. It's
// worked out as the download goes, so a huge one starts at once.
import ./groups { ArticleId, GroupId, Groups }

pub type Stop = group(GroupId) | finished(topic: ArticleId) | end

// A group that's waiting for its needs, of which the first `needs_met` have been given.
data Visit { group: GroupId, needs_met: Size = 0 }

spec fn Visit.needs_left(self, groups: Groups) -> Int { groups.needs[@group].size - @needs_met }

pub type Route {
  pub readonly groups: read Groups,
  pub readonly topics: List<ArticleId>,  // most wanted first
  pub readonly finished_count: Size = 0,
  pub readonly given: Set<GroupId> = Set(),
  path: List<Visit> = [],  // starts at the current topic's group, and each needs the next
}
  claim @finished_count <= @topics.size and every topic in @topics { topic < @groups.group_of.size }
  claim every i in 0..@finished_count { @given.has(@groups.group_of[@topics[i]]) }
  claim every group in @given {
    group < @groups.needs.size and every needed in @groups.needs[group] { @given.has(needed) }
  }
  claim if not @path.is_empty() {
    @finished_count < @topics.size
      and is_path(@path, @groups, @given, @groups.group_of[@topics[@finished_count]])
  }

spec fn is_path(path: [Visit], groups: Groups, given: Set<GroupId>, goal: Int) -> Bool {
  path.size > 0
    and path[0].group == goal
    and (every i in 0..path.size {
      every j in 0..i { path[i].group < path[j].group }
    })
    and every visit in path {
      visit.group < groups.needs.size
        and not given.has(visit.group)
        and groups.is_background(visit.group, goal)
        and visit.needs_met <= groups.needs[visit.group].size
        and every i in 0..visit.needs_met { given.has(groups.needs[visit.group][i]) }
    }
}

// Whether a group belongs to the most wanted topic that's still unfinished.
pub spec fn Route.is_due(self, group: Int) -> Bool {
  @finished_count < @topics.size
    and @groups.is_background(group, @groups.group_of[@topics[@finished_count]])
}

// The topics that aren't finished, and the groups that might still be given.
pub spec fn Route.stops_left(self) -> Int {
  @topics.size
    - @finished_count
    + range_list(0, @groups.needs.size).count(group => not @given.has(group))
}

pub fn Route.new(groups: Groups, take topics: List<ArticleId>) -> Route {
  require topics.all(topic => topic < groups.group_of.size)
  claim result.groups == groups and result.topics == old topics
  claim result.finished_count == 0 and result.given.is_empty()

  Route { groups, topics }
}

pub fn Route.next(edit self) -> Stop {
  claim @groups == old @groups and @topics == old @topics
  claim every group: GroupId {
    @given.has(group) == ((old @given).has(group) or result == :group(group))
  }

  claim match result {
    :group(group) => not (old @given).has(group)
      and @is_due(group)
      and @finished_count == old @finished_count
      and not (old @given).has(@groups.group_of[@topics[@finished_count]])
    :finished(topic) =>
      @finished_count == old @finished_count + 1 and topic == @topics[old @finished_count]
    :end => @finished_count == old @finished_count and @finished_count == @topics.size
  }

  claim if result is :end {
    @stops_left() == (old self).stops_left()
  } else {
    @stops_left() < (old self).stops_left()
  }

  claim terminates

  topic = @topics.get(@finished_count) else return :end
  goal = @groups.group_of[topic]
  if @given.has(goal) {
    @finished_count += 1
    return :finished(topic)
  }

  if @path.is_empty() { @path.push(Visit { group: goal }) }
  loop {
    invariant is_path(@path, @groups, @given, goal)

    // The search goes down to a group with a lower number, or on to the next need.
    decreases (@path[@path.size - 1].group, @path[@path.size - 1].needs_left(@groups))

    last = @path.size - 1
    Visit { group, needs_met } = @path[last]
    match @groups.needs[group].get(needs_met) {
      some(needed) if @given.has(needed) => @path[last].needs_met += 1
      some(needed) => @path.push(Visit { group: needed })
      none => {
        @path.truncate(last)
        @given.add(group)
        proof count_differs_at(
          range_list(0, @groups.needs.size),
          group,
          other => not (old @given).has(other),
          other => not @given.has(other),
        )
        return :group(group)
      }
    }
  }
}
