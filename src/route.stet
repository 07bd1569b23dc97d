// The order of one download: topic by topic, and each group after the groups that it needs. It's
// worked out as the download goes, so a huge one starts at once.
import ./groups { ArticleId, GroupId, Groups }

pub type Stop = group(GroupId) | finished(topic: ArticleId) | end

// A group that's waiting for its needs, of which the first `needs_met` have been given.
data Visit { group: GroupId, needs_met: Size = 0 }

pub type Route {
  pub readonly groups: read Groups,
  pub readonly topics: List<ArticleId>,  // most wanted first
  pub readonly finished_count: Size = 0,
  pub readonly given: Set<GroupId> = Set(),
  path: List<Visit> = [],  // starts at the current topic's group, and each needs the next
}

pub fn Route.new(groups: Groups, take topics: List<ArticleId>) -> Route { Route { groups, topics } }

pub fn Route.next(edit self) -> Stop {
  topic = @topics.get(@finished_count) else return :end
  goal = @groups.group_of[topic]
  if @given.has(goal) {
    @finished_count += 1
    return :finished(topic)
  }

  if @path.is_empty() { @path.push(Visit { group: goal }) }
  loop {
    last = @path.size - 1
    Visit { group, needs_met } = @path[last]
    match @groups.needs[group].get(needs_met) {
      some(needed) if @given.has(needed) => @path[last].needs_met += 1
      some(needed) => @path.push(Visit { group: needed })
      none => {
        @path.truncate(last)
        @given.add(group)
        return :group(group)
      }
    }
  }
}
