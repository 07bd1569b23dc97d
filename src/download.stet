// Decides each thing that a caller is sent, from what it wants and what it holds so far.
import ./article { block_size }
import ./groups { ArticleId, GroupId, Groups }
import ./holdings { Holdings }
import ./missing { Gone }
import ./route { Route }
import ./topics { Topic }

pub type Step =
  | announce(ArticleId)
  | piece(article: ArticleId, from: Size, to: Size)
  | ready(List<ArticleId>)  // the articles that were announced since the last such step
  | finished(Topic)
  | gone(name: Text)
  | dropped(ArticleId)
  | retire(count: Size)
  | too_many_gone
  | end
  | pass  // There's nothing to send this time. It lets a long silent stretch give way to others.

pub fn Step.is_last(self) -> Bool { self is :end | :too_many_gone }

// The group that's being sent.
data Installment { group: GroupId, members_done: Size = 0, announced: List<ArticleId> = [] }

pub type Download {
  pub readonly route: Route,
  pub readonly held: Holdings,
  pub readonly gone: Gone,
  pub readonly dropped: List<ArticleId>,
  pub readonly closing_count: Size = 0,  // how many `gone`, `dropped` and `retire` steps so far
  installment: Installment? = none,
}
  claim @held.articles.size == @route.groups.requires.size

  // **Background.** A ready article is whole, and everything that it requires is ready too.
  claim every article, required in @route.groups.requires {
    if @is_ready(article) {
      @held.is_whole(article) and every other in required { @is_ready(other) }
    }
  }

  // **Nothing that's dropped is needed.** So it's never ready, and nothing that's ready requires
  // it.
  claim every article in @dropped {
    is_spare(article, @route.groups, @route.by_name, @route.topics, @route.refreshed)
      and not @route.has_given(article)
  }

  claim every i in 0..@route.finished_count { @is_finished(@route.topics[i]) }
  claim every i in 0..@route.goals_met { @is_ready(@route.goals()[i]) }
  claim @closing_count <= @closing_size()
  claim if @installment is some(installment) {
    @route.given.has(installment.group)
      and @route.is_due(installment.group)
      and not @is_ready(@route.goals()[@route.goals_met])
      and installment.is_on_track(@route.groups.members[installment.group], @held)
  }

// Whether neither the topics nor the refresh lead to an article.
pub spec fn is_spare(
  article: Int,
  groups: Groups,
  by_name: [ArticleId],
  topics: [Topic],
  refreshed: [ArticleId],
) -> Bool {
  (every topic in topics {
    every goal in topic.articles(by_name) { not groups.rests_on(goal, article) }
  }) and every goal in refreshed { not groups.rests_on(goal, article) }
}

// Whether this download has got past an article's group.
pub spec fn Download.is_ready(self, article: Int) -> Bool {
  group = @route.groups.group_of.get(article) else return false
  @route.given.has(group) and @installment?.group != group
}

// Whether a topic's article is ready, or every article of its folder.
pub spec fn Download.is_finished(self, topic: Topic) -> Bool {
  every article in topic.articles(@route.by_name) { @is_ready(article) }
}

// Whether all that the topics and the refresh ask for is ready.
pub spec fn Download.is_all_ready(self) -> Bool {
  (every topic in @route.topics { @is_finished(topic) })
    and every article in @route.refreshed { @is_ready(article) }
}

// A `gone` for each name and a `dropped` for each article, and then a `retire` if there were any.
pub spec fn Download.closing_size(self) -> Int {
  :names(names) = @gone else return 0
  if names.size + @dropped.size > 0 { names.size + @dropped.size + 1 } else { 0 }
}

// The articles that the next `:ready` will be about.
pub spec fn Download.announced(self) -> [ArticleId] {
  if @installment is some(installment) { installment.announced } else { [] }
}

// What's left to do: topics and closing steps, then goals and groups, then members of the current
// group, and then the current member's announcement and bytes. A part only grows when an earlier
// one shrinks.
pub spec fn Download.work_left(self) -> (Int, Int, Int, Int) {
  claim result.0 >= 0 and result.1 >= 0 and result.2 >= 0 and result.3 >= 0

  (topics_left, stops) = @route.stops_left()
  markers = topics_left + @closing_size() - @closing_count
  installment = @installment else return (markers, stops, 0, 0)
  members = @route.groups.members[installment.group]
  member = members.get(installment.members_done) else return (markers, stops, 1, 0)
  announcements = if installment.announced.last() == member { 0 } else { 1 }
  bytes = @held.articles[member].size - @held.size_held(member)
  (markers, stops, 1 + members.size - installment.members_done, announcements + bytes)
}

spec fn Installment.is_on_track(self, members: [ArticleId], held: Holdings) -> Bool {
  @members_done <= members.size
    and (every article in @announced { members.has(article) and held.bytes.has(article) })
    and (every i in @members_done + 1..members.size { not @announced.has(members[i]) })
    and (if members.get(@members_done) is some(member) and @announced.has(member) {
      @announced.last() == member
    } else {
      true
    })
    and every i in 0..@members_done {
      held.is_whole(members[i]) and (held.shown.has(members[i]) or @announced.has(members[i]))
    }
}

// **Circles.** At any point in a download, either all of a circle is ready or none of it is.
pub proof fn circle_is_ready_together(download: Download, chain: [ArticleId]) {
  require download.route.groups.is_chain(chain), chain.size > 0, chain[0] == chain[chain.size - 1]
  claim every article in chain { download.is_ready(article) == download.is_ready(chain[0]) }

  groups.circle_is_one_group(download.route.groups, chain)
}

// **No loose end is left.** Nothing that's dropped is ready, or required by an article that is.
pub proof fn dropped_is_not_needed(download: Download) {
  claim every article, required in download.route.groups.requires {
    if download.is_ready(article) {
      not download.dropped.has(article)
        and every other in required { not download.dropped.has(other) }
    }
  }
}

pub fn Download.new(
  groups: Groups,
  by_name: [ArticleId],
  take topics: List<Topic>,
  take refreshed: List<ArticleId>,
  take held: Holdings,
  take gone: Gone,
  take dropped: List<ArticleId>,
) -> Download {
  require held.articles.size == groups.requires.size
  proved require every topic in topics { topic.is_within(by_name, groups.group_of.size) }
  proved require every article in refreshed { article < groups.group_of.size }
  proved require every article in dropped { is_spare(article, groups, by_name, topics, refreshed) }
  claim result.route.groups == groups and result.route.by_name == by_name
  claim result.route.topics == old topics and result.route.refreshed == old refreshed
  claim result.route.finished_count == 0 and result.announced().size == 0
  claim result.gone == old gone and result.dropped == old dropped and result.closing_count == 0
  claim identical(result.held, old held)
    and every article: ArticleId { not result.is_ready(article) }

  Download { route: Route.new(groups, by_name, topics, refreshed), held, gone, dropped }
}

pub fn Download.next(edit self) -> Step {
  claim @route.has_plan_of(old @route) and @gone == old @gone and @dropped == old @dropped
  claim @held.articles == old @held.articles and @held.shown == old @held.shown

  // **Markers.** A marker covers what was announced since the last one, which is then ready. No
  // article becomes ready without a marker, unless the caller already shows it.
  claim match result {
    :announce(article) => @announced() == (old self).announced() + [article]
    :ready(articles) => articles == (old self).announced()
      and articles.size > 0
      and @announced().size == 0
      and every article in articles { @is_ready(article) }
    else => @announced() == (old self).announced()
  }

  claim every article: ArticleId {
    if (old self).is_ready(article) {
      @is_ready(article)
    } else if @is_ready(article) {
      @held.shown.has(article) or (result is :ready(articles) and articles.has(article))
    } else {
      true
    }
  }

  // **Nothing twice.** A piece begins where the caller's bytes end, and only pieces add to them.
  // An article is announced at most once, and its pieces come straight after that.
  claim if result is :announce(article) {
    not @held.shown.has(article)
      and not (old self).announced().has(article)
      and not (old self).is_ready(article)
  }

  claim every article: ArticleId {
    spec before = (old @held).size_held(article)
    if result is :piece(sent, from, to) and sent == article {
      from == before
        and from < to
        and @held.size_held(article) == to
        and @announced().last() == article
    } else {
      @held.size_held(article) == before
    }
  }

  // **What's dropped isn't fetched.**
  claim if result is :announce(article) | :piece(article, _, _) { not @dropped.has(article) }

  // **Checked pieces.** A piece lies within its article, and within one block of it.
  claim if result is :piece(article, from, to) { @held.articles[article].is_piece(from, to) }

  // **Most wanted first.** What's sent is for the first article that isn't ready, in the first
  // topic that has one, or else in the refresh.
  claim if result is :announce(article) | :piece(article, _, _) {
    @route.is_due(@route.groups.group_of[article])
      and @route.goals().find_where(goal => not @is_ready(goal)) == @route.goals_met
  }

  // **No loose ends.**
  claim if result is :finished(topic) { @is_finished(topic) }
  claim if result is :end | :too_many_gone { @is_all_ready() }

  // **Retiring comes last.** Until then, an older revision that's shown may need what's going.
  claim if result is :gone(_) | :dropped(_) | :retire(_) { (old self).is_all_ready() }

  // **Each name in its turn.** A `retire` covers all of them, and `end` waits for it.
  claim match result {
    :gone(name) => @gone is :names(names) and names.get(old @closing_count) == name
    :dropped(article) =>
      @gone is :names(names) and @dropped.get(old @closing_count - names.size) == article
    :retire(count) => @gone is :names(names)
      and count == names.size + @dropped.size
      and count == old @closing_count
      and count > 0
    :too_many_gone => @gone is :too_many
    :end => @gone is :names(_) and @closing_count == @closing_size()
    else => true
  }

  claim @closing_count
    == old @closing_count + if result is :gone(_) | :dropped(_) | :retire(_) { 1 } else { 0 }

  // **Each topic in its turn.** It gets one `finished`, and the closing steps come after the last.
  claim match result {
    :finished(topic) => topic == @route.topics[old @route.finished_count]
      and @route.finished_count == old @route.finished_count + 1
    else => @route.finished_count == old @route.finished_count
  }

  claim (result is :gone(_) | :dropped(_) | :retire(_) | :too_many_gone | :end)
    == (old @route.finished_count == @route.topics.size
      and old @route.goals_met == @route.refreshed.size)

  // **Progress.** Every other step, even a pass, leaves less to do. So the last has to come.
  claim result.is_last() or @work_left() < (old self).work_left()
  claim terminates
  claim never panics

  edit installment = @installment else {
    return match @route.next() {
      :group(group) => {
        @installment = Installment { group }
        :pass
      }
      :goal_met => :pass
      :finished(topic) => :finished(topic)
      :end => close(@gone, @dropped, edit @closing_count)
    }
  }

  members = @route.groups.members[installment.group]
  if members.get(installment.members_done) is some(member) {
    return installment.advance(member, edit @held)
  }

  announced = replace(edit installment.announced, [])
  @installment = none
  if announced.is_empty() { :pass } else { :ready(announced) }
}

// Takes the next step once everything is ready.
fn close(gone: Gone, dropped: [ArticleId], edit closing_count: Size) -> Step {
  :names(names) = gone else return :too_many_gone
  count = names.size + dropped.size
  if count == 0 or closing_count > count { return :end }

  step: Step = if names.get(closing_count) is some(name) {
    :gone(name)
  } else if dropped.get(closing_count - names.size) is some(article) {
    :dropped(article)
  } else {
    :retire(count)
  }

  closing_count += 1
  step
}

// Takes the next step with the group's current member. One that the caller holds in full but
// doesn't show is still announced, since the download that brought it may have stopped just before
// its marker.
fn Installment.advance(edit self, member: ArticleId, edit held: Holdings) -> Step {
  proved require member < held.articles.size

  if not held.shown.has(member) and @announced.last() != member {
    @announced.push(member)
    held.note_bytes(member, 0)
    return :announce(member)
  }

  from = held.size_held(member)
  size = held.articles[member].size
  if from == size {
    @members_done += 1
    return :pass
  }

  to = min(size, (from / block_size + 1) * block_size)
  held.note_bytes(member, to)
  :piece(member, from, to)
}
