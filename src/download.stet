// Decides each thing that a caller is sent, from what it wants and what it holds so far.
import ./article { block_size }
import ./groups { ArticleId, GroupId, Groups }
import ./holdings { Holdings }
import ./route { Route }

pub type Step =
  | announce(ArticleId)
  | piece(article: ArticleId, from: Size, to: Size)
  | ready(List<ArticleId>)  // the articles that were announced since the last such step
  | finished(topic: ArticleId)
  | end
  | pass  // There's nothing to send this time. It lets a long silent stretch give way to others.

// The group that's being sent.
data Installment { group: GroupId, members_done: Size = 0, announced: List<ArticleId> = [] }

pub type Download { route: Route, held: Holdings, installment: Installment? = none }

pub fn Download.new(groups: Groups, take topics: List<ArticleId>, take held: Holdings) -> Download {
  Download { route: Route.new(groups, topics), held }
}

pub fn Download.next(edit self) -> Step {
  edit installment = @installment else {
    return match @route.next() {
      :group(group) => {
        @installment = Installment { group }
        :pass
      }
      :finished(topic) => :finished(topic)
      :end => :end
    }
  }

  members = @route.groups.members[installment.group]
  if members.get(installment.members_done) is some(member) {
    return installment.advance(member, edit @held)
  }

  announced = replace(edit installment.announced, [])
  @installment = none
  if announced.is_empty() { :pass } else { :ready(announced) }
}

// Takes the next step with the group's current member. One that the caller holds in full but
// doesn't show is still announced, since the download that brought it may have stopped just before
// its marker.
fn Installment.advance(edit self, member: ArticleId, edit held: Holdings) -> Step {
  if not held.shown.has(member) and @announced.last() != member {
    @announced.push(member)
    held.note_bytes(member, 0)
    return :announce(member)
  }

  from = held.size_held(member)
  size = held.articles[member].size
  if from == size {
    @members_done += 1
    return :pass
  }

  to = min(size, (from / block_size + 1) * block_size)
  held.note_bytes(member, to)
  :piece(member, from, to)
}
