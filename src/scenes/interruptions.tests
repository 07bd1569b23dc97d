// Downloads that are cut short, as one edition follows another. `update` checks the rules.
import server/scenarios
import ../plain { article_count }
import ./support/caller { Caller }
import ./support/edition { Edition, Link, Name, Wanted, texts_of }
import ./support/harness { exchange }
import ./support/updates { Cut, Plan, everything, publish, revise, update, with_edition }

with scenarios

// Cuts the reply at each byte in turn, and then lets the caller finish with a second request.
fn check_every_cut(before: Caller, current: Edition, plan: Plan, shown_after: [Text]) {
  for cut in 0..=exchange(plan.request(before)).size {
    var caller = copy before
    update(edit caller, current, plan, cut)
    update(edit caller, current, plan)
    expect caller.shown.keys().sorted() == shown_after
  }
}

// Something that the caller or an editor does.
type Turn =
  | fetch(articles: List<Name>, cut: Cut)
  | connect(topics: List<Wanted>, is_refresh: Bool, cut: Cut?)
  | drop(topic: Wanted?, drops: List<Wanted>, cut: Cut?)
  | add(Link)
  | unlink(Name)
  | remove(Name)

// With no refreshes, a caller is left with many older revisions.
type FetchOrEdit = Turn where it is :fetch(_, _) | :add(_) | :unlink(_)

fn Turn.play(self, edit caller: Caller, edit current: Edition) {
  match self {
    :fetch(articles, cut) => update(edit caller, current, Plan.of(articles), cut)
    :connect(topics, is_refresh, cut) =>
      update(edit caller, current, Plan { topics: texts_of(topics), is_refresh }, cut)
    :drop(topic, drops, cut) => {
      topics: List<Text> = if topic is some(wanted) { texts_of([wanted]) } else { [] }
      plan = Plan { topics, is_refresh: true, drops: texts_of(drops) }
      update(edit caller, current, plan, cut)
    }
    :add(link) => revise(edit current, added: [link])
    :unlink(name) => {
      current.unlink(name)
      publish(current)
    }
    :remove(name) => revise(edit current, removed: [name])
  }
}

// ## Every byte of one reply

test "a download can be cut at any byte, and finished by the next" {
  links = [
    Link { article: :p_a, requires: :p_b },
    Link { article: :p_b, requires: :p_a },
    Link { article: :p_b, requires: :map },
    Link { article: :z, requires: :map },
  ]
  with_edition(links, (current, caller) => {
    check_every_cut(caller, current, Plan { topics: ["p/a", "z"] }, ["map", "p/a", "p/b", "z"])
  })
}

test "a refresh can be cut at any byte, and finished by the next" {
  links = [
    Link { article: :p_a, requires: :p_b },
    Link { article: :p_b, requires: :map },
    Link { article: :map, requires: :z },
  ]
  with_edition(links, (current, caller) => {
    update(edit caller, current, Plan { topics: ["p/a"] })
    revise(edit current, added: [Link { article: :p_b, requires: :p_q_d }], removed: [:map, :z])
    check_every_cut(caller, current, Plan { is_refresh: true }, ["p/a", "p/b", "p/q/d"])
  })
}

test "a drop goes by what's required now, and can be cut at any byte" {
  with_edition([Link { article: :p_a, requires: :map }], (current, caller) => {
    update(edit caller, current, everything)

    current = Edition.new([Link { article: :p_a, requires: :p_b }])
    revise(edit current, added: [Link { article: :p_b, requires: :p_q_d }], removed: [:z])
    plan = Plan { is_refresh: true, drops: ["map", "p/b", "p/q/", "p-old/"] }
    check_every_cut(caller, current, plan, ["p/a", "p/b", "p/q.txt", "p/q/d"])
  })
}

// ## Generated editions

test "the rules hold through interruptions and edits" (
  links: [Link],
  turns: [FetchOrEdit],
  last: [Name],
) {
  with_edition(links, (current, caller) => {
    for turn in turns { turn.play(edit caller, edit current) }

    update(edit caller, current, Plan.of(last))
    expect last.all(name => current.is_ready(caller, name.text))
  })
}

test "the rules hold as articles come and go, through interrupted folders, refreshes and drops" (
  links: [Link],
  first_cut: Cut,
  turns: [Turn],
) {
  with_edition(links, (current, caller) => {
    update(edit caller, current, everything, first_cut)
    for turn in turns { turn.play(edit caller, edit current) }

    // A routine update leaves an exact copy.
    update(edit caller, current, Plan { topics: ["/"], is_refresh: true })
    expect caller.shown.keys().sorted() == current.articles_of("/") and caller.staged.is_empty()
  })
}

test "dropping any articles from any copy leaves the rest with their background" (
  links: [Link],
  shown: [Wanted],
  first_cut: Cut,
  is_dropped: [Bool; article_count],
) {
  with_edition(links, (current, caller) => {
    update(edit caller, current, Plan { topics: texts_of(shown) })
    update(edit caller, current, everything, first_cut)

    drops = Name.all.filter(name => is_dropped[Int(name)]).map(name => "{name.text}")
    kept = caller.shown.keys().filter(name => not drops.has(name))
    update(edit caller, current, Plan { is_refresh: true, drops })
    expect Set.of(caller.shown.keys()) == Set.of(kept.flat_map(name => current.background_of(name)))
  })
}
