// Bytes that are damaged in the caller's hands, between one download and the next.
import server/scenarios
import ../plain { article_count }
import ./support/caller { Caller }
import ./support/edition { Link, Name }
import ./support/harness { exchange, with_sample }
import ./support/updates { Cut, Plan, update, with_edition }

with scenarios

// How much of an article a caller has kept, and which of those bytes is damaged.
data Kept { size: u8, damaged_at: u8? }

test "a damaged byte in README.md's example of resuming is found, and mended by asking again" {
  with_sample(server => {
    war = server.contents_of("events/salt-war")
    queen = server.contents_of("people/isolde")
    var caller = Caller.new()
    caller.keep_shown("timelines/third-age", server.contents_of("timelines/third-age"))
    caller.keep_start("events/salt-war", war, 116)
    caller.keep_start("people/isolde", queen, 60)
    caller.damage("people/isolde", 30)

    first = exchange(caller.request(["people/isolde"]))
    expect server.outline(first)
      == "events/salt-war[], people/isolde[60], ready 2, finished people/isolde, end"
    caller.receive(first, (_, _) => {})
    expect caller.shown.keys() == ["timelines/third-age"]

    request = caller.request(["people/isolde"])
    expect request == """
      want people/isolde
      have timelines/third-age 06a5778e15f31313
      part events/salt-war 8055da0a07dccf34 116
      go

      """
    second = exchange(request)
    expect server.outline(second)
      == "events/salt-war[], people/isolde[0], ready 2, finished people/isolde, end"
    caller.receive(second, (_, _) => {})
    expect caller.shows("people/isolde", queen) and caller.shows("events/salt-war", war)
  })
}

test "whichever kept bytes are damaged, a caller only shows whole articles, and gets them all" (
  links: [Link],
  kept: [Kept; article_count],
  articles: [Name],
  cuts: [Cut],
) {
  with_edition(links, (current, caller) => {
    for id, name in edition.names {
      contents = current.contents(name) else panic("nothing was removed")
      size = Int(kept[id].size) % contents.size + 1
      caller.keep_start(name, contents, size)
      if kept[id].damaged_at is some(at) { caller.damage(name, Int(at) % size) }
    }

    // After the cuts, each damaged article may cost one more request.
    plan = Plan.of(articles)
    for attempt in 0..=cuts.size + article_count {
      update(edit caller, current, plan, cuts.get(attempt))
      expect caller.shown.all((name, _) => current.is_ready(caller, name))
    }

    expect plan.topics.all(name => current.is_ready(caller, name))
  })
}
