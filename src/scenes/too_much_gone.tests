// A caller that follows README.md's steps for after `error too-many-gone`.
import server/scenarios
import ./support/caller { Caller }
import ./support/edition { Edition, Link, Name, Wanted, texts_of }
import ./support/harness { exchange, with_server }
import ./support/updates { Cut, Plan, check_background, everything, revise, update, with_edition }

with scenarios

// Takes all of the steps, with no interruption.
fn recover(edit caller: Caller, plan: Plan) {
  for request in caller.start_list(plan.drops, 1900) { caller.add_to_list(exchange(request)) }
  receive_step_2(edit caller, exchange(caller.request_what_stays(plan.topics)))
}

// Checks what's shown after each message, and again after any step 3.
fn receive_step_2(edit caller: Caller, reply: [u8]) {
  caller.receive_what_stays(reply, (now, _) => check_background(now))
  check_background(caller)
}

// How a caller holds the articles that have been removed.
type Remains = chain | circle | parts

// What's published before one of the steps' requests, and where its reply is cut the first time.
data Mishap { added: List<Link>, removed: List<Name>, cut: Cut? }

test "a refresh can be finished, whichever limit is passed and however the names are held" {
  (count, name_size) = each((50_001, 5), (2001, 1000))
  remains = each(Remains.all)
  var caller = Caller.new()
  for i in 0..count {
    previous = if i > 0 { i - 1 } else if remains is :circle { count - 1 } else { 0 }
    contents = "requires: {previous.zero_pad(name_size)}"
    if remains is :parts {
      caller.keep_start(i.zero_pad(name_size), contents, 1)
    } else {
      caller.keep_shown(i.zero_pad(name_size), contents)
    }
  }

  with_server([("lore/map", "abc")], server => {
    caller.keep_shown("map", "abc")
    plan = Plan { topics: ["/"], is_refresh: true }
    expect server.outline(exchange(plan.request(caller))) == "finished /, error too-many-gone"

    recover(edit caller, plan)
    expect server.outline(exchange(plan.request(caller))) == "finished /, end"
    expect caller.shown.keys() == ["map"]
  })
}

test "the steps leave no loose end, wherever they're cut and whatever is published between them" (
  links: [Link],
  first_cut: Cut?,
  wanted: [Wanted],
  drops: [Wanted],
  in_step_1: [Mishap; 3],
  in_step_2: [Mishap; 3],
) {
  with_edition(links, (current, caller) => {
    update(edit caller, current, everything, first_cut)

    for i, request in caller.start_list(texts_of(drops), 3) {
      Mishap { added, removed, cut } = in_step_1[i]
      revise(edit current, added, removed)
      reply = exchange(request)
      expect not reply.contains("article ")
      if cut is some(size) { caller.add_to_list(reply.first_items(size)) }
      caller.add_to_list(reply)
    }

    topics = texts_of(wanted)
    for i, mishap in in_step_2 {
      revise(edit current, mishap.added, mishap.removed)
      reply = exchange(caller.request_what_stays(topics))
      size = if i == in_step_2.size - 1 { reply.size } else { mishap.cut else reply.size }
      receive_step_2(edit caller, reply.first_items(size))
      if size >= reply.size { break }
    }

    expect caller.shown.all((name, _) => current.has(name) and current.is_ready(caller, name))
    expect topics.all(topic => current.articles_of(topic).all(name => caller.shown.has(name)))
  })
}

test "the steps leave the same articles on show as a refresh would" (
  links: [Link],
  first_cut: Cut?,
  added: [Link],
  removed: [Name],
  wanted: [Wanted],
  drops: [Wanted],
) {
  with_edition(links, (current, caller) => {
    update(edit caller, current, everything, first_cut)
    revise(edit current, added, removed)

    plan = Plan { topics: texts_of(wanted), is_refresh: true, drops: texts_of(drops) }
    var refreshed = copy caller
    update(edit refreshed, current, plan)
    recover(edit caller, plan)
    expect caller.shown == refreshed.shown
  })
}

test "a listed article that's back and needed stays, and isn't fetched, wherever step 2 is cut" {
  with_edition([Link { article: :p_a, requires: :p_b }], (current, before) => {
    update(edit before, current, everything)
    revise(edit current, removed: [:map, :z])
    for request in before.start_list([], 1900) { before.add_to_list(exchange(request)) }

    // By step 2, the map is back.
    revise(edit current, added: [Link { article: :p_a, requires: :map }], removed: [:p_b])
    reply = exchange(before.request_what_stays([]))
    expect harness.just_started().outline(reply).contains("map[], ready 1, p/a[0], ready 1")

    for cut in 0..reply.size {
      var caller = copy before
      receive_step_2(edit caller, reply[..cut])
      expect caller.shown.size == before.shown.size

      receive_step_2(edit caller, exchange(caller.request_what_stays([])))
      expect caller.shown.keys().sorted() == current.articles_of("/")
    }
  })
}

test "the steps start again if much more is removed after step 1" {
  with_server([("lore/map", "abc")], server => {
    // This list is from an edition that still had all of these.
    var caller = Caller.new()
    for i in 0..1001 { caller.keep_shown("{i}", "requires: map") }
    caller.keep_shown("map", "abc")
    _ = caller.start_list([], 1900)
    expect server.outline(exchange(caller.request_what_stays([]))) == "error too-many-unknown"

    recover(edit caller, Plan {})
    expect caller.shown.keys() == ["map"]
  })
}
