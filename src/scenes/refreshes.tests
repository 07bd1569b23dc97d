// Bringing a copy up to date, and dropping articles from it.
import server/scenarios { remove_file }
import ./support/harness {
  nested, numbered_lines, read_through_shutdown, restart, stall, with_server,
}

with scenarios

// There's no war or duel in `nested`.
const with_removed = "have war OLD, have z OLD, refresh, part duel OLD 5, have war OLD, want p/q/d"

// The names in these lines take up all the bytes that a refresh can retire.
fn most_gone() -> Text { numbered_lines(2000, i => "have {i.zero_pad(1000)} OLD") }

// ## Refreshing

test "a refresh may be repeated, needs no topic, and is one word" {
  with_server(nested, server => {
    expect server.ask("refresh, refresh") == "end"
    expect server.ask("refresh now") == "error bad-line"
  })
}

test "a refresh brings what's shown up to date in the order of its names, with its background" {
  with_server(nested, server => {
    expect server.ask("refresh, have z OLD, have p-old/e OLD, have p/b NOW")
      == "p-old/e[0], ready 1, p/c[0], ready 1, map[0], ready 1, z[0], ready 1, end"
  })
}

test "a refresh comes after the topics, and brings a part only if something needs it" {
  with_server(nested, server => {
    held = "have p/a OLD, part map NOW 1, part z NOW 4, part p/b OLD 4"
    expect server.ask("{held}, refresh, want p/q/")
      == "p/q/d[0], ready 1, finished p/q/, map[1], ready 1, p/a[0], ready 1, end"
  })
}

test "what's gone is named once, in order, and retired after all else is ready" {
  with_server(nested, server => {
    expect server.ask(with_removed)
      == "p/q/d[0], ready 1, finished p/q/d, map[0], ready 1, z[0], ready 1, "
        + "gone duel, gone war, retire 2, end"
    expect server.ask(with_removed.replace("refresh, ", ""))
      == "p/q/d[0], ready 1, finished p/q/d, end"
  })
}

test "a removed topic is unknown and then gone, and a refresh resumes a newer revision" {
  with_server(nested, server => {
    held = "have war OLD, have z OLD, part z NOW 4, have map NOW, part p/a NOW 3"
    expect server.ask("want war, {held}, refresh")
      == "unknown war, z[4], ready 1, gone war, retire 1, end"
  })
}

test "only a name that's held can be gone, and a folder's name is no article's" {
  with_server(nested, server => {
    expect server.ask("want war, want x/, have p/ OLD, part p OLD 0, refresh")
      == "unknown war, unknown x/, gone p, gone p/, retire 2, end"
  })
}

test "nothing is retired by a refresh that can't send an article" {
  with_server(nested, server => {
    remove_file("lore/z")
    expect server.ask(with_removed)
      == "p/q/d[0], ready 1, finished p/q/d, map[0], ready 1, z[], error unreadable z"
    expect restart().ask(with_removed)
      == "p/q/d[0], ready 1, finished p/q/d, gone duel, gone war, gone z, retire 3, end"
  })
}

test "a refresh with too much to retire still brings what's shown up to date" {
  with_server(nested, server => {
    request = "{most_gone()}, have x OLD, have map OLD, want p/q/"
    expect server.ask("{request}, refresh")
      == "p/q/d[0], ready 1, finished p/q/, map[0], ready 1, error too-many-gone"
    expect server.ask(request) == "p/q/d[0], ready 1, finished p/q/, end"
  })
}

test "a shutdown partway through what's gone retires nothing" {
  with_server(nested, server => {
    slow = stall(server.request("refresh, {most_gone()}"))
    reply = read_through_shutdown(slow)
    expect reply.starts_with("gone ") and reply.ends_with("\nerror stopping\n")
    expect not reply.contains("retire")
  })
}

// ## Dropping

test "a drop with no refresh is refused, unless the request has another fault" {
  with_server(nested, server => {
    expect server.ask("want war, want map, drop x/") == "error no-refresh"
    expect server.ask("drop map, have map OLD") == "error no-refresh"
    expect server.ask("drop map, part map NOW 4") == "error oversized map"
    expect server.ask("drop map, hello") == "error bad-line"
  })
}

test "a drop has one name" {
  with_server(nested, server => {
    expect server.ask("drop, refresh") == "error bad-line"
    expect server.ask("drop map z, refresh") == "error bad-line"
  })
}

test "a drop that covers nothing that's listed brings nothing" {
  with_server(nested, server => {
    expect server.ask("drop p, drop x/, drop z, have p/q/d NOW, refresh") == "end"
    expect server.ask("{numbered_lines(1001, i => "drop {i}")}, want war, refresh")
      == "unknown war, end"
  })
}

test "a dropped article is named, and then retired" {
  with_server(nested, server => {
    expect server.ask("have map NOW, have z NOW, have p/q/d NOW, drop p/q/d, refresh")
      == "dropped p/q/d, retire 1, end"
  })
}

test "what's dropped isn't fetched, and is named once, in order, after what's gone" {
  with_server(nested, server => {
    held = "have p/c OLD, have p/b NOW, part p/q/d NOW 0, have p-old/e OLD, have war OLD"
    expect server.ask("drop p/, refresh, {held}, drop p/b, drop p/")
      == "p-old/e[0], ready 1, gone war, dropped p/b, dropped p/c, dropped p/q/d, retire 4, end"
  })
}

test "a name that no article has is gone, even if a drop covers it" {
  with_server(nested, server => {
    expect server.ask("drop /, have z OLD, have map OLD, have p/x OLD, drop p/x, refresh")
      == "gone p/x, dropped map, dropped z, retire 3, end"
  })
}

test "an article that's wanted as well as dropped stays" {
  with_server(nested, server => {
    expect server.ask("want p/q/, drop p/, have p/q/d OLD, have p/a NOW, have map NOW, refresh")
      == "p/q/d[0], ready 1, finished p/q/, dropped p/a, retire 1, end"
    expect server.ask("drop map, want map, have map NOW, refresh") == "finished map, end"
  })
}

test "the background of what's still shown isn't dropped, and is refreshed in its usual place" {
  with_server(nested, server => {
    expect server.ask("have map NOW, have z NOW, drop map, refresh") == "end"
    expect server.ask("have map OLD, have p-old/e OLD, have z OLD, drop map, refresh")
      == "map[0], ready 1, p-old/e[0], ready 1, z[0], ready 1, end"
    expect server.ask("part map NOW 3, have z NOW, drop map, refresh") == "map[], ready 1, end"
  })
}

test "a topic's background isn't dropped" {
  with_server(nested, server => {
    expect server.ask("want z, drop /, have map NOW, have p/a NOW, refresh")
      == "z[0], ready 1, finished z, dropped p/a, retire 1, end"
  })
}

test "part of a circle isn't dropped while the rest is shown" {
  with_server(nested, server => {
    expect server.ask("have p/b NOW, have p/c NOW, drop p/b, refresh") == "end"
  })
}

test "an article that's only begun can be dropped at any revision, and keeps no background" {
  with_server(nested, server => {
    expect server.ask("part z OLD 99, drop z, refresh") == "dropped z, retire 1, end"
    expect server.ask("part z NOW 15, have map NOW, drop map, refresh")
      == "dropped map, retire 1, end"
  })
}

test "nothing is dropped by a refresh that can't send an article, or has too much that's gone" {
  with_server(nested, server => {
    request = "have p/q/d OLD, have map OLD, drop p/q/d, refresh"
    expect server.ask("{request}, {most_gone()}").ends_with("dropped p/q/d, retire 2001, end")
    expect server.ask("{request}, {most_gone()}, have x OLD")
      == "map[0], ready 1, error too-many-gone"

    remove_file("lore/map")
    expect server.ask(request) == "map[], error unreadable map"
  })
}
