// Asking for a whole folder.
import server/scenarios { remove_file }
import ./support/harness { nested, numbered_lines, with_server }

with scenarios

test "a folder brings its articles at any depth, with their background, and is finished once" {
  with_server(nested, server => {
    expect server.ask("want p/")
      == "map[0], ready 1, p/a[0], ready 1, p/b[0], p/c[0], ready 2, p/q/d[0], ready 1, "
        + "finished p/, end"
  })
}

test "a folder keeps its first place, and topics that overlap are each finished in their turn" {
  with_server(nested, server => {
    expect server.ask("want p/q/, want p, want x/, want /, want p/a, want p/q/")
      == "unknown p, unknown x/, p/q/d[0], ready 1, finished p/q/, map[0], ready 1, "
        + "p-old/e[0], ready 1, p/a[0], ready 1, p/b[0], p/c[0], ready 2, z[0], ready 1, "
        + "finished /, finished p/a, end"
  })
}

test "folders that have the very same articles are still different topics" {
  with_server([("lore/a/b/c", "")], server => {
    expect server.ask("want a/b/, want /, want a/b/c, want a/, want /")
      == "a/b/c[], ready 1, finished a/b/, finished /, finished a/b/c, finished a/, end"
  })
}

test "a folder with no articles is unknown, and counts towards the limit" {
  with_server([("lore/map", "abc"), ("lore/drafts/.x", "")], server => {
    expect server.ask("want drafts/, want map/, want //")
      == "unknown drafts/, unknown map/, unknown //, end"

    request = "{numbered_lines(999, i => "want {i}")}, want x/, want x/, want /"
    expect server.ask(request).ends_with("unknown x/, map[0], ready 1, finished /, end")
    expect server.ask("{request}, want y/") == "error too-many-unknown"
  })
}

test "a folder isn't finished if one of its articles can't be sent" {
  with_server(nested, server => {
    remove_file("lore/p/q/d")
    expect server.ask("want p/").ends_with("ready 2, p/q/d[], error unreadable p/q/d")
  })
}
