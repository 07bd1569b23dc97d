// These tests run the real handlers behind a listener that has room for just one caller.
import server/scenarios { close, send_sigterm, wait, write_bytes_until }

with scenarios

fn serve_one_at_a_time() -> u8 {
  catalog = Catalog.new(shelf.scan("lore") catch _ { return 1 }) catch _ { return 1 }
  has_listened = listener.serve(
    "127.0.0.1",
    scenarios.port,
    listener.Options { ..options(catalog), max_connections: 1 },
    _ => {},
    connection => handle_connection(edit connection, catalog, "lore"),
    send_goodbye,
  )
  if has_listened { 0 } else { 1 }
}

fn with_server(scenario: fn()) {
  scenarios.run(serve_one_at_a_time, files: [("lore/map", "abc")], scenario)
}

// Returns all that arrives within a second.
fn send(connection: Str, request: Str) -> Text {
  write_bytes_until(connection, request, 1s, _ => false).bytes().utf8_lossy()
}

test "a caller who finds the server full is told that it's busy, and is served later" {
  with_server(() => {
    expect send("first", "want map\n") == ""
    expect send("second", "want map\ngo\n") == "error busy\n"
    close("second")

    expect send("first", "go\n").ends_with("finished map\nend\n")
    close("first")
    expect send("second", "want map\ngo\n").ends_with("finished map\nend\n")
  })
}

test "a silent caller that loses its place to another is told that the server is busy" {
  with_server(() => {
    expect send("silent", "") == ""
    wait(10s)
    expect send("second", "want map\ngo\n").ends_with("finished map\nend\n")
    expect send("silent", "") == "error busy\n"
  })
}

test "a request that a shutdown cuts short is told so" {
  with_server(() => {
    expect send("caller", each("", "want map\n", "want map\ngo")) == ""
    send_sigterm()
    expect send("caller", "") == "error stopping\n"
  })
}
