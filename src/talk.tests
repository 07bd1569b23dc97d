// These tests run the real handlers behind a listener that has room for just one caller.
import system { FsError }
import unix { FileInfo }
import server/scenarios { close, send_sigterm, wait, write_bytes_until }
import ./allowance

with scenarios

fn serve_one_at_a_time() -> u8 {
  catalog = Catalog.new(shelf.scan("lore") catch _ { return 1 }) catch _ { return 1 }
  has_listened = listener.serve(
    "127.0.0.1",
    scenarios.port,
    listener.Options { ..allowance.options(catalog), max_connections: 1 },
    _ => {},
    connection => handle_connection(edit connection, catalog, "lore"),
    send_goodbye,
  )
  if has_listened { 0 } else { 1 }
}

fn with_server(scenario: fn()) {
  scenarios.run(serve_one_at_a_time, files: [("lore/map", "abc")], scenario)
}

// Returns all that arrives within a second.
fn send(connection: Str, request: Str) -> Text {
  write_bytes_until(connection, request, 1s, _ => false).bytes().utf8_lossy()
}

test "a caller who finds the server full is told that it's busy, and is served later" {
  with_server(() => {
    expect send("first", "want map\n") == ""
    expect send("second", "want map\ngo\n") == "error busy\n"
    close("second")

    expect send("first", "go\n").ends_with("finished map\nend\n")
    close("first")
    expect send("second", "want map\ngo\n").ends_with("finished map\nend\n")
  })
}

test "a silent caller that loses its place to another is told that the server is busy" {
  with_server(() => {
    expect send("silent", "") == ""
    wait(10s)
    expect send("second", "want map\ngo\n").ends_with("finished map\nend\n")
    expect send("silent", "") == "error busy\n"
  })
}

test "a request that a shutdown cuts short is told so" {
  with_server(() => {
    expect send("caller", each("", "want map\n", "want map\ngo")) == ""
    send_sigterm()
    expect send("caller", "") == "error stopping\n"
  })
}

// ## Reads that fail

type DiskCall = stat | open | size | read

// Asks for the map, while one kind of call to the disk fails this many times and then works.
fn ask_while_failing(call: DiskCall, cause: FsError, times: Int) -> Text {
  expect send("caller", "want map\n") == ""
  for _ in 0..times {
    match call {
      :stat => FileInfo.stat.answer_next(:failed(cause))
      :open => Disk.open.answer_next(:failed(cause))
      :size => Disk.size.answer_next(:failed(cause))
      :read => Disk.read_at.answer_next(:failed(cause))
    }
  }

  write_bytes_until("caller", "go\n", 10s, _ => false).bytes().utf8_lossy()
}

const map_line = "article map ba7816bf8f01cfea 3\n"

test "whichever call to the disk fails, a file is only blamed for a fault of its own" {
  cause = each(FsError.all)
  reason = if cause is :too_many | :busy | :full | :canceled { "busy" } else { "unreadable map" }
  with_server(() => {
    expect ask_while_failing(each(DiskCall.all), cause, 2000) == "{map_line}error {reason}\n"
  })
}

// Stet has one case for all three of Linux's ENOMEM, ENOBUFS and EIO.
test "a system that's out of memory is told from a failing disk" {
  (number, reason) = each((12, "busy"), (105, "busy"), (5, "unreadable map"))
  with_server(() => {
    FileInfo.take_cause.answer_next(unix.SystemError { number })
    expect ask_while_failing(each(DiskCall.all), :other, 1) == "{map_line}error {reason}\n"
  })
}

test "a download outlasts a shortage of open files" {
  with_server(() => {
    expect ask_while_failing(each(DiskCall.stat, DiskCall.open), :too_many, each(1, 2, 500))
      == "{map_line}piece map 0 3 352441c2\nabc\nready 1\nfinished map\nend\n"
  })
}
