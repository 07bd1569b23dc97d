// Sends the built server the largest refreshes: at and past the limits on what's gone, with a
// million drops, and of a large copy that's up to date already or is dropped whole.
import ./support/built { Server, revision_of, stale, with_server, write_article }

const map_reply = "article map ba7816bf8f01cfea 3\npiece map 0 3 352441c2\nabc\nready 1\n"

fn numbered(count: Size, name_size: Size) -> List<Text> {
  List.filled_by(count, i => i.zero_pad(name_size))
}

fn have_lines(names: [Text], revision: Str) -> Text {
  names.map(name => "have {name} {revision}\n").join("")
}

// Lists each name twice.
fn refresh_with(missing: [Text]) -> Text {
  "{have_lines(missing.reversed(), stale).repeat(2)}have map {stale}\nrefresh\n"
}

fn lines_of(command: Str, names: [Text]) -> Text {
  names.map(name => "{command} {name}\n").join("")
}

// The encyclopedia is tiny, so this is the least memory that a caller is ever allowed.
fn check_limits() {
  write_article("tiny", "p/q/d", "d")
  write_article("tiny", "z", "requires: map\nz")
  write_article("tiny", "map", "abc")
  with_server("tiny", server => {
    most = numbered(50_000, 40)
    gone_lines = lines_of("gone", most)
    server.check_reply(refresh_with(most), "{map_reply}{gone_lines}retire 50000\nend\n")

    refusal = "{map_reply}error too-many-gone\n"
    server.check_reply(refresh_with(numbered(49_999, 40) + numbered(1, 41)), refusal)
    server.check_reply(refresh_with(numbered(50_001, 10)), refusal)

    million = have_lines(numbered(1_000_000, 40), stale)
    server.check_reply(million, "end\n")
    server.check_reply("refresh\n{million}", "error too-many-gone\n")

    check_drops(server)
  })
}

fn check_drops(server: Server) {
  idle = "drop p\ndrop x/\ndrop z\nhave p/q/d 18ac3e7343f01689\nrefresh\n"
  server.check_reply(idle + lines_of("drop", numbered(1_000_000, 40)), "end\n")

  // What's dropped doesn't count towards the limits on what's gone.
  rest = "have p/q/d {stale}\ndrop p/q/d\nhave map {stale}\nrefresh\n"
  most = numbered(50_000, 10)
  server.check_reply(
    have_lines(most, stale) + rest,
    "{map_reply}{lines_of("gone", most)}dropped p/q/d\nretire 50001\nend\n",
  )
  server.check_reply(
    have_lines(numbered(50_001, 10), stale) + rest,
    "{map_reply}error too-many-gone\n",
  )
}

fn check_current_copy() {
  names = List.filled_by(100_000, i => "{i % 100}/{i}")
  for name in names { write_article("large", name, "") }
  with_server("large", server => {
    held = have_lines(names, revision_of(""))
    server.check_reply("want /\n{held}refresh\n", "finished /\nend\n")

    all_dropped = "{lines_of("dropped", names.sorted())}retire 100000\nend\n"
    server.check_reply("{held}drop /\nrefresh\n", all_dropped)
    server.check_reply("{held}{"drop /\n".repeat(1_000_000)}refresh\n", all_dropped)
  })
}

fn main() {
  check_limits()
  check_current_copy()
}
