// Sends the built server the largest refreshes: at and past the limits on what's gone, with a
// million drops, and of a large copy that's up to date already or is dropped whole.
import codec
import exec
import io
import net
import settings
import sha256

const stale = "0000000000000000"
const map_reply = "article map ba7816bf8f01cfea 3\npiece map 0 3 352441c2\nabc\nready 1\n"

fn with_server<E>(folder: Str, port: net.Port, work: fn() fails E) {
  program = Env.get("PROGRAM") else panic("PROGRAM isn't set")
  command = exec.any_program(program, ["--listen", "127.0.0.1:{port}", "--lore", folder])
  :started(server) = exec.start(command, exec.Start { output: :pipe, error: :inherit })
    else panic("the server didn't start")
  if Exec.stream(server, :output)?.next() is none { panic("the server didn't start") }

  work()
  if exec.stop(server, :term, 10s) is not :exited(0) { panic("the server didn't stop cleanly") }
}

fn check_reply(port: net.Port, request: Str, expected: Str) {
  socket = net.connect("127.0.0.1", port)
  socket.add("{request}go\n")

  var reply = List<u8>()
  while socket.next() is some(chunk) { reply.extend(chunk) }
  if reply != expected.bytes {
    panic("a wrong reply ends in {reply.last_items(80).utf8_lossy()}")
  }
}

fn numbered(count: Size, name_size: Size) -> List<Text> {
  List.filled_by(count, i => i.zero_pad(name_size))
}

fn have_lines(names: [Text], revision: Str) -> Text {
  names.map(name => "have {name} {revision}\n").join("")
}

// Lists each name twice.
fn refresh_with(missing: [Text]) -> Text {
  "{have_lines(missing.reversed(), stale).repeat(2)}have map {stale}\nrefresh\n"
}

fn lines_of(command: Str, names: [Text]) -> Text {
  names.map(name => "{command} {name}\n").join("")
}

// The encyclopedia is tiny, so this is the least memory that a caller is ever allowed.
fn check_limits(port: net.Port) {
  io.make_folders("tiny/p/q")
  io.save("tiny/p/q/d", "d", durable: false)
  io.save("tiny/z", "requires: map\nz", durable: false)
  io.save("tiny/map", "abc", durable: false)
  with_server("tiny", port, () => {
    most = numbered(50_000, 40)
    gone_lines = lines_of("gone", most)
    check_reply(port, refresh_with(most), "{map_reply}{gone_lines}retire 50000\nend\n")

    refusal = "{map_reply}error too-many-gone\n"
    check_reply(port, refresh_with(numbered(49_999, 40) + numbered(1, 41)), refusal)
    check_reply(port, refresh_with(numbered(50_001, 10)), refusal)

    million = have_lines(numbered(1_000_000, 40), stale)
    check_reply(port, million, "end\n")
    check_reply(port, "refresh\n{million}", "error too-many-gone\n")

    check_drops(port)
  })
}

fn check_drops(port: net.Port) {
  idle = "drop p\ndrop x/\ndrop z\nhave p/q/d 18ac3e7343f01689\nrefresh\n"
  check_reply(port, idle + lines_of("drop", numbered(1_000_000, 40)), "end\n")

  // What's dropped doesn't count towards the limits on what's gone.
  rest = "have p/q/d {stale}\ndrop p/q/d\nhave map {stale}\nrefresh\n"
  most = numbered(50_000, 10)
  check_reply(
    port,
    have_lines(most, stale) + rest,
    "{map_reply}{lines_of("gone", most)}dropped p/q/d\nretire 50001\nend\n",
  )
  check_reply(
    port,
    have_lines(numbered(50_001, 10), stale) + rest,
    "{map_reply}error too-many-gone\n",
  )
}

fn check_current_copy(port: net.Port) {
  names = List.filled_by(100_000, i => "{i % 100}/{i}")
  for folder in 0..100 { io.make_folders("large/{folder}") }
  for i in 0..names.size { io.save("large/{i % 100}/{i}", "", durable: false) }
  with_server("large", port, () => {
    held = have_lines(names, codec.hex(sha256.sha256("")[..8]))
    check_reply(port, "want /\n{held}refresh\n", "finished /\nend\n")

    all_dropped = "{lines_of("dropped", names.sorted())}retire 100000\nend\n"
    check_reply(port, "{held}drop /\nrefresh\n", all_dropped)
    check_reply(port, "{held}{"drop /\n".repeat(1_000_000)}refresh\n", all_dropped)
  })
}

fn main() {
  port = settings.port("PORT") else panic("PORT isn't set")
  check_limits(port)
  check_current_copy(port)
}
