// Sends a rush of callers at the built server, which may open only 1,024 files, while it's in the
// middle of 20 slow downloads. The server has to have several cores to run out of files.
import exec
import io
import net
import settings
import tasks

const max_open_files = 1024
const download_count = 20
const newcomer_count = 2000
const big_size = 20_000_000

const m_line = "article m ba7816bf8f01cfea 3\n"
const m_reply = "{m_line}piece m 0 3 352441c2\nabc\nready 1\nfinished m\nend\n"

fn ask(port: net.Port, line: Str) -> net.Conn {
  socket = net.connect("127.0.0.1", port)
  socket.add("{line}\ngo\n")
  socket
}

fn read_reply(socket: net.Conn) -> Text {
  var reply = List<u8>()
  while socket.next() is some(chunk) { reply.extend(chunk) }
  reply.utf8_lossy()
}

// Reads 64 KB every 20 ms.
fn download_slowly(port: net.Port) {
  socket = ask(port, "want big")
  var ending = List<u8>()
  while socket.next() is some(chunk) {
    ending = copy (ending + chunk).last_items(30)
    _ = tasks.sleep(20ms)
  }

  if not ending.ends_with("\nready 1\nfinished big\nend\n") {
    panic("a download ended in {ending.utf8_lossy()}")
  }
}

// No newcomer hangs up until they have all had their replies.
fn rush(port: net.Port, line: Str, expected: Str) {
  _ = tasks.sleep(500ms)
  var sockets = List<net.Conn>()
  for _ in 0..newcomer_count { sockets.push(ask(port, line)) }
  for socket in sockets {
    reply = read_reply(socket)
    if reply != expected and reply.trim_prefix(m_line) != "error busy\n" {
      panic("a newcomer got {reply}")
    }
  }
}

fn check_rush(port: net.Port, line: Str, expected: Str) {
  _ = tasks.all(
    () => tasks.map_index(download_count, _ => download_slowly(port)),
    () => rush(port, line, expected),
  )
}

fn main() {
  program = Env.get("PROGRAM") else panic("PROGRAM isn't set")
  port = settings.port("PORT") else panic("PORT isn't set")
  io.make_folders("lore")
  io.save("lore/big", "x".repeat(big_size), durable: false)
  io.save("lore/m", "abc", durable: false)

  command = exec.any_program(program, ["--listen", "127.0.0.1:{port}", "--lore", "lore"])
  start = exec.Start {
    output: :pipe,
    error: :inherit,
    limits: [exec.ResourceLimit { resource: :files, soft: max_open_files, hard: max_open_files }],
    settings: [exec.EnvVar { name: "STET_CORES", value: "8" }],
  }

  :started(server) = exec.start(command, start) else panic("the server didn't start")
  if Exec.stream(server, :output)?.next() is none { panic("the server didn't start") }

  check_rush(port, "want m", m_reply)
  check_rush(port, "nonsense", "error bad-line\n")

  io.remove("lore/m")
  reply = read_reply(ask(port, "want m"))
  if reply != "{m_line}error unreadable m\n" { panic("a deleted file brought {reply}") }
  if exec.stop(server, :term, 10s) is not :exited(0) { panic("the server didn't stop cleanly") }
}
