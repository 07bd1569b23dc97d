// Sends a rush of callers at the built server, which may open only 1,024 files, while it's in the
// middle of 20 slow downloads. The server has to have several cores to run out of files.
import exec
import io
import net
import tasks
import ./support/built { Server, read_reply, with_server, write_article }

const max_open_files = 1024
const download_count = 20
const newcomer_count = 2000
const big_size = 20_000_000

const m_line = "article m ba7816bf8f01cfea 3\n"
const m_reply = "{m_line}piece m 0 3 352441c2\nabc\nready 1\nfinished m\nend\n"

// Reads 64 KB every 20 ms.
fn download_slowly(server: Server) {
  socket = server.send("want big\n")
  var ending = List<u8>()
  while socket.next() is some(chunk) {
    ending = copy (ending + chunk).last_items(30)
    _ = tasks.sleep(20ms)
  }

  if not ending.ends_with("\nready 1\nfinished big\nend\n") {
    panic("a download ended in {ending.utf8_lossy()}")
  }
}

// No newcomer hangs up until they have all had their replies.
fn rush(server: Server, line: Str, expected: Str) {
  _ = tasks.sleep(500ms)
  var sockets = List<net.Conn>()
  for _ in 0..newcomer_count { sockets.push(server.send(line)) }
  for socket in sockets {
    reply = read_reply(socket)
    if reply != expected and reply.trim_prefix(m_line) != "error busy\n" {
      panic("a newcomer got {reply}")
    }
  }
}

fn check_rush(server: Server, line: Str, expected: Str) {
  _ = tasks.all(
    () => tasks.map_index(download_count, _ => download_slowly(server)),
    () => rush(server, line, expected),
  )
}

fn main() {
  write_article("lore", "big", "x".repeat(big_size))
  write_article("lore", "m", "abc")

  start = exec.Start {
    limits: [exec.ResourceLimit { resource: :files, soft: max_open_files, hard: max_open_files }],
    settings: [exec.EnvVar { name: "STET_CORES", value: "8" }],
  }

  with_server("lore", start, server => {
    check_rush(server, "want m\n", m_reply)
    check_rush(server, "nonsense\n", "error bad-line\n")

    io.remove("lore/m")
    server.check_reply("want m\n", "{m_line}error unreadable m\n")
  })
}
