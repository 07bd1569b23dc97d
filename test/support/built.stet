// Runs the built server for the scripts in test/, on real files and sockets.
import codec
import exec
import io
import net
import settings
import sha256

// A revision that no article has.
pub const stale = "0000000000000000"

pub fn revision_of(contents: [u8]) -> Text { codec.hex(sha256.sha256(contents)[..8]) }

// Makes any folders that the article's name needs.
pub fn write_article(folder: Path, name: Str, contents: [u8]) {
  file = folder.inside(name) else panic("{name} isn't a name")
  io.make_folders(file.parent() else folder, durable: false)
  io.save(file, contents, durable: false)
}

pub type Server { port: net.Port }

// Serves the folder while `work` runs, and checks that the server then stops cleanly.
pub fn with_server<E>(folder: Str, start: exec.Start = exec.Start {}, work: fn(Server) fails E) {
  program = Env.get("PROGRAM") else panic("PROGRAM isn't set")
  port = settings.port("PORT") else panic("PORT isn't set")
  command = exec.any_program(program, ["--listen", "127.0.0.1:{port}", "--lore", folder])
  :started(child) = exec.start(command, exec.Start { ..start, output: :pipe, error: :inherit })
    else panic("the server didn't start")
  if Exec.stream(child, :output)?.next() is none { panic("the server didn't listen") }

  work(Server { port })
  if exec.stop(child, :term, 10s) is not :exited(0) { panic("the server didn't stop cleanly") }
}

// Sends these lines and then `go`, on a new connection. Each line has to have its LF.
pub fn Server.send(self, lines: Str) -> net.Conn {
  socket = net.connect("127.0.0.1", @port)
  socket.add("{lines}go\n")
  socket
}

pub fn read_reply(socket: net.Conn) -> Text {
  var reply = List<u8>()
  while socket.next() is some(chunk) { reply.extend(chunk) }
  reply.utf8_lossy()
}

pub fn Server.check_reply(self, lines: Str, expected: Str) {
  reply = read_reply(@send(lines))
  if reply != expected { panic("a wrong reply ends in {reply.last_bytes(80)}") }
}
