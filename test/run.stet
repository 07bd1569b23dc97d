// A short check of the built server, on real sockets and files.
import exec
import io
import net
import settings

fn main() {
  program = Env.get("PROGRAM") else panic("PROGRAM isn't set")
  port = settings.port("PORT") else panic("PORT isn't set")
  io.make_folders("lore")
  io.save("lore/a", "abc")
  command = exec.any_program(program, ["--listen", "127.0.0.1:{port}", "--lore", "lore"])
  :started(server) = exec.start(command, exec.Start { output: :pipe, error: :inherit })
    else panic("the server didn't start")
  if Exec.stream(server, :output)?.next() is none { panic("the server didn't start") }

  caller = net.connect("127.0.0.1", port)
  caller.add("want a\ngo\n".bytes)
  var reply = List<u8>()
  while caller.next() is some(chunk) { reply.extend(chunk) }
  if not reply.contains("\nabc\n") { panic("the article wasn't sent") }

  if exec.stop(server, :term, 10s) is not :exited(0) { panic("the server didn't stop cleanly") }
}
