// Runs the built server on real sockets. PROGRAM is its path, and PORT is a free port.
import exec
import net
import settings

fn main() {
  program = Env.get("PROGRAM") else panic("PROGRAM isn't set")
  port = settings.port("PORT") else panic("PORT isn't set")
  command = exec.any_program(program, ["--listen", "127.0.0.1:{port}", "--data", "data"])
  :started(server) = exec.start(command, exec.Start { output: :pipe, error: :inherit })
    else panic("the server didn't start")
  if Exec.stream(server, :output)?.next() is none { panic("the server didn't start") }

  client = net.connect("127.0.0.1", port)
  client.add(`{"type":"join","document":"plan","writer":"ann","key":"0123456789abcdef"}`.bytes)
  client.add("\n".bytes)
  if not (client.next() else []).starts_with(`{"type":"joined"`) { panic("couldn't join") }

  if exec.stop(server, :term, 10s) is not :exited(0) { panic("the server didn't stop cleanly") }
}
