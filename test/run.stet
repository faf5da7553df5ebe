// Runs the built collector, for what a simulation can't show: real sockets and the largest sizes.
// It starts in an empty folder, with the program's path in PROGRAM and a free port in PORT.
import exec
import net
import settings
import tasks
import unix
import server/listener

fn check(is_true: Bool, what: Str) {
  if not is_true { panic("expected that {what}") }
}

fn exchange(shoe: net.Socket, datagram: Str) -> Text {
  check(Udp.write(shoe, datagram) is :sent, "a datagram is sent")
  var reply = List<u8>()
  check(
    tasks.limit_waits(30s, () => Udp.receive(shoe, edit reply, 100)) is :ok(_, _),
    "it's answered",
  )
  reply.utf8_lossy().trim_end()
}

// Returns the lines of the reply that follow `OK n`.
fn ask(port: net.Port, command: Str) -> List<Text> {
  socket = net.connect("127.0.0.1", port)
  var connection = listener.wrap_outgoing(socket.id(), 60s)
  connection.send("{command}\n")
  status = connection.read_line(200).utf8_lossy()
  count = status.strip_prefix("OK ")?.to_int() else panic("{command} got {status}")
  var lines = List<Text>()
  for _ in 0..count { lines.push(connection.read_line(1_000).utf8_lossy()) }
  lines
}

fn main() {
  program = Env.get("PROGRAM") else panic("PROGRAM isn't set")
  port = settings.port("PORT") else panic("PORT isn't set")
  command = exec.any_program(program, ["--shoes", "127.0.0.1:{port}", "--coach", "{port}"])
  :started(server) = exec.start(command, exec.Start { output: :pipe, error: :inherit })
    else panic("the server didn't start")
  if Exec.stream(server, :output)?.next() is none { panic("the server didn't start") }

  :ok(shoe) = Udp.connect("127.0.0.1", port) else panic("there's no socket for the shoes")
  check(exchange(shoe, "BFG1 REPORTS 1 ana L 1\nCOUNT 5") == "OK 1", "a batch is saved")
  check(ask(port, "WALKS")[1].ends_with(" 5"), "the walk is listed")

  // On Windows, :term is a kill.
  stopped = exec.stop(server, :term, 10s)
  check(stopped is :exited(0) or Process.system() is :windows, "the server stops cleanly")
}
