// Runs the built collector, for what a simulation can't show: real sockets and the largest sizes.
// It starts in an empty folder, with the program's path in PROGRAM and a free port in PORT.
import exec
import net
import settings
import tasks
import unix
import server/listener

// These are the most that one shoe may report.
const contacts = 100_000
const checks = 20_000
const laps = 2_000

const cycle_time = 600_000
const walk_time = contacts * cycle_time

fn check(is_true: Bool, what: Str) {
  if not is_true { panic("expected that {what}") }
}

fn exchange(port: net.Port, datagram: Str) -> Text {
  :ok(shoe) = Udp.connect("127.0.0.1", port) else panic("there's no socket for a shoe")
  check(Udp.write(shoe, datagram) is :sent, "a datagram is sent")
  var reply = List<u8>()
  check(
    tasks.limit_waits(30s, () => Udp.receive(shoe, edit reply, 100)) is :ok(_, _),
    "it's answered",
  )
  reply.utf8_lossy().trim_end()
}

// Returns the lines of the reply that follow `OK n`.
fn ask(port: net.Port, command: Str) -> List<Text> {
  socket = net.connect("127.0.0.1", port)
  var connection = listener.wrap_outgoing(socket.id(), 60s)
  connection.send("{command}\n")
  status = connection.read_line(200).utf8_lossy()
  count = status.strip_prefix("OK ")?.to_int() else panic("{command} got {status}")
  var lines = List<Text>()
  for _ in 0..count { lines.push(connection.read_line(1_000).utf8_lossy()) }
  lines
}

// Each stride overlaps the next by 20 ms, until the left leg begins to fly for 20 ms at halfway.
fn report_lines(foot: Str) -> List<Text> {
  zero = if foot == "L" { 1_000_000 } else { 77_000_000 }
  var lines = List<Text>()
  for i in 0..contacts {
    touchdown = zero + i * cycle_time + if foot == "L" { 0 } else { cycle_time / 2 }
    stance = if foot == "L" and i >= contacts / 2 { 280_000 } else { 320_000 }
    lines.push("STEP {i + 1} {touchdown} {touchdown + stance}")
  }

  for i in 0..checks {
    time = i * (walk_time / checks)
    lines.push("CLOCK {i + 1} {zero + time - 900} 1 {time} {zero + time + 1_500}")
  }

  lap_time = walk_time / laps
  for i in 0..laps {
    lines.push("LAP {i + 1} {zero + i * lap_time} {zero + (i + 1) * lap_time} 100")
  }

  lines
}

// Every contact is a stop of 2.5 s, with half a second before the next, and every lap has them all.
fn stop_lines(foot: Str) -> List<Text> {
  period = 6_000_000
  var lines = List<Text>()
  for i in 0..contacts {
    touchdown = i * period + if foot == "L" { 0 } else { period / 2 }
    lines.push("STEP {i + 1} {touchdown} {touchdown + 2_500_000}")
  }

  for i in 0..checks {
    time = i * (contacts * period / checks)
    lines.push("CLOCK {i + 1} {time} 1 {time} {time}")
  }

  for i in 0..laps { lines.push("LAP {i + 1} 0 {contacts * period} 100000") }
  lines
}

fn upload(port: net.Port, walk: Str, foot: Str, lines: [Text]) {
  batches = lines.chunks(25).map(chunk => chunk.join("\n"))
  replies = tasks.map_index(batches.size, max_tasks: 16, serial => {
    exchange(port, "BFG1 REPORTS {serial} {walk} {foot} 1\n{batches[serial]}")
  })

  for serial, reply in replies {
    check(reply == "OK {serial}", "a batch is saved, but it got {reply}")
  }
}

fn try_the_largest_walk(port: net.Port) {
  check(exchange(port, "BFG1 TIME 5").starts_with("TIME 5 "), "a clock check is answered")
  for foot in ["L", "R"] { upload(port, "ana", foot, report_lines(foot)) }

  report = ask(port, "REPORT ana")
  totals = report[report.size - 1].words().list()
  check(totals[..4].join(" ") == "both 149999 49999 2", "every stride is counted")
  check(report[2].contains("The left leg"), "the left leg is responsible")
  check(report[3].contains("Neither leg's gaps"), "half of a leg's gaps don't move its median")
  check(ask(port, "STRIDES ana").size == 1 + 2 * contacts, "every stride is listed")
  check(ask(port, "LAPS ana").size == 2 + laps, "every lap is listed")
  check(ask(port, "PACES ana").size == 4, "one pace is listed for both halves")
  check(ask(port, "RUNS ana").size == 2, "the second half is one run")
  check(
    ask(port, "REPORT ana OVER 10")[8].contains("has 49999 visible"),
    "that run has every flight",
  )
  check(
    ask(port, "STRIDES ana unseen OVER 40").size == 2 * contacts - 1,
    "a judge sees none of them",
  )
  check(ask(port, "DELETE ana").is_empty(), "the walk is deleted")
  check(ask(port, "WALKS").size == 1, "no walk is left")
}

fn try_the_most_stops(port: net.Port) {
  for foot in ["L", "R"] { upload(port, "luis", foot, stop_lines(foot)) }

  rows = ask(port, "LAPS luis")
  right_rows = rows.count(row => row.words().list()[2..4].join(" ") == "16:40 500000")
  check(right_rows == laps, "every lap leaves out every stop")
}

fn main() {
  program = Env.get("PROGRAM") else panic("PROGRAM isn't set")
  port = settings.port("PORT") else panic("PORT isn't set")
  command = exec.any_program(program, ["--shoes", "127.0.0.1:{port}", "--coach", "{port}"])
  :started(server) = exec.start(command, exec.Start { output: :pipe, error: :inherit })
    else panic("the server didn't start")
  if Exec.stream(server, :output)?.next() is none { panic("the server didn't start") }

  try_the_largest_walk(port)
  try_the_most_stops(port)

  // On Windows, :term is a kill.
  stopped = exec.stop(server, :term, 10s)
  check(stopped is :exited(0) or Process.system() is :windows, "the server stops cleanly")
}
