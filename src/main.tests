// These tests run the real main on a simulated network, disk and clock.
import tasks
import server/scenarios {
  checkpoint, send_sigterm, set_disk_fault, start, udp_connect_to, wait, write_bytes,
}
import ./walker { Walker }

with scenarios

fn with_server(scenario: fn()) {
  scenarios.run(main, settings: ["--shoes", "127.0.0.1:7400", "--coach", "8090"], scenario)
}

// Sends a datagram from the named shoe. Returns the reply, which is empty if there wasn't one.
fn send(shoe: Str, datagram: Str) -> Text {
  udp_connect_to(shoe, 7400)
  write_bytes(shoe, datagram, 10s).bytes().utf8_lossy().trim_end()
}

// Sends a coach's command on the named connection, which stays open, and returns the reply.
fn ask(command: Str, connection: Str = "coach") -> Text {
  write_bytes(connection, "{command}\n", 10s).bytes().utf8_lossy().trim_end()
}

fn upload(walk: Str, athlete: Walker) {
  for serial, datagram in walker.datagrams(walk, athlete.log()) {
    expect send("shoes", datagram) == "OK {serial}"
  }
}

// Returns each walk's name and its number of strides.
fn listed_walks() -> List<Text> {
  listing = ask("WALKS")
  listing.lines()[2..].map(line => {
    [name, _, count] = line.words().list() else panic("a row has three cells")
    "{name} {count}"
  })
}

// Returns the collector's run, and what its clock showed.
fn ask_time() -> (Int, Int) {
  reply = send("timer", "BFG1 TIME 123")
  ["TIME", "123", run, answer] = reply.words().list() else panic("the reply was {reply}")
  (run.to_int() else panic("a run is a number"), answer.to_int() else panic("so is a time"))
}

test "the collector's clock counts microseconds, and a restart begins a new run" {
  with_server(() => {
    (run, before) = ask_time()
    wait(5s)
    (same_run, after) = ask_time()
    expect same_run == run and 5_000_000 <= after - before < 5_200_000

    send_sigterm()
    start([])
    expect ask_time().0 != run
  })
}

test "a clock check doesn't wait for a batch that's being saved" {
  with_server(() => {
    set_disk_fault(:slow(2s))
    (reply, waited_ms) = tasks.all(
      () => send("left", "BFG1 REPORTS 1 ana L 11\nCOUNT 5"),
      () => {
        wait(100ms)
        since = checkpoint()
        _ = ask_time()
        checkpoint().at - since.at
      },
    )
    expect reply == "OK 1" and waited_ms <= 100
  })
}

test "a walk begins with its first datagram, and a late count doesn't shorten it" {
  with_server(() => {
    expect send("left", "BFG1 REPORTS 2 ana L 11\nCOUNT 5") == "OK 2"
    expect send("left", "BFG1 REPORTS 1 ana L 11\nCOUNT 3") == "OK 1"
    expect send("right", "BFG1 REPORTS 1 ana R 22\nCOUNT 4") == "OK 1"
    expect send("other", "BFG1 REPORTS 1 luis R 33") == "OK 1"
    expect listed_walks() == ["ana 9", "luis 0"]
  })
}

test "a second shoe, or one that has restarted, can't report for the same foot" {
  with_server(() => {
    expect send("left", "BFG1 REPORTS 1 ana L 11\nCOUNT 5") == "OK 1"
    expect send("left", "BFG1 REPORTS 1 ana L 12\nCOUNT 9") == "ERR 1 shoe"
    expect listed_walks() == ["ana 5"]
  })
}

test "a bad batch is refused whole, and another protocol's datagram gets no reply" {
  with_server(() => {
    expect send("left", "BFG1 REPORTS 7 ana L 11\nCOUNT 5\nCOUNT many") == "ERR 7 bad"
    for stray in ["hello", "OK 7", "ERR 7 bad"] { expect send("left", stray) == "" }
    expect listed_walks().is_empty()
  })
}

test "a repeat is acknowledged again, and a batch that contradicts a report is refused whole" {
  with_server(() => {
    for _ in 0..2 {
      expect send("left", "BFG1 REPORTS 1 ana L 11\nSTEP 1 100 400") == "OK 1"
    }

    expect send("left", "BFG1 REPORTS 2 ana L 11\nSTEP 2 700 900\nSTEP 1 100 401")
      == "ERR 2 conflict"
    expect listed_walks() == ["ana 1"]
  })
}

test "the coach reads each lap, and the strides since the last one" {
  var athlete = Walker {}
  athlete.walk_lap(300, -20, -20)
  athlete.walk_lap(250, 25, -10)
  athlete.gaps.extend([-20_000, -20_000])
  with_server(() => {
    expect ask("LAPS ana") == "ERR no such walk"
    upload("ana", athlete)
    expect ask("laps ana") == """
      OK 4
      lap   meters  pace  grounded  airborne  undecided  share  gap ms
      1        600  5:00       600         0          0     0%   -20.0
      2        600  4:10       250       250          0    50%    -9.9
      none       -     -         1         0          1     0%   -20.0
      """
  })
}

test "a line that isn't a command closes the connection, and the lines after it aren't run" {
  with_server(() => {
    reply = write_bytes("stranger", "HELLO\nWALKS\n", 1s)
    expect reply.bytes() == "ERR unknown command\n"
    expect reply.is_closed()
  })
}

test "a shutdown doesn't wait for an idle coach" {
  with_server(() => {
    expect listed_walks().is_empty()
    since = checkpoint()
    send_sigterm()
    expect since.exit_codes() == [0] and checkpoint().at - since.at < 1000
  })
}
