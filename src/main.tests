// These tests run the real main on a simulated network, disk and clock.
import random
import tasks
import server/scenarios {
  checkpoint, move_clock, power_loss, send_sigterm, set_disk_fault, start, udp_connect_to, wait,
  write_bytes,
}
import ./readouts { rows_of }
import ./reports { Foot, WalkLog }
import ./simulator { second, Workout }

with scenarios

fn with_server(scenario: fn()) {
  scenarios.run(main, settings: ["--shoes", "127.0.0.1:7400", "--coach", "8090"], scenario)
}

// Sends a datagram from the named shoe. Returns the reply, which is empty if there wasn't one.
fn send(shoe: Str, datagram: Str) -> Text {
  udp_connect_to(shoe, 7400)
  write_bytes(shoe, datagram, 10s).bytes().utf8_lossy().trim_end()
}

// Sends a coach's command on the named connection, which stays open, and returns the reply.
fn ask(command: Str, connection: Str = "coach") -> Text {
  write_bytes(connection, "{command}\n", 10s).bytes().utf8_lossy().trim_end()
}

fn upload(walk: Str, log: WalkLog) {
  for serial, datagram in simulator.datagrams(walk, log) {
    expect send("shoes", datagram) == "OK {serial}"
  }
}

// Returns each walk's name and its number of strides.
fn listed_walks() -> List<Text> {
  rows_of(ask("WALKS"))[1..].map(row => {
    [name, _, count] = row else panic("a row has three cells")
    "{name} {count}"
  })
}

fn listed_strides(filter: Str) -> Text {
  rows_of(ask("STRIDES ana {filter}"))[1..].map(row => row[0]).join(" ")
}

// Returns the collector's run, and what its clock showed.
fn ask_time() -> (Int, Int) {
  reply = send("timer", "BFG1 TIME 123")
  ["TIME", "123", run, answer] = reply.words().list() else panic("the reply was {reply}")
  (run.to_int() else panic("a run is a number"), answer.to_int() else panic("so is a time"))
}

test "the collector's clock counts microseconds, and a restart begins a new run" {
  with_server(() => {
    (run, before) = ask_time()
    wait(5s)
    (same_run, after) = ask_time()
    expect same_run == run and 5_000_000 <= after - before < 5_200_000

    send_sigterm()
    start([])
    expect ask_time().0 != run
  })
}

test "a new run begins when the date jumps ahead of the steady clock, as after a sleep" {
  with_server(() => {
    (run, _) = ask_time()
    move_clock(10m)
    expect ask_time().0 != run
  })
}

test "a clock check doesn't wait for a batch that's being saved" {
  with_server(() => {
    set_disk_fault(:slow(2s))
    (reply, waited_ms) = tasks.all(
      () => send("left", "BFG1 REPORTS 1 ana L 11\nCOUNT 5"),
      () => {
        wait(100ms)
        since = checkpoint()
        _ = ask_time()
        checkpoint().at - since.at
      },
    )
    expect reply == "OK 1" and waited_ms <= 100
  })
}

test "a walk begins with its first datagram, and a late count doesn't shorten it" {
  with_server(() => {
    expect send("left", "BFG1 REPORTS 2 ana L 11\nCOUNT 5") == "OK 2"
    expect send("left", "BFG1 REPORTS 1 ana L 11\nCOUNT 3") == "OK 1"
    expect send("right", "BFG1 REPORTS 1 ana R 22\nCOUNT 4") == "OK 1"
    expect send("other", "BFG1 REPORTS 1 luis R 33") == "OK 1"
    expect listed_walks() == ["ana 9", "luis 0"]
  })
}

test "a second shoe, or one that has restarted, can't report for the same foot" {
  with_server(() => {
    expect send("left", "BFG1 REPORTS 1 ana L 11\nCOUNT 5") == "OK 1"
    expect send("left", "BFG1 REPORTS 1 ana L 12\nCOUNT 9") == "ERR 1 shoe"
    expect listed_walks() == ["ana 5"]
  })
}

test "a bad batch is refused whole, and another protocol's datagram gets no reply" {
  with_server(() => {
    expect send("left", "BFG1 REPORTS 7 ana L 11\nCOUNT 5\nCOUNT many") == "ERR 7 bad"
    for stray in ["hello", "OK 7", "ERR 7 bad"] { expect send("left", stray) == "" }
    expect listed_walks().is_empty()
  })
}

test "a repeat is acknowledged again, and a batch that contradicts a report is refused whole" {
  with_server(() => {
    for _ in 0..2 {
      expect send("left", "BFG1 REPORTS 1 ana L 11\nSTEP 1 100 400") == "OK 1"
    }

    expect send("left", "BFG1 REPORTS 2 ana L 11\nSTEP 2 700 900\nSTEP 1 100 401")
      == "ERR 2 conflict"
    expect listed_walks() == ["ana 1"]
  })
}

// The right shoe's clock is 4 s ahead of the left's, and its third contact is missing.
const left_batch = """
  BFG1 REPORTS 1 ana L 11
  CLOCK 1 1000000 7 501000 1002000
  STEP 1 1000000 1320000
  STEP 2 1600000 1875000
  STEP 3 2200000 2520000
  STEP 4 2800000 3120000
  LAP 1 1000000 2890000 7
  """

const right_batch = """
  BFG1 REPORTS 1 ana R 22
  CLOCK 1 5000000 7 501000 5002000
  STEP 1 5300000 5615000
  STEP 2 5900000 6199000
  STEP 4 7100000 7420000
  """

test "the coach reads each stride, and a late report settles those that waited for it" {
  with_server(() => {
    expect send("left", left_batch) == "OK 1" and send("right", right_batch) == "OK 1"
    expect ask("STRIDES ana") == """
      OK 9
      stride       time   lap     gap ms     +/- ms  verdict
      L1         0:00.0     1    -19.999      3.035  grounded
      R1         0:00.2     1    -15.000      3.066  grounded
      L2         0:00.5     1    +25.001      3.095  airborne
      R2         0:00.8     1     +1.000      3.124  undecided (too close)
      L3         0:01.2     1          -          -  undecided (no report)
      R3         0:01.4     1          -          -  undecided (no report)
      L4         0:01.8     -    -19.999      3.215  grounded
      R4         0:02.1     -          -          -  undecided (no report)
      """

    expect listed_strides("airborne") == "L2"
    expect listed_strides("1") == "L1 R1 L2 R2 L3 R3"
    expect listed_strides("undecided 1") == "R2 L3 R3"

    expect send("right", "BFG1 REPORTS 2 ana R 22\nSTEP 3 6500000 6820000") == "OK 2"
    expect listed_strides("grounded") == "L1 R1 L3 R3 L4"
  })
}

test "the report counts each leg's strides, and says what it's waiting for" {
  with_server(() => {
    expect send("left", left_batch) == "OK 1"
    expect ask("REPORT ana").contains("That takes contacts and clock checks from both shoes.")

    expect send("right", right_batch) == "OK 1"
    report = ask("REPORT ana")
    expect report.contains(
      "Leg:       Neither stands out by more than the clocks or chance could explain.\n"
    )
    expect report.ends_with("""
      Timing:    A typical gap is known to within 3.1 ms.
      Undecided: 3 no report, 1 too close

      push-off  grounded  airborne  undecided  share  gap ms
      left             2         1          1   100%   +25.0
      right            1         0          3     0%   -15.0
      both             3         1          4    50%    +5.0
      """)
  })
}

// `lap_at` walks 600 m at this step time.
fn on_600_meter_laps() -> Workout {
  Workout { ..Workout.with_realistic_shoes(), step_time: 300_000 }
}

test "the coach reads each lap, and the strides since the last one" {
  var workout = on_600_meter_laps()
  workout.lap_at(300, -20, -20)
  workout.lap_at(250, 25, -10)
  workout.walk(2, gap: -20)
  with_server(() => {
    expect ask("LAPS ana") == "ERR no such walk"
    upload("ana", workout.log(laps_from: Foot.all))
    expect ask("laps ana") == """
      OK 4
      lap   meters  pace  stopped  grounded  airborne  undecided  share  gap ms
      1        600  5:00        0       600         0          0     0%   -20.0
      2        600  4:10        0       250       250          0    50%    +7.5
      none       -     -        -         1         0          1      -       -
      """
  })
}

test "the coach learns at what pace lifting starts, and from which leg" {
  var workout = on_600_meter_laps()
  workout.lap_at(290, -15, -25)
  workout.lap_at(270, 10, -10)
  workout.lap_at(250, 30, 10)
  with_server(() => {
    upload("ana", workout.log(laps_from: Foot.all))
    report = ask("REPORT ana")
    expect report.contains("Pace:      Lifting starts at 4:30-4:34 /km (50% airborne).\n")
    expect report.contains("Leg:       The left leg pushes off into flight more often.\n")
    expect ask("PACES ana") == """
      OK 4
      pace       half  grounded  airborne  undecided  share  gap ms
      4:50-4:54   1st       580         0          0     0%   -20.0
      4:30-4:34   1st       270       270          0    50%    +0.0
      4:10-4:14   2nd         0       498          2   100%   +20.0
      """
  })
}

test "the coach sees a tired athlete lift at a pace that was safe before" {
  var workout = on_600_meter_laps()
  workout.lap_at(270, -6, -6)
  workout.lap_at(270, 6, 6)
  with_server(() => {
    upload("ana", workout.log(laps_from: Foot.all))
    expect ask("REPORT ana").contains("""
      Leg:       Neither stands out by more than the clocks or chance could explain.
      Balance:   Neither leg's gaps stand out.
      Fatigue:   At the same pace, gaps move 12.0 ms toward flight in the 2nd half.
      1st half:  No lifting seen, even at 4:30-4:34 /km (0% airborne).
      2nd half:  Lifting at every pace, even 4:30-4:34 /km (100% airborne).
      """)
    expect ask("PACES ana") == """
      OK 4
      pace       half  grounded  airborne  undecided  share  gap ms
      4:30-4:34   1st       540         0          0     0%    -6.0
      4:30-4:34   2nd         0       538          2   100%    +6.0
      4:30-4:34  both       540       538          2    49%    -5.9
      """
  })
}

// The left's gaps are -10 ms from 220 s, which is halfway.
fn tiring_left_leg() -> WalkLog {
  var workout = Workout.steady(400)
  workout.set_gaps(step => if step % 2 == 0 and step >= 800 { -10 } else { -20 })
  workout.log()
}

test "the coach sees half of a change that only one leg makes" {
  with_server(() => {
    upload("w", tiring_left_leg())
    expect ask("REPORT w")
      .contains("Fatigue:   At the same pace, gaps move 5.0 ms toward flight in the 2nd half.\n")
    expect rows_of(ask("PACES w"))[1..3].map(row => "{row[1]} {row[6]}")
      == ["1st -20.0", "2nd -15.0"]
  })
}

test "every page of a walk with no reports is empty, and the report says why" {
  with_server(() => {
    expect send("left", "BFG1 REPORTS 1 w L 1") == "OK 1"
    for (page, first_word) in [
      ("LAPS", "lap"),
      ("PACES", "pace"),
      ("STRIDES", "stride"),
      ("RUNS", "from"),
    ] {
      reply = ask("{page} w")
      expect reply.starts_with("OK 1\n{first_word} ") and reply.lines().size == 2
    }

    expect ask("REPORT w") == """
      OK 14
      Pace:      No pace has enough decided strides yet.
      At worst:  No pace has enough decided strides yet.
      Leg:       No stride was called airborne.
      Balance:   Too few strides to compare the legs yet.
      Fatigue:   The two halves have no pace in common to compare.
      1st half:  No pace has enough decided strides yet.
      2nd half:  No pace has enough decided strides yet.
      Timing:    No gap is measured yet. That takes contacts and clock checks from both shoes.
      Undecided: none

      push-off  grounded  airborne  undecided  share  gap ms
      left             0         0          0      -       -
      right            0         0          0      -       -
      both             0         0          0      -       -
      """
  })
}

test "a stop for a drink gives no false pace and no false fatigue" {
  var workout = Workout {}
  workout.slow_lap()
  workout.fast_lap()
  workout.fast_lap(stop: 20 * second)
  workout.fast_lap()
  with_server(() => {
    upload("ana", workout.log())
    report = ask("REPORT ana")
    expect report.contains("Pace:      Lifting starts at 4:10-4:14 /km (99% airborne).\n")
    expect report.contains("Fatigue:   At the same pace, gaps are no different in the 2nd half.\n")
    expect ask("LAPS ana") == """
      OK 5
      lap  meters  pace  stopped  grounded  airborne  undecided  share  gap ms
      1       400  5:00        0       479         0          0     0%   -20.0
      2       400  4:10        0         1       400          0    99%   +20.0
      3       400  4:10       20         1       400          1    99%   +20.0
      4       400  4:10        0         0       398          2   100%   +20.0
      """
  })
}

test "a deleted walk's name can be used by other shoes" {
  with_server(() => {
    expect send("left", left_batch) == "OK 1"
    expect ask("DELETE ana") == "OK 0"
    expect ask("DELETE ana") == "ERR no such walk"
    expect send("left", "BFG1 REPORTS 1 ana L 99\nSTEP 1 5 6") == "OK 1"
    expect listed_walks() == ["ana 1"]
  })
}

test "a line that isn't a command closes the connection, and the lines after it aren't run" {
  with_server(() => {
    reply = write_bytes("stranger", "HELLO\nWALKS\n", 1s)
    expect reply.bytes() == "ERR unknown command\n"
    expect reply.is_closed()
  })
}

test "blank lines get no reply, and a command's case, leading zeros and line ending don't matter" {
  with_server(() => {
    upload("w", tiring_left_leg())
    reply = ask("\n   \nreport W over 040\r")
    expect reply.starts_with("OK 16\nLimit:") and reply == ask("REPORT w OVER 40")
  })
}

test "STRIDES takes any lap from 1 to 2,000, whether or not it was walked, and no other" {
  with_server(() => {
    upload("w", tiring_left_leg())
    for lap in [9, 2_000] {
      expect ask("STRIDES w {lap}")
        == "OK 1\nstride       time   lap     gap ms     +/- ms  verdict"
    }

    reply = write_bytes("coach", "STRIDES w {each(0, 2_001)}\n", 1s)
    expect reply.bytes() == "ERR unknown command\n" and reply.is_closed()
  })
}

test "a line may have 1,024 bytes before its newline, and a longer one closes the connection" {
  with_server(() => {
    expect ask("WALKS".pad_end(1_024)).starts_with("OK 1\nwalk ")
    reply = write_bytes("coach", "{"WALKS".pad_end(1_025)}\n", 1s)
    expect reply.bytes() == "ERR line too long\n" and reply.is_closed()
  })
}

test "a coach may be idle for 30 minutes, and no longer" {
  with_server(() => {
    expect listed_walks().is_empty()
    expect not write_bytes("coach", "", 29m).is_closed()
    expect write_bytes("coach", "", 2m).is_closed()
  })
}

test "a shutdown doesn't wait for an idle coach" {
  with_server(() => {
    expect listed_walks().is_empty()
    since = checkpoint()
    send_sigterm()
    expect since.exit_codes() == [0] and checkpoint().at - since.at < 1000
  })
}

test "shoes that send and repeat themselves at once are each counted once" {
  with_server(() => {
    batches = [left_batch, right_batch, left_batch, right_batch]
    replies = simulate(only: [], () => tasks.map_index(4, i => send("shoe-{i}", batches[i])))
    expect replies.all(reply => reply == "OK 1")
    expect listed_strides("") == "L1 R1 L2 R2 L3 R3 L4 R4"
    expect listed_strides("airborne") == "L2"
  })
}

test "of two shoes that claim one foot at once, only one gets it" {
  with_server(() => {
    replies = simulate(
      only: [],
      () => tasks.map_index(2, i => send("shoe-{i}", "BFG1 REPORTS 1 ana L {i}")),
    )
    expect replies.sorted() == ["ERR 1 shoe", "OK 1"]
  })
}

test "a batch that can't be saved isn't acknowledged, and the coach can still read" {
  with_server(() => {
    expect send("left", left_batch) == "OK 1"
    set_disk_fault(:full)
    expect send("right", right_batch) == "ERR 1 down"
    expect listed_strides("") == "L1 L2 L3 L4"

    set_disk_fault(:ok)
    expect send("right", right_batch) == "OK 1"
    expect listed_strides("airborne") == "L2"
  })
}

test "whatever fails, a batch is kept whole or not at all, and an acknowledged one is kept" {
  with_server(() => {
    expect send("left", left_batch) == "OK 1"
    reply = simulate(() => send("right", right_batch))
    power_loss()
    start([])

    was_kept = listed_strides("grounded") == "L1 R1 L4"
    was_dropped = listed_strides("undecided") == "L1 L2 L3 L4"
    expect was_kept or (was_dropped and reply != "OK 1")

    expect send("right-again", right_batch) == "OK 1"
    expect listed_strides("") == "L1 R1 L2 R2 L3 R3 L4 R4"
  })
}

fn all_pages(walk: Str) -> List<Text> {
  ["REPORT", "LAPS", "PACES", "STRIDES", "RUNS"].map(page => ask("{page} {walk}"))
}

test "datagrams that are shuffled, repeated and split by a power cut give the same pages" (
  seed: u32,
) {
  var workout = Workout {}
  workout.right.clock.rate = 40
  for gap in [-20, 20] {
    workout.walk(60, gap)
    workout.stop(60 * second)
    workout.end_lap(meters: 60)
  }

  var sent = simulator.datagrams("mixed", workout.log(laps_from: [:right])), rng = random.new(seed)
  sent = sent + sent
  rng.shuffle(edit sent)
  with_server(() => {
    upload("tidy", workout.log(laps_from: [:right]))
    for at, datagram in sent {
      expect send("shoes", datagram).starts_with("OK ")
      if at == sent.size / 2 {
        power_loss()
        start([])
      }
    }

    expect all_pages("mixed") == all_pages("tidy")
  })
}

test "whatever fails, a walk is deleted whole or not at all, and the others stay" {
  with_server(() => {
    expect send("left", left_batch) == "OK 1" and send("right", right_batch) == "OK 1"
    expect send("other", left_batch.replace("ana", "ana-2")) == "OK 1"
    (whole, other) = (ask("STRIDES ana"), ask("STRIDES ana-2"))
    reply = simulate(() => ask("DELETE ana"))
    power_loss()
    start([])

    left = ask("STRIDES ana", "later")
    expect left == "ERR no such walk" or (left == whole and reply != "OK 0")
    expect ask("STRIDES ana-2", "later") == other
  })
}

test "a batch that races a DELETE either goes with the walk or begins it again" {
  with_server(() => {
    expect send("left", left_batch) == "OK 1"
    replies =
      simulate(only: [], () => tasks.all(() => send("right", right_batch), () => ask("DELETE ana")))
    expect replies.0 == "OK 1" and replies.1 == "OK 0"
    expect listed_walks().is_empty() or listed_strides("") == "R1 R2 R3 R4"
  })
}

test "a datagram that's too long is dropped, and isn't cut short into a different report" {
  fits = "BFG1 REPORTS 1 ana L 11\n".pad_end(1_472 - "STEP 1 1 30".size) + "STEP 1 1 30"
  with_server(() => {
    expect send("left", "{fits}0") == ""
    expect listed_walks().is_empty()
    expect send("left", fits) == "OK 1"
  })
}

test "a shoe that's given a walk's name with a space in it is told that it's bad" {
  with_server(() => {
    expect send("left", "BFG1 REPORTS 7 ana maria L 11\nCOUNT 5") == "ERR 7 bad"
  })
}

// ## Limits

// Returns the reply's lines after `OK n`, without their padding.
fn rows(command: Str) -> List<Text> { rows_of(ask(command)).map(row => row.join(" ")) }

fn three_racing_laps() -> WalkLog {
  var workout = Workout {}
  for (steps, gap) in [(480, 20), (440, 30), (400, 50)] { workout.lap_of(steps, [gap]) }
  workout.log()
}

test "the coach learns at what pace a judge could see the flights" {
  with_server(() => {
    upload("w", three_racing_laps())
    expect ask("REPORT w OVER 40") == """
      OK 16
      Limit:     Only flights over 40 ms count as lifting.
      Pace:      Lifting starts at 4:10-4:14 /km (100% visible).
      At worst:  Lifting starts at 4:10-4:14 /km (100% visible).
      Leg:       Neither stands out by more than the clocks or chance could explain.
      Balance:   Neither leg's gaps stand out.
      Fatigue:   The two halves have no pace in common to compare.
      1st half:  No lifting seen, even at 4:35-4:39 /km (0% visible).
      2nd half:  Lifting at every pace, even 4:10-4:14 /km (100% visible).
      Runs:      The longest has 398 visible strides, from L461 at 3:49.9.
      Timing:    A typical gap is known to within 1.1 ms.
      Undecided: 3 no report

      push-off  unseen  visible  undecided  share  gap ms
      left         459      199          2    30%   +30.0
      right        460      199          1    30%   +30.0
      both         919      398          3    30%   +30.0
      """
    expect rows("LAPS w over 40")[0]
      == "lap meters pace stopped unseen visible undecided share gap ms"
    expect rows("LAPS w over 40")[2] == "2 400 4:35 0 440 0 0 0% +30.0"
    expect rows("PACES w OVER 25")[0] == "pace half unseen visible undecided share gap ms"
    expect rows("PACES w OVER 25")[2] == "4:35-4:39 1st 0 440 0 100% +30.0"

    higher = ask("REPORT w OVER 60")
    expect higher.contains("Pace:      No lifting seen, even at 4:10-4:14 /km (0% visible).\n")
    expect higher.contains("Leg:       No stride was called visible.\n")
    expect higher.contains("Runs:      none\n")

    plain = ask("REPORT w")
    expect plain.starts_with("OK 14\nPace:      Lifting at every pace")
    expect not plain.contains("Limit:") and not plain.contains("Runs:")
  })
}

test "a bad limit leaves the connection open, even for an unknown walk" {
  with_server(() => {
    expect send("left", left_batch.replace("ana", "w")) == "OK 1"
    for command in [
      "REPORT w OVER 0",
      "LAPS w OVER 101",
      "PACES w OVER 4.5",
      "RUNS nobody OVER forty",
    ] {
      expect ask(command) == "ERR bad limit"
    }

    for word in ["-1", "+40", "over", "99999999999999999999999"] {
      expect ask("STRIDES w visible 1 OVER {word}") == "ERR bad limit"
    }

    expect ask("RUNS nobody OVER 40") == "ERR no such walk"
    for limit in [1, 100] {
      expect ask("REPORT w OVER {limit}").contains(" over {limit} ms ")
    }
  })
}

test "a walk may be named over" {
  with_server(() => {
    expect send("left", left_batch.replace("ana", "over")) == "OK 1"
    expect rows("REPORT over")[0].starts_with("Pace:")
    expect rows("REPORT over OVER 40")[0].starts_with("Limit:")
    expect rows("STRIDES over 1").size == 4
    expect rows("STRIDES over undecided 1 over 40").size == 4
    expect ask("DELETE over") == "OK 0"
  })
}

test "a misplaced limit, or a filter from the wrong set of verdicts, isn't a command" {
  line = each(
    "REPORT w OVER",
    "REPORT OVER 40",
    "REPORT w OVER 40 OVER 40",
    "STRIDES w visible",
    "STRIDES w unseen 1",
    "STRIDES w airborne OVER 40",
    "STRIDES w grounded OVER 0",
    "STRIDES w OVER 40 visible",
    "WALKS OVER 40",
    "DELETE w OVER 40",
    "DELETE w OVER 0",
  )
  with_server(() => {
    expect send("left", left_batch.replace("ana", "w")) == "OK 1"
    reply = write_bytes("stranger", "{line}\n", 1s)
    expect reply.bytes() == "ERR unknown command\n" and reply.is_closed()
    expect listed_walks() == ["w 4"]
  })
}

test "coaches who ask at once each get their own limit" {
  with_server(() => {
    expect send("left", left_batch) == "OK 1" and send("right", right_batch) == "OK 1"
    endings = ["OVER 10", "", "OVER 40"]
    replies = simulate(
      only: [],
      () => tasks.map_index(3, i => ask("STRIDES ana {endings[i]}", "coach-{i}")),
    )
    for i, verdict in ["visible", "airborne", "unseen"] {
      expect replies[i].contains("+25.001      3.095  {verdict}\n")
    }
  })
}

// ## Runs

test "the coach reads each run once, though it crosses laps" {
  with_server(() => {
    upload("w", three_racing_laps())
    expect ask("RUNS w") == """
      OK 2
      from    to    time  lap  pace  left  right  longest ms
      R1    R659  0:00.2    1  5:00   658    659       +50.0
      """
    expect rows("RUNS w OVER 60") == ["from to time lap pace left right longest ms"]
  })
}

test "one leg's flights make a run" {
  var workout = Workout {}
  workout.lap_of(400, [50, 25])
  with_server(() => {
    upload("w", workout.log())
    expect rows("RUNS w OVER 40")[1..] == ["L2 L199 0:00.5 1 4:10 198 0 +50.0"]
  })
}

table gap_of_step(step: Int) -> Int {
  11..=15 or 21..=23 or 41..=43 or 46..=48 or 398..=403 => 50
  25..=27 => 55
  else    => 20
}

test "a run takes six visible strides, with at most one other between any two" {
  var workout = Workout {}
  workout.lap_of(400, List.filled_by(400, at => gap_of_step(at + 1)))
  workout.lap_of(480, List.filled_by(480, at => gap_of_step(at + 401)))
  with_server(() => {
    upload("w", workout.log())
    expect rows("RUNS w OVER 40")[1..]
      == ["L11 L14 0:04.9 1 4:10 4 2 +55.0", "R199 L202 1:39.2 1 4:10 3 3 +50.0"]
    expect rows("REPORT w OVER 40")
      .has("Runs: The longest has 6 visible strides, from L11 at 0:04.9.")
    expect rows("STRIDES w visible 2 OVER 40")[1..].map(row => "{row.cut(' ').0}")
      == ["L201", "R201", "L202"]
  })
}

test "a lost report cuts a run in two, until it arrives" {
  var workout = Workout {}
  workout.lap_of(400, [50])
  var log = workout.log()
  log.right.contacts[99] = none
  with_server(() => {
    upload("w", log)
    expect rows("RUNS w OVER 40")[1..]
      == ["R1 L99 0:00.2 1 4:10 98 98 +50.0", "R101 R199 0:50.2 1 4:10 98 99 +50.0"]
    upload("w", workout.log())
    expect rows("RUNS w OVER 40")[1..] == ["R1 R199 0:00.2 1 4:10 198 199 +50.0"]
  })
}

test "a flight from a stop begins a new run" {
  var workout = Workout {}
  workout.walk(200, 50)
  workout.linger(3 * second, 50)
  workout.lap_of(199, [50])
  with_server(() => {
    upload("w", workout.log())
    expect rows("RUNS w OVER 40")[1..]
      == ["R1 R100 0:00.2 1 4:10 99 100 +50.0", "L101 R199 0:53.0 1 4:10 99 99 +50.0"]
  })
}

// ## Balance

fn limping(steps: Int) -> WalkLog {
  var workout = Workout {}
  for step in 0..steps {
    workout.walk(1, if step % 2 == 0 { 50 } else { 25 })
  }

  workout.log()
}

const limp_line = "Balance:   The left leg's gaps are 25.0 ms longer than the right's."
const too_few_line = "Balance:   Too few strides to compare the legs yet."

test "the coach learns of a limp in an athlete who always lifts, at any limit" {
  with_server(() => {
    upload("w", limping(400))
    plain = ask("REPORT w")
    expect plain.lines()[0] == "OK 14"
    expect plain.lines()[3]
      == "Leg:       Neither stands out by more than the clocks or chance could explain."
    expect plain.lines()[4] == limp_line
    for limit in [40, 25] {
      report = ask("REPORT w OVER {limit}")
      expect report.lines()[0] == "OK 16" and report.lines()[5] == limp_line
    }
  })
}

test "the legs are compared once each has 20 complete strides" {
  var lossy = limping(44)
  lossy.right.contacts[9] = none
  with_server(() => {
    upload("short", limping(42))
    expect ask("REPORT short").contains(too_few_line)
    upload("whole", limping(44))
    expect ask("REPORT whole").contains(limp_line)

    upload("w", lossy)
    expect ask("REPORT w").contains(too_few_line)
    upload("w", limping(44))
    expect ask("REPORT w").contains(limp_line)
  })
}
