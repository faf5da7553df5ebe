import random
import ./analysis { analyze }
import ./readouts { analysis_of, finding, lap_rows, leg_rows, pace_rows, Row, rows_of, stride_rows }
import ./reports { Contact, Foot, Split, WalkLog }
import ./stride_list
import ./summary
import ./verdicts { Limit }
import ./simulator { ClockJump, lose_step, second, Workout }

// Returns each lap's pace and seconds stopped, as LAPS shows them.
fn shown(log: WalkLog) -> Text {
  rows = lap_rows(analyze(log)).filter(row => row[0] != "none")
  rows.map(row => row[2..4].join(" ")).join(", ")
}

fn fast_lap(stop: Int?) -> WalkLog {
  var workout = Workout {}
  workout.fast_lap(stop)
  workout.log()
}

test "rests at the end of each repeat don't slow it" {
  var workout = Workout {}
  for _ in 0..4 {
    workout.walk(400)
    workout.stop(60 * second)
    workout.end_lap()
  }

  log = workout.log()
  expect shown(log) == "4:10 60, 4:10 60, 4:10 60, 4:10 60"
  expect summary.page(analyze(log))
    .starts_with("Pace:      Lifting at every pace, even 4:10-4:14 /km (99% airborne).\n")
}

test "a stop across a split is shared between its laps" {
  var workout = Workout {}
  workout.walk(400)
  workout.stop(20 * second)
  workout.end_lap(ago: 15 * second)
  workout.fast_lap()
  expect shown(workout.log(laps_from: [each(Foot.all)])) == "4:10 5, 4:10 15"
}

test "a contact is a stop only if it lasts more than 2 seconds" {
  expect shown(fast_lap(2_250_000)) == "4:16 0"
  expect shown(fast_lap(2_250_001)) == "4:10 2"
}

test "the 2 seconds are by the contact's own shoe" {
  var workout = Workout {}
  workout.right.clock.rate = 50
  workout.fast_lap(stop: 2_249_950)  // Only the right shoe's fast clock makes this a stop.
  expect shown(workout.log()) == "4:11 2"
}

test "half a second stopped is rounded up" {
  expect shown(fast_lap(2_499_999)) == "4:10 2"
  expect shown(fast_lap(2_500_000)) == "4:10 3"
}

test "a stop counts as its contacts arrive" {
  whole = fast_lap(20 * second)
  var log = copy whole
  log.left.contacts[100] = none
  log.right.contacts[100] = none
  expect shown(log) == "5:00 0"
  log.left.contacts[100] = whole.left.contacts[100]
  expect shown(log) == "4:11 20"
  expect shown(whole) == "4:10 20"
}

test "a stretch of lost reports isn't a stop" {
  var log = fast_lap(none)
  for at in 80..120 {
    log.left.contacts[at] = none
    log.right.contacts[at] = none
  }

  expect shown(log) == "4:10 0"
}

test "the right foot makes no stop until the clocks have been compared" {
  var log = fast_lap(20 * second)
  log.right.checks.clear()
  expect shown(log) == "4:11 20"
}

test "a wild time just before a stop doesn't spoil it" {
  var log = fast_lap(20 * second)
  log.left.contacts[99] = Contact { touchdown: each(50, 900) * second, liftoff: 901 * second }
  expect shown(log) == "4:10 20"
}

test "a lap that's all rest has no pace, and is in no band" {
  var workout = Workout {}
  workout.right.clock.rate = each(0, -90, 90)
  workout.walk(400)
  workout.stop(60 * second)
  workout.end_lap(ago: 50 * second)
  workout.end_lap(ago: 10 * second)
  workout.fast_lap()
  log = workout.log(laps_from: [each(Foot.all)])
  expect shown(log) == "4:10 10, - 40, 4:10 10"

  expect pace_rows(analyze(log)).map(row => row[0]).join(" ") == "4:10-4:14 4:10-4:14 4:10-4:14"
}

test "the meters of a lap that's all rest count toward the halves" {
  var workout = Workout {}
  workout.stop(60 * second)
  workout.end_lap(meters: 800)
  workout.fast_lap()
  workout.fast_lap()
  halves = Halves.of(analyze(workout.log()).laps())
  expect halves.first.bands.is_empty() and halves.second.bands.map(band => band.fastest) == [250]
}

test "a rest that's reported as a lap doesn't become the fastest pace" {
  var workout = Workout {}
  workout.slow_lap()
  workout.fast_lap()
  workout.stop(60 * second)
  workout.lap_of(24, [-20])
  workout.fast_lap()
  log = workout.log()
  expect shown(log) == "5:00 0, 4:10 0, - 60, 4:10 0"

  analysis = analyze(log)
  expect lap_rows(analysis)[2][4] == "24"
  expect summary.page(analysis).starts_with("""
    Pace:      Lifting starts at 4:10-4:14 /km (99% airborne).
    At worst:  Lifting starts at 4:10-4:14 /km (99% airborne).
    """)
}

test "a lap may be as fast as 2:30, and no faster" {
  (steps, lap, bands) = each((240, "2:30 0", 1), (238, "- 0", 0))
  var workout = Workout {}
  workout.lap_of(steps, [20])
  expect shown(workout.log()) == lap
  expect pace_rows(analyze(workout.log())).size == bands
}

// ## The order of laps

test "the first lap stays first when the left clock goes far back" {
  var workout = Workout.steady(600)
  workout.set_gaps(_ => 20)
  workout.left.clock.zero = 5_000 * second
  workout.left.clock.jumps = [ClockJump { at: 155_400_000, size: -3_600 * second }]
  log = workout.log()
  analysis = analyze(log)
  expect lap_rows(analysis).map(row => "{row[0]}") == ["1", "3", "4", "5", "6", "none"]

  // The strides at both ends of lap 1 are near a contradiction, and all the later ones are no
  // clock.
  expect lap_rows(analysis)[0][4..6].join(" ") == "0 302"
  expect pace_rows(analysis)[0][..4].join(" ") == "4:10-4:14 1st 0 302"
  expect finding(log, "1st half:") == "Lifting at every pace, even 4:10-4:14 /km (100% airborne)."
  expect finding(log, "2nd half:") == "No pace has enough decided strides yet."
}

test "LAPS and the halves follow the laps' numbers, whatever their times" (
  seed: u32,
  laps_from: Foot,
) {
  // Each lap is at a pace of its own, so PACES shows which half it's in.
  var workout = Workout {}, rng = random.new(seed)
  for lap in 0..6 {
    meters = 10 * (1 + rng.below(4))
    workout.walk(meters + meters / 10 * lap)
    workout.end_lap(meters: meters)
  }

  rng.shuffle(edit workout.laps)
  analysis = analyze(workout.log([laps_from]))
  laps_listed = lap_rows(analysis)
  paces_listed = pace_rows(analysis)
  total = workout.laps.sum(lap => Int(lap.meters))
  for at, lap in workout.laps {
    expect laps_listed[at][..2].join(" ") == "{at + 1} {lap.meters}"
    twice_middle = 2 * workout.laps[..at].sum(earlier => Int(earlier.meters)) + lap.meters
    halves = paces_listed.filter(row => is_among(laps_listed[at][2], row[0])).map(row => "{row[1]}")
    expect halves == [if twice_middle <= total { "1st" } else { "2nd" }]
  }
}

// ## The pages against each other

type CloseGapMs = Int where -4 <= it <= 4  // Some of these are too close to call.
type Tick = Int where 0 <= it <= 40

// Counts these rows of STRIDES by their verdicts, as the other pages show them.
fn counted(listed: [Row], limit: Limit?) -> List<Text> {
  (clear, lifting) = if limit is none { ("grounded", "airborne") } else { ("unseen", "visible") }
  [clear, lifting, "undecided"].map(kind => "{listed.count(row => row[5] == kind)}")
}

fn seconds_in(pace: Str) -> Int? {
  (minutes, seconds) = pace.cut(':')
  60 * (try minutes.to_int()) + (try seconds?.to_int())
}

fn is_among(pace: Str, band: Str) -> Bool {
  seconds = seconds_in(pace) else return false
  [some(low), some(high)] = band.split('-').map(seconds_in) else panic("a band has two ends")
  low <= seconds <= high
}

test "every page counts the strides that STRIDES lists, whatever is lost and however laps overlap" (
  steps: [(CloseGapMs, u8); 30],
  ends: List<(Tick, Tick)>,
) {
  var workout = Workout {}
  for (gap, _) in steps { workout.walk(1, gap) }
  workout.stop(3 * second)
  workout.laps = ends.map(((a, b)) => Split {
    start: simulator.start_time + min(a, b) * workout.step_time,
    end: simulator.start_time + (max(a, b) + 1) * workout.step_time,
    meters: (a - b).abs() + 2,  // This gives paces from 2:05 to 4:04, so some laps have none.
  })

  var log = workout.log()
  for at, (_, luck) in steps {
    if luck % 8 == 3 { lose_step(edit log, at) }
  }

  limit: Limit? = each(none, some(2))
  analysis = analysis_of(log, limit)
  listed = stride_rows(analysis)
  expect listed.size == 32 and Set.of(listed.map(row => row[0])).size == 32

  [left, right, both] = leg_rows(analysis) else panic("it has 3 rows")
  expect left[1..4] == counted(listed.filter(row => row[0].starts_with("L")), limit)
  expect right[1..4] == counted(listed.filter(row => row[0].starts_with("R")), limit)
  expect both[1..4] == counted(listed, limit)

  laps_listed = rows_of(lap_list(analysis).replace("none", "-"))
  expect listed.all(row => laps_listed.count(lap => lap[0] == row[2]) == 1)
  for lap in laps_listed {
    expect lap[4..7] == counted(listed.filter(row => row[2] == lap[0]), limit)
  }

  paces_listed = pace_rows(analysis)
  expect laps_listed.all(lap => lap[2] == "-" or paces_listed.any(row => is_among(lap[2], row[0])))
  for band, rows in paces_listed.group_by(row => row[0]) {
    numbers = laps_listed.filter(lap => is_among(lap[2], band)).map(lap => lap[0])
    in_band = listed.filter(row => numbers.has(row[2]))
    expect rows[rows.size - 1][2..5] == counted(in_band, limit)

    halves = rows.filter(row => row[1] != "both")
    expect halves.sum(row => row[2..5].filter_map(cell => cell.to_int()).sum()) == in_band.size
  }
}

// Sifts the rows of STRIDES as a coach would by hand, and returns the flights of each run.
fn runs_by_hand(listed: [Row], stops: [Text]) -> List<List<Row>> {
  var found = List<List<Row>>(), between = 0, is_broken = true
  for row in listed {
    if row[3] == "-" or stops.has(row[0]) { is_broken = true }
    if row[5] != "airborne" and row[5] != "visible" {
      between += 1
      continue
    }

    if is_broken or between > 1 { found.push([]) }
    found[found.size - 1].push(row)
    between = 0
    is_broken = false
  }

  found.filter(flights => flights.size >= 6)
}

test "RUNS lists the runs that can be sifted from STRIDES" (seed: u32, limit: Limit?) {
  var rng = random.new(seed), workout = Workout {}, stops = List<Text>()
  for step in 0..300 {
    gap = (limit else 0) + rng.below(30) - 6
    is_stop = rng.below(40) == 0
    if is_stop { stops.push("{Foot.all[step % 2].letter}{step / 2 + 1}") }
    workout.linger(if is_stop { 3 * second } else { 0 }, gap)

    // The second lap has no pace, and the last steps are in no lap.
    if step is 100 | 200 {
      workout.end_lap(meters: if step == 100 { 100 } else { 1_000 })
    }
  }

  var log = workout.log()
  log.left.contacts[rng.below(150)] = none
  log.right.contacts[rng.below(150)] = none
  analysis = analysis_of(log, limit)

  laps_listed = lap_rows(analysis)
  listed = stride_rows(analysis)
  expected = runs_by_hand(listed, stops).map(flights => {
    [from, time, lap, ..] = flights[0] else panic("a row has six cells")
    pace = laps_listed.first_where(row => row[0] == lap).map(row => "{row[2]}") else "-"
    left = flights.count(row => row[0].starts_with("L"))
    longest = flights.filter_map(row => row[3].to_float()).max() else panic("a flight has a gap")
    "{from} {flights[flights.size - 1][0]} {time} {lap} {pace} "
      + "{left} {flights.size - left} +{longest.to_fixed(1)}"
  })

  expect rows_of(run_list(analysis)).map(row => row.join(" ")) == expected
}

// ## Incomplete strides

// The first and last strides of a walk lack a neighbor too.
fn has_four_reports(has_arrived: [Bool], step: Int) -> Bool {
  [-1, 0, 1, 2].all(distance => has_arrived.get(step + distance) == true)
}

// This is two laps at one pace, with a step for each gap.
fn lossy_walk(gaps: [Int], has_arrived: [Bool]) -> WalkLog {
  var workout = Workout {}
  for lap in gaps.chunks(gaps.size / 2) {
    for gap in lap { workout.walk(1, gap) }
    workout.end_lap(meters: lap.size)
  }

  // Each lap ends late enough to keep its last stride, whatever that one's gap.
  late = workout.step_time / 2
  for edit lap in workout.laps {
    lap = Split { ..lap, start: lap.start + late, end: lap.end + late }
  }

  var log = workout.log()
  for step, arrived in has_arrived {
    if not arrived { lose_step(edit log, step) }
  }

  log
}

// Returns the lines on pace, leg and fatigue, and then every row's share and gap.
fn findings_and_shares(log: WalkLog) -> List<Text> {
  analysis = analyze(log)
  report = summary.page(analysis)
  (findings, _) = report.cut_text("Timing:")
  rows = rows_of(report).last_items(3) + lap_rows(analysis).first_items(2) + pace_rows(analysis)
  ["{findings}"] + rows.map(row => row.last_items(2).join(" "))
}

type LossPercent = Int where 0 <= it <= 50

test "the gap of a stride that lacks one of its four reports changes no share and no finding" (
  seed: u32,
  loss: LossPercent,
) {
  var rng = random.new(seed)
  has_arrived = List.filled_by(200, _ => rng.below(100) >= loss)
  gaps = List.filled_by(200, _ => 10 * (rng.below(5) - 2))
  changed = List.filled_by(200, step => {
    if has_four_reports(has_arrived, step) { gaps[step] } else { 10 * (rng.below(9) - 4) }
  })

  shown = findings_and_shares(lossy_walk(gaps, has_arrived))
  expect shown == findings_and_shares(lossy_walk(changed, has_arrived))

  // Every other stride does count.
  complete = List.filled_by(200, step => step).filter(step => has_four_reports(has_arrived, step))
  flights = complete.count(step => gaps[step] > 0)
  expect shown[3].cut(' ').0
    == if complete.is_empty() { "-" } else { "{100 * flights / complete.size}%" }
}

test "a row shows a gap just when each leg that it covers has a complete stride in it" (
  pattern: [Bool; 8],
  is_first_lap_whole: Bool,
) {
  has_arrived =
    List.filled_by(200, step => pattern[step % 8] or (is_first_lap_whole and step < 100))
  analysis = analyze(lossy_walk(List.filled(200, 10), has_arrived))
  rows = leg_rows(analysis) + lap_rows(analysis).first_items(2) + pace_rows(analysis)

  whole = (0, 200)
  early = (0, 100)
  late = (100, 200)

  // The first two rows are each one leg's. A row covers the steps from one of these to the other.
  for at, (from, to) in [whole, whole, whole, early, late, early, late, whole] {
    complete =
      List.filled_by(to - from, i => from + i).filter(step => has_four_reports(has_arrived, step))
    has_gap = [0, 1].all(leg => at == 1 - leg or complete.any(step => step % 2 == leg))
    expect rows[at].last() == if has_gap { "+10.0" } else { "-" }
  }
}

test "no log makes a page panic" (log: WalkLog, limit: Limit) {
  analysis = analysis_of(log, each(none, some(limit)))
  _ = summary.page(analysis)
  _ = lap_list(analysis)
  _ = pace_list(analysis)
  _ = run_list(analysis)
  _ = stride_list.page(analysis, stride_list.Filter {})
}
