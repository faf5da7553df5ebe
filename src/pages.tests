import random
import ./analysis { analyze }
import ./readouts {
  analysis_of, is_among, lap_rows, leg_rows, pace_rows, Row, rows_of, stride_rows,
}
import ./reports { Foot, Split, WalkLog }
import ./simulator { foot_of, lose_step, second, Workout }
import ./stride_list
import ./summary
import ./verdicts { Limit }

type CloseGapMs = Int where -4 <= it <= 4  // Some of these are too close to call.
type Tick = Int where 0 <= it <= 40

// Counts these rows of STRIDES by their verdicts, as the other pages show them.
fn counted(listed: [Row], limit: Limit?) -> List<Text> {
  (clear, lifting) = if limit is none { ("grounded", "airborne") } else { ("unseen", "visible") }
  [clear, lifting, "undecided"].map(kind => "{listed.count(row => row[5] == kind)}")
}

test "every page counts the strides that STRIDES lists, whatever is lost and however laps overlap" (
  steps: [(CloseGapMs, u8); 30],
  ends: List<(Tick, Tick)>,
) {
  var workout = Workout {}
  for (gap, _) in steps { workout.walk(1, gap) }
  workout.stop(3 * second)
  workout.laps = ends.map(((a, b)) => Split {
    start: simulator.start_time + min(a, b) * workout.step_time,
    end: simulator.start_time + (max(a, b) + 1) * workout.step_time,
    meters: (a - b).abs() + 2,  // This gives paces from 2:05 to 4:04, so some laps have none.
  })

  var log = workout.log()
  for at, (_, luck) in steps {
    if luck % 8 == 3 { lose_step(edit log, at) }
  }

  limit: Limit? = each(none, some(2))
  analysis = analysis_of(log, limit)
  listed = stride_rows(analysis)
  expect listed.size == 32 and Set.of(listed.map(row => row[0])).size == 32

  [left, right, both] = leg_rows(analysis) else panic("it has 3 rows")
  expect left[1..4] == counted(listed.filter(row => row[0].starts_with("L")), limit)
  expect right[1..4] == counted(listed.filter(row => row[0].starts_with("R")), limit)
  expect both[1..4] == counted(listed, limit)

  laps_listed = rows_of(lap_list(analysis).replace("none", "-"))
  expect listed.all(row => laps_listed.count(lap => lap[0] == row[2]) == 1)
  for lap in laps_listed {
    expect lap[4..7] == counted(listed.filter(row => row[2] == lap[0]), limit)
  }

  paces_listed = pace_rows(analysis)
  expect laps_listed.all(lap => lap[2] == "-" or paces_listed.any(row => is_among(lap[2], row[0])))
  for band, rows in paces_listed.group_by(row => row[0]) {
    numbers = laps_listed.filter(lap => is_among(lap[2], band)).map(lap => lap[0])
    in_band = listed.filter(row => numbers.has(row[2]))
    expect rows[rows.size - 1][2..5] == counted(in_band, limit)

    halves = rows.filter(row => row[1] != "both")
    expect halves.sum(row => row[2..5].filter_map(cell => cell.to_int()).sum()) == in_band.size
  }
}

// Sifts the rows of STRIDES as a coach would by hand, and returns the flights of each run.
fn runs_by_hand(listed: [Row], stops: [Text]) -> List<List<Row>> {
  var found = List<List<Row>>(), between = 0, is_broken = true
  for row in listed {
    if row[3] == "-" or stops.has(row[0]) { is_broken = true }
    if row[5] != "airborne" and row[5] != "visible" {
      between += 1
      continue
    }

    if is_broken or between > 1 { found.push([]) }
    found[found.size - 1].push(row)
    between = 0
    is_broken = false
  }

  found.filter(flights => flights.size >= 6)
}

test "RUNS lists the runs that can be sifted from STRIDES" (seed: u32, limit: Limit?) {
  var rng = random.new(seed), workout = Workout {}, stops = List<Text>()
  for step in 0..300 {
    gap = (limit else 0) + rng.below(30) - 6
    is_stop = rng.below(40) == 0
    if is_stop { stops.push("{foot_of(step).letter}{step / 2 + 1}") }
    workout.linger(if is_stop { 3 * second } else { 0 }, gap)

    // The second lap has no pace, and the last steps are in no lap.
    if step is 100 | 200 {
      workout.end_lap(meters: if step == 100 { 100 } else { 1_000 })
    }
  }

  var log = workout.log()
  log.left.contacts[rng.below(150)] = none
  log.right.contacts[rng.below(150)] = none
  analysis = analysis_of(log, limit)

  laps_listed = lap_rows(analysis)
  listed = stride_rows(analysis)
  expected = runs_by_hand(listed, stops).map(flights => {
    [from, time, lap, ..] = flights[0] else panic("a row has six cells")
    pace = laps_listed.first_where(row => row[0] == lap).map(row => "{row[2]}") else "-"
    left = flights.count(row => row[0].starts_with("L"))
    longest = flights.filter_map(row => row[3].to_float()).max() else panic("a flight has a gap")
    "{from} {flights[flights.size - 1][0]} {time} {lap} {pace} "
      + "{left} {flights.size - left} +{longest.to_fixed(1)}"
  })

  expect rows_of(run_list(analysis)).map(row => row.join(" ")) == expected
}

// ## Incomplete strides

// The first and last strides of a walk lack a neighbor too.
fn has_four_reports(has_arrived: [Bool], step: Int) -> Bool {
  [-1, 0, 1, 2].all(distance => has_arrived.get(step + distance) == true)
}

// This is two laps at one pace, with a step for each gap.
fn lossy_walk(gaps: [Int], has_arrived: [Bool]) -> WalkLog {
  var workout = Workout {}
  for lap in gaps.chunks(gaps.size / 2) {
    for gap in lap { workout.walk(1, gap) }
    workout.end_lap(meters: lap.size)
  }

  // Each lap ends late enough to keep its last stride, whatever that one's gap.
  late = workout.step_time / 2
  for edit lap in workout.laps {
    lap = Split { ..lap, start: lap.start + late, end: lap.end + late }
  }

  var log = workout.log()
  for step, arrived in has_arrived {
    if not arrived { lose_step(edit log, step) }
  }

  log
}

// Returns the lines on pace, leg and fatigue, and then every row's share and gap.
fn findings_and_shares(log: WalkLog) -> List<Text> {
  analysis = analyze(log)
  report = summary.page(analysis)
  (findings, _) = report.cut_text("Timing:")
  rows = rows_of(report).last_items(3) + lap_rows(analysis).first_items(2) + pace_rows(analysis)
  ["{findings}"] + rows.map(row => row.last_items(2).join(" "))
}

type LossPercent = Int where 0 <= it <= 50

test "the gap of a stride that lacks one of its four reports changes no share and no finding" (
  seed: u32,
  loss: LossPercent,
) {
  var rng = random.new(seed)
  has_arrived = List.filled_by(200, _ => rng.below(100) >= loss)
  gaps = List.filled_by(200, _ => 10 * (rng.below(5) - 2))
  changed = List.filled_by(200, step => {
    if has_four_reports(has_arrived, step) { gaps[step] } else { 10 * (rng.below(9) - 4) }
  })

  shown = findings_and_shares(lossy_walk(gaps, has_arrived))
  expect shown == findings_and_shares(lossy_walk(changed, has_arrived))

  // Every other stride does count.
  complete = List.filled_by(200, step => step).filter(step => has_four_reports(has_arrived, step))
  flights = complete.count(step => gaps[step] > 0)
  expect shown[3].cut(' ').0
    == if complete.is_empty() { "-" } else { "{100 * flights / complete.size}%" }
}

test "a row shows a gap just when each leg that it covers has a complete stride in it" (
  pattern: [Bool; 8],
  is_first_lap_whole: Bool,
) {
  has_arrived =
    List.filled_by(200, step => pattern[step % 8] or (is_first_lap_whole and step < 100))
  analysis = analyze(lossy_walk(List.filled(200, 10), has_arrived))
  rows = leg_rows(analysis) + lap_rows(analysis).first_items(2) + pace_rows(analysis)

  whole = (0, 200)
  early = (0, 100)
  late = (100, 200)

  // The first two rows are each one leg's. A row covers the steps from one of these to the other.
  for at, (from, to) in [whole, whole, whole, early, late, early, late, whole] {
    complete =
      List.filled_by(to - from, i => from + i).filter(step => has_four_reports(has_arrived, step))
    has_gap = [0, 1].all(leg => at == 1 - leg or complete.any(step => step % 2 == leg))
    expect rows[at].last() == if has_gap { "+10.0" } else { "-" }
  }
}

test "no log makes a page panic" (log: WalkLog, limit: Limit) {
  analysis = analysis_of(log, each(none, some(limit)))
  _ = summary.page(analysis)
  _ = lap_list(analysis)
  _ = pace_list(analysis)
  _ = run_list(analysis)
  _ = stride_list.page(analysis, stride_list.Filter {})
}
