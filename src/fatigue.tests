import random
import ./analysis { analyze }
import ./readouts { finding, lap_rows, pace_rows }
import ./reports { Foot, Split, WalkLog }
import ./simulator { GapMs, lose_step, Rate, second, SmallGapMs, step_of, varied_laps, Workout }
import ./verdicts { Limit }

// Each lap has a pace, and a gap in milliseconds.
fn walk_of(plan: [(Int, Int)]) -> WalkLog {
  var workout = Workout.with_realistic_shoes()
  for (pace, gap) in plan { workout.lap_at(pace, gap, gap) }
  workout.log()
}

// The result is to the nearest millisecond.
fn growth(plan: [(Int, Int)]) -> Int? {
  micros = try Halves.of(analyze(walk_of(plan)).laps()).gap_growth()
  (micros + 500).floor_div(1_000)
}

expect growth([(270, -10), (300, -30), (300, -24), (270, -4)]) == 6
expect growth([(270, 10), (270, -10)]) == -20

test "a fast finish isn't fatigue" {
  expect growth([(300, -30), (300, -30), (250, 20), (300, -30), (250, 20), (250, 20)]) == 0
}

test "there's nothing to compare unless both halves share a pace" {
  expect growth([]) is none
  expect growth([(270, 10)]) is none
  expect growth([(300, -30), (250, 20)]) is none
}

test "the meters of a lap that's all rest count toward the halves" {
  var workout = Workout {}
  workout.stop(60 * second)
  workout.end_lap(meters: 800)
  workout.fast_lap()
  workout.fast_lap()
  halves = Halves.of(analyze(workout.log()).laps())
  expect halves.first.bands.is_empty() and halves.second.bands.map(band => band.fastest) == [250]
}

fn measure(grounded: Size, matched_gap: Int) -> Measure {
  Measure { sample: Sample { grounded, airborne: 0, too_close: 0 }, matched_gap }
}

test "a pace needs 20 decided strides in each half" {
  (early, late, expected) = each((19, 20, none), (20, 19, none), (20, 20, some(5)))
  expect weighted_growth([(measure(early, 0), measure(late, 5))]) == expected
}

test "a pace is weighted by the half that has fewer strides at it" {
  expect weighted_growth([(measure(900, 0), measure(20, 4_000)), (measure(60, 0), measure(100, 0))])
    == 1_000
}

// ## What the report says

test "fatigue has a direction, and 2 ms is enough to report" {
  (late_gap, direction) = each((-18, "toward"), (-22, "away from"))
  expect finding(walk_of([(270, -20), (270, late_gap)]), "Fatigue:")
    == "At the same pace, gaps move 2.0 ms {direction} flight in the 2nd half."
}

test "halves that were walked at one pace aren't said to have none in common" {
  expect finding(walk_of([(270, -2), (270, 20)]), "Fatigue:")
    == "No pace has enough decided strides in both halves."
}

test "the report says that no pace is in common just when the halves share none" (
  gaps: [SmallGapMs; 2],
  has_clocks: Bool,
) {
  late_pace = each(150, 154, 155)
  var log = walk_of([(150, gaps[0]), (late_pace, gaps[1])])
  if not has_clocks { log.right.checks.clear() }
  expect finding(log, "Fatigue:").contains("no pace in common") == (late_pace == 155)
}

test "strides that a limit decides count toward the 20 that a finding needs" {
  var workout = Workout.on_a_slow_network()
  for gap in [4, 10] { workout.lap_of(400, [gap]) }
  log = workout.log()
  expect finding(log, "Fatigue:") == "No pace has enough decided strides in both halves."
  expect finding(log, "Fatigue:", over: 40)
    == "At the same pace, gaps move 6.0 ms toward flight in the 2nd half."
}

// ## Slow checks and lost reports

const no_move = "At the same pace, gaps are no different in the 2nd half."

// Returns each lap's `gap ms`, as LAPS shows it.
fn gaps_shown(log: WalkLog) -> List<Text> { lap_rows(analyze(log)).map(row => row[8]) }

fn with_slow_answers(back: Int) -> WalkLog {
  var workout = Workout.steady(800)
  workout.right.slow_checks(1_000, back, from: 500)
  workout.log()
}

test "checks that turn slow in one direction are no fatigue" {
  expect finding(with_slow_answers(each(400_000, 260_000)), "Fatigue:") == no_move
}

test "a real change is found though it's smaller than the uncertainty" {
  var workout = Workout.steady(800)
  workout.set_gaps(step => if step < 1_600 { -20 } else { -17 })
  workout.right.slow_checks(1_000, 15_000, from: 420)
  expect finding(workout.log(), "Fatigue:")
    == "At the same pace, gaps move 3.0 ms toward flight in the 2nd half."
}

test "reports lost in the first half give an untiring walker no fatigue" {
  log = varied_laps(last_lost: 420)
  expect finding(log, "Fatigue:") == "At the same pace, gaps are no different in the 2nd half."
  expect pace_rows(analyze(log)).map(row => row[5..].join(" "))
    == ["66% +10.0", "66% +10.0", "66% +10.0"]
}

// From halfway, only the left leg has complete strides.
fn limping_and_lossy() -> WalkLog {
  var workout = Workout.steady(400)
  workout.set_gaps(step => if step % 2 == 0 { 30 } else { -20 })
  var log = workout.log()
  for number in 401..=800 {
    if number % 3 == 0 { log.left.contacts[number - 1] = none }
    if number % 3 == 2 { log.right.contacts[number - 1] = none }
  }

  log
}

test "lost reports don't turn a limp into fatigue" {
  expect finding(limping_and_lossy(), "Fatigue:")
    == "No pace has enough decided strides in both halves."
}

test "a lap shows no gap if only one leg has complete strides in it" {
  expect gaps_shown(with_slow_answers(400_000))[6..8] == ["-", "-"]
  expect gaps_shown(limping_and_lossy())[..4] == ["+5.0", "+5.0", "-", "-"]
}

// Each shoe has spells of slow or lost checks, from a little slow to far too slow.
fn Workout.spoil_checks(edit self, edit rng: random.Rng, slowest: Int) {
  for foot in Foot.all {
    for _ in 0..rng.below(3) {
      from = rng.below(420)
      to = from + rng.below(420)
      (out, back) = (rng.below(slowest) * rng.below(2), rng.below(slowest) * rng.below(2))
      if rng.below(4) == 0 {
        @shoe(foot).lose_checks(from, to)
      } else {
        @shoe(foot).slow_checks(out, back, from, to)
      }
    }
  }
}

// For a while, steps are lost in a pattern, which may leave only one leg's strides complete.
fn lose_reports(edit log: WalkLog, edit rng: random.Rng) {
  pattern = List.filled_by(4 + rng.below(9), _ => rng.below(5) == 0)
  from = rng.below(1_600)
  for step in from..min(from + rng.below(1_600), 1_600) {
    if pattern[step % pattern.size] { lose_step(edit log, step) }
  }
}

test "legs that each keep one gap have no fatigue, whatever is slow or lost" (
  gaps: [GapMs; 2],
  rates: [Rate; 2],
  limit: Limit?,
  seed: u32,
) {
  var rng = random.new(seed), workout = Workout.steady(400)

  // Her steps may be uneven, so that a gap to the wrong contact wouldn't cancel either.
  unevenness = rng.below(2) * 40_000 + 1
  for edit contact in workout.contacts { contact.touchdown -= rng.below(unevenness) }
  workout.set_gaps(step => gaps[step % 2])
  for foot in Foot.all { workout.shoe(foot).clock.rate = rates[Int(foot)] }
  workout.spoil_checks(edit rng, slowest: each(20_000, 600_000))
  var log = workout.log()
  lose_reports(edit log, edit rng)
  expect not finding(log, "Fatigue:", over: limit).contains("move")
}

// Both legs' gaps change at halfway.
fn tiring(gaps: [Int], change: Int, seed: u32) -> Workout {
  var rng = random.new(seed), workout = Workout.steady(400)
  workout.set_gaps(step => gaps[step % 2] + if step < 800 { 0 } else { change })
  workout.spoil_checks(edit rng, slowest: 20_000)
  workout
}

test "a change in gaps is found at its true size, however lopsided the checks turn" (
  gaps: [GapMs; 2],
  change: GapMs,
  seed: u32,
) {
  var workout = tiring(gaps, change, seed)

  // With splits that are half a step late, each half has just its own strides.
  late = each(0, workout.step_time / 2)
  for edit lap in workout.laps {
    lap = Split { ..lap, start: lap.start + late, end: lap.end + late }
  }

  var log = workout.log()

  // If every fifth step is lost, no two complete strides are next to each other.
  if each(false, true) {
    for step in 0..1_600 by 5 { lose_step(edit log, step) }
  }

  halves = Halves.of(analyze(log).laps())
  if (halves.first.bands + halves.second.bands).all(band => band.tally.complete.is_enough()) {
    // A stride from before the change may lift after the split. Its match then has half of the
    // change, and can tip a median, as in the next test.
    has_stray = late == 0
      and halves.second.strides[250].any(stride => stride.is_complete and step_of(stride) < 800)
    ends = [1_000 * change, if has_stray { 500 * change } else { 1_000 * change }].sorted()
    expect halves.gap_growth() is some(micros) and ends[0] - 50 < micros < ends[1] + 50
  }
}

// README.md lists this limit. Here slow checks divide the left's gaps into two kinds.
test "one stride from before a change can tip a tied median, and make the change seem smaller" {
  expect finding(tiring([0, -3], change: -3, seed: 8).log(), "Fatigue:")
    == "At the same pace, gaps move 2.5 ms away from flight in the 2nd half."
}
