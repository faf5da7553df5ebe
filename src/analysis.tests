import random
import ./readouts { finding, is_among, lap_rows, pace_rows }
import ./simulator { ClockJump, second, Workout }

test "no log makes the analysis panic" (log: WalkLog) { _ = analyze(log) }

// ## Which lap a stride is in

fn three_laps() -> WalkLog {
  var workout = Workout.with_realistic_shoes()
  for pace in [300, 280, 260] { workout.lap_at(pace, -20, -20) }
  workout.log(laps_from: Foot.all)
}

// Returns each lap's number, pace and count of strides.
fn outline(log: WalkLog) -> Text {
  analyze(log)
    .laps()
    .map(lap => "{lap.number} {lap.pace else panic("each lap was walked")} {lap.strides.size}")
    .join(", ")
}

test "either shoe's splits give the same laps as both" {
  var log = three_laps()
  match each("both", "left", "right") {
    "left" => log.right.splits.clear()
    "right" => log.left.splits.clear()
    else => {}
  }

  expect outline(log) == "1 300 600, 2 280 560, 3 260 520"
}

test "a lost split leaves its strides outside the laps, and the other laps as they were" {
  var log = three_laps()
  _ = log.left.splits.remove(1)
  _ = log.right.splits.remove(1)
  expect outline(log) == "1 300 600, 3 260 520"
  expect analyze(log).outside_laps.size == 560
}

test "laps that overlap don't share a stride" {
  var log = three_laps()
  log.left.splits[0].1.end = log.left.splits[2].1.end
  expect outline(log) == "1 840 600, 2 280 560, 3 260 520"
}

// ## The order of laps

test "the first lap stays first when the left clock goes far back" {
  var workout = Workout.steady(600)
  workout.set_gaps(_ => 20)
  workout.left.clock.zero = 5_000 * second
  workout.left.clock.jumps = [ClockJump { at: 155_400_000, size: -3_600 * second }]
  log = workout.log()
  analysis = analyze(log)
  expect lap_rows(analysis).map(row => "{row[0]}") == ["1", "3", "4", "5", "6", "none"]

  // The strides at both ends of lap 1 are near a contradiction, and all the later ones are no
  // clock.
  expect lap_rows(analysis)[0][4..6].join(" ") == "0 302"
  expect pace_rows(analysis)[0][..4].join(" ") == "4:10-4:14 1st 0 302"
  expect finding(log, "1st half:") == "Lifting at every pace, even 4:10-4:14 /km (100% airborne)."
  expect finding(log, "2nd half:") == "No pace has enough decided strides yet."
}

test "LAPS and the halves follow the laps' numbers, whatever their times" (
  seed: u32,
  laps_from: Foot,
) {
  // Each lap is at a pace of its own, so PACES shows which half it's in.
  var workout = Workout {}, rng = random.new(seed)
  for lap in 0..6 {
    meters = 10 * (1 + rng.below(4))
    workout.walk(meters + meters / 10 * lap)
    workout.end_lap(meters: meters)
  }

  rng.shuffle(edit workout.laps)
  analysis = analyze(workout.log([laps_from]))
  laps_listed = lap_rows(analysis)
  paces_listed = pace_rows(analysis)
  total = workout.laps.sum(lap => Int(lap.meters))
  for at, lap in workout.laps {
    expect laps_listed[at][..2].join(" ") == "{at + 1} {lap.meters}"
    twice_middle = 2 * workout.laps[..at].sum(earlier => Int(earlier.meters)) + lap.meters
    halves = paces_listed.filter(row => is_among(laps_listed[at][2], row[0])).map(row => "{row[1]}")
    expect halves == [if twice_middle <= total { "1st" } else { "2nd" }]
  }
}
