import ./walker { Walker }

fn three_laps() -> WalkLog {
  var athlete = Walker {}
  for pace in [300, 280, 260] { athlete.walk_lap(pace, -20, -20) }
  athlete.log()
}

// Returns each lap's number, pace and count of strides.
fn outline(log: WalkLog) -> Text {
  analyze(log).laps.map(lap => "{lap.number} {lap.pace} {lap.strides.size}").join(", ")
}

expect pace_of(Split { start: 5, end: 108_000_005, meters: 400 }) == 270
expect pace_of(Split { start: 0, end: 108_200_000, meters: 400 }) == 271

test "either shoe's splits give the same laps as both" {
  var log = three_laps()
  match each("both", "left", "right") {
    "left" => log.right.splits.clear()
    "right" => log.left.splits.clear()
    else => {}
  }

  expect outline(log) == "1 300 600, 2 280 560, 3 260 520"
}

test "a lost split leaves its strides outside the laps, and the other laps as they were" {
  var log = three_laps()
  _ = log.left.splits.remove(1)
  _ = log.right.splits.remove(1)
  expect outline(log) == "1 300 600, 3 260 520"
  expect analyze(log).outside_laps.size == 560
}

test "laps that overlap don't share a stride" {
  var log = three_laps()
  log.left.splits[0].1.end = log.left.splits[2].1.end
  expect outline(log) == "1 840 600, 2 280 560, 3 260 520"
}

test "no log makes the analysis panic" (log: WalkLog) { _ = analyze(log) }
