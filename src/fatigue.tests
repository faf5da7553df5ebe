import ./walker { Walker }

// Each lap has a pace, and a gap in milliseconds. The result is to the nearest millisecond.
fn growth(plan: [(Int, Int)]) -> Int? {
  var athlete = Walker {}
  for (pace, gap) in plan { athlete.walk_lap(pace, gap, gap) }
  micros = try Halves.of(laps.analyze(athlete.log()).laps).gap_growth()
  (micros + 500).floor_div(1_000)
}

expect growth([(270, -10), (300, -30), (300, -24), (270, -4)]) == 6
expect growth([(270, 10), (270, -10)]) == -20

test "a fast finish isn't fatigue" {
  expect growth([(300, -30), (300, -30), (250, 20), (300, -30), (250, 20), (250, 20)]) == 0
}

test "there's nothing to compare unless both halves share a pace" {
  expect growth([]) is none
  expect growth([(270, 10)]) is none
  expect growth([(300, -30), (250, 20)]) is none
}
