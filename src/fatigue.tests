import ./laps { Pace }
import ./tallies { Tally }
import ./walker { Walker }

// Each lap has a pace, and a gap in milliseconds. The result is to the nearest millisecond.
fn growth(plan: [(Int, Int)]) -> Int? {
  var athlete = Walker {}
  for (pace, gap) in plan { athlete.walk_lap(pace, gap, gap) }
  micros = try Halves.of(laps.analyze(athlete.log()).laps).gap_growth()
  (micros + 500).floor_div(1_000)
}

expect growth([(270, -10), (300, -30), (300, -24), (270, -4)]) == 6
expect growth([(270, 10), (270, -10)]) == -20

test "a fast finish isn't fatigue" {
  expect growth([(300, -30), (300, -30), (250, 20), (300, -30), (250, 20), (250, 20)]) == 0
}

test "there's nothing to compare unless both halves share a pace" {
  expect growth([]) is none
  expect growth([(270, 10)]) is none
  expect growth([(300, -30), (250, 20)]) is none
}

fn band(fastest: Pace, grounded: Size, gap: Int) -> Band {
  complete = Sample { grounded, airborne: 0, too_close: 0, typical_gap: gap }
  Band { fastest, tally: Tally { grounded, airborne: 0, undecided: 0, complete } }
}

test "a pace needs 20 decided strides in each half" {
  (early, late, expected) = each((19, 20, none), (20, 19, none), (20, 20, some(5)))
  expect Halves { first: [band(270, early, 0)], second: [band(270, late, 5)] }.gap_growth()
    == expected
}

test "a pace is weighted by the half that has fewer strides at it" {
  halves = Halves {
    first: [band(300, 900, 0), band(270, 60, 0)],
    second: [band(300, 20, 4_000), band(270, 100, 0)],
  }

  expect halves.gap_growth() == 1_000
}
