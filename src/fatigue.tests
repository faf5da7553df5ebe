import ./laps { Pace }
import ./outing { finding, Outing }
import ./pages
import ./reports { WalkLog }
import ./tallies { Tally }
import ./walker { Walker }

// Each lap has a pace, and a gap in milliseconds. The result is to the nearest millisecond.
fn growth(plan: [(Int, Int)]) -> Int? {
  var athlete = Walker {}
  for (pace, gap) in plan { athlete.walk_lap(pace, gap, gap) }
  micros = try Halves.of(laps.analyze(athlete.log()).laps).gap_growth()
  (micros + 500).floor_div(1_000)
}

expect growth([(270, -10), (300, -30), (300, -24), (270, -4)]) == 6
expect growth([(270, 10), (270, -10)]) == -20

test "a fast finish isn't fatigue" {
  expect growth([(300, -30), (300, -30), (250, 20), (300, -30), (250, 20), (250, 20)]) == 0
}

test "there's nothing to compare unless both halves share a pace" {
  expect growth([]) is none
  expect growth([(270, 10)]) is none
  expect growth([(300, -30), (250, 20)]) is none
}

fn band(fastest: Pace, grounded: Size, gap: Int) -> Band {
  complete = Sample { grounded, airborne: 0, too_close: 0, typical_gap: gap }
  Band { fastest, tally: Tally { grounded, airborne: 0, undecided: 0, complete } }
}

test "a pace needs 20 decided strides in each half" {
  (early, late, expected) = each((19, 20, none), (20, 19, none), (20, 20, some(5)))
  expect Halves { first: [band(270, early, 0)], second: [band(270, late, 5)] }.gap_growth()
    == expected
}

test "a pace is weighted by the half that has fewer strides at it" {
  halves = Halves {
    first: [band(300, 900, 0), band(270, 60, 0)],
    second: [band(300, 20, 4_000), band(270, 100, 0)],
  }

  expect halves.gap_growth() == 1_000
}

// ## Slow checks and lost reports

const no_move = "At the same pace, gaps are no different in the 2nd half."

// Returns each lap's `gap ms`, as LAPS shows it.
fn gaps_shown(log: WalkLog) -> List<Text> {
  page = pages.lap_list(laps.analyze(log))
  page.lines()[1..].map(line => "{line.cut_last(' ').1 else panic("a row has cells")}")
}

fn with_slow_answers(back: Int) -> WalkLog {
  var walk = Outing(800)
  walk.right.slow_checks(1_000, back, from: 500)
  walk.log()
}

test "checks that turn slow in one direction are no fatigue" {
  expect finding(with_slow_answers(each(400_000, 260_000)), "Fatigue:") == no_move
}

test "a real change is found though it's smaller than the uncertainty" {
  var walk = Outing(800)
  walk.set_gaps(step => if step < 1_600 { -20 } else { -17 })
  walk.right.slow_checks(1_000, 15_000, from: 420)
  expect finding(walk.log(), "Fatigue:")
    == "At the same pace, gaps move 3.0 ms toward flight in the 2nd half."
}

// From halfway, only the left leg has complete strides.
fn limping_and_lossy() -> WalkLog {
  var walk = Outing(400)
  walk.set_gaps(step => if step % 2 == 0 { 30 } else { -20 })
  var log = walk.log()
  for number in 401..=800 {
    if number % 3 == 0 { log.left.contacts[number - 1] = none }
    if number % 3 == 2 { log.right.contacts[number - 1] = none }
  }

  log
}

test "lost reports don't turn a limp into fatigue" {
  expect finding(limping_and_lossy(), "Fatigue:")
    == "No pace has enough decided strides in both halves."
}

test "a lap shows no gap if only one leg has complete strides in it" {
  expect gaps_shown(with_slow_answers(400_000))[6..8] == ["-", "-"]
  expect gaps_shown(limping_and_lossy())[..4] == ["+5.0", "+5.0", "-", "-"]
}
