import ./analysis { analyze }
import ./readouts { finding, leg_row }
import ./reports { WalkLog }
import ./simulator { Delay, Rate, SimulatedShoe, SmallGapMs, varied_laps, Workout }
import ./tallies { Tally }
import ./verdicts { Limit }

fn sample(grounded: Size, airborne: Size, too_close: Size = 0) -> Sample {
  Sample { grounded, airborne, too_close }
}

expect responsible(sample(700, 300), sample(950, 20, 30)) == :left
expect responsible(sample(1_000, 0), sample(995, 5)) == :right
expect responsible(sample(1_000, 0), sample(996, 4)) is none
expect responsible(sample(690, 310), sample(700, 300)) is none
expect responsible(sample(0, 500), sample(3, 0)) is none
expect responsible(sample(0, 20), sample(20, 0)) == :left
expect responsible(sample(0, 20), sample(19, 0)) is none
expect responsible(sample(0, 19), sample(20, 0)) is none
expect responsible(sample(0, 0), sample(0, 0)) is none

test "the leg that limps is the one that's named" {
  (left_gap, right_gap, leg) = each((20, -20, "left"), (-20, 20, "right"))
  var workout = Workout.with_realistic_shoes()
  workout.lap_at(30, left_gap, right_gap)
  expect finding(workout.log(), "Leg:") == "The {leg} leg pushes off into flight more often."
}

test "lost reports give an even walker no limp" {
  log = varied_laps(last_lost: 840)
  expect finding(log, "Leg:")
    == "Neither stands out by more than the clocks or chance could explain."
  expect leg_row(log, "left") == ["224", "224", "392", "66%", "+10.0"]
  expect leg_row(log, "right") == ["168", "336", "336", "66%", "+10.0"]
}

// ## What the clocks could explain

test "a lopsided network doesn't make an even walker look lame" {
  var workout = Workout.with_realistic_shoes()
  workout.right = SimulatedShoe { out: 15_000 }
  workout.lap_at(250, 10, 10)
  all = analyze(workout.log()).strides
  left = Tally.of(tallies.of_leg(all, :left)).complete
  right = Tally.of(tallies.of_leg(all, :right)).complete

  // The left leg's first and last strides each lack one of the four contacts that a flight needs.
  expect left.airborne == 248 and right.airborne == 0
  expect responsible(left, right) is none
}

test "no drift or lopsided network gets a leg of an even walker blamed" (
  gap: SmallGapMs,
  rates: [Rate; 2],
  delays: [Delay; 4],
) {
  var workout = Workout.with_shoes(delays, rates)
  workout.lap_at(30, -60, -60)  // This gives both legs enough decided strides.
  workout.lap_at(60, gap, gap)
  expect not finding(workout.log(), "Leg:").contains("leg")
}

// One stride in three is a flight of this many milliseconds, so the legs take turns at it.
fn even_leaper(gap: Int, delays: [Int], overlap: Int = 45) -> WalkLog {
  var workout = Workout.with_shoes(delays)
  workout.step_time = 300_000  // This leaves room for a gap of 250 ms.
  for _ in 0..140 {
    workout.walk_exactly([gap * 1_000, -overlap * 1_000, -overlap * 1_000])
  }

  workout.log()
}

test "clocks that make one leg's flights seem too long don't get the other leg blamed" {
  log = even_leaper(each(196, 200, 204), each([0, 10_000, 0, 0], [10_000, 0, 0, 0]))
  expect finding(log, "Undecided:").contains("out of step")
  expect finding(log, "Leg:")
    == "Neither stands out by more than the clocks or chance could explain."
}

test "clocks that blur the order of one leg's short contacts don't get the other leg blamed" {
  expect finding(even_leaper(150, [0, 20_000, 20_000, 0], overlap: 110), "Leg:")
    == "Neither stands out by more than the clocks or chance could explain."
}

type FlightMs = Int where 0 <= it <= 250
type OverlapMs = Int where 0 <= it <= 150

test "no error in the clocks gets a leg of an even athlete blamed, whatever her strides" (
  gap: FlightMs,
  overlap: OverlapMs,
  delays: [Delay; 4],
) {
  log = even_leaper(gap, delays, overlap)
  expect not finding(log, "Leg:").contains("leg")
}

test "gaps that are far too long don't hide a limp in the other leg" {
  var workout = Workout {}
  workout.lap_of(400, [20, 220, -20, -20, -20, -20])
  expect finding(workout.log(), "Leg:") == "The left leg pushes off into flight more often."
}

// ## With a limit

test "a limit names the leg whose flights a judge could see" {
  var workout = Workout {}
  workout.lap_of(400, [50, 25])
  expect finding(workout.log(), "Leg:").starts_with("Neither")
  expect finding(workout.log(), "Leg:", over: 40)
    == "The left leg pushes off into visible flight more often."
}

test "no leg is named while the other's flights are too close to the limit" {
  var workout = Workout.on_a_slow_network()
  workout.lap_of(400, [60, 30])
  log = workout.log()
  expect leg_row(log, "left", over: 40)[..3] == ["0", "198", "2"]
  expect leg_row(log, "right", over: 40)[..3] == ["0", "0", "200"]
  expect finding(log, "Undecided:", over: 40) == "199 too close, 3 no report"
  expect finding(log, "Leg:", over: 40).starts_with("Neither")
}

test "at no limit does an error in the clocks get a leg of an even athlete blamed" (
  gap: FlightMs,
  overlap: OverlapMs,
  delays: [Delay; 4],
  limit: Limit,
) {
  log = even_leaper(each(gap, limit + gap % 10), delays, overlap)
  expect not finding(log, "Leg:", over: limit).contains("leg")
}
