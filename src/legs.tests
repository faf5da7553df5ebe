import ./analysis { analyze }
import ./tallies { Tally }
import ./simulator { SimulatedShoe, Workout }

fn sample(grounded: Size, airborne: Size, too_close: Size = 0) -> Sample {
  Sample { grounded, airborne, too_close }
}

expect responsible(sample(700, 300), sample(950, 20, 30)) == :left
expect responsible(sample(1_000, 0), sample(995, 5)) == :right
expect responsible(sample(1_000, 0), sample(996, 4)) is none
expect responsible(sample(690, 310), sample(700, 300)) is none
expect responsible(sample(0, 500), sample(3, 0)) is none
expect responsible(sample(0, 20), sample(20, 0)) == :left
expect responsible(sample(0, 20), sample(19, 0)) is none
expect responsible(sample(0, 19), sample(20, 0)) is none
expect responsible(sample(0, 0), sample(0, 0)) is none

test "a lopsided network doesn't make an even walker look lame" {
  var workout = Workout.with_realistic_shoes()
  workout.right = SimulatedShoe { out: 15_000 }
  workout.lap_at(250, 10, 10)
  all = analyze(workout.log()).strides
  left = Tally.of(tallies.of_leg(all, :left)).complete
  right = Tally.of(tallies.of_leg(all, :right)).complete

  // The left leg's first and last strides each lack one of the four contacts that a flight needs.
  expect left.airborne == 248 and right.airborne == 0
  expect responsible(left, right) is none
}
