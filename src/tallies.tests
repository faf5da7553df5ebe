import ./analysis { analyze }
import ./simulator { SimulatedShoe, Workout }

test "a tally counts each kind of verdict" {
  var workout = Workout.with_realistic_shoes()
  workout.walk_exactly([-30_000, 20_000, 1_000, -10_000, -20_000, 0])
  tally = Tally.of(analyze(workout.log()).strides)
  expect (tally.grounded, tally.airborne, tally.undecided) == (3, 1, 2)

  // The first stride and the last two each lack a contact.
  expect tally.complete is Sample { grounded: 1, airborne: 1, too_close: 1, .. }
}

test "the gap for both legs is between the legs', and a lopsided network doesn't move it" {
  var workout = Workout.with_realistic_shoes()
  workout.right = SimulatedShoe { out: each(1_000, 15_000), back: 1_000 }
  workout.lap_at(250, 30, -10)
  expect Tally.of(analyze(workout.log()).strides).complete.gap_of_both_legs() is some(gap)
    and 9_950 < gap < 10_050
}
