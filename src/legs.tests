import ./laps
import ./walker { SimulatedShoe, Walker }

fn tally(grounded: Size, airborne: Size, too_close: Size = 0) -> Tally {
  Tally { grounded, airborne, undecided: too_close, too_close, typical_gap: none }
}

expect responsible(tally(700, 300), tally(950, 20, 30)) == :left
expect responsible(tally(1_000, 0), tally(995, 5)) == :right
expect responsible(tally(1_000, 0), tally(996, 4)) is none
expect responsible(tally(690, 310), tally(700, 300)) is none
expect responsible(tally(0, 500), tally(3, 0)) is none
expect responsible(tally(0, 20), tally(20, 0)) == :left
expect responsible(tally(0, 20), tally(19, 0)) is none
expect responsible(tally(0, 19), tally(20, 0)) is none
expect responsible(tally(0, 0), tally(0, 0)) is none

test "a lopsided network doesn't make an even walker look lame" {
  var athlete = Walker { right: SimulatedShoe { zero: 0, rate: 0, out: 15_000, back: 0 } }
  athlete.walk_lap(250, 10, 10)
  all = laps.analyze(athlete.log()).strides
  left = Tally.of(tallies.of_leg(all, :left))
  right = Tally.of(tallies.of_leg(all, :right))

  // The left leg's first and last strides each lack one of the four contacts that a flight needs.
  expect left.airborne == 248 and right.airborne == 0
  expect responsible(left, right) is none
}
