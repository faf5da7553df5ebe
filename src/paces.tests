import ./analysis { analyze }
import ./simulator { Workout }

fn band(fastest: Pace, airborne: Size, grounded: Size = 90, too_close: Size = 0) -> Band {
  complete = Sample { grounded, airborne, too_close }
  Band { fastest, tally: Tally { grounded, airborne, undecided: too_close, complete } }
}

expect onset([]) == :unknown
expect onset([band(240, 19, grounded: 0)]) == :unknown
expect onset([band(300, 0), band(270, 9)]) == :not_seen(band(270, 9))
expect onset([band(300, 0), band(270, 10), band(240, 80)]) == :starts(band(270, 10))
expect onset([band(300, 20), band(270, 50)]) == :throughout(band(300, 20))
expect onset([band(300, 50), band(270, 0)]) == :uneven(band(300, 50), band(270, 0))

test "a pace is too close to call once its close calls could make one stride in ten airborne" {
  clear = band(270, 4, grounded: 91, too_close: 5)
  close = band(270, 4, grounded: 90, too_close: 6)
  expect onset([clear]) == :not_seen(clear)
  expect onset([close]) == :too_close(close)
  expect onset([band(300, 50), clear]) == :uneven(band(300, 50), clear)
  expect onset([band(300, 50), close]) == :maybe_uneven(band(300, 50), close)
}

test "a stride that the clocks may have put out of step counts once, and only at worst" {
  var found = band(270, 0, grounded: 91)
  found.tally.barely_out_of_step = 10
  expect onset([found]) == :not_seen(found)
  expect onset([found], :at_worst) is :not_seen(_)
  found.tally.barely_out_of_step = 11
  expect onset([found]) == :too_close(found)
  expect onset([found], :at_worst) is :throughout(_)
}

test "a jog to warm up isn't taken for the pace at which lifting starts" {
  expect onset([band(400, 900), band(300, 0), band(270, 30)]) == :starts(band(270, 30))
}

test "laps of about the same pace are counted together, in whatever order they were walked" {
  var workout = Workout.with_realistic_shoes()
  for pace in [274, 300, 269, 270] { workout.lap_at(pace, -20, -20) }
  found = bands(analyze(workout.log()).laps())
  expect found.map(it => it.fastest) == [300, 270, 265]
  expect found.map(it => it.tally.grounded + it.tally.undecided) == [600, 1_088, 538]
}
