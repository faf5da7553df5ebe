import ./analysis { analyze }
import ./readouts { lap_rows, pace_rows, paces_and_stops }
import ./simulator { second, Workout }
import ./summary

expect pace_of(Split { start: 5, end: 108_000_005, meters: 400 }, 108_000_000, 0) == 270
expect pace_of(Split { start: 0, end: 108_200_000, meters: 400 }, 108_200_000, 0) == 271

test "it's the rounded pace that can't be faster than 2:30" {
  (time, pace) = each((59_800_000, some(150)), (59_799_999, none))
  expect pace_of(Split { start: 0, end: time, meters: 400 }, time, 0) == pace
}

test "a lap without a stop is timed by its own shoe, whatever the other clock made of it" {
  expect pace_of(Split { start: 0, end: 108_200_000, meters: 400 }, 108_190_000, 0) == 271
}

test "a lap is the left shoe's if both report it, and the right's if the left's is lost" {
  var log = Workout.steady(200).log()
  _ = log.left.splits.remove(1)
  log.right.splits = [
    (1, Split { start: 20 * second, end: 110 * second, meters: 300 }),
    (2, Split { start: 120 * second, end: 220 * second, meters: 500 }),
  ]
  expect lap_rows(analyze(log)).map(row => row.join(" "))
    == ["1 400 4:10 0 399 0 0 0% -20.0", "2 500 3:20 0 400 0 0 0% -20.0", "none - - - 0 0 1 - -"]
}

test "a lap that's all rest has no pace, and is in no band" {
  var workout = Workout {}
  workout.right.clock.rate = each(0, -90, 90)
  workout.walk(400)
  workout.stop(60 * second)
  workout.end_lap(ago: 50 * second)
  workout.end_lap(ago: 10 * second)
  workout.fast_lap()
  log = workout.log(laps_from: [each(Foot.all)])
  expect paces_and_stops(log) == "4:10 10, - 40, 4:10 10"

  expect pace_rows(analyze(log)).map(row => row[0]).join(" ") == "4:10-4:14 4:10-4:14 4:10-4:14"
}

test "a rest that's reported as a lap doesn't become the fastest pace" {
  var workout = Workout {}
  workout.slow_lap()
  workout.fast_lap()
  workout.stop(60 * second)
  workout.lap_of(24, [-20])
  workout.fast_lap()
  log = workout.log()
  expect paces_and_stops(log) == "5:00 0, 4:10 0, - 60, 4:10 0"

  analysis = analyze(log)
  expect lap_rows(analysis)[2][4] == "24"
  expect summary.page(analysis).starts_with("""
    Pace:      Lifting starts at 4:10-4:14 /km (99% airborne).
    At worst:  Lifting starts at 4:10-4:14 /km (99% airborne).
    """)
}

test "a lap may be as fast as 2:30, and no faster" {
  (steps, lap, bands) = each((240, "2:30 0", 1), (238, "- 0", 0))
  var workout = Workout {}
  workout.lap_of(steps, [20])
  expect paces_and_stops(workout.log()) == lap
  expect pace_rows(analyze(workout.log())).size == bands
}
