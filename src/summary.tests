import ./readouts { finding }
import ./simulator { Workout }

test "each doubt has its own name" {
  var workout = Workout.with_realistic_shoes()
  workout.walk(10, gap: -20)
  var log = workout.log()
  _ = log.right.contacts.remove(2)  // The sensor never noticed this one.
  expect finding(log, "Undecided:") == "1 out of step, 1 no report"
  log.right.checks.clear()
  expect finding(log, "Undecided:") == "9 no clock"
}

test "the longest run is the one with most flights, and not the first or the one with most strides" {
  var workout = Workout {}
  workout.lap_of(20, [20, 50])
  workout.lap_of(4, [20])
  workout.lap_of(13, [50])
  expect finding(workout.log(), "Runs:", over: 40)
    == "The longest has 11 visible strides, from L13 at 0:05.9."
}
