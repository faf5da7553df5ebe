import ./analysis { analyze }
import ./readouts { analysis_of, finding, leg_row }
import ./reports { Foot }
import ./simulator { Delay, Workout }
import ./summary
import ./verdicts { Limit }

fn band(fastest: Pace, airborne: Size, grounded: Size = 90, too_close: Size = 0) -> Band {
  complete = Sample { grounded, airborne, too_close }
  Band { fastest, tally: Tally { grounded, airborne, undecided: too_close, complete } }
}

expect onset([]) == :unknown
expect onset([band(240, 19, grounded: 0)]) == :unknown
expect onset([band(300, 0), band(270, 9)]) == :not_seen(band(270, 9))
expect onset([band(300, 0), band(270, 10), band(240, 80)]) == :starts(band(270, 10))
expect onset([band(300, 20), band(270, 50)]) == :throughout(band(300, 20))
expect onset([band(300, 50), band(270, 0)]) == :uneven(band(300, 50), band(270, 0))

test "a pace is too close to call once its close calls could make one stride in ten airborne" {
  clear = band(270, 4, grounded: 91, too_close: 5)
  close = band(270, 4, grounded: 90, too_close: 6)
  expect onset([clear]) == :not_seen(clear)
  expect onset([close]) == :too_close(close)
  expect onset([band(300, 50), clear]) == :uneven(band(300, 50), clear)
  expect onset([band(300, 50), close]) == :maybe_uneven(band(300, 50), close)
}

test "a stride that the clocks may have put out of step counts once, and only at worst" {
  var found = band(270, 0, grounded: 91)
  found.tally.barely_out_of_step = 10
  expect onset([found]) == :not_seen(found)
  expect onset([found], :at_worst) is :not_seen(_)
  found.tally.barely_out_of_step = 11
  expect onset([found]) == :too_close(found)
  expect onset([found], :at_worst) is :throughout(_)
}

test "a jog to warm up isn't taken for the pace at which lifting starts" {
  expect onset([band(400, 900), band(300, 0), band(270, 30)]) == :starts(band(270, 30))
}

test "laps of about the same pace are counted together, in whatever order they were walked" {
  var workout = Workout.with_realistic_shoes()
  for pace in [274, 300, 269, 270] { workout.lap_at(pace, -20, -20) }
  found = bands(analyze(workout.log()).laps())
  expect found.map(it => it.fastest) == [300, 270, 265]
  expect found.map(it => it.tally.grounded + it.tally.undecided) == [600, 1_088, 538]
}

test "lifting at a slow pace alone names both paces" {
  var workout = Workout.with_realistic_shoes()
  workout.lap_at(300, 20, 20)
  workout.lap_at(270, -20, -20)
  expect finding(workout.log(), "Pace:")
    == "Lifting at 5:00-5:04 /km (100% airborne), "
      + "but not seen at the faster 4:30-4:34 /km (0% airborne)."
}

test "a pace needs 20 decided strides that are complete, and a group with none shows no share" {
  var workout = Workout {}
  workout.slow_lap()
  var log = workout.log()
  for at in 0..240 by 2 { log.left.contacts[at] = none }
  expect finding(log, "Pace:") == "No pace has enough decided strides yet."
  expect leg_row(log, "both") == ["240", "0", "240", "-", "-"]
  expect finding(log, "Timing:").starts_with("A typical gap is known to within")
}

// ## Close calls

fn Workout.mixed_lap(edit self) { @lap_of(400, [30, -30] + List.filled(18, 10)) }

test "a slow network doesn't clear an athlete who lifts" {
  var workout = Workout.on_a_slow_network()
  workout.slow_lap()
  workout.mixed_lap()
  log = workout.log()
  expect summary.page(analyze(log)).starts_with("""
    Pace:      Too close to call at 4:10-4:14 /km (5-94% airborne).
    At worst:  Lifting starts at 4:10-4:14 /km (94% airborne).
    """)
  expect finding(log, "1st half:") == "No lifting seen, even at 5:00-5:04 /km (0% airborne)."
  expect finding(log, "2nd half:") == finding(log, "Pace:")
}

test "a slow network doesn't clear a pace that's faster than one at which she lifts" {
  var workout = Workout.on_a_slow_network()
  workout.slow_lap()
  workout.lap_of(440, [30])
  workout.mixed_lap()
  log = workout.log()
  expect finding(log, "Pace:")
    == "Lifting at 4:35-4:39 /km (99% airborne), "
      + "but too close to call at the faster 4:10-4:14 /km (5-94% airborne)."
  expect finding(log, "At worst:") == "Lifting starts at 4:35-4:39 /km (99% airborne)."
}

test "at worst, close calls count toward the 20 decided strides that a pace needs" {
  var workout = Workout.on_a_slow_network()
  workout.lap_of(400, [10])
  expect finding(workout.log(), "Pace:") == "No pace has enough decided strides yet."
  expect finding(workout.log(), "At worst:")
    == "Lifting at every pace, even 4:10-4:14 /km (100% airborne)."
}

test "a pace isn't cleared while its flights are too close to the limit" {
  var workout = Workout.on_a_slow_network()
  workout.lap_of(480, [20])
  workout.lap_of(400, [60, 20] + List.filled(18, 45))
  log = workout.log()
  expect finding(log, "Pace:", over: 40) == "Too close to call at 4:10-4:14 /km (5-94% visible)."
  expect finding(log, "At worst:", over: 40) == "Lifting starts at 4:10-4:14 /km (94% visible)."
  expect finding(log, "Undecided:", over: 40) == "358 too close, 3 no report"
  expect finding(log, "Runs:", over: 40) == "none"
}

type Flights = Int where 0 <= it <= 20  // in every 20 strides

test "no line of the report clears a pace at which she really lifts, however slow the network" (
  flights: [Flights; 2],
  delays: [Delay; 4],
) {
  var workout = Workout.with_shoes(delays)

  // The first lap is at 5:00, and the second is at 4:10.
  for lap, steps in [480, 400] {
    workout.lap_of(steps, List.filled_by(20, step => if step < flights[lap] { 5 } else { -60 }))
  }

  report = summary.page(analyze(workout.log()))
  for lap, pace in ["5:00", "4:10"] {
    // Two in 20 is just the threshold, which the strides at a lap's ends could tip.
    if flights[lap] <= 2 { continue }
    expect not report.contains("No lifting seen, even at {pace}")
    expect not report.contains("not seen at the faster {pace}")
  }
}

// The gaps are in milliseconds. The right foot lands `late` microseconds after halfway between the
// left's landings.
fn limping_walk(left_gap: Int, right_gap: Int, late: Int) -> Workout {
  var workout = Workout.steady(400)
  for step in 1..workout.contacts.size by 2 { workout.contacts[step].touchdown += late }
  workout.set_gaps(step => if step % 2 == 0 { left_gap } else { right_gap })
  workout
}

test "a slow network doesn't clear an athlete by putting her lifting leg out of step" {
  var workout = limping_walk(50, 25, late: 25_000)
  workout.right.slow_checks(235_000, 1_000)
  log = workout.log()
  expect finding(log, "Pace:", over: 40) == "Too close to call at 4:10-4:14 /km (0-49% visible)."
  expect finding(log, "At worst:", over: 40)
    == "Lifting at every pace, even 4:10-4:14 /km (49% visible)."
  expect finding(log, "Undecided:", over: 40) == "798 out of step, 3 no report"
  expect finding(log, each("1st half:", "2nd half:"), over: 40).starts_with("Too close to call")
  expect leg_row(log, "both", over: 40) == ["799", "0", "801", "0%", "-"]
}

type BlurringDelay = Int where 0 <= it <= 600_000
type Lateness = Int where -40_000 <= it <= 40_000

test "no delay, however long, clears an athlete who lifts on every stride of one leg" (
  lifter: Foot,
  slow: Foot,
  late: Lateness,
  delay: BlurringDelay,
  limit: Limit?,
) {
  (lifting, clear) = ((limit else 0) + 10, (limit else 0) - 15)
  (left_gap, right_gap) = if lifter == :left { (lifting, clear) } else { (clear, lifting) }
  var workout = limping_walk(left_gap, right_gap, late)

  // The order of the feet begins to blur at about one step's time.
  slowest = each(delay, 200_000 + delay / 6)
  (out, back) = each((slowest, 1_000), (1_000, slowest))
  workout.shoe(slow).slow_checks(out, back)
  expect not summary.page(analysis_of(workout.log(), limit)).contains("No lifting seen")
}
