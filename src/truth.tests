// If no shoes could meet `is_told_by`, the proofs that assume it would say nothing.
import ./simulator { GapMicros, LongDelay, Rate, Workout }

fn true_walk(workout: Workout) -> TrueWalk {
  var walk = TrueWalk { left: [], right: [], instants: [] }
  log = workout.log()
  var times = (log.left.checks + log.right.checks).map(check => Int(check.answer))
  for step, contact in workout.contacts {
    edit foot = if step % 2 == 0 { walk.left } else { walk.right }
    foot.push(TrueContact {
      touchdown: workout.left.clock.at(contact.touchdown),
      liftoff: workout.left.clock.at(contact.liftoff),
    })

    times.extend([contact.touchdown, contact.liftoff])
  }

  walk.instants = times.map(time => Instant {
    left: workout.left.clock.at(time),
    right: workout.right.clock.at(time),
    run: 1,
    collector: time,
  })

  walk
}

test "shoes that drift and lose reports are honest, unless a sensor is over 0.5 ms off" (
  gaps: [GapMicros; 20],
  rates: [Rate; 2],
  delays: [LongDelay; 4],
) {
  var workout = Workout.with_shoes(delays, rates)
  workout.walk_exactly(gaps)
  var log = workout.log()
  log.left.contacts[3] = none
  edit sensed = log.right.contacts[5] else panic("that one isn't lost")

  // A slow left clock sometimes shows one time for two microseconds. A touchdown at that time could
  // be at either, and the right clock may have moved on by two.
  too_far = if rates[0] < 0 { 503 } else { 501 }
  error = each(-too_far, -500, 500, too_far)
  sensed.touchdown += error
  walk = true_walk(workout)
  claim walk.is_told_by(log) == (error.abs() <= 500)
}
