// If no shoes could meet `is_told_by`, the proofs that assume it would say nothing.
import ./walker { SimulatedShoe, Walker }

type Gap = Int where -60_000 <= it <= 60_000
type Rate = Int where -49 <= it <= 49  // parts per million
type Delay = Int where 0 <= it <= 500_000

fn true_walk(athlete: Walker) -> TrueWalk {
  var walk = TrueWalk { left: [], right: [], instants: [] }
  var times = athlete.log().left.checks.map(check => Int(check.answer))
  for step, contact in athlete.contacts() {
    edit foot = if step % 2 == 0 { walk.left } else { walk.right }
    foot.push(TrueContact {
      touchdown: athlete.left.clock(contact.touchdown),
      liftoff: athlete.left.clock(contact.liftoff),
    })

    times.extend([contact.touchdown, contact.liftoff])
  }

  walk.instants = times.map(time => Instant {
    left: athlete.left.clock(time),
    right: athlete.right.clock(time),
    run: 1,
    collector: time,
  })

  walk
}

test "shoes that drift and lose reports are honest, unless a sensor is over 0.5 ms off" (
  gaps: [Gap; 20],
  rates: [Rate; 2],
  delays: [Delay; 4],
) {
  athlete = Walker {
    left: SimulatedShoe { zero: 0, rate: rates[0], out: delays[0], back: delays[1] },
    right: SimulatedShoe { zero: 123_456_789, rate: rates[1], out: delays[2], back: delays[3] },
    gaps: gaps.map(gap => Int(gap)),
  }

  var log = athlete.log()
  log.left.contacts[3] = none
  edit sensed = log.right.contacts[5] else panic("that one isn't lost")

  // A slow left clock sometimes shows one time for two microseconds. A touchdown at that time could
  // be at either, and the right clock may have moved on by two.
  too_far = if rates[0] < 0 { 503 } else { 501 }
  error = each(-too_far, -500, 500, too_far)
  sensed.touchdown += error
  walk = true_walk(athlete)
  claim walk.is_told_by(log) == (error.abs() <= 500)
}
