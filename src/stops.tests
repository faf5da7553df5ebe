import ./analysis { analyze }
import ./readouts { paces_and_stops }
import ./reports { Split, WalkLog }
import ./simulator { Rate, second, Workout }
import ./summary

fn fast_lap(stop: Int?) -> WalkLog {
  var workout = Workout {}
  workout.fast_lap(stop)
  workout.log()
}

test "rests at the end of each repeat don't slow it" {
  var workout = Workout {}
  for _ in 0..4 {
    workout.walk(400)
    workout.stop(60 * second)
    workout.end_lap()
  }

  log = workout.log()
  expect paces_and_stops(log) == "4:10 60, 4:10 60, 4:10 60, 4:10 60"
  expect summary.page(analyze(log))
    .starts_with("Pace:      Lifting at every pace, even 4:10-4:14 /km (99% airborne).\n")
}

test "a stop across a split is shared between its laps" {
  var workout = Workout {}
  workout.walk(400)
  workout.stop(20 * second)
  workout.end_lap(ago: 15 * second)
  workout.fast_lap()
  expect paces_and_stops(workout.log(laps_from: [each(Foot.all)])) == "4:10 5, 4:10 15"
}

test "a contact is a stop only if it lasts more than 2 seconds" {
  expect paces_and_stops(fast_lap(2_250_000)) == "4:16 0"
  expect paces_and_stops(fast_lap(2_250_001)) == "4:10 2"
}

test "the 2 seconds are by the contact's own shoe" {
  var workout = Workout {}
  workout.right.clock.rate = 50
  workout.fast_lap(stop: 2_249_950)  // Only the right shoe's fast clock makes this a stop.
  expect paces_and_stops(workout.log()) == "4:11 2"
}

test "half a second stopped is rounded up" {
  expect paces_and_stops(fast_lap(2_499_999)) == "4:10 2"
  expect paces_and_stops(fast_lap(2_500_000)) == "4:10 3"
}

test "a stop counts as its contacts arrive" {
  whole = fast_lap(20 * second)
  var log = copy whole
  log.left.contacts[100] = none
  log.right.contacts[100] = none
  expect paces_and_stops(log) == "5:00 0"
  log.left.contacts[100] = whole.left.contacts[100]
  expect paces_and_stops(log) == "4:11 20"
  expect paces_and_stops(whole) == "4:10 20"
}

test "a stretch of lost reports isn't a stop" {
  var log = fast_lap(none)
  for at in 80..120 {
    log.left.contacts[at] = none
    log.right.contacts[at] = none
  }

  expect paces_and_stops(log) == "4:10 0"
}

test "the right foot makes no stop until the clocks have been compared" {
  var log = fast_lap(20 * second)
  log.right.checks.clear()
  expect paces_and_stops(log) == "4:11 20"
}

type ShortDelay = Int where 0 <= it <= 5_000
type StopLength = Int where 3 * second <= it <= 900 * second
type Steps = Int where 0 <= it <= 50

test "however long she stands, and whichever shoe times the lap, its pace is the one she walked" (
  steps_before: Steps,
  length: StopLength,
  laps_from: Foot,
  rates: [Rate; 2],
  delays: [ShortDelay; 4],
) {
  var workout = Workout.with_shoes(delays, rates)
  workout.walk(steps_before)
  workout.stop(length)
  workout.walk(50 - steps_before)
  workout.end_lap(meters: 50)
  expect analyze(workout.log([laps_from])).laps()[0].pace == 250
}

// A tick is the time of one step. Every stop and every split below is a whole number of ticks.
type Ticks = Int where 2 <= it <= 20
type Move = walk(Ticks) | stand(Ticks)

fn Workout.tick_time(self, tick: Int) -> Int { simulator.start_time + tick * @step_time }

fn is_reported_standing(log: WalkLog, time: Int) -> Bool {
  Foot.all.any(foot => log.shoe(foot).contacts.any(report => {
    report is some(contact)
      and contact.liftoff - contact.touchdown > 2 * second
      and contact.touchdown <= time < contact.liftoff
  }))
}

test "a pace leaves out just the reported stops, whatever is lost and wherever the splits fall" (
  moves: List<Move>,
  lost: List<(Foot, u8)>,
  ends: List<(u8, u8)>,
  laps_from: Foot,
) {
  var workout = Workout {}
  for move in moves {
    match move {
      :walk(ticks) => workout.walk(ticks)
      :stand(ticks) => workout.stop(ticks * workout.step_time)
    }
  }

  ranges = ends.map(((a, b)) => (Int(min(a, b)), Int(max(a, b)) + 1))
  workout.laps = ranges.map(((from, to)) => Split {
    start: workout.tick_time(from),
    end: workout.tick_time(to),
    meters: 4,
  })

  var log = workout.log([laps_from])
  for (foot, at) in lost {
    edit shoe = log.shoe(foot)
    if not shoe.contacts.is_empty() { shoe.contacts[Int(at) % shoe.contacts.size] = none }
  }

  for lap in analyze(log).laps() {
    (from, to) = ranges[lap.number - 1]
    var walked = 0
    for tick in from..to {
      if not is_reported_standing(log, workout.tick_time(tick)) { walked += 1 }
    }

    // A tick is 62.5 s/km, so an odd number of them is rounded wrongly if a microsecond goes
    // astray. Fewer than three are faster than 2:30.
    expect lap.pace == if walked < 3 { none } else { some((125 * walked).ceil_div(2)) }
  }
}

// ## Wild times

test "a wild time just before a stop doesn't spoil it" {
  var log = fast_lap(20 * second)
  log.left.contacts[99] = Contact { touchdown: each(50, 900) * second, liftoff: 901 * second }
  expect paces_and_stops(log) == "4:10 20"
}

test "a wild time that another report contradicts is no stop, whichever others are lost" {
  var workout = Workout {}
  workout.walk(40)
  workout.end_lap(meters: 40)
  foot = each(Foot.all)
  direction = each(-1, 1)

  // The foot's 11th contact is stretched over five others, and at least one of those arrives.
  for arrived in 1..32 {
    var log = workout.log()
    edit shoe = log.shoe(foot)
    edit wild = shoe.contacts[10] else panic("nothing is lost yet")
    if direction < 0 { wild.touchdown -= 2_600_000 } else { wild.liftoff += 2_600_000 }
    for bit in 0..5 {
      if ((arrived >> bit) & 1) == 0 { shoe.contacts[10 + direction * (bit + 1)] = none }
    }

    expect analyze(log).laps()[0].stopped == 0
  }
}

test "a wild liftoff makes no stop and grounds no flight, even if the next report is lost or wild" {
  var workout = Workout {}
  workout.fast_lap()
  var log = workout.log()
  edit shoe = log.shoe(each(Foot.all))
  edit wild = shoe.contacts[10] else panic("nothing is lost yet")
  wild.liftoff += 900 * second
  also_wild = Contact { touchdown: 907 * second, liftoff: 907 * second + workout.step_time }
  shoe.contacts[11] = each(none, some(also_wild))

  analysis = analyze(log)
  expect analysis.laps()[0].stopped == 0
  expect analysis.strides.count(stride => stride.verdict is :grounded(_)) == 0

  // Six strides need one of those two contacts, and three are at the ends of the walk.
  expect analysis.strides.count(stride => stride.verdict is :airborne(_)) == 400 - 6 - 3
}

test "a long contact that's later than those after it is no stop, whichever of those are lost" {
  var workout = Workout {}
  workout.fast_lap()
  var log = workout.log()
  log.left.contacts[10] = Contact { touchdown: 50 * second, liftoff: 55 * second }
  for at in 95..115 { log.left.contacts[at] = none }
  for at in 11..each(11, 12, 90) { log.left.contacts[at] = none }
  expect analyze(log).laps()[0].stopped == 0
}
