import ./analysis { analyze }
import ./readouts { lap_rows }
import ./reports { Contact }
import ./simulator { Rate, second, Workout }

fn three_laps() -> WalkLog {
  var workout = Workout.with_realistic_shoes()
  for pace in [300, 280, 260] { workout.lap_at(pace, -20, -20) }
  workout.log(laps_from: Foot.all)
}

// Returns each lap's number, pace and count of strides.
fn outline(log: WalkLog) -> Text {
  analyze(log)
    .laps()
    .map(lap => "{lap.number} {lap.pace else panic("each lap was walked")} {lap.strides.size}")
    .join(", ")
}

expect pace_of(Split { start: 5, end: 108_000_005, meters: 400 }, 108_000_000, 0) == 270
expect pace_of(Split { start: 0, end: 108_200_000, meters: 400 }, 108_200_000, 0) == 271

test "it's the rounded pace that can't be faster than 2:30" {
  (time, pace) = each((59_800_000, some(150)), (59_799_999, none))
  expect pace_of(Split { start: 0, end: time, meters: 400 }, time, 0) == pace
}

test "a lap without a stop is timed by its own shoe, whatever the other clock made of it" {
  expect pace_of(Split { start: 0, end: 108_200_000, meters: 400 }, 108_190_000, 0) == 271
}

test "either shoe's splits give the same laps as both" {
  var log = three_laps()
  match each("both", "left", "right") {
    "left" => log.right.splits.clear()
    "right" => log.left.splits.clear()
    else => {}
  }

  expect outline(log) == "1 300 600, 2 280 560, 3 260 520"
}

test "a lap is the left shoe's if both report it, and the right's if the left's is lost" {
  var log = Workout.steady(200).log()
  _ = log.left.splits.remove(1)
  log.right.splits = [
    (1, Split { start: 20 * second, end: 110 * second, meters: 300 }),
    (2, Split { start: 120 * second, end: 220 * second, meters: 500 }),
  ]
  expect lap_rows(analyze(log)).map(row => row.join(" "))
    == ["1 400 4:10 0 399 0 0 0% -20.0", "2 500 3:20 0 400 0 0 0% -20.0", "none - - - 0 0 1 - -"]
}

test "a lost split leaves its strides outside the laps, and the other laps as they were" {
  var log = three_laps()
  _ = log.left.splits.remove(1)
  _ = log.right.splits.remove(1)
  expect outline(log) == "1 300 600, 3 260 520"
  expect analyze(log).outside_laps.size == 560
}

test "laps that overlap don't share a stride" {
  var log = three_laps()
  log.left.splits[0].1.end = log.left.splits[2].1.end
  expect outline(log) == "1 840 600, 2 280 560, 3 260 520"
}

test "no log makes the analysis panic" (log: WalkLog) { _ = analyze(log) }

// ## Stops

type ShortDelay = Int where 0 <= it <= 5_000
type StopLength = Int where 3 * second <= it <= 900 * second
type Steps = Int where 0 <= it <= 50

test "however long she stands, and whichever shoe times the lap, its pace is the one she walked" (
  steps_before: Steps,
  length: StopLength,
  laps_from: Foot,
  rates: [Rate; 2],
  delays: [ShortDelay; 4],
) {
  var workout = Workout.with_shoes(delays, rates)
  workout.walk(steps_before)
  workout.stop(length)
  workout.walk(50 - steps_before)
  workout.end_lap(meters: 50)
  expect analyze(workout.log([laps_from])).laps()[0].pace == 250
}

// A tick is the time of one step. Every stop and every split below is a whole number of ticks.
type Ticks = Int where 2 <= it <= 20
type Move = walk(Ticks) | stand(Ticks)

fn Workout.tick_time(self, tick: Int) -> Int { simulator.start_time + tick * @step_time }

fn is_reported_standing(log: WalkLog, time: Int) -> Bool {
  Foot.all.any(foot => log.shoe(foot).contacts.any(report => {
    report is some(contact)
      and contact.liftoff - contact.touchdown > 2 * second
      and contact.touchdown <= time < contact.liftoff
  }))
}

test "a pace leaves out just the reported stops, whatever is lost and wherever the splits fall" (
  moves: List<Move>,
  lost: List<(Foot, u8)>,
  ends: List<(u8, u8)>,
  laps_from: Foot,
) {
  var workout = Workout {}
  for move in moves {
    match move {
      :walk(ticks) => workout.walk(ticks)
      :stand(ticks) => workout.stop(ticks * workout.step_time)
    }
  }

  ranges = ends.map(((a, b)) => (Int(min(a, b)), Int(max(a, b)) + 1))
  workout.laps = ranges.map(((from, to)) => Split {
    start: workout.tick_time(from),
    end: workout.tick_time(to),
    meters: 4,
  })

  var log = workout.log([laps_from])
  for (foot, at) in lost {
    edit shoe = log.shoe(foot)
    if not shoe.contacts.is_empty() { shoe.contacts[Int(at) % shoe.contacts.size] = none }
  }

  for lap in analyze(log).laps() {
    (from, to) = ranges[lap.number - 1]
    var walked = 0
    for tick in from..to {
      if not is_reported_standing(log, workout.tick_time(tick)) { walked += 1 }
    }

    // A tick is 62.5 s/km, so an odd number of them is rounded wrongly if a microsecond goes
    // astray. Fewer than three are faster than 2:30.
    expect lap.pace == if walked < 3 { none } else { some((125 * walked).ceil_div(2)) }
  }
}

test "a wild time that another report contradicts is no stop, whichever others are lost" {
  var workout = Workout {}
  workout.walk(40)
  workout.end_lap(meters: 40)
  foot = each(Foot.all)
  direction = each(-1, 1)

  // The foot's 11th contact is stretched over five others, and at least one of those arrives.
  for arrived in 1..32 {
    var log = workout.log()
    edit shoe = log.shoe(foot)
    edit wild = shoe.contacts[10] else panic("nothing is lost yet")
    if direction < 0 { wild.touchdown -= 2_600_000 } else { wild.liftoff += 2_600_000 }
    for bit in 0..5 {
      if ((arrived >> bit) & 1) == 0 { shoe.contacts[10 + direction * (bit + 1)] = none }
    }

    expect analyze(log).laps()[0].stopped == 0
  }
}

test "a wild liftoff makes no stop and grounds no flight, even if the next report is lost or wild" {
  var workout = Workout {}
  workout.fast_lap()
  var log = workout.log()
  edit shoe = log.shoe(each(Foot.all))
  edit wild = shoe.contacts[10] else panic("nothing is lost yet")
  wild.liftoff += 900 * second
  also_wild = Contact { touchdown: 907 * second, liftoff: 907 * second + workout.step_time }
  shoe.contacts[11] = each(none, some(also_wild))

  analysis = analyze(log)
  expect analysis.laps()[0].stopped == 0
  expect analysis.strides.count(stride => stride.verdict is :grounded(_)) == 0

  // Six strides need one of those two contacts, and three are at the ends of the walk.
  expect analysis.strides.count(stride => stride.verdict is :airborne(_)) == 400 - 6 - 3
}

test "a long contact that's later than those after it is no stop, whichever of those are lost" {
  var workout = Workout {}
  workout.fast_lap()
  var log = workout.log()
  log.left.contacts[10] = Contact { touchdown: 50 * second, liftoff: 55 * second }
  for at in 95..115 { log.left.contacts[at] = none }
  for at in 11..each(11, 12, 90) { log.left.contacts[at] = none }
  expect analyze(log).laps()[0].stopped == 0
}
