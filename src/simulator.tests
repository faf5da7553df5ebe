// The simulated athlete, shoes and collector that the tests share. Build a `Workout`, and its `log`
// is what the shoes would report. Times are true ones, in microseconds, unless a comment says not.
import ./reports { Check, Contact, Foot, Meters, ShoeLog, Split, WalkLog }
import ./strides { Stride }

pub const second = 1_000_000
pub const start_time = second

const check_period = 5 * second

// `rate` is in parts per million.
pub data SimulatedClock { zero: Int = 0, rate: Int = 0 }

pub fn SimulatedClock.at(self, time: Int) -> Int {
  @zero + time + (time * @rate).floor_div(1_000_000)
}

// `out` and `back` are the network's delays.
pub data SimulatedShoe { clock: SimulatedClock = SimulatedClock {}, out: Int = 0, back: Int = 0 }

// She hasn't started yet, every clock shows the true time, and the network takes no time.
pub data Workout {
  left: SimulatedShoe = SimulatedShoe {},
  right: SimulatedShoe = SimulatedShoe {},
  step_time: Int = 250_000,
  contacts: List<Contact> = [],  // The feet take turns, left first.
  laps: List<Split> = [],
  now: Int = start_time,
}

// The delays are the left shoe's, out and back, and then the right's.
pub fn Workout.with_shoes(delays: [Int], rates: [Int] = [0, 0]) -> Workout {
  left = SimulatedClock { rate: rates[0] }
  right = SimulatedClock { zero: 123_456_789, rate: rates[1] }
  Workout {
    left: SimulatedShoe { clock: left, out: delays[0], back: delays[1] },
    right: SimulatedShoe { clock: right, out: delays[2], back: delays[3] },
  }
}

// The clocks drift a little, and the right one counts from 1970. A check takes 1 ms each way.
pub fn Workout.with_realistic_shoes() -> Workout {
  var workout = Workout.with_shoes([1_000; 4], rates: [20, -25])
  workout.left.clock.zero = 7 * second
  workout.right.clock.zero = 1_800_000_000 * second
  workout
}

pub fn Workout.shoe(self, foot: Foot) -> edit SimulatedShoe {
  match foot {
    :left => @left
    :right => @right
  }
}

// ## Walking

// Takes a step for each gap. These are the only gaps that are in microseconds.
pub fn Workout.walk_exactly(edit self, gap_micros: [Int]) {
  for gap in gap_micros {
    @contacts.push(Contact { touchdown: @now, liftoff: @now + @step_time - gap })
    @now += @step_time
  }
}

// From here on, gaps are in milliseconds.
pub fn Workout.walk(edit self, steps: Int, gap: Int = 20) {
  @walk_exactly(List.filled(steps, 1_000 * gap))
}

// Takes one step whose contact lasts `extra` longer, which delays all that follows.
pub fn Workout.linger(edit self, extra: Int, gap: Int) {
  @walk(1, gap)
  @contacts[@contacts.size - 1].liftoff += extra
  @now += extra
}

// Each foot is down for all but one step's time of the stop.
pub fn Workout.stop(edit self, length: Int) {
  @contacts.push(Contact { touchdown: @now, liftoff: @now + length - @step_time })
  @contacts.push(Contact { touchdown: @now + @step_time, liftoff: @now + length })
  @now += length
}

// The lap began when the one before it ended.
pub fn Workout.end_lap(edit self, ago: Int = 0, meters: Meters = 400) {
  start = @laps.last()?.end else start_time
  @laps.push(Split { start, end: @now - ago, meters })
}

// This is grounded, at 5:00 a kilometer.
pub fn Workout.slow_lap(edit self) {
  @walk(480, gap: -20)
  @end_lap()
}

// This is airborne, at 4:10 a kilometer, with any stop at halfway.
pub fn Workout.fast_lap(edit self, stop: Int? = none) {
  @walk(200)
  if stop is some(length) { @stop(length) }
  @walk(200)
  @end_lap()
}

// The gaps repeat until the lap has this many steps.
pub fn Workout.lap_of(edit self, steps: Int, gaps: [Int]) {
  for step in 0..steps { @walk(1, gaps[step % gaps.size]) }
  @end_lap()
}

// Each leg takes as many strides as `pace` has seconds a kilometer. The split is half a step late,
// so that the lap has just its own strides, whatever their gaps.
pub fn Workout.lap_at(edit self, pace: Int, left_gap: Int, right_gap: Int) {
  start = @now + @step_time / 2
  for _ in 0..pace { @walk_exactly([1_000 * left_gap, 1_000 * right_gap]) }
  @laps.push(Split { start, end: @now + @step_time / 2, meters: 2 * @step_time / 1_000 })
}

// Steps are counted from 0, over both feet.
pub fn step_of(stride: Stride) -> Int { 2 * (stride.number - 1) + Int(stride.foot) }

// ## What the shoes report

pub fn Workout.log(self, laps_from: [Foot] = [:left]) -> WalkLog {
  var log = WalkLog { left: @shoe_log(:left), right: @shoe_log(:right) }
  for foot in Foot.all {
    if not laps_from.has(foot) { log.shoe(foot).splits.clear() }
  }

  log
}

fn Workout.shoe_log(self, foot: Foot) -> ShoeLog {
  SimulatedShoe { clock, out, back } = @shoe(foot)
  var log = ShoeLog {}
  for step in Int(foot)..@contacts.size by 2 {
    Contact { touchdown, liftoff } = @contacts[step]
    log.contacts.push(Contact { touchdown: clock.at(touchdown), liftoff: clock.at(liftoff) })
  }

  for time in start_time..@now by check_period {
    (sent, received) = (clock.at(time), clock.at(time + out + back))
    log.checks.push(Check { sent, run: 1, answer: time + out, received })
  }

  for at, lap in @laps {
    log.splits.push((at + 1, Split { ..lap, start: clock.at(lap.start), end: clock.at(lap.end) }))
  }

  log
}

// Returns the datagrams that the two shoes would send. Each one's serial number is its index.
pub fn datagrams(walk: Str, log: WalkLog) -> List<Text> {
  var all = List<Text>()
  for foot in Foot.all {
    lines = report_lines(log.shoe(foot))
    for chunk in lines.chunks(20) {
      all.push("BFG1 REPORTS {all.size} {walk} {foot.letter} 1\n{chunk.join("\n")}")
    }
  }

  all
}

fn report_lines(log: ShoeLog) -> List<Text> {
  var lines = List<Text>()
  for at, report in log.contacts {
    if report is some(contact) {
      lines.push("STEP {at + 1} {contact.touchdown} {contact.liftoff}")
    }
  }

  for at, check in log.checks {
    lines.push("CLOCK {at + 1} {check.sent} {check.run} {check.answer} {check.received}")
  }

  for (number, split) in log.splits {
    lines.push("LAP {number} {split.start} {split.end} {split.meters}")
  }

  lines.push("COUNT {log.contacts.size}")
  lines
}
