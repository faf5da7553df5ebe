// A simulated athlete who sometimes stands still. Her shoes have perfect clocks, unless a test
// gives her others.
import ./reports { Contact, Foot, Meters, Split, WalkLog }
import ./walker { SimulatedShoe }

pub const second = 1_000_000
pub const step_time = 250_000

const perfect_shoe = SimulatedShoe { zero: 0, rate: 0, out: 0, back: 0 }

// All the times are true ones.
pub data Workout {
  left: SimulatedShoe = perfect_shoe,
  right: SimulatedShoe = perfect_shoe,
  contacts: List<Contact> = [],  // The feet take turns, left first.
  laps: List<Split> = [],
  now: Int = walker.start_time,
}

// The gap is in milliseconds.
pub fn Workout.walk(edit self, steps: Int, gap: Int = 20) {
  for _ in 0..steps {
    @contacts.push(Contact { touchdown: @now, liftoff: @now + step_time - gap * 1_000 })
    @now += step_time
  }
}

// Takes one step whose contact lasts `extra` longer, which delays all that follows.
pub fn Workout.linger(edit self, extra: Int, gap: Int) {
  @walk(1, gap)
  @contacts[@contacts.size - 1].liftoff += extra
  @now += extra
}

// Each foot is down for all but one step's time of the stop.
pub fn Workout.stop(edit self, length: Int) {
  @contacts.push(Contact { touchdown: @now, liftoff: @now + length - step_time })
  @contacts.push(Contact { touchdown: @now + step_time, liftoff: @now + length })
  @now += length
}

// The lap began when the one before it ended.
pub fn Workout.end_lap(edit self, ago: Int = 0, meters: Meters = 400) {
  start = @laps.last()?.end else walker.start_time
  @laps.push(Split { start, end: @now - ago, meters })
}

// This is grounded, at 5:00 a kilometer.
pub fn Workout.slow_lap(edit self) {
  @walk(480, gap: -20)
  @end_lap()
}

// This is airborne, at 4:10 a kilometer, with any stop at halfway.
pub fn Workout.fast_lap(edit self, stop: Int? = none) {
  @walk(200)
  if stop is some(length) { @stop(length) }
  @walk(200)
  @end_lap()
}

// The gaps are in milliseconds, and repeat until the lap has this many steps.
pub fn Workout.lap_of(edit self, steps: Int, gaps: [Int]) {
  for step in 0..steps { @walk(1, gaps[step % gaps.size]) }
  @end_lap()
}

// Only one shoe reports the laps.
pub fn Workout.log(self, laps_from: Foot = :left) -> WalkLog {
  var log = WalkLog {
    left: @left.log(:left, @contacts, @laps, @now),
    right: @right.log(:right, @contacts, @laps, @now),
  }

  if laps_from == :left { log.right.splits.clear() } else { log.left.splits.clear() }
  log
}
