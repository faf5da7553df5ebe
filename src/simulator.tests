// The simulated athlete, shoes and collector that the tests share. Build a `Workout`, and its `log`
// is what the shoes would report. Times are true ones, in microseconds, unless a comment says not.
//
// `Workout.steady` is a whole walk, which suits a test that spoils its clocks or checks. The other
// starts have no steps yet, and differ only in their shoes:
// - `Workout {}` has perfect ones, for exact answers.
// - `Workout.with_realistic_shoes` and `Workout.on_a_slow_network` are a little less good.
// - `Workout.with_shoes` takes any delays and drifts, such as drawn ones.
import ./reports { Check, Contact, Foot, Meters, ShoeLog, Split, WalkLog }
import ./strides { Stride }

pub const second = 1_000_000
pub const start_time = second

// Tests that draw their inputs share these ranges. A narrower or wider one has a name of its own.
pub type Rate = Int where -49 <= it <= 49  // parts per million, so any two clocks are within 100
pub type Delay = Int where 0 <= it <= 20_000
pub type LongDelay = Int where 0 <= it <= 500_000
pub type GapMs = Int where -60 <= it <= 60
pub type SmallGapMs = Int where -30 <= it <= 30
pub type GapMicros = Int where -60_000 <= it <= 60_000

// ## Clocks and their checks

pub data ClockJump { at: Int, size: Int }

// `rate` is in parts per million.
pub data SimulatedClock { zero: Int = 0, rate: Int = 0, jumps: List<ClockJump> = [] }

pub fn SimulatedClock.at(self, time: Int) -> Int {
  jumped = @jumps.sum(jump => if jump.at <= time { jump.size } else { 0 })
  @zero + time + (time * @rate).floor_div(1_000_000) + jumped
}

// A clock check, which is sent at `at`. `out` and `back` are the network's delays.
pub data Exchange { at: Int, out: Int = 1_000, back: Int = 1_000 }

// The checks that are sent from `from` seconds until just before `to` are lost, or have these
// delays out and back.
pub data Spell { from: Int, to: Int, delays: (Int, Int)? }

pub data SimulatedShoe {
  clock: SimulatedClock = SimulatedClock {},
  first_check: Int = start_time,
  check_period: Int = 5 * second,
  out: Int = 0,  // These are the delays outside any spell.
  back: Int = 0,
  spells: List<Spell> = [],
}

pub fn SimulatedShoe.lose_checks(edit self, from: Int, to: Int = 9_999) {
  @spells.push(Spell { from, to, delays: none })
}

pub fn SimulatedShoe.slow_checks(edit self, out: Int, back: Int, from: Int = 0, to: Int = 9_999) {
  @spells.push(Spell { from, to, delays: (out, back) })
}

// ## Starting a workout

// By default, every clock shows the true time, and the network takes no time.
pub data Workout {
  left: SimulatedShoe = SimulatedShoe {},
  right: SimulatedShoe = SimulatedShoe {},
  collector: SimulatedClock = SimulatedClock {},
  restarts: List<Int> = [],  // when the collector's clock starts again, in order
  overtime: Int = 0,         // The shoes stop checking just before this long after the walk.
  step_time: Int = 250_000,
  contacts: List<Contact> = [],  // The feet take turns, left first.
  laps: List<Split> = [],
  now: Int = start_time,
}

// A whole walk, from 20 s, in which every gap is -20 ms and a lap of 400 m takes 100 s. Each shoe
// checks its clock every 10 s, from before the walk until after it, taking 1 ms each way.
pub fn Workout.steady(seconds: Int) -> Workout {
  shoe = SimulatedShoe {
    first_check: 10 * second,
    check_period: 10 * second,
    out: 1_000,
    back: 1_000,
  }

  var workout = Workout { left: shoe, right: shoe, overtime: 20 * second, now: 20 * second }
  workout.walk(4 * seconds, gap: -20)
  workout.laps = List.filled_by(seconds / 100, at => {
    Split { start: (20 + 100 * at) * second, end: (120 + 100 * at) * second, meters: 400 }
  })

  workout
}

// The delays are the left shoe's, out and back, and then the right's.
pub fn Workout.with_shoes(delays: [Int], rates: [Int] = [0, 0]) -> Workout {
  left = SimulatedClock { rate: rates[0] }
  right = SimulatedClock { zero: 123_456_789, rate: rates[1] }
  Workout {
    left: SimulatedShoe { clock: left, out: delays[0], back: delays[1] },
    right: SimulatedShoe { clock: right, out: delays[2], back: delays[3] },
  }
}

// The clocks drift a little, and the right one counts from 1970. A check takes 1 ms each way.
pub fn Workout.with_realistic_shoes() -> Workout {
  var workout = Workout.with_shoes([1_000; 4], rates: [20, -25])
  workout.left.clock.zero = 7 * second
  workout.right.clock.zero = 1_800_000_000 * second
  workout
}

// Every clock check takes 7 ms each way, so a gap is known to within about 15 ms.
pub fn Workout.on_a_slow_network() -> Workout { Workout.with_shoes([7_000; 4]) }

pub fn Workout.shoe(self, foot: Foot) -> edit SimulatedShoe {
  match foot {
    :left => @left
    :right => @right
  }
}

// The shoe's clock jumps at this second, or if its foot is down then, as that contact begins.
pub fn Workout.jump_between_contacts(edit self, foot: Foot, seconds: Int, size: Int) {
  var at = seconds * second
  for step in Int(foot)..@contacts.size by 2 {
    Contact { touchdown, liftoff } = @contacts[step]
    if touchdown < at <= liftoff { at = touchdown }
  }

  @shoe(foot).clock.jumps.push(ClockJump { at, size })
}

// ## Walking

// Takes a step for each gap. These are the only gaps that are in microseconds.
pub fn Workout.walk_exactly(edit self, gap_micros: [Int]) {
  for gap in gap_micros {
    @contacts.push(Contact { touchdown: @now, liftoff: @now + @step_time - gap })
    @now += @step_time
  }
}

// From here on, gaps are in milliseconds.
pub fn Workout.walk(edit self, steps: Int, gap: Int = 20) {
  @walk_exactly(List.filled(steps, 1_000 * gap))
}

// Takes one step whose contact lasts `extra` longer, which delays all that follows.
pub fn Workout.linger(edit self, extra: Int, gap: Int) {
  @walk(1, gap)
  @contacts[@contacts.size - 1].liftoff += extra
  @now += extra
}

// Each foot is down for all but one step's time of the stop.
pub fn Workout.stop(edit self, length: Int) {
  @contacts.push(Contact { touchdown: @now, liftoff: @now + length - @step_time })
  @contacts.push(Contact { touchdown: @now + @step_time, liftoff: @now + length })
  @now += length
}

// The lap began when the one before it ended.
pub fn Workout.end_lap(edit self, ago: Int = 0, meters: Meters = 400) {
  start = @laps.last()?.end else start_time
  @laps.push(Split { start, end: @now - ago, meters })
}

// This is grounded, at 5:00 a kilometer.
pub fn Workout.slow_lap(edit self) {
  @walk(480, gap: -20)
  @end_lap()
}

// This is airborne, at 4:10 a kilometer, with any stop at halfway.
pub fn Workout.fast_lap(edit self, stop: Int? = none) {
  @walk(200)
  if stop is some(length) { @stop(length) }
  @walk(200)
  @end_lap()
}

// The gaps repeat until the lap has this many steps.
pub fn Workout.lap_of(edit self, steps: Int, gaps: [Int]) {
  for step in 0..steps { @walk(1, gaps[step % gaps.size]) }
  @end_lap()
}

// Each leg takes as many strides as `pace` has seconds a kilometer. The split is half a step late,
// so that the lap has just its own strides, whatever their gaps.
pub fn Workout.lap_at(edit self, pace: Int, left_gap: Int, right_gap: Int) {
  start = @now + @step_time / 2
  for _ in 0..pace { @walk_exactly([1_000 * left_gap, 1_000 * right_gap]) }
  @laps.push(Split { start, end: @now + @step_time / 2, meters: 2 * @step_time / 1_000 })
}

// Moves each liftoff, so that its step has the gap that's given.
pub fn Workout.set_gaps(edit self, gap_of_step: fn(Int) -> Int) {
  for step in 0..@contacts.size {
    landing = @contacts.get(step + 1)?.touchdown else (@contacts[step].touchdown + @step_time)
    @contacts[step].liftoff = landing - 1_000 * gap_of_step(step)
  }
}

// Steps are counted from 0, over both feet.
pub fn step_of(stride: Stride) -> Int { 2 * (stride.number - 1) + Int(stride.foot) }

pub fn foot_of(step: Int) -> Foot { Foot.all[step % 2] }

// ## What the shoes report

pub fn Workout.log(self, laps_from: [Foot] = [:left]) -> WalkLog {
  var log = WalkLog { left: @shoe_log(:left), right: @shoe_log(:right) }
  for foot in Foot.all {
    if not laps_from.has(foot) { log.shoe(foot).splits.clear() }
  }

  log
}

// A shoe can't report anything that would end before it began, as when its clock goes back.
fn Workout.shoe_log(self, foot: Foot) -> ShoeLog {
  clock = @shoe(foot).clock
  var log = ShoeLog { checks: @exchanges(foot).filter_map(exchange => @check(foot, exchange)) }
  for step in Int(foot)..@contacts.size by 2 {
    (touchdown, liftoff) = (clock.at(@contacts[step].touchdown), clock.at(@contacts[step].liftoff))
    log.contacts.push(if touchdown < liftoff { Contact { touchdown, liftoff } } else { none })
  }

  for at, lap in @laps {
    (start, end) = (clock.at(lap.start), clock.at(lap.end))
    if start < end {
      log.splits.push((at + 1, Split { start, end, meters: lap.meters }))
    }
  }

  log
}

// Returns the shoe's clock checks that aren't lost.
pub fn Workout.exchanges(self, foot: Foot) -> List<Exchange> {
  shoe = @shoe(foot)
  var found = List<Exchange>()
  for at in shoe.first_check..@now + @overtime by shoe.check_period {
    spells = shoe.spells.filter(spell => spell.from * second <= at < spell.to * second)
    if spells.any(spell => spell.delays is none) { continue }
    (out, back) = spells.last()?.delays else (shoe.out, shoe.back)
    found.push(Exchange { at, out, back })
  }

  found
}

pub fn Workout.check(self, foot: Foot, exchange: Exchange) -> Check? {
  clock = @shoe(foot).clock
  answered = exchange.at + exchange.out
  run = @run_at(answered)
  answer = @collector.at(answered - (@restarts.get(run - 2) else 0))
  (sent, received) = (clock.at(exchange.at), clock.at(answered + exchange.back))
  if sent <= received { Check { sent, run, answer, received } } else { none }
}

// The collector's runs are numbered from 1.
pub fn Workout.run_at(self, time: Int) -> Int { 1 + @restarts.count(restart => restart <= time) }

// ## Spoiling a log

// Loses the report of one step's contact.
pub fn lose_step(edit log: WalkLog, step: Int) { log.shoe(foot_of(step)).contacts[step / 2] = none }

// Moves each end of a reported contact by this many microseconds.
pub fn mistime(edit log: WalkLog, step: Int, touchdown: Int, liftoff: Int) {
  edit contact = log.shoe(foot_of(step)).contacts[step / 2] else panic("the contact isn't lost")
  contact = Contact { touchdown: contact.touchdown + touchdown, liftoff: contact.liftoff + liftoff }
}

// ## Logs that several files use

// One lap with one gap. The shoes' zeros leave room for a time that's far too early.
pub fn steady_lap(steps: Int, gap: Int) -> WalkLog {
  var workout = Workout.with_shoes([1_000; 4])
  for foot in Foot.all { workout.shoe(foot).clock.zero = 1_000 * second }
  workout.walk(steps, gap)
  workout.end_lap()
  workout.log()
}

// Four laps with gaps of several sizes, in which each shoe loses every fifth contact up to this
// one.
pub fn varied_laps(last_lost: Int) -> WalkLog {
  var workout = Workout {}
  for _ in 0..4 { workout.lap_of(420, [-10, -10, 10, 10, 20, 20]) }
  var log = workout.log()
  for number in 5..=last_lost by 5 {
    log.left.contacts[number - 1] = none
    log.right.contacts[number - 1] = none
  }

  log
}

// ## Datagrams

// Returns the datagrams that the two shoes would send. Each one's serial number is its index.
pub fn datagrams(walk: Str, log: WalkLog) -> List<Text> {
  var all = List<Text>()
  for foot in Foot.all {
    lines = report_lines(log.shoe(foot))
    for chunk in lines.chunks(20) {
      all.push("BFG1 REPORTS {all.size} {walk} {foot.letter} 1\n{chunk.join("\n")}")
    }
  }

  all
}

fn report_lines(log: ShoeLog) -> List<Text> {
  var lines = List<Text>()
  for at, report in log.contacts {
    if report is some(contact) {
      lines.push("STEP {at + 1} {contact.touchdown} {contact.liftoff}")
    }
  }

  for at, check in log.checks {
    lines.push("CLOCK {at + 1} {check.sent} {check.run} {check.answer} {check.received}")
  }

  for (number, split) in log.splits {
    lines.push("LAP {number} {split.start} {split.end} {split.meters}")
  }

  lines.push("COUNT {log.contacts.size}")
  lines
}
