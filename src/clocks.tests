import ./figures
import ./laps
import ./readouts { finding }
import ./reports { Contact, ShoeLog, Split, WalkLog }
import ./runs
import ./summary
import ./tallies { Tally }
import ./verdicts { Verdict }
import ./simulator { ClockJump, SimulatedClock, SimulatedShoe, Workout }

const second = 1_000_000

type Rate = Int where -49 <= it <= 49  // parts per million
type Delay = Int where 0 <= it <= 500_000
type Second = Int where 1 <= it <= 20_000

data TrueClock { zero: u32, rate: Rate = 0 }

data Exchange {
  at: Second,
  out: Delay = 1_000,
  back: Delay = 1_000,
  is_after_restart: Bool = false,
}

fn TrueClock.at(self, time: Int) -> Int { @zero + time + (time * @rate).floor_div(1_000_000) }

fn TrueClock.check(self, exchange: Exchange) -> Check {
  time = exchange.at * second
  Check {
    sent: @at(time - exchange.out),
    run: if exchange.is_after_restart { 2 } else { 1 },
    answer: if exchange.is_after_restart { time } else { time + 777 * second },
    received: @at(time + exchange.back),
  }
}

const left_clock = TrueClock { zero: 5_000_000 }
const right_clock = TrueClock { zero: 0 }

fn clocks_of(left: List<Check>, right: List<Check>) -> Clocks {
  Clocks(WalkLog { left: ShoeLog { checks: left }, right: ShoeLog { checks: right } })
}

fn placed(clocks: Clocks, seconds: Int) -> Span? {
  clocks.to_left(Span.around(seconds * second, 0))
}

test "the true time is inside the span, whatever the offsets, drifts, delays and restarts" (
  left: TrueClock,
  right: TrueClock,
  left_exchanges: List<Exchange>,
  right_exchanges: List<Exchange>,
  at: Second,
) {
  clocks =
    clocks_of(left_exchanges.map(it => left.check(it)), right_exchanges.map(it => right.check(it)))
  found = clocks.to_left(Span.around(right.at(at * second), 0))
  if left_exchanges.any(a => right_exchanges.any(b => a.is_after_restart == b.is_after_restart)) {
    expect found is some(span) and span.low <= left.at(at * second) <= span.high
  } else {
    expect found is none
  }
}

test "the uncertainty is half of both round trips, and grows by 0.1 ms a second" {
  clocks =
    clocks_of([left_clock.check(Exchange { at: 10 })], [right_clock.check(Exchange { at: 10 })])
  expect placed(clocks, 10) == Span.around(15 * second, 2_005)
  expect placed(clocks, 70)?.uncertainty() == 8_005
}

test "a slow check does no harm beside a quick one" {
  exchanges = [Exchange { at: 10 }, Exchange { at: 11, back: 400_000 }]
  clocks =
    clocks_of(exchanges.map(it => left_clock.check(it)), exchanges.map(it => right_clock.check(it)))
  expect placed(clocks, 11)?.uncertainty() == 2_105
}

test "a clock that jumps isn't trusted around the jump, and is trusted again later" {
  exchanges = List.filled_by(40, i => Exchange { at: 5 + 10 * i })
  jumped = TrueClock { zero: left_clock.zero + 30_000 }
  clocks = clocks_of(
    exchanges.map(it => if it.at < 200 { left_clock.check(it) } else { jumped.check(it) }),
    exchanges.map(it => right_clock.check(it)),
  )
  expect placed(clocks, 100)?.middle() == 105 * second
  for seconds in 190..=210 { expect placed(clocks, seconds) is none }
  expect placed(clocks, 300)?.middle() == 305 * second + 30_000
}

// ## Jumps in a whole walk

// Every gap is -20 ms. Each shoe checks its clock every 5 seconds, and shows 1,000 more than the
// truth.
fn grounded_walk(seconds: Int) -> WalkLog {
  shoe = SimulatedShoe { clock: SimulatedClock { zero: 1_000 * second }, out: 1_000, back: 1_000 }
  var athlete = Workout { left: shoe, right: shoe }
  athlete.walk(4 * seconds, gap: -20)
  athlete.log()
}

// The shoe's clock moves by `size` microseconds, this many seconds into the walk.
fn jump(edit shoe: ShoeLog, seconds: Int, size: Int) {
  for edit report in shoe.contacts {
    if report is some(was) and was.touchdown >= (1_000 + seconds) * second {
      report = Contact { touchdown: was.touchdown + size, liftoff: was.liftoff + size }
    }
  }

  for edit report in shoe.splits {
    Split { start, end, meters } = report.1
    if end < (1_000 + seconds) * second { continue }
    report.1 = Split {
      start: if start < (1_000 + seconds) * second { start } else { start + size },
      end: end + size,
      meters,
    }
  }

  for edit check in shoe.checks {
    if check.answer >= seconds * second {
      check = Check { ..check, sent: check.sent + size, received: check.received + size }
    }
  }
}

fn delay(edit checks: [Check], out: Int, back: Int) {
  for edit check in checks {
    check = Check { ..check, sent: check.sent - out, received: check.received + back }
  }
}

fn flights(log: WalkLog) -> Int { Tally.of(laps.analyze(log).strides).airborne }

test "a clock that jumps while its checks are being lost puts nobody in the air" {
  var log = grounded_walk(400)
  jump(edit log.right, 65, 40_000)
  log.right.checks.remove_range(13, 49)
  expect flights(log) == 0
}

test "a clock that jumps while its checks are slow puts nobody in the air" {
  var log = grounded_walk(400)
  jump(edit log.right, 65, 40_000)
  delay(edit log.right.checks[13..33], 50_000, 50_000)
  expect flights(log) == 0
}

test "a left clock that goes back by a minute puts nobody in the air" {
  var log = grounded_walk(400)
  jump(edit log.left, 200, -60_100_000)
  expect flights(log) == 0
}

type JumpSecond = Int where 150 <= it <= 250
type JumpSize = Int where 60_000 <= it <= 100 * second  // No gap takes it for drift.
type Interval = Int where 1 <= it <= 6                  // in fives of seconds
type CheckCount = Int where 0 <= it <= 16

// One shoe's checks are lost or slow for a while, on both sides of the jump.
data Spell { foot: Foot, before: CheckCount, after: CheckCount, trouble: Trouble }
type Trouble = lost | slow(out: Delay, back: Delay)

test "a jump between good checks puts nobody in the air, however the checks are spaced" (
  foot: Foot,
  seconds: JumpSecond,
  size: JumpSize,
  intervals: [Interval; 2],
  spell: Spell,
) {
  var log = grounded_walk(600)
  for side in Foot.all {
    edit shoe = if side == :left { log.left } else { log.right }
    is_silent = side == spell.foot and spell.trouble is :lost

    // NOTES.md asks about a clock that goes back further than this while its checks are lost.
    setback = if is_silent { min(size, 15 * second) } else { size }
    if side == foot {
      jump(edit shoe, seconds, each(size, -setback, 60_000, -60_000))
    }

    (from, to) = (seconds / 5 - spell.before, seconds / 5 + spell.after)
    if side == spell.foot and spell.trouble is :slow(out, back) {
      delay(edit shoe.checks[from..to], out, back)
    }

    if is_silent { shoe.checks.remove_range(from, to) }
    shoe.checks.retain(check => check.answer / (5 * second) % intervals[Int(side)] == 0)
  }

  strides = laps.analyze(log).strides
  expect Tally.of(strides).airborne == 0

  // The clocks are trusted again by the end.
  expect strides.count(stride => stride.number == 1_190 and stride.verdict is :grounded(_)) == 2
}

// ## The pace of a lap with a jump

fn shoes_from_1000() -> Workout {
  shoe = SimulatedShoe { clock: SimulatedClock { zero: 1_000 * second } }
  Workout { left: shoe, right: shoe }
}

// A lap with no pace has 0.
fn paces(log: WalkLog) -> List<Int> { laps.analyze(log).laps.map(lap => lap.pace else 0) }

test "a clock's jump gives no false pace and no false fatigue" {
  var athlete = shoes_from_1000()
  athlete.slow_lap()
  for _ in 0..3 { athlete.fast_lap() }
  var log = athlete.log()
  jump(edit log.left, 271, 20 * second)
  expect paces(log) == [300, 250, 0, 250]

  report = summary.page(laps.analyze(log))
  expect report.contains("Pace:      Lifting starts at 4:10-4:14 /km (99% airborne).\n")
  expect report.contains("Fatigue:   At the same pace, gaps are no different in the 2nd half.\n")
}

// These are at 5:00, and lap n ends 120 n + 1 seconds into the walk.
fn five_laps(laps_from: Foot = :left) -> WalkLog {
  var athlete = shoes_from_1000()
  for _ in 0..5 { athlete.slow_lap() }
  athlete.log([laps_from])
}

// The collector's clock starts again, this many seconds into the walk.
fn restart(edit shoe: ShoeLog, seconds: Int) {
  for edit check in shoe.checks {
    if check.answer >= seconds * second {
      check = Check { ..check, run: 2, answer: check.answer - seconds * second }
    }
  }
}

// When both clocks jump, only the collector's can show it. After a restart, only the other shoe's.
type Culprit = one(Foot) | both | during_restart(Foot)

test "a lap has no pace if a clock jumps in it, and has its own if the checks rule that out" (
  culprit: Culprit,
  seconds: JumpSecond,
  size: JumpSize,
  intervals: [Interval; 2],
  lost: [CheckCount; 2],
  laps_from: Foot,
) {
  moved = each(size, -size)
  var log = five_laps(laps_from)

  // The checks leave the jump's time open, from `earliest` until `latest`.
  var earliest = seconds * second, latest = seconds * second
  var silences = List<Span>()
  for side in Foot.all {
    edit shoe = if side == :left { log.left } else { log.right }
    shoe.checks.retain(check => {
      fives = check.answer / (5 * second)
      fives % intervals[Int(side)] == 0 and (fives - seconds / 5).abs() >= lost[Int(side)]
    })

    if culprit is :one(foot) and foot != side { continue }
    if culprit is :one(_) | :both or culprit == :during_restart(side) {
      jump(edit shoe, seconds, moved)
    }

    next = shoe.checks.partition_point(check => check.answer < seconds * second)
    earliest = min(earliest, shoe.checks[next - 1].answer)
    latest = max(latest, shoe.checks[next].answer)
    silences.push(Span { low: shoe.checks[next - 1].answer, high: shoe.checks[next].answer })
    if culprit is :during_restart(_) { restart(edit shoe, seconds) }
  }

  // Clocks drift between one shoe's checks. Across a restart, each is also tied to the other
  // shoe's.
  (a, b) = (silences[0], silences[silences.size - 1])
  drifting = min(a.high - a.low, b.high - b.low)
    + if culprit is :during_restart(_) {
      (a.low - b.low).abs() + (a.high - b.high).abs()
    } else {
      0
    }

  could_be_drift = size <= drifting / 999 + 10

  // A lap can't be cleared if it has times that a clock may have shown twice.
  margin = second + if moved < 0 or culprit is :during_restart(_) { size } else { 0 }
  found = laps.analyze(log).laps
  expect laps_from == :right or found.size == 5
  for lap in found {
    (start, end) = ((120 * lap.number - 119) * second, (120 * lap.number + 1) * second)
    if start < seconds * second <= end {
      expect lap.pace is none or (could_be_drift and lap.pace is some(299..=301))
    } else if end < earliest - margin or latest + margin < start {
      expect lap.pace == 300
    } else {
      expect lap.pace is none or lap.pace == 300
    }
  }
}

test "a jump costs a lap its pace even if the other shoe has stopped checking" {
  foot = each(Foot.all)
  var log = five_laps(laps_from: foot)
  edit other = if foot == :left { log.right } else { log.left }
  other.checks.truncate(10)
  edit shoe = if foot == :left { log.left } else { log.right }
  jump(edit shoe, 300, 20 * second)
  restart(edit shoe, 100)

  // After the right clock's jump, nothing can put its laps on the left one.
  expect paces(log) == if foot == :left { [300, 300, 0, 300, 300] } else { [300, 300] }
}

test "a jump ten seconds from a lap's end leaves the lap next to it alone" {
  var log = five_laps()
  edit shoe = if each(Foot.all) == :left { log.left } else { log.right }
  jump(edit shoe, each(251, 351), 20 * second)
  expect paces(log) == [300, 300, 0, 300, 300]
}

test "a check that's far off costs just the lap that it was made in" {
  var log = five_laps()
  edit shoe = if each(Foot.all) == :left { log.left } else { log.right }
  error = each(-900, 900) * second
  check = shoe.checks[60]
  shoe.checks[60] = Check { ..check, sent: check.sent + error, received: check.received + error }
  expect paces(log) == [300, 300, 0, 300, 300]
}

test "a clock that goes back to before the walk doesn't cost the other laps their paces" {
  var log = five_laps()
  _ = log.left.splits.remove(2)  // It would end before it began, so the shoe can't report it.
  edit shoe = if each(Foot.all) == :left { log.left } else { log.right }
  jump(edit shoe, 300, -900 * second)
  expect paces(log) == [300, 300, 300, 300]
}

test "a right-shoe lap has no pace if the left clock goes back by more than its length" {
  var log = five_laps(laps_from: :right)
  jump(edit log.left, 300, -900 * second)
  expect laps.analyze(log).laps.filter(lap => lap.pace is none).map(lap => lap.number) == [3]
}

test "a right-shoe lap with an end near a jump isn't listed" {
  var log = five_laps(laps_from: :right)
  jump(edit log.right, 243, 20 * second)
  expect laps.analyze(log).laps.map(lap => lap.number) == [1, 4, 5]
}

test "a right clock that jumps far ahead during a restart costs the laps within that of it" {
  var log = five_laps()
  jump(edit log.right, 300, 100 * second)
  restart(edit log.left, 300)
  restart(edit log.right, 300)
  expect paces(log) == [300, 0, 0, 0, 300]
}

// ## Drift that only a pace allows

// The collector's clock runs fast by this many parts per million.
fn speed_up_collector(edit log: WalkLog, rate: Int) {
  for foot in Foot.all {
    edit shoe = if foot == :left { log.left } else { log.right }
    for edit check in shoe.checks { check.answer += (check.answer * rate).floor_div(1_000_000) }
  }
}

test "a collector's clock may be 1,000 parts per million off before it costs the paces" {
  var athlete = shoes_from_1000()
  athlete.slow_lap()
  athlete.fast_lap()
  var log = athlete.log()
  rate = each(200, 1_000, 1_010, 2_000)
  speed_up_collector(edit log, each(rate, -rate))
  expect paces(log) == if rate <= 1_000 { [300, 250] } else { [0, 0] }
}

test "a shoe that's 200 parts per million off leaves the paces, but no verdicts" {
  var athlete = shoes_from_1000()
  athlete.right.clock.rate = 200
  athlete.fast_lap()
  expect paces(athlete.log()) == [250]
  expect laps.analyze(athlete.log()).strides.all(stride => stride.verdict == :undecided(:no_clock))
}

test "between checks that are 5 seconds apart, a jump of 5 ms passes for drift" {
  var log = five_laps()
  edit shoe = if each(Foot.all) == :left { log.left } else { log.right }
  (size, pace) = each((5_000, 300), (5_020, 0))
  jump(edit shoe, 300, each(size, -size))
  expect paces(log) == [300, 300, pace, 300, 300]
}

type LooseRate = Int where -499 <= it <= 499

test "clocks within 1,000 parts per million cost no pace, whichever checks a restart loses" (
  rates: [LooseRate; 3],
  lost: [CheckCount; 2],
) {
  var athlete = shoes_from_1000()
  athlete.left.clock.rate = rates[0]
  athlete.right.clock.rate = rates[1]
  for _ in 0..3 { athlete.slow_lap() }
  var log = athlete.log()
  for foot in Foot.all {
    edit shoe = if foot == :left { log.left } else { log.right }
    restart(edit shoe, 180)
    shoe.checks.remove_range(36 - lost[Int(foot)], 36 + lost[Int(foot)])
  }

  speed_up_collector(edit log, rates[2])
  expect paces(log) == [300, 300, 300]
}

// ## Jumps that a shoe's own checks reveal

fn check_at(sent: Int, run: Int, answer: Int) -> Check {
  Check { sent, run, answer, received: sent + 2_000 }
}

fn contacts_from(touchdown: Int) -> List<Contact?> {
  [touchdown, touchdown + 500_000].map(at => some(Contact { touchdown: at, liftoff: at + 270_000 }))
}

test "a check from before a jump decides no stride after it" {
  first = check_at(10 * second, 1, 10_001_000)
  log = WalkLog {
    left: ShoeLog { contacts: contacts_from(45 * second), checks: [first] },
    right: ShoeLog {
      contacts: contacts_from(44_850_000),
      checks: [first, check_at(30 * second, 2, 5_001_000), check_at(40_100_000, 2, 15_001_000)],
    },
  }

  expect laps.analyze(log).strides.first_where(stride => stride.foot == :left)?.verdict
    == Verdict.undecided(:no_clock)
}

fn expect_nothing_false(log: WalkLog, lap_with_jump: Int) {
  analysis = laps.analyze(log)
  expect flights(log) == 0 and runs.find(analysis.strides).is_empty()
  expect finding(log, "Leg:") == "No stride was called airborne."
  expect finding(log, "Balance:") == "Neither leg's gaps stand out."
  for lap in analysis.laps {
    expect lap.pace == if lap.number == lap_with_jump { none } else { some(250) }
  }
}

test "a jump is heeded though the other shoe hasn't checked since the collector restarted" {
  var walk = Workout.steady(300)
  walk.restarts = [61 * second]
  walk.left.lose_checks(from: 61)
  walk.right.clock.jumps = [ClockJump { at: 105 * second, size: 100_000 }]
  expect_nothing_false(walk.log(), lap_with_jump: 1)
}

test "a jump is heeded though the other shoe's checks stopped long ago" {
  var walk = Workout.steady(800)
  walk.left.lose_checks(from: 61)
  walk.right.clock.jumps = [ClockJump { at: 665 * second, size: 100_000 }]
  expect_nothing_false(walk.log(), lap_with_jump: 7)
}

test "a jump is heeded though the other shoe's checks are slow" {
  var walk = Workout.steady(300)
  walk.left.slow_checks(50_000, 50_000)
  walk.right.clock.jumps = [ClockJump { at: 165 * second, size: 90_000 }]
  expect_nothing_false(walk.log(), lap_with_jump: 2)
}

test "a jump is heeded though the other clock makes the same one, and costs no stride far off" {
  var walk = Workout.steady(300)
  walk.left.clock.jumps = [ClockJump { at: 151 * second, size: 100_000 }]
  walk.right.clock.jumps = [ClockJump { at: 159 * second, size: 100_000 }]
  expect_nothing_false(walk.log(), lap_with_jump: 2)
  for stride in laps.analyze(walk.log()).strides[..1_199] {
    lifted = walk.contacts[simulator.step_of(stride)].liftoff
    expect stride.verdict is :grounded(_) or 100 * second <= lifted <= 220 * second
  }
}

test "a collector's clock that's 500 parts per million fast costs no stride its verdict" {
  var log = Workout.steady(300).log()
  speed_up_collector(edit log, 500)
  expect Tally.of(laps.analyze(log).strides).grounded == 1_199
}

// Returns each verdict's name, for the strides that lift between these two true seconds.
fn verdicts_between(walk: Workout, from: Int, to: Int) -> List<Text> {
  lifted = laps.analyze(walk.log()).strides.filter(stride => {
    from * second <= walk.contacts[simulator.step_of(stride)].liftoff < to * second
  })

  names = lifted.map(stride => match stride.verdict {
    :undecided(doubt) => "{figures.reason(doubt)}"
    else => "{stride.verdict.kind().name}"
  })

  Set.of(names).keys()
}

test "after a jump, it takes a check from the other shoe too" {
  var walk = Workout.steady(400)
  foot = each(Foot.all)
  walk.shoe(foot).clock.jumps = [ClockJump { at: 105 * second, size: 100_000 }]
  walk.shoe(foot.other()).lose_checks(from: 101, to: 200)
  expect verdicts_between(walk, 300, 419) == ["grounded"]

  walk.shoe(foot.other()).lose_checks(from: 101)
  expect verdicts_between(walk, 20, 99) == ["grounded"]
  expect verdicts_between(walk, 100, 419) == ["no clock"]
}

test "a clock that goes back while its own checks are lost puts nobody in the air" {
  var walk = Workout.steady(600)
  edit shoe = walk.shoe(each(Foot.all))
  shoe.clock.jumps = [ClockJump { at: 300_100_000, size: -each(60_100_000, 160_100_000) }]
  (from, to) = each((291, 500), (311, 9_999), (0, 290))
  shoe.lose_checks(from, to)
  expect flights(walk.log()) == 0
}

test "the strides between two checks are no clock, though slow checks misplace the nearest" {
  var walk = Workout.steady(400)
  walk.right.clock.jumps = [ClockJump { at: 150_100_000, size: 60_000 }]
  (out, back) = each((477_925, 0), (0, 477_925))
  walk.left.slow_checks(out, back)
  expect verdicts_between(walk, 150, 160) == ["no clock"]
}

test "a clock that jumps far ahead during a restart costs only the strides around it" {
  var walk = Workout.steady(400)
  walk.restarts = [205 * second]
  walk.shoe(each(Foot.all)).clock.jumps = [ClockJump { at: 205 * second, size: 3_600 * second }]
  expect verdicts_between(walk, 20, 160) == ["grounded"]
  expect verdicts_between(walk, 200, 210) == ["no clock"]
  expect verdicts_between(walk, 250, 419) == ["grounded"]
}

test "a contact that lasts from one side of a jump to the other decides no stride" {
  var walk = Workout.steady(300)
  for foot in Foot.all {
    walk.shoe(foot).clock.jumps = [ClockJump { at: 155 * second, size: 100_000 }]
  }

  // She stands from 145 s, and lifts the left foot at 159.9 s and the right at 160.3 s.
  walk.contacts[500].liftoff = 159_900_000
  walk.contacts[501].liftoff = 160_300_000
  walk.contacts.remove_range(502, 560)
  expect verdicts_between(walk, 150, 160) == ["no clock"]
}

type Phase = Int where 0 <= it < 10 * second
type WalkSecond = Int where 0 <= it <= 450

// One shoe's checks come later by `phase`, and are in trouble from one of `ends` until the other.
data Checking { phase: Phase, ends: [WalkSecond; 2], trouble: Trouble }

fn SimulatedShoe.check_as(edit self, checking: Checking) {
  @first_check += checking.phase
  (from, to) = (min(checking.ends[0], checking.ends[1]), max(checking.ends[0], checking.ends[1]))
  match checking.trouble {
    :lost => @lose_checks(from, to)
    :slow(out, back) => @slow_checks(out, back, from, to)
  }
}

// Returns the runs in which the shoe has a check that's answered from `from` until `to`.
fn Workout.runs_checked(self, foot: Foot, from: Int = 0, to: Int = 999 * second) -> Set<Int> {
  answers = @exchanges(foot).map(exchange => exchange.at + exchange.out)
  Set.of(answers.filter(time => from <= time <= to).map(time => @run_at(time)))
}

// Returns the true times of the shoe's checks on each side of its jump, if they surely contradict
// each other.
fn Workout.revealed(self, foot: Foot) -> Span? {
  ClockJump { at, size } = try @shoe(foot).clock.jumps.first()
  exchanges = @exchanges(foot)
  before = try exchanges.last_where(exchange => exchange.at + exchange.out + exchange.back < at)
  after = try exchanges.first_where(exchange => exchange.at >= at)
  between = Span { low: before.at + before.out, high: after.at + after.out }
  doubt = if @run_at(between.low) == @run_at(between.high) {
    (between.high - between.low) / 999 + before.out + before.back + after.out + after.back + 100
  } else {
    // The other shoe has to span the restart with a steady clock, and may be slow and seldom.
    if @runs_checked(foot.other()).size < 2 or not @shoe(foot.other()).clock.jumps.is_empty() {
      return none
    }

    5 * second
  }

  if size.abs() > doubt { between } else { none }
}

test "no stride is decided across a jump that's revealed, whatever else is slow, lost or jumps" (
  jumpers: [Foot; 2],
  seconds: [JumpSecond; 2],
  size: JumpSize,
  checking: [Checking; 2],
  restart: WalkSecond?,
) {
  var walk = Workout.steady(400)
  if restart is some(at) { walk.restarts = [at * second + 500_000] }
  moved = each(size, -size, 100_000, -100_000)
  for at, foot in jumpers {
    walk.shoe(foot).clock.jumps = [ClockJump { at: seconds[at] * second + 100_000, size: moved }]
  }

  for foot in Foot.all {
    walk.shoe(foot).clock.zero = 1_000 * second
    walk.shoe(foot).check_as(checking[Int(foot)])
  }

  // README.md warns of a jump that no check reveals.
  if jumpers.any(foot => walk.revealed(foot) is none) { return }

  log = walk.log()
  is_whole = Foot.all.all(foot => not log.shoe(foot).contacts.has(none))
  for stride in laps.analyze(log).strides {
    lifted = walk.contacts[simulator.step_of(stride)].liftoff
    var from = 0, to = 999 * second  // the stride's side of the jumps
    for between in jumpers.filter_map(foot => walk.revealed(foot)) {
      if between.low < lifted < between.high and lifted < 420 * second {
        expect stride.verdict == :undecided(:no_clock)
          or (not is_whole and stride.verdict == :undecided(:no_report))
      }

      if between.high <= lifted { from = max(from, between.high) }
      if lifted <= between.low { to = min(to, between.low) }
    }

    if stride.verdict.gap() is none { continue }
    expect walk.runs_checked(:left, from, to).has_any(walk.runs_checked(:right, from, to))
    if stride.verdict is :grounded(gap) { expect gap.low <= -20_000 <= gap.high }
    expect stride.verdict is not :airborne(_)
  }
}

test "a revealed jump costs its lap the pace, whichever runs the other shoe checked in" (
  foot: Foot,
  seconds: JumpSecond,
  size: JumpSize,
  restart: JumpSecond,
  is_silent_first: Bool,
) {
  var walk = Workout.steady(400)
  walk.restarts = [restart * second + 500_000]
  walk.shoe(foot).clock.zero = 1_000 * second
  walk.shoe(foot).clock.jumps = [
    ClockJump { at: seconds * second + 100_000, size: each(size, -size) },
  ]
  (from, to) = if is_silent_first { (0, restart + 1) } else { (restart + 1, 9_999) }
  walk.shoe(foot.other()).lose_checks(from, to)
  between = walk.revealed(foot) else return

  for lap in laps.analyze(walk.log()).laps {
    (start, end) = ((100 * lap.number - 80) * second, (100 * lap.number + 20) * second)
    margin = second + if foot == :left { size } else { 0 }
    if start <= seconds * second < end {
      expect lap.pace is none
    } else if end < between.low - margin or between.high + margin < start {
      expect lap.pace == 250
    }
  }
}
