import ./analysis { analyze }
import ./figures
import ./readouts { finding, lap_rows }
import ./runs
import ./simulator { ClockJump, LongDelay, second, SimulatedClock, SimulatedShoe, Workout }
import ./summary
import ./tallies { Tally }
import ./verdicts { Verdict }

// Both shoes show 1,000 seconds more than the truth, which leaves room to go back.
fn shoes_from_1000(delay: Int = 0) -> Workout {
  shoe = SimulatedShoe { clock: SimulatedClock { zero: 1_000 * second }, out: delay, back: delay }
  Workout { left: shoe, right: shoe }
}

fn grounded_walk(seconds: Int) -> Workout {
  var workout = shoes_from_1000(delay: 1_000)
  workout.walk(4 * seconds, gap: -20)
  workout
}

// These are at 5:00, and lap n ends 120 n + 1 seconds into the walk.
fn five_laps() -> Workout {
  var workout = shoes_from_1000()
  for _ in 0..5 { workout.slow_lap() }
  workout
}

fn flights(log: WalkLog) -> Int { Tally.of(analyze(log).strides).airborne }

// A lap with no pace has 0.
fn paces(log: WalkLog) -> List<Int> { analyze(log).laps().map(lap => lap.pace else 0) }

// Returns each verdict's name, for the strides that lift between these two true seconds.
fn verdicts_between(workout: Workout, from: Int, to: Int) -> List<Text> {
  lifted = analyze(workout.log()).strides.filter(stride => {
    from * second <= workout.contacts[simulator.step_of(stride)].liftoff < to * second
  })

  names = lifted.map(stride => match stride.verdict {
    :undecided(doubt) => "{figures.reason(doubt)}"
    else => "{stride.verdict.kind().name}"
  })

  Set.of(names).keys()
}

type JumpSecond = Int where 150 <= it <= 250
type JumpSize = Int where 60_000 <= it <= 100 * second  // No gap takes it for drift.
type Interval = Int where 1 <= it <= 6                  // in fives of seconds
type CheckCount = Int where 0 <= it <= 16

// One shoe's checks are lost or slow for a while, on both sides of the jump.
data BadPatch { foot: Foot, before: CheckCount, after: CheckCount, trouble: Trouble }
type Trouble = lost | slow(out: LongDelay, back: LongDelay)

type Phase = Int where 0 <= it < 10 * second
type WalkSecond = Int where 0 <= it <= 450

// One shoe's checks come later by `phase`, and are in trouble from one of `ends` until the other.
data Checking { phase: Phase, ends: [WalkSecond; 2], trouble: Trouble }

fn SimulatedShoe.check_as(edit self, checking: Checking) {
  @first_check += checking.phase
  (from, to) = (min(checking.ends[0], checking.ends[1]), max(checking.ends[0], checking.ends[1]))
  match checking.trouble {
    :lost => @lose_checks(from, to)
    :slow(out, back) => @slow_checks(out, back, from, to)
  }
}

// Returns the runs in which the shoe has a check that's answered from `from` until `to`.
fn Workout.runs_checked(self, foot: Foot, from: Int = 0, to: Int = 999 * second) -> Set<Int> {
  answers = @exchanges(foot).map(exchange => exchange.at + exchange.out)
  Set.of(answers.filter(time => from <= time <= to).map(time => @run_at(time)))
}

// Returns the true times of the shoe's checks on each side of its jump, if they surely contradict
// each other.
fn Workout.revealed(self, foot: Foot) -> Span? {
  ClockJump { at, size } = try @shoe(foot).clock.jumps.first()
  exchanges = @exchanges(foot)
  before = try exchanges.last_where(exchange => exchange.at + exchange.out + exchange.back < at)
  after = try exchanges.first_where(exchange => exchange.at >= at)
  between = Span { low: before.at + before.out, high: after.at + after.out }
  doubt = if @run_at(between.low) == @run_at(between.high) {
    (between.high - between.low) / 999 + before.out + before.back + after.out + after.back + 100
  } else {
    // The other shoe has to span the restart with a steady clock, and may be slow and seldom.
    if @runs_checked(foot.other()).size < 2 or not @shoe(foot.other()).clock.jumps.is_empty() {
      return none
    }

    5 * second
  }

  if size.abs() > doubt { between } else { none }
}

// ## Verdicts

test "a clock that jumps while its checks are being lost puts nobody in the air" {
  var workout = grounded_walk(400)
  workout.jump_between_contacts(:right, 65, 40_000)
  workout.right.lose_checks(from: 65, to: 245)
  expect flights(workout.log()) == 0
}

test "a clock that jumps while its checks are slow puts nobody in the air" {
  var workout = grounded_walk(400)
  workout.jump_between_contacts(:right, 65, 40_000)
  workout.right.slow_checks(51_000, 51_000, from: 65, to: 165)
  expect flights(workout.log()) == 0
}

test "a left clock that goes back by a minute puts nobody in the air" {
  var workout = grounded_walk(400)
  workout.jump_between_contacts(:left, 200, -60_100_000)
  expect flights(workout.log()) == 0
}

test "a jump between good checks puts nobody in the air, however the checks are spaced" (
  foot: Foot,
  seconds: JumpSecond,
  size: JumpSize,
  intervals: [Interval; 2],
  patch: BadPatch,
) {
  var workout = grounded_walk(600)
  for side in Foot.all { workout.shoe(side).check_period *= intervals[Int(side)] }
  (from, to) = (5 * (seconds / 5 - patch.before), 5 * (seconds / 5 + patch.after))
  match patch.trouble {
    :lost => workout.shoe(patch.foot).lose_checks(from, to)
    :slow(out, back) => workout.shoe(patch.foot).slow_checks(1_000 + out, 1_000 + back, from, to)
  }

  // README.md warns of a clock that goes far back while its own checks are lost.
  is_silent = foot == patch.foot and patch.trouble is :lost
  setback = if is_silent { min(size, 15 * second) } else { size }
  workout.jump_between_contacts(foot, seconds, each(size, -setback, 60_000, -60_000))

  strides = analyze(workout.log()).strides
  expect Tally.of(strides).airborne == 0

  // The clocks are trusted again by the end.
  expect strides.count(stride => stride.number == 1_190 and stride.verdict is :grounded(_)) == 2
}

fn check_at(sent: Int, run: Int, answer: Int) -> Check {
  Check { sent, run, answer, received: sent + 2_000 }
}

fn contacts_from(touchdown: Int) -> List<Contact?> {
  [touchdown, touchdown + 500_000].map(at => some(Contact { touchdown: at, liftoff: at + 270_000 }))
}

test "a check from before a jump decides no stride after it" {
  first = check_at(10 * second, 1, 10_001_000)
  log = WalkLog {
    left: ShoeLog { contacts: contacts_from(45 * second), checks: [first] },
    right: ShoeLog {
      contacts: contacts_from(44_850_000),
      checks: [first, check_at(30 * second, 2, 5_001_000), check_at(40_100_000, 2, 15_001_000)],
    },
  }

  expect analyze(log).strides.first_where(stride => stride.foot == :left)?.verdict
    == Verdict.undecided(:no_clock)
}

test "after a jump, it takes a check from the other shoe too" {
  var workout = Workout.steady(400)
  foot = each(Foot.all)
  workout.shoe(foot).clock.jumps = [ClockJump { at: 105 * second, size: 100_000 }]
  workout.shoe(foot.other()).lose_checks(from: 101, to: 200)
  expect verdicts_between(workout, 300, 419) == ["grounded"]

  workout.shoe(foot.other()).lose_checks(from: 101)
  expect verdicts_between(workout, 20, 99) == ["grounded"]
  expect verdicts_between(workout, 100, 419) == ["no clock"]
}

test "a clock that goes back while its own checks are lost puts nobody in the air" {
  var workout = Workout.steady(600)
  edit shoe = workout.shoe(each(Foot.all))
  shoe.clock.jumps = [ClockJump { at: 300_100_000, size: -each(60_100_000, 160_100_000) }]
  (from, to) = each((291, 500), (311, 9_999), (0, 290))
  shoe.lose_checks(from, to)
  expect flights(workout.log()) == 0
}

test "the strides between two checks are no clock, though slow checks misplace the nearest" {
  var workout = Workout.steady(400)
  workout.right.clock.jumps = [ClockJump { at: 150_100_000, size: 60_000 }]
  (out, back) = each((477_925, 0), (0, 477_925))
  workout.left.slow_checks(out, back)
  expect verdicts_between(workout, 150, 160) == ["no clock"]
}

test "a clock that jumps far ahead during a restart costs only the strides around it" {
  var workout = Workout.steady(400)
  workout.restarts = [205 * second]
  workout.shoe(each(Foot.all)).clock.jumps = [ClockJump { at: 205 * second, size: 3_600 * second }]
  expect verdicts_between(workout, 20, 160) == ["grounded"]
  expect verdicts_between(workout, 200, 210) == ["no clock"]
  expect verdicts_between(workout, 250, 419) == ["grounded"]
}

test "a contact that lasts from one side of a jump to the other decides no stride" {
  var workout = Workout.steady(300)
  for foot in Foot.all {
    workout.shoe(foot).clock.jumps = [ClockJump { at: 155 * second, size: 100_000 }]
  }

  // She stands from 145 s, and lifts the left foot at 159.9 s and the right at 160.3 s.
  workout.contacts[500].liftoff = 159_900_000
  workout.contacts[501].liftoff = 160_300_000
  workout.contacts.remove_range(502, 560)
  expect verdicts_between(workout, 150, 160) == ["no clock"]
}

test "no stride is decided across a jump that's revealed, whatever else is slow, lost or jumps" (
  jumpers: [Foot; 2],
  seconds: [JumpSecond; 2],
  size: JumpSize,
  checking: [Checking; 2],
  restart: WalkSecond?,
) {
  var workout = Workout.steady(400)
  if restart is some(at) { workout.restarts = [at * second + 500_000] }
  moved = each(size, -size, 100_000, -100_000)
  for at, foot in jumpers {
    workout.shoe(foot).clock.jumps = [ClockJump { at: seconds[at] * second + 100_000, size: moved }]
  }

  for foot in Foot.all {
    workout.shoe(foot).clock.zero = 1_000 * second
    workout.shoe(foot).check_as(checking[Int(foot)])
  }

  // README.md warns of a jump that no check reveals.
  if jumpers.any(foot => workout.revealed(foot) is none) { return }

  log = workout.log()
  is_whole = Foot.all.all(foot => not log.shoe(foot).contacts.has(none))
  for stride in analyze(log).strides {
    lifted = workout.contacts[simulator.step_of(stride)].liftoff
    var from = 0, to = 999 * second  // the stride's side of the jumps
    for between in jumpers.filter_map(foot => workout.revealed(foot)) {
      if between.low < lifted < between.high and lifted < 420 * second {
        expect stride.verdict == :undecided(:no_clock)
          or (not is_whole and stride.verdict == :undecided(:no_report))
      }

      if between.high <= lifted { from = max(from, between.high) }
      if lifted <= between.low { to = min(to, between.low) }
    }

    if stride.verdict.gap() is none { continue }
    expect workout.runs_checked(:left, from, to).has_any(workout.runs_checked(:right, from, to))
    if stride.verdict is :grounded(gap) { expect gap.low <= -20_000 <= gap.high }
    expect stride.verdict is not :airborne(_)
  }
}

// ## Paces

test "a clock's jump gives no false pace and no false fatigue" {
  var workout = shoes_from_1000()
  workout.slow_lap()
  for _ in 0..3 { workout.fast_lap() }
  workout.jump_between_contacts(:left, 271, 20 * second)
  log = workout.log()
  expect paces(log) == [300, 250, 0, 250]

  report = summary.page(analyze(log))
  expect report.contains("Pace:      Lifting starts at 4:10-4:14 /km (99% airborne).\n")
  expect report.contains("Fatigue:   At the same pace, gaps are no different in the 2nd half.\n")
}

// When both clocks jump, only the collector's can show it. After a restart, only the other shoe's.
type Culprit = one(Foot) | both | during_restart(Foot)

test "a lap has no pace if a clock jumps in it, and has its own if the checks rule that out" (
  culprit: Culprit,
  seconds: JumpSecond,
  size: JumpSize,
  intervals: [Interval; 2],
  lost: [CheckCount; 2],
  laps_from: Foot,
) {
  moved = each(size, -size)
  var workout = five_laps()
  if culprit is :during_restart(_) { workout.restarts = [seconds * second] }

  // The checks leave the jump's time open, from `earliest` until `latest`.
  var earliest = seconds * second, latest = seconds * second
  var silences = List<Span>()
  for i, side in Foot.all {
    workout.shoe(side).check_period *= intervals[i]
    workout.shoe(side).lose_checks(5 * (seconds / 5 - lost[i] + 1), 5 * (seconds / 5 + lost[i]))
    if culprit is :one(foot) and foot != side { continue }
    if culprit is :one(_) | :both or culprit == :during_restart(side) {
      workout.jump_between_contacts(side, seconds, moved)
    }

    times = workout.exchanges(side).map(exchange => exchange.at)
    next = times.partition_point(time => time < seconds * second)
    earliest = min(earliest, times[next - 1])
    latest = max(latest, times[next])
    silences.push(Span { low: times[next - 1], high: times[next] })
  }

  // Clocks drift between one shoe's checks. Across a restart, each is also tied to the other
  // shoe's.
  (a, b) = (silences[0], silences[silences.size - 1])
  drifting = min(a.high - a.low, b.high - b.low)
    + if culprit is :during_restart(_) {
      (a.low - b.low).abs() + (a.high - b.high).abs()
    } else {
      0
    }

  could_be_drift = size <= drifting / 999 + 10

  // A lap can't be cleared if it has times that a clock may have shown twice.
  margin = second + if moved < 0 or culprit is :during_restart(_) { size } else { 0 }
  found = analyze(workout.log([laps_from])).laps()
  expect laps_from == :right or found.size == 5
  for lap in found {
    (start, end) = ((120 * lap.number - 119) * second, (120 * lap.number + 1) * second)
    if start < seconds * second <= end {
      expect lap.pace is none or (could_be_drift and lap.pace is some(299..=301))
    } else if end < earliest - margin or latest + margin < start {
      expect lap.pace == 300
    } else {
      expect lap.pace is none or lap.pace == 300
    }
  }
}

test "a revealed jump costs its lap the pace, whichever runs the other shoe checked in" (
  foot: Foot,
  seconds: JumpSecond,
  size: JumpSize,
  restart: JumpSecond,
  is_silent_first: Bool,
) {
  var workout = Workout.steady(400)
  workout.restarts = [restart * second + 500_000]
  workout.shoe(foot).clock.zero = 1_000 * second
  workout.shoe(foot).clock.jumps = [
    ClockJump { at: seconds * second + 100_000, size: each(size, -size) },
  ]
  (from, to) = if is_silent_first { (0, restart + 1) } else { (restart + 1, 9_999) }
  workout.shoe(foot.other()).lose_checks(from, to)
  between = workout.revealed(foot) else return

  for lap in analyze(workout.log()).laps() {
    (start, end) = ((100 * lap.number - 80) * second, (100 * lap.number + 20) * second)
    margin = second + if foot == :left { size } else { 0 }
    if start <= seconds * second < end {
      expect lap.pace is none
    } else if end < between.low - margin or between.high + margin < start {
      expect lap.pace == 250
    }
  }
}

test "a jump costs a lap its pace even if the other shoe has stopped checking" {
  foot = each(Foot.all)
  var workout = five_laps()
  workout.shoe(foot.other()).lose_checks(from: 50)
  workout.restarts = [100 * second]
  workout.jump_between_contacts(foot, 300, 20 * second)

  // After the right clock's jump, nothing can put its laps on the left one.
  expect paces(workout.log(laps_from: [foot]))
    == if foot == :left { [300, 300, 0, 300, 300] } else { [300, 300] }
}

test "a jump ten seconds from a lap's end leaves the lap next to it alone" {
  var workout = five_laps()
  workout.jump_between_contacts(each(Foot.all), each(251, 351), 20 * second)
  expect paces(workout.log()) == [300, 300, 0, 300, 300]
}

test "a check that's far off costs just the lap that it was made in" {
  var log = five_laps().log()
  error = each(-900, 900) * second
  edit check = log.shoe(each(Foot.all)).checks[60]
  check = Check { ..check, sent: check.sent + error, received: check.received + error }
  expect paces(log) == [300, 300, 0, 300, 300]
}

test "a clock that goes back to before the walk doesn't cost the other laps their paces" {
  var workout = five_laps()
  workout.jump_between_contacts(each(Foot.all), 300, -900 * second)
  var log = workout.log()
  log.left.splits.retain(((number, _)) => number != 3)  // This is the lap with the jump.
  expect paces(log) == [300, 300, 300, 300]
}

test "a right-shoe lap has no pace if the left clock goes back by more than its length" {
  var workout = five_laps()
  workout.jump_between_contacts(:left, 300, -900 * second)
  found = analyze(workout.log(laps_from: [:right])).laps()
  expect found.filter(lap => lap.pace is none).map(lap => lap.number) == [3]
}

test "a right-shoe lap with an end near a jump isn't listed" {
  var workout = five_laps()
  workout.jump_between_contacts(:right, 243, 20 * second)
  expect analyze(workout.log(laps_from: [:right])).laps().map(lap => lap.number) == [1, 4, 5]
}

test "a right clock that jumps far ahead during a restart costs the laps within that of it" {
  var workout = five_laps()
  workout.restarts = [300 * second]
  workout.jump_between_contacts(:right, 300, 100 * second)
  expect paces(workout.log()) == [300, 0, 0, 0, 300]
}

// ## Both together

fn expect_nothing_false(log: WalkLog, lap_with_jump: Int) {
  analysis = analyze(log)
  expect flights(log) == 0 and runs.find(analysis.strides).is_empty()
  expect finding(log, "Leg:") == "No stride was called airborne."
  expect finding(log, "Balance:") == "Neither leg's gaps stand out."
  for lap in analysis.laps() {
    expect lap.pace == if lap.number == lap_with_jump { none } else { some(250) }
  }
}

test "a jump is heeded though the other shoe hasn't checked since the collector restarted" {
  var workout = Workout.steady(300)
  workout.restarts = [61 * second]
  workout.left.lose_checks(from: 61)
  workout.right.clock.jumps = [ClockJump { at: 105 * second, size: 100_000 }]
  expect_nothing_false(workout.log(), lap_with_jump: 1)
}

test "a jump is heeded though the other shoe's checks stopped long ago" {
  var workout = Workout.steady(800)
  workout.left.lose_checks(from: 61)
  workout.right.clock.jumps = [ClockJump { at: 665 * second, size: 100_000 }]
  expect_nothing_false(workout.log(), lap_with_jump: 7)
}

test "a jump is heeded though the other shoe's checks are slow" {
  var workout = Workout.steady(300)
  workout.left.slow_checks(50_000, 50_000)
  workout.right.clock.jumps = [ClockJump { at: 165 * second, size: 90_000 }]
  expect_nothing_false(workout.log(), lap_with_jump: 2)
}

test "a jump is heeded though the other clock makes the same one, and costs no stride far off" {
  var workout = Workout.steady(300)
  workout.left.clock.jumps = [ClockJump { at: 151 * second, size: 100_000 }]
  workout.right.clock.jumps = [ClockJump { at: 159 * second, size: 100_000 }]
  expect_nothing_false(workout.log(), lap_with_jump: 2)
  for stride in analyze(workout.log()).strides[..1_199] {
    lifted = workout.contacts[simulator.step_of(stride)].liftoff
    expect stride.verdict is :grounded(_) or 100 * second <= lifted <= 220 * second
  }
}

// Returns each lap's pace, and its counts of grounded, airborne and undecided strides.
fn laps_shown(log: WalkLog) -> List<Text> {
  lap_rows(analyze(log)).map(row => "{row[2]} {row[4..7].join(" ")}")
}

test "each of two jumps costs just its own lap, whether or not one clock makes both" {
  var workout = Workout.steady(800)
  workout.shoe(each(Foot.all)).clock.jumps.push(ClockJump { at: 165 * second, size: 100_000 })
  workout.right.clock.jumps.push(ClockJump { at: 565 * second, size: -100_000 })
  log = workout.log()
  shown = laps_shown(log)
  expect shown[0] == "4:10 399 0 0"
  for lap in [2, 6] { expect shown[lap - 1] == "- 118 0 282" }
  for lap in [3, 4, 5, 7, 8] { expect shown[lap - 1] == "4:10 400 0 0" }
  expect flights(log) == 0
  expect finding(log, "Undecided:") == "564 no clock, 1 no report"
}

test "a jump between two restarts is placed, though the other shoe made no check between them" {
  var workout = Workout.steady(600)
  workout.restarts = [135 * second, 385 * second]
  workout.left.lose_checks(from: 135, to: 385)
  workout.right.clock.jumps = [ClockJump { at: 265 * second, size: 100_000 }]
  log = workout.log()
  expect paces(log) == [250, 250, 0, 250, 250, 250]
  expect lap_rows(analyze(log))[..6].map(row => row[4]).join(" ") == "318 0 0 0 399 400"
  expect finding(log, "Undecided:") == "1282 no clock, 1 no report"
}

// ## Where drift ends and a jump begins

test "a collector's clock may be 1,000 parts per million off before it costs the paces" {
  var workout = shoes_from_1000()
  workout.slow_lap()
  workout.fast_lap()
  rate = each(200, 1_000, 1_010, 2_000)
  workout.collector.rate = each(rate, -rate)
  expect paces(workout.log()) == if rate <= 1_000 { [300, 250] } else { [0, 0] }
}

test "a collector's clock that's 500 parts per million fast costs no stride its verdict" {
  var workout = Workout.steady(300)
  workout.collector.rate = 500
  expect Tally.of(analyze(workout.log()).strides).grounded == 1_199
}

test "a shoe that's 200 parts per million off leaves the paces, but no verdicts" {
  var workout = shoes_from_1000()
  workout.right.clock.rate = 200
  workout.fast_lap()
  expect paces(workout.log()) == [250]
  expect analyze(workout.log()).strides.all(stride => stride.verdict == :undecided(:no_clock))
}

test "between checks that are 5 seconds apart, a jump of 5 ms passes for drift" {
  var workout = five_laps()
  (size, pace) = each((5_000, 300), (5_020, 0))
  workout.jump_between_contacts(each(Foot.all), 300, each(size, -size))
  expect paces(workout.log()) == [300, 300, pace, 300, 300]
}

type LooseRate = Int where -499 <= it <= 499

test "clocks within 1,000 parts per million cost no pace, whichever checks a restart loses" (
  rates: [LooseRate; 3],
  lost: [CheckCount; 2],
) {
  var workout = shoes_from_1000()
  for _ in 0..3 { workout.slow_lap() }
  workout.restarts = [180 * second]
  workout.collector.rate = rates[2]
  for i, foot in Foot.all {
    workout.shoe(foot).clock.rate = rates[i]
    workout.shoe(foot).lose_checks(from: 180 - 5 * lost[i], to: 180 + 5 * lost[i])
  }

  expect paces(workout.log()) == [300, 300, 300]
}
