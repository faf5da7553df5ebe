import ./analysis { analyze }
import ./readouts { stride_rows }
import ./reports { WalkLog }
import ./simulator {
  Delay, foot_of, GapMicros, lose_step, mistime, second, SimulatedShoe, steady_lap, Workout,
}
import ./tallies { Tally }

fn strides_of(log: WalkLog) -> List<Stride> { analyze(log).strides }

fn log_of(gap_micros: [Int]) -> WalkLog {
  var workout = Workout.with_realistic_shoes()
  workout.walk_exactly(gap_micros)
  workout.log()
}

fn names(strides: [Stride]) -> Text {
  strides.map(stride => "{stride.foot.letter}{stride.number}").join(" ")
}

test "the feet take turns, and a lost stride keeps its place" {
  var log = log_of(List.filled(8, -20_000))
  for step in [2, 3, 4] { lose_step(edit log, step) }
  expect names(strides_of(log)) == "L1 R1 L2 R2 L3 R3 L4 R4"
}

test "verdicts match the true gaps, whatever is lost and however lopsided the network is" (
  steps: List<(GapMicros, u8)>,
  delays: [Delay; 4],
) {
  var workout = Workout.with_shoes(delays, rates: [49, -49])
  workout.walk_exactly(steps.map(step => Int(step.0)))
  has_arrived = steps.map(step => step.1 % 5 != 1)
  var log = workout.log()
  for step, arrived in has_arrived {
    if not arrived { lose_step(edit log, step) }
  }

  strides = strides_of(log)
  expect strides.size == steps.size
  margin = delays.sum() + 4_000
  for stride in strides {
    step = simulator.step_of(stride)
    gap = Int(steps[step].0)
    if stride.verdict.gap() is some(span) { expect span.low <= gap <= span.high }
    if stride.verdict is :airborne(_) { expect gap > 0 }
    if stride.verdict is :grounded(_) { expect gap <= 0 }

    // A clear stride isn't left undecided if the reports around it arrived.
    if gap < -margin and [0, 1].all(n => has_arrived.get(step + n) == true) {
      expect stride.verdict is :grounded(_)
    }

    if gap > margin and [-1, 0, 1, 2].all(n => has_arrived.get(step + n) == true) {
      expect stride.verdict is :airborne(_)
    }
  }
}

test "at any limit, verdicts match the true gaps, and a higher one makes no more visible" (
  steps: List<(GapMicros, u8)>,
  delays: [Delay; 4],
  limits: [Limit; 2],
) {
  var workout = Workout.with_shoes(delays, rates: [49, -49])
  workout.walk_exactly(steps.map(step => step.0 + 50_000))
  var log = workout.log()
  for step, (_, luck) in steps {
    if luck % 5 == 1 { lose_step(edit log, step) }
  }

  plain = analyze(log)
  limit = min(limits[0], limits[1])
  (seen, higher) = (plain.over(limit), plain.over(max(limits[0], limits[1])))
  expect names(seen.strides) == names(plain.strides)
  for at, stride in seen.strides {
    excess = steps[simulator.step_of(stride)].0 + 50_000 - 1_000 * limit
    expect stride.verdict.gap() == plain.strides[at].verdict.gap()
    if higher.strides[at].verdict is :airborne(_) { expect stride.verdict is :airborne(_) }
    gap = stride.verdict.gap() else continue
    match stride.verdict.kind() {
      :airborne => expect excess > 0
      :grounded => expect excess <= 0
      :undecided => expect excess.abs() <= 2 * gap.uncertainty()
    }
  }
}

test "a long flight isn't unseen, even if the clocks measure it to a contact that had ended" {
  for delay in 0..=600_000 by 10_000 {
    var workout = Workout { right: SimulatedShoe { out: delay } }
    workout.lap_of(20, [90, 20])
    seen = analyze(workout.log()).over(40)
    expect Tally.of(tallies.of_leg(seen.strides, :left)).grounded == 0
  }
}

test "the stride after a lost contact can still be grounded" {
  var log = log_of([0, -4_001, 0])
  lose_step(edit log, 0)
  expect strides_of(log)[0] is Stride { foot: :right, number: 1, verdict: :grounded(_), .. }
}

test "no pattern of lost reports puts a grounded walker in the air" {
  whole = log_of(List.filled(10, -20_000))
  for pattern in 0..1_024 {
    var log = copy whole
    for step in 0..10 {
      if ((pattern >> step) & 1) == 1 { lose_step(edit log, step) }
    }

    tally = Tally.of(strides_of(log))
    expect tally.airborne == 0 and tally.grounded + tally.undecided == 10
  }
}

test "until both shoes have checked their clocks, every stride is undecided" {
  var log = log_of(List.filled(6, 40_000))
  log.right.checks.clear()
  expect strides_of(log).map(stride => stride.verdict)
    == List.filled(6, Verdict.undecided(:no_clock))
}

test "a stride that's next to an untrusted contact is incomplete" {
  var log = steady_lap(40, gap: -20)
  mistime(edit log, 20, 900 * second, 900 * second)
  grounded = strides_of(log).filter(stride => stride.verdict is :grounded(_))
  expect names(grounded.filter(stride => not stride.is_complete)) == "L1 L10 R11 L20"
}

// ## Contacts that a sensor misses

// Returns the stride's gap, uncertainty and verdict, as STRIDES lists them.
fn listed(log: WalkLog, name: Str) -> Text {
  rows = stride_rows(analyze(log))
  row = rows.first_where(other => other[0] == name) else panic("it's listed")
  row[3..].join(" ")
}

fn slow_lap() -> WalkLog {
  var workout = Workout {}
  workout.slow_lap()
  workout.log()
}

test "a contact that both sensors miss isn't a flight" {
  var log = slow_lap()
  _ = log.left.contacts.remove(49)
  _ = log.right.contacts.remove(49)
  expect listed(log, "R49") == "- - undecided (out of step)"
  expect Tally.of(strides_of(log)).airborne == 0
}

test "a flight may last 200 ms, and no longer" {
  var log = slow_lap()
  mistime(edit log, 100, 0, -219_900)
  mistime(edit log, 102, 0, -220_100)
  expect listed(log, "L51").starts_with("+199.9") and listed(log, "L51").ends_with(" airborne")
  expect listed(log, "L52") == "- - undecided (out of step)"
}

test "no pattern of missed contacts puts a grounded walker in the air" {
  whole = steady_lap(14, gap: -20)
  for pattern in 0..1_024 {
    var log = copy whole
    for step in reverse 2..12 {
      if ((pattern >> (step - 2)) & 1) == 1 {
        _ = log.shoe(foot_of(step)).contacts.remove(step / 2)
      }
    }

    expect Tally.of(strides_of(log)).airborne == 0
  }
}
