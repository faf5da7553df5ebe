import ./reports { ShoeLog, WalkLog }
import ./simulator { ClockJump, Exchange, LongDelay, Rate, second, SimulatedClock, Workout }

type Second = Int where 1 <= it <= 20_000

fn clocks_of(left: List<Check>, right: List<Check>) -> Clocks {
  Clocks(WalkLog { left: ShoeLog { checks: left }, right: ShoeLog { checks: right } })
}

// The left clock is 5 seconds ahead of the others. Both shoes make the same checks.
fn clocks_after(exchanges: [Exchange], left_jumps: [ClockJump] = []) -> Clocks {
  var workout = Workout {}
  workout.left.clock = SimulatedClock { zero: 5 * second, jumps: left_jumps }
  clocks_of(
    exchanges.filter_map(exchange => workout.check(:left, exchange)),
    exchanges.filter_map(exchange => workout.check(:right, exchange)),
  )
}

// It's answered this many seconds into the walk.
fn exchange_at(seconds: Int, out: Int = 1_000, back: Int = 1_000) -> Exchange {
  Exchange { at: seconds * second - out, out, back }
}

fn placed(clocks: Clocks, seconds: Int) -> Span? {
  clocks.to_left(Span.around(seconds * second, 0))
}

// Checks are drawn in any order, and each is answered in either of two runs, whatever its time.
data DrawnCheck { at: Second, out: LongDelay, back: LongDelay, is_after_restart: Bool }

test "the true time is inside the span, whatever the offsets, drifts, delays and restarts" (
  zeros: [u32; 2],
  rates: [Rate; 2],
  left: List<DrawnCheck>,
  right: List<DrawnCheck>,
  at: Second,
) {
  var workout = Workout { collector: SimulatedClock { zero: 777 * second } }
  for i, foot in Foot.all {
    workout.shoe(foot).clock = SimulatedClock { zero: zeros[i], rate: rates[i] }
  }

  restarted = Workout { ..workout, collector: SimulatedClock {}, restarts: [0] }
  checks = Foot.all.map(foot => (if foot == :left { left } else { right }).filter_map(drawn => {
    exchange = exchange_at(drawn.at, drawn.out, drawn.back)
    (if drawn.is_after_restart { restarted } else { workout }).check(foot, exchange)
  }))

  reading = Span.around(workout.right.clock.at(at * second), 0)
  found = clocks_of(checks[0], checks[1]).to_left(reading)
  if left.any(a => right.any(b => a.is_after_restart == b.is_after_restart)) {
    expect found is some(span) and span.low <= workout.left.clock.at(at * second) <= span.high
  } else {
    expect found is none
  }
}

test "the uncertainty is half of both round trips, and grows by 0.1 ms a second" {
  clocks = clocks_after([exchange_at(10)])
  expect placed(clocks, 10) == Span.around(15 * second, 2_005)
  expect placed(clocks, 70)?.uncertainty() == 8_005
}

test "a slow check does no harm beside a quick one" {
  clocks = clocks_after([exchange_at(10), exchange_at(11, back: 400_000)])
  expect placed(clocks, 11)?.uncertainty() == 2_105
}

test "a clock that jumps isn't trusted around the jump, and is trusted again later" {
  exchanges = List.filled_by(40, i => exchange_at(5 + 10 * i))
  clocks = clocks_after(exchanges, left_jumps: [ClockJump { at: 200 * second, size: 30_000 }])
  expect placed(clocks, 100)?.middle() == 105 * second
  for seconds in 190..=210 { expect placed(clocks, seconds) is none }
  expect placed(clocks, 300)?.middle() == 305 * second + 30_000
}
