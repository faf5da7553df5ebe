import ./reports { Foot }
import ./simulator { second }
import ./spans { Span }
import ./strides { MixedInterval }

// Every true gap is -20 ms. The right clock is an hour behind, and is placed `error` too late.
fn stride(foot: Foot, time: Int, error: Int = 0) -> Stride {
  sign = if foot == :left { 1 } else { -1 }
  liftoff = time + second + if foot == :left { 3_600 * second } else { 0 }
  Stride {
    foot,
    number: 1,
    time,
    verdict: :undecided(:too_close(Span.around(-20_000 + sign * error, 50_000))),
    is_from_stop: false,
    is_complete: true,
    mixed_interval: MixedInterval(liftoff, liftoff - 20_000 - sign * 3_600 * second),
  }
}

fn steps(count: Size, apart: Int, error_of: fn(Int) -> Int) -> List<Stride> {
  List.filled_by(count, step => stride(Foot.all[step % 2], step * apart, error_of(step)))
}

test "an error cancels wherever it begins, even at halfway or between two matched strides" {
  (from, error) = (each(0..=24), each(-7_000, 7_000))
  expect matched_gap(steps(24, 250_000, step => if step < from { 0 } else { error })) == -20_000
}

test "it takes 20 strides, each within 2 seconds of its match" {
  expect matched_gap(steps(20, 2 * second, _ => 0)) == -20_000
  expect matched_gap(steps(21, 2 * second, _ => 0)[1..]) == -20_000
  expect matched_gap(steps(19, 2 * second, _ => 0)) is none
  expect matched_gap(steps(20, 2 * second + 1, _ => 0)) is none
}

test "a stride isn't matched with its own leg's, or if it's incomplete or its landing is in doubt" {
  var strides = steps(20, 250_000, _ => 0)
  match each(0..3) {
    0 => strides[7].foot = :left
    1 => strides[7].is_complete = false
    else => strides[7].mixed_interval = none
  }

  expect matched_gap(strides) is none
}
