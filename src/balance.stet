// Decides whether one leg's gaps are longer than the other's.
import ./reports { Foot }
import ./spans { Span }
import ./strides { Stride }
import ./tallies { Tally }

const min_strides = 20
const min_difference = 5_000  // Fewer microseconds aren't worth a coach's time.

pub type Balance = too_few | even | longer(foot: Foot, difference: Int)

// Takes all of a walk's strides.
pub fn Balance.of(strides: [Stride]) -> Balance {
  left = tallies.of_leg(strides, :left)
  right = tallies.of_leg(strides, :right)
  left_gap = gap_to_compare(left) else return :too_few
  right_gap = gap_to_compare(right) else return :too_few
  lead = left_gap - right_gap
  if lead >= min_difference and stays_longer(left, right) { return :longer(:left, lead) }
  if -lead >= min_difference and stays_longer(right, left) { return :longer(:right, -lead) }
  :even
}

// Returns the leg's gap in the report's table, or none if it has too few complete strides.
fn gap_to_compare(leg: [Stride]) -> Int? {
  sample = Tally.of(leg).complete
  if sample.measured() < min_strides { none } else { sample.typical_gap }
}

// An error in the clocks lengthens one leg's gaps by as much as it shortens the other's, which
// looks just like a limp. So the lead has to last when every doubt goes against it.
fn stays_longer(leg: [Stride], other: [Stride]) -> Bool {
  tallies.median(possible_gaps(leg).map(gap => gap.low)) is some(shortest)
    and tallies.median(possible_gaps(other).map(gap => gap.high)) is some(longest)
    and shortest > longest
}

// The error can also move a median by putting one leg's strides out of step, so those count here.
fn possible_gaps(leg: [Stride]) -> List<Span> {
  leg
    .filter(stride => stride.is_complete or stride.verdict is :undecided(:barely_out_of_step))
    .map(stride => possible_gap(stride))
}

fn possible_gap(stride: Stride) -> Span {
  match stride.verdict {
    :grounded(gap) | :airborne(gap) | :undecided(:too_close(gap)) => gap

    // Its real gap may run until the next landing.
    :undecided(:blurred(gap)) => Span { low: gap.low, high: Int.max_value() }
    :undecided(_) => Span { low: Int.min_value(), high: Int.max_value() }
  }
}
