// Counts any group of strides, such as a leg's or a lap's.
import ./strides { Stride }

pub data Tally {
  grounded: Size,
  airborne: Size,
  undecided: Size,
  too_close: Size,   // These are among the undecided.
  median_gap: Int?,  // A mean would be swamped by one pause for a drink.
}

pub fn Tally.of(strides: [Stride]) -> Tally {
  // Every stride is counted exactly once.
  claim result.grounded + result.airborne + result.undecided == strides.size

  Tally {
    grounded: strides.count(stride => stride.verdict is :grounded(_)),
    airborne: strides.count(stride => stride.verdict is :airborne(_)),
    undecided: strides.count(stride => stride.verdict is :undecided(_)),
    too_close: strides.count(stride => stride.verdict is :undecided(:too_close(_))),
    median_gap: median(strides.filter_map(stride => stride.verdict.gap()?.middle())),
  }
}

// The strides whose gap is known. Shares are taken of these.
pub fn Tally.measured(self) -> Int { @grounded + @airborne + @too_close }

// Of two middle values, this returns the lower.
pub fn median(values: [Int]) -> Int? { values.sorted().get((values.size - 1) / 2) }

expect median([]) is none
expect median([9, -900, 4]) == 4
expect median([4, 1, 3, 2]) == 2
