// Counts any group of strides, such as a leg's or a lap's.
import ./reports { Foot }
import ./strides { Stride }

const min_decided = 20

pub data Tally {
  grounded: Size,
  airborne: Size,
  undecided: Size,
  complete: Sample,
  barely_out_of_step: Size = 0,  // These are among the undecided.
}

// A group's complete strides, which are all that a share or a finding may use. A grounded stride
// takes two reports and a flight takes four, so among the rest, losses hide more of the flights.
pub data Sample {
  grounded: Size,
  airborne: Size,
  too_close: Size,
  left_gap: Int? = none,  // Each leg's gap is its median.
  right_gap: Int? = none,
}

pub fn Tally.of(strides: [Stride]) -> Tally {
  // Every stride is counted exactly once.
  claim result.grounded + result.airborne + result.undecided == strides.size

  // It's counted as the kind that it's listed as.
  claim result.counts(strides)

  // Nothing in the sample comes from an incomplete stride.
  claim result.complete == Sample.of(strides.filter(stride => stride.is_complete))

  Tally {
    grounded: strides.count(stride => stride.verdict is :grounded(_)),
    airborne: strides.count(stride => stride.verdict is :airborne(_)),
    undecided: strides.count(stride => stride.verdict is :undecided(_)),
    complete: Sample.of(strides.filter(stride => stride.is_complete)),
    barely_out_of_step: strides.count(stride => stride.verdict is :undecided(:barely_out_of_step)),
  }
}

// An error in the clocks can put one leg's strides out of step and leave the other's, which looks
// like a limp, and can hide that leg's flights. So where legs are compared, and at worst, such
// strides count as close calls.
pub fn Tally.with_clock_doubts(self) -> Sample {
  Sample { ..@complete, too_close: @complete.too_close + @barely_out_of_step }
}

// Returns the sample as it would be if all of those close calls had been airborne.
pub fn Tally.at_worst(self) -> Sample {
  sample = @with_clock_doubts()
  Sample { ..sample, airborne: sample.airborne + sample.too_close, too_close: 0 }
}

pub spec fn Tally.counts(self, strides: [Stride]) -> Bool {
  @grounded == strides.count(stride => stride.verdict.kind() == :grounded)
    and @airborne == strides.count(stride => stride.verdict.kind() == :airborne)
    and @undecided == strides.count(stride => stride.verdict.kind() == :undecided)
}

fn Sample.of(strides: [Stride]) -> Sample {
  // A stride is measured if it's listed with a gap.
  claim result.measured() == strides.count(stride => stride.verdict.gap() is not none)

  Sample {
    grounded: strides.count(stride => stride.verdict is :grounded(_)),
    airborne: strides.count(stride => stride.verdict is :airborne(_)),
    too_close: strides.count(stride => stride.verdict is :undecided(:too_close(_) | :blurred(_))),
    left_gap: median_gap(of_leg(strides, :left)),
    right_gap: median_gap(of_leg(strides, :right)),
  }
}

// Shares are taken of these.
pub fn Sample.measured(self) -> Int { @grounded + @airborne + @too_close }

// No finding rests on fewer strides than this.
pub fn Sample.is_enough(self) -> Bool { @grounded + @airborne >= min_decided }

// This is halfway between the two legs' gaps, and takes both. An error in the clocks lengthens one
// leg's gaps by as much as it shortens the other's, so it cancels.
pub fn Sample.gap_of_both_legs(self) -> Int? { ((try @left_gap) + (try @right_gap)) / 2 }

pub fn Sample.gap_of_leg(self, foot: Foot) -> Int? {
  if foot == :left { @left_gap } else { @right_gap }
}

// A mean would be swamped by one pause for a drink.
fn median_gap(strides: [Stride]) -> Int? {
  claim (result is not none) == strides.any(stride => stride.verdict.gap() is not none)

  median(strides.filter_map(stride => stride.verdict.gap()?.middle()))
}

pub fn of_leg(strides: [Stride], foot: Foot) -> List<Stride> {
  // A stride counts for the leg that pushed off, and not for the other.
  claim every stride: Stride {
    result.count_of(stride) == if stride.foot == foot { strides.count_of(stride) } else { 0 }
  }

  strides.filter(stride => stride.foot == foot)
}

// Of two middle values, this returns the lower.
pub fn median(values: [Int]) -> Int? {
  claim if result is some(middle) { is_median(middle, values) } else { values.is_empty() }

  values.sorted().get((values.size - 1) / 2)
}

pub spec fn is_median(middle: Int, values: [Int]) -> Bool {
  2 * values.count(value => value < middle) < values.size
    and values.size <= 2 * values.count(value => value <= middle)
}

// If each value is at least `lead` below its counterpart, so is the median.
pub proof fn medians_keep_order(lower: [Int], upper: [Int], low: Int, high: Int, lead: Int) {
  require lower.size == upper.size, every at in 0..lower.size { lower[at] + lead <= upper[at] }

  claim upper.count(value => value <= high) <= lower.count(value => value <= high - lead)
  claim if is_median(low, lower) and is_median(high, upper) { low + lead <= high }
}

expect median([]) is none
expect median([9, -900, 4]) == 4
expect median([4, 1, 3, 2]) == 2
