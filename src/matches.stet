// Measures a group's gap in a way that no error in the clocks can move. An error lengthens one
// leg's gaps by as much as it shortens the other's, but it changes with the network. So it only
// cancels between a left stride and a right one that are close together, and are timed alike.
import ./strides { Stride }
import ./tallies

const min_matches = 10

// In this many microseconds, drift moves the total of two gaps by at most 0.2 ms.
const furthest_apart = 2_000_000

// A stride of each leg. `total` is their two gaps together, which takes no clock check to measure.
data Match { left_gap: Int, total: Int }

// Takes strides in the order walked. Returns none if fewer than 20 of them can be matched.
pub fn matched_gap(strides: [Stride]) -> Int? {
  found = find(strides)
  if found.size < min_matches { none } else { gap_between_medians(found) }
}

// This is halfway between the two legs' medians, with each right gap timed as its left one was.
fn gap_between_medians(found: [Match]) -> Int? {
  // However wrong the left gaps are, it's half of a total that's within the range of the totals.
  claim every least: Int, most: Int {
    if result is some(gap) and (every matched in found { least <= matched.total <= most }) {
      least - 1 <= 2 * gap <= most + 1
    }
  }

  // The right gaps are negated, so that on a tie both medians come from the same side of an error.
  left_gaps = found.map(matched => matched.left_gap)
  negated_right_gaps = found.map(matched => matched.left_gap - matched.total)
  left = try tallies.median(left_gaps)
  negated_right = try tallies.median(negated_right_gaps)
  prove every least: Int, most: Int {
    if every matched in found { least <= matched.total <= most } {
      least <= left - negated_right <= most
    }
  } by {
    tallies.medians_keep_order(negated_right_gaps, left_gaps, negated_right, left, least)
    tallies.medians_keep_order(left_gaps, negated_right_gaps, left, negated_right, -most)
  }

  (left - negated_right) / 2
}

// A stride is matched with the next that can be, if that's the other leg's. None is used twice.
fn find(strides: [Stride]) -> List<Match> {
  var found = List<Match>(), waiting: Stride? = none
  for stride in strides {
    if not stride.is_complete or stride.mixed_interval is none { continue }
    if waiting is some(earlier) and match_of(earlier, stride) is some(matched) {
      found.push(matched)
      waiting = none
    } else {
      waiting = stride
    }
  }

  found
}

fn match_of(a: Stride, b: Stride) -> Match? {
  if a.foot == b.foot or ((try a.time) - (try b.time)).abs() > furthest_apart { return none }
  left = if a.foot == :left { a } else { b }
  total = (try a.mixed_interval).plus(try b.mixed_interval)
  Match { left_gap: try left.verdict.gap()?.middle(), total }
}
