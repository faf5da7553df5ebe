// Compares the two halves of a walk. Only like paces are compared, or a fast finish would look like
// tiredness.
import ./laps { Lap }
import ./paces { Band }

pub data Halves { first: List<Band>, second: List<Band> }

// Takes the laps in the order walked. Each goes to the half of the distance that its middle is in.
pub fn Halves.of(walked: [Lap]) -> Halves {
  total = walked.sum(lap => Int(lap.meters))
  var covered = 0, count = 0
  for lap in walked {
    if 2 * covered + lap.meters > total { break }
    covered += lap.meters
    count += 1
  }

  Halves { first: paces.bands(walked[..count]), second: paces.bands(walked[count..]) }
}

pub fn Halves.share_a_pace(self) -> Bool {
  @first.any(early => @second.any(late => late.fastest == early.fastest))
}

// Returns how many microseconds the gap grew by, or none if no pace has enough decided strides in
// both halves, and enough that are matched. A pace is weighted by the half that has fewer strides
// at it.
pub fn Halves.gap_growth(self) -> Int? {
  var weighted_sum: i128 = 0, total_weight = 0
  for early in @first {
    late = @second.first_where(other => other.fastest == early.fastest) else continue
    if not early.tally.complete.is_enough() or not late.tally.complete.is_enough() { continue }
    (some(before), some(after)) = (early.matched_gap, late.matched_gap) else continue
    weight = min(early.tally.complete.measured(), late.tally.complete.measured())
    weighted_sum += i128(after - before) * weight
    total_weight += weight
  }

  if total_weight == 0 { none } else { Int(weighted_sum / total_weight) }
}
