// Compares the two halves of a walk. Only like paces are compared, or a fast finish would look like
// tiredness.
import ./laps { Lap, Pace }
import ./matches
import ./paces { Band }
import ./strides { Stride }
import ./tallies { Sample }

pub data Half { bands: List<Band>, strides: Map<Pace, List<Stride>> }
pub data Halves { first: Half, second: Half }

// What one half shows at one pace. It has no gap if too few of its strides are matched.
data Measure { sample: Sample, matched_gap: Int? }

// Takes the laps in the order walked. Each goes to the half of the distance that its middle is in.
pub fn Halves.of(walked: [Lap]) -> Halves {
  total = walked.sum(lap => Int(lap.meters))
  var covered = 0, count = 0
  for lap in walked {
    if 2 * covered + lap.meters > total { break }
    covered += lap.meters
    count += 1
  }

  Halves { first: Half.of(walked[..count]), second: Half.of(walked[count..]) }
}

fn Half.of(walked: [Lap]) -> Half {
  // All that's claimed of a walk's bands holds of a half's.
  claim result.bands == paces.bands(walked)

  strides = paces.strides_by_band(walked)
  Half { bands: paces.bands_of(strides), strides }
}

// Returns this half's band at the same pace as another.
pub fn Half.band_like(self, other: Band) -> read Band? {
  @bands.first_where(band => band.fastest == other.fastest)
}

pub fn Halves.share_a_pace(self) -> Bool {
  @first.bands.any(early => @second.band_like(early) is not none)
}

// Returns how many microseconds the gap grew by, or none if no pace has enough decided strides in
// both halves, and enough that are matched.
pub fn Halves.gap_growth(self) -> Int? {
  weighted_growth(@first.bands.filter_map(early => {
    late = try @second.band_like(early)
    (@first.measure(early), @second.measure(late))
  }))
}

fn Half.measure(self, band: Band) -> Measure {
  Measure { sample: band.tally.complete, matched_gap: matches.matched_gap(@strides[band.fastest]) }
}

// Takes both halves' measures of each pace. A pace is weighted by the half that has fewer strides.
fn weighted_growth(by_pace: [(Measure, Measure)]) -> Int? {
  var weighted_sum: i128 = 0, total_weight = 0
  for (early, late) in by_pace {
    if not early.sample.is_enough() or not late.sample.is_enough() { continue }
    (some(before), some(after)) = (early.matched_gap, late.matched_gap) else continue
    weight = min(early.sample.measured(), late.sample.measured())
    weighted_sum += i128(after - before) * weight
    total_weight += weight
  }

  if total_weight == 0 { none } else { Int(weighted_sum / total_weight) }
}
