// Compares the two halves of a walk. Only like paces are compared, or a fast finish would look like
// tiredness.
import ./laps { Lap, Pace }
import ./matches
import ./paces { Band }
import ./tallies { Sample }

pub data Half { laps: [Lap], bands: List<Band> }
pub data Halves { first: Half, second: Half }

// What one half shows at one pace. It has no gap if too few of its strides are matched.
data Measure { sample: Sample, matched_gap: Int? }

// Takes the laps in the order walked. Each goes to the half of the distance that its middle is in.
pub fn Halves.of(walked: [Lap]) -> Halves {
  total = walked.sum(lap => Int(lap.meters))
  var covered = 0, count = 0
  for lap in walked {
    if 2 * covered + lap.meters > total { break }
    covered += lap.meters
    count += 1
  }

  Halves { first: Half.of(walked[..count]), second: Half.of(walked[count..]) }
}

fn Half.of(walked: [Lap]) -> Half { Half { laps: walked, bands: paces.bands(walked) } }

// Returns this half's band at the same pace as another.
pub fn Half.band_like(self, other: Band) -> read Band? {
  @bands.first_where(band => band.fastest == other.fastest)
}

pub fn Halves.share_a_pace(self) -> Bool {
  @first.bands.any(early => @second.band_like(early) is not none)
}

// Returns how many microseconds the gap grew by, or none if no pace has enough decided strides in
// both halves, and enough that are matched.
pub fn Halves.gap_growth(self) -> Int? {
  (early, late) = (@first.measures(), @second.measures())
  weighted_growth(early.filter_map((fastest, measure) => (measure, try late.get(fastest))))
}

fn Half.measures(self) -> Map<Pace, Measure> {
  strides = paces.strides_by_band(@laps)
  Map.of(@bands, band => {
    matched_gap = matches.matched_gap(strides[band.fastest])
    (band.fastest, Measure { sample: band.tally.complete, matched_gap })
  })
}

// Takes both halves' measures of each pace. A pace is weighted by the half that has fewer strides.
fn weighted_growth(by_pace: [(Measure, Measure)]) -> Int? {
  var weighted_sum: i128 = 0, total_weight = 0
  for (early, late) in by_pace {
    if not early.sample.is_enough() or not late.sample.is_enough() { continue }
    (some(before), some(after)) = (early.matched_gap, late.matched_gap) else continue
    weight = min(early.sample.measured(), late.sample.measured())
    weighted_sum += i128(after - before) * weight
    total_weight += weight
  }

  if total_weight == 0 { none } else { Int(weighted_sum / total_weight) }
}
