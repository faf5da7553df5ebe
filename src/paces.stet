// Finds the pace at which the athlete starts to leave the ground.
import ./laps { Lap, Pace }
import ./strides { Stride }
import ./tallies { Sample, Tally }

pub const band_width = 5  // seconds a kilometer

// The athlete is lifting when at least one complete stride in this many is airborne.
const lifting_ratio = 10

// The strides of all the laps whose paces are in one band.
pub data Band { fastest: Pace, tally: Tally }

// A finding on pace goes by the strides as they were called, or with every doubt taken for a
// flight.
pub type Counting = as_called | at_worst

pub type Onset =
  | unknown  // No band has enough strides.
  | not_seen(fastest: Band)
  | too_close(fastest: Band)  // No lifting is seen, but that band's close calls could hide it.
  | starts(Band)              // The athlete lifts in this band and all faster ones.
  | throughout(slowest: Band)
  | uneven(lifting: Band, faster: Band)        // The athlete lifts, but not in the fastest band.
  | maybe_uneven(lifting: Band, faster: Band)  // The fastest band is too close to call.

// Returns the bands from slowest to fastest. A lap without a pace is in none of them.
pub fn bands(walked: [Lap]) -> List<Band> {
  // Each pace that was walked is in a band, and no two bands overlap.
  claim every lap in walked {
    if lap.pace is not none {
      any band in result { is_in_band(lap, band.fastest) }
    }
  }

  claim every i in 0..result.size, j in 0..i { result[i].fastest + 5 <= result[j].fastest }

  // A band counts the strides of just the laps that it has.
  claim every band in result {
    band.tally.counts(
      walked.filter(lap => is_in_band(lap, band.fastest)).flat_map(lap => lap.strides)
    )
  }

  bands_of(strides_by_band(walked))
}

// Takes what `strides_by_band` returns.
pub fn bands_of(groups: Map<Pace, List<Stride>>) -> List<Band> {
  found = groups.map((fastest, strides) => Band { fastest, tally: Tally.of(strides) })
  found.sorted_by(band => -band.fastest)
}

// Returns the strides of each band, under its fastest pace and in the order of the laps.
pub fn strides_by_band(walked: [Lap]) -> Map<Pace, List<Stride>> {
  claim are_grouped(walked, result)

  var groups = Map<Pace, List<Stride>>()
  for at, lap in walked {
    invariant are_grouped(walked[..at], groups)

    pace = lap.pace else continue
    groups.get_or_insert(pace / band_width * band_width, []).extend(lap.strides)
  }

  groups
}

spec fn are_grouped(walked: [Lap], groups: Map<Pace, List<Stride>>) -> Bool {
  (every lap in walked {
    if lap.pace is some(pace) { groups.has(pace / 5 * 5) }
  })
    and every fastest, strides in groups {
      fastest % 5 == 0
        and strides == walked.filter(lap => is_in_band(lap, fastest)).flat_map(lap => lap.strides)
    }
}

spec fn is_in_band(lap: Lap, fastest: Int) -> Bool {
  lap.pace is some(pace) and fastest <= pace < fastest + 5
}

pub fn onset(slowest_first: [Band], counting: Counting = :as_called) -> Onset {
  // No pace is cleared if one stride in ten could be airborne, counting its close calls and the
  // strides that the clocks may have put out of step.
  claim if result is :not_seen(band) | :uneven(_, band) {
    Sample { grounded, airborne, too_close, .. } = band.tally.complete
    doubtful = too_close + band.tally.barely_out_of_step
    10 * (airborne + doubtful) < grounded + airborne + doubtful
  }

  usable = slowest_first.filter(band => band.sample(counting).is_enough())
  fastest = usable.last() else return :unknown
  last_clear =
    usable.find_last_where(band => not band.is_lifting(counting)) else return :throughout(usable[0])
  if usable.get(last_clear + 1) is some(band) { return :starts(band) }
  is_too_close = fastest.is_lifting(:at_worst)
  if usable.last_where(band => band.is_lifting(counting)) is some(lifting) {
    return if is_too_close { :maybe_uneven(lifting, fastest) } else { :uneven(lifting, fastest) }
  }

  if is_too_close { :too_close(fastest) } else { :not_seen(fastest) }
}

pub fn Band.sample(self, counting: Counting) -> Sample {
  match counting {
    :as_called => @tally.complete
    :at_worst => @tally.at_worst()
  }
}

fn Band.is_lifting(self, counting: Counting) -> Bool {
  sample = @sample(counting)
  sample.airborne * lifting_ratio >= sample.measured()
}
