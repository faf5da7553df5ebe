// Finds the pace at which the athlete starts to leave the ground.
import ./laps { Lap, Pace }
import ./tallies { Tally }

pub const band_width = 5  // seconds a kilometer

// The athlete is lifting when at least one measured stride in this many is airborne.
const lifting_ratio = 10

// The strides of all the laps whose paces are in one band.
pub data Band { fastest: Pace, tally: Tally }

pub type Onset =
  | unknown  // No band has enough strides.
  | not_seen(fastest: Band)
  | starts(Band)  // The athlete lifts in this band and all faster ones.
  | throughout(slowest: Band)
  | uneven(lifting: Band, faster: Band)  // The athlete lifts, but not in the fastest band.

// Returns the bands from slowest to fastest. A lap without a pace is in none of them.
pub fn bands(walked: [Lap]) -> List<Band> {
  walked
    .group_by(lap => lap.pace.map(pace => pace / band_width * band_width))
    .filter_map((fastest, group) => {
      Band { fastest: try fastest, tally: Tally.of(group.flat_map(lap => lap.strides)) }
    })
    .sorted_by(band => -band.fastest)
}

pub fn onset(slowest_first: [Band]) -> Onset {
  usable = slowest_first.filter(band => band.tally.is_enough())
  fastest = usable.last() else return :unknown
  last_clear =
    usable.find_last_where(band => not band.is_lifting()) else return :throughout(usable[0])
  if usable.get(last_clear + 1) is some(band) { return :starts(band) }
  lifting = usable.last_where(band => band.is_lifting()) else return :not_seen(fastest)
  :uneven(lifting, fastest)
}

fn Band.is_lifting(self) -> Bool { @tally.airborne * lifting_ratio >= @tally.measured() }
