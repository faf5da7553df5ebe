// The page that tells the coach what a walk showed, in a few sentences.
import ./analysis { Analysis }
import ./balance { Balance }
import ./fatigue { Halves }
import ./figures { Terms }
import ./legs
import ./paces { Band, Counting }
import ./pages
import ./runs
import ./strides { Stride }
import ./tallies { Sample, Tally }

const min_growth = 1_000  // A change of fewer microseconds is finer than the sensors.

pub fn page(analysis: Analysis) -> Text {
  left = Tally.of(tallies.of_leg(analysis.strides, :left))
  right = Tally.of(tallies.of_leg(analysis.strides, :right))
  walked = analysis.laps()
  bands = paces.bands(walked)
  halves = Halves.of(walked)
  terms = Terms.at(analysis.limit)
  findings = """
    Pace:      {pace_finding(bands, :as_called, terms)}
    At worst:  {pace_finding(bands, :at_worst, terms)}
    Leg:       {leg_finding(left.with_clock_doubts(), right.with_clock_doubts(), terms)}
    Balance:   {balance_finding(Balance.of(analysis.strides))}
    Fatigue:   {fatigue_finding(halves)}
    1st half:  {pace_finding(halves.first.bands, :as_called, terms)}
    2nd half:  {pace_finding(halves.second.bands, :as_called, terms)}
    """
  counts = """
    Timing:    {timing_finding(analysis.strides)}
    Undecided: {doubts(analysis.strides)}

    {pages.leg_list(left, right, Tally.of(analysis.strides), terms)}
    """
  limit = analysis.limit else return "{findings}\n{counts}"
  """
    Limit:     Only flights over {limit} ms count as lifting.
    {findings}
    Runs:      {run_finding(analysis)}
    {counts}
    """
}

fn pace_finding(bands: [Band], counting: Counting, terms: Terms) -> Text {
  match paces.onset(bands, counting) {
    :unknown => "No pace has enough decided strides yet."
    :not_seen(band) => "No lifting seen, even at {with_share(band, counting, terms)}."
    :too_close(band) => "Too close to call at {with_range(band, terms)}."
    :starts(band) => "Lifting starts at {with_share(band, counting, terms)}."
    :throughout(band) => "Lifting at every pace, even {with_share(band, counting, terms)}."
    :uneven(lifting, faster) => "Lifting at {with_share(lifting, counting, terms)}, "
      + "but not seen at the faster {with_share(faster, counting, terms)}."
    :maybe_uneven(lifting, faster) => "Lifting at {with_share(lifting, counting, terms)}, "
      + "but too close to call at the faster {with_range(faster, terms)}."
  }
}

fn with_share(band: Band, counting: Counting, terms: Terms) -> Text {
  share = figures.airborne_share(band.sample(counting))
  "{figures.paces_of(band)} /km ({share} {terms.airborne})"
}

fn with_range(band: Band, terms: Terms) -> Text {
  least = figures.airborne_share(band.sample(:as_called)).trim_suffix("%")
  most = figures.airborne_share(band.sample(:at_worst))
  "{figures.paces_of(band)} /km ({least}-{most} {terms.airborne})"
}

fn leg_finding(left: Sample, right: Sample, terms: Terms) -> Text {
  // The coach is never told of a leg whose lead the clocks could explain.
  claim if result.starts_with("The left") { legs.is_surely_worse(left, right) }
  claim if result.starts_with("The right") { legs.is_surely_worse(right, left) }

  if legs.responsible(left, right) is some(foot) {
    return "The {foot.name} leg pushes off into {terms.flight} more often."
  }

  if left.airborne + right.airborne == 0 {
    "No stride was called {terms.airborne}."
  } else {
    "Neither stands out by more than the clocks or chance could explain."
  }
}

fn balance_finding(found: Balance) -> Text {
  match found {
    :too_few => "Too few strides to compare the legs yet."
    :even => "Neither leg's gaps stand out."
    :longer(foot, difference) => "The {foot.name} leg's gaps are "
      + "{figures.rounded_milliseconds(difference)} ms longer than the {foot.other().name}'s."
  }
}

fn fatigue_finding(halves: Halves) -> Text {
  if not halves.share_a_pace() { return "The two halves have no pace in common to compare." }
  growth = halves.gap_growth() else return "No pace has enough decided strides in both halves."
  if growth.abs() < min_growth {
    return "At the same pace, gaps are no different in the 2nd half."
  }

  direction = if growth > 0 { "toward flight" } else { "away from flight" }
  "At the same pace, gaps move {figures.milliseconds(growth.abs())} ms {direction} in the 2nd half."
}

// The earliest run wins a tie.
fn run_finding(analysis: Analysis) -> Text {
  found = runs.find(analysis.strides)
  longest = found.min_by(run => (-run.flights(analysis.strides).size, run.first)) else return "none"
  flights = longest.flights(analysis.strides)
  "The longest has {flights.size} visible strides, "
    + "from {figures.name_of(flights[0])} at {figures.time_of(flights[0], analysis)}."
}

fn timing_finding(all: [Stride]) -> Text {
  typical = tallies.median(all.filter_map(stride => stride.verdict.gap()?.uncertainty()))
    else return "No gap is measured yet. That takes contacts and clock checks from both shoes."
  "A typical gap is known to within {figures.milliseconds(typical)} ms."
}

fn doubts(all: [Stride]) -> Text {
  var counts = Map<Text, Int>()
  for stride in all {
    if stride.verdict is :undecided(doubt) { counts.increment(figures.reason(doubt)) }
  }

  if counts.is_empty() { return "none" }
  counts.entry_list()
    .sorted_by(entry => -entry.value)
    .map(entry => "{entry.value} {entry.key}")
    .join(", ")
}

expect balance_finding(:longer(:left, 5_050))
  == "The left leg's gaps are 5.1 ms longer than the right's."
