// The page that tells the coach what a walk showed, in a few sentences.
import ./figures
import ./laps { Analysis }
import ./legs
import ./pages
import ./strides { Stride }
import ./tallies { Tally }

pub fn page(analysis: Analysis) -> Text {
  left = Tally.of(tallies.of_leg(analysis.strides, :left))
  right = Tally.of(tallies.of_leg(analysis.strides, :right))
  """
    Leg:       {leg_finding(left, right)}
    Timing:    {timing_finding(analysis.strides)}
    Undecided: {doubts(analysis.strides)}

    {pages.leg_list(left, right, Tally.of(analysis.strides))}
    """
}

fn leg_finding(left: Tally, right: Tally) -> Text {
  if legs.responsible(left, right) is some(foot) {
    return "The {foot.name} leg pushes off into flight more often."
  }

  if left.airborne + right.airborne == 0 {
    "No stride was called airborne."
  } else {
    "Neither leg can be singled out."
  }
}

fn timing_finding(all: [Stride]) -> Text {
  typical = tallies.median(all.filter_map(stride => stride.verdict.gap()?.uncertainty()))
    else return "No gap is measured yet. That takes contacts and clock checks from both shoes."
  "A typical gap is known to within {figures.milliseconds(typical)} ms."
}

fn doubts(all: [Stride]) -> Text {
  var counts = Map<Text, Int>()
  for stride in all {
    if stride.verdict is :undecided(doubt) { counts.increment(figures.reason(doubt)) }
  }

  if counts.is_empty() { return "none" }
  counts.entry_list()
    .sorted_by(entry => -entry.value)
    .map(entry => "{entry.value} {entry.key}")
    .join(", ")
}
