// The tables that the coach reads. Every line of a page ends with a newline.
import unicode
import ./analysis { Analysis }
import ./fatigue { Halves }
import ./figures { Terms }
import ./paces
import ./reports { WalkName }
import ./runs { Run }
import ./state { Walk }
import ./tallies { Tally }

pub fn walk_list(all: [(WalkName, Walk)]) -> Text {
  var rows: List<List<Text>> = [["walk", "first heard", "strides"]]
  for (name, walk) in all {
    first_heard = Moment.from_seconds(walk.first_heard.seconds())
    rows.push([name, "{first_heard}", "{walk.contacts_made(:left) + walk.contacts_made(:right)}"])
  }

  unicode.format_table(rows, [:left, :left, :right])
}

pub fn lap_list(analysis: Analysis) -> Text {
  terms = Terms.at(analysis.limit)
  var rows: List<List<Text>> = [tally_heading(["lap", "meters", "pace", "stopped"], terms)]
  for lap in analysis.laps() {
    pace = lap.pace.map(seconds => figures.pace(seconds)) else "-"
    stopped = figures.whole_seconds(lap.stopped)
    rows.push(tally_row(["{lap.number}", "{lap.meters}", pace, stopped], Tally.of(lap.strides)))
  }

  if not analysis.outside_laps.is_empty() {
    rows.push(tally_row(["none", "-", "-", "-"], Tally.of(analysis.outside_laps)))
  }

  table_of_numbers(rows)
}

// A pace that was walked in both halves has a row for each, and one for their total.
pub fn pace_list(analysis: Analysis) -> Text {
  walked = analysis.laps()
  bands = paces.bands(walked)
  halves = Halves.of(walked)
  var rows: List<List<Text>> = [tally_heading(["pace", "half"], Terms.at(analysis.limit))]
  for band in bands {
    label = figures.paces_of(band)
    first = halves.first.band_like(band)
    second = halves.second.band_like(band)
    if first is some(part) { rows.push(tally_row([label, "1st"], part.tally)) }
    if second is some(part) { rows.push(tally_row([label, "2nd"], part.tally)) }
    if first is not none and second is not none {
      rows.push(tally_row([label, "both"], band.tally))
    }
  }

  table_of_numbers(rows)
}

pub fn run_list(analysis: Analysis) -> Text {
  var rows: List<List<Text>> = [
    ["from", "to", "time", "lap", "pace", "left", "right", "longest ms"],
  ]
  for run in runs.find(analysis.strides) { rows.push(run_row(run, analysis)) }
  table_of_numbers(rows)
}

fn run_row(run: Run, analysis: Analysis) -> List<Text> {
  flights = run.flights(analysis.strides)
  lap = analysis.lap_of(flights[0])
  longest = flights.filter_map(flight => flight.verdict.gap()?.middle()).max()
    else panic("a flight has a gap")
  [
    figures.name_of(flights[0]),
    figures.name_of(flights[flights.size - 1]),
    figures.time_of(flights[0], analysis),
    lap.map(found => "{found.number}") else "-",
    lap?.pace.map(seconds => figures.pace(seconds)) else "-",
    "{flights.count(flight => flight.foot == :left)}",
    "{flights.count(flight => flight.foot == :right)}",
    figures.signed_milliseconds(longest),
  ]
}

pub fn leg_list(left: Tally, right: Tally, both: Tally, terms: Terms) -> Text {
  table_of_numbers([
    tally_heading(["push-off"], terms),
    row_with_gap(["left"], left, left.complete.left_gap),
    row_with_gap(["right"], right, right.complete.right_gap),
    tally_row(["both"], both),
  ])
}

fn tally_heading(labels: List<Text>, terms: Terms) -> List<Text> {
  headings: List<Text> = [terms.grounded, terms.airborne, "undecided", "share", "gap ms"]
  labels + headings
}

// This is for a row that covers both legs.
fn tally_row(labels: List<Text>, tally: Tally) -> List<Text> {
  row_with_gap(labels, tally, tally.complete.gap_of_both_legs())
}

fn row_with_gap(labels: List<Text>, tally: Tally, gap: Int?) -> List<Text> {
  cells: List<Text> = [
    "{tally.grounded}",
    "{tally.airborne}",
    "{tally.undecided}",
    figures.airborne_share(tally.complete),
    gap.map(micros => figures.signed_milliseconds(micros)) else "-",
  ]
  labels + cells
}

// The first row has the headings, and the first column has the labels.
fn table_of_numbers(rows: [List<Text>]) -> Text {
  var alignments = List.filled(rows[0].size, unicode.Align.right)
  alignments[0] = :left
  unicode.format_table(rows, alignments)
}
