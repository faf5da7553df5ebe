// Reads the coach's pages, for the tests.
import ./analysis { Analysis, analyze }
import ./pages
import ./reports { WalkLog }
import ./stride_list
import ./summary
import ./verdicts { Limit }

// A row of a table, as its words.
pub type Row = List<Text>

pub fn analysis_of(log: WalkLog, over: Limit? = none) -> Analysis {
  analysis = analyze(log)
  if over is some(limit) { analysis.over(limit) } else { analysis }
}

// Returns each line but the first, which is a table's heading or a reply's `OK n`.
pub fn rows_of(page: Str) -> List<Row> {
  page.lines()[1..].map(line => line.words().map(word => "{word}"))
}

pub fn lap_rows(analysis: Analysis) -> List<Row> { rows_of(pages.lap_list(analysis)) }

pub fn pace_rows(analysis: Analysis) -> List<Row> { rows_of(pages.pace_list(analysis)) }

pub fn stride_rows(analysis: Analysis) -> List<Row> {
  rows_of(stride_list.page(analysis, stride_list.Filter {}))
}

// Returns the rows left, right and both of the report's table.
pub fn leg_rows(analysis: Analysis) -> List<Row> { rows_of(summary.page(analysis)).last_items(3) }

// Returns the cells that follow `label` in the report's table.
pub fn leg_row(log: WalkLog, label: Str, over: Limit? = none) -> Row {
  finding(log, label, over).words().map(word => "{word}")
}

// Returns the rest of the report's line that begins with `label`.
pub fn finding(log: WalkLog, label: Str, over: Limit? = none) -> Text {
  text = summary.page(analysis_of(log, over))
  [rest] = text.lines().filter_map(line => line.strip_prefix(label)) else panic("it has one line")
  rest.trim()
}

// Returns each lap's pace and seconds stopped, as LAPS shows them.
pub fn paces_and_stops(log: WalkLog) -> Text {
  rows = lap_rows(analyze(log)).filter(row => row[0] != "none")
  rows.map(row => row[2..4].join(" ")).join(", ")
}

// Whether a pace in LAPS is in a band of PACES.
pub fn is_among(pace: Str, band: Str) -> Bool {
  seconds = seconds_in(pace) else return false
  [some(low), some(high)] = band.split('-').map(seconds_in) else panic("a band has two ends")
  low <= seconds <= high
}

fn seconds_in(pace: Str) -> Int? {
  (minutes, seconds) = pace.cut(':')
  60 * (try minutes.to_int()) + (try seconds?.to_int())
}
