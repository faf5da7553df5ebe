// Reads the coach's pages, for the tests.
import ./laps
import ./reports { WalkLog }
import ./summary
import ./verdicts { Limit }

// Returns the rest of the report's line that begins with `label`.
pub fn finding(log: WalkLog, label: Str, over: Limit? = none) -> Text {
  analysis = laps.analyze(log)
  text = summary.page(if over is some(limit) { analysis.over(limit) } else { analysis })
  [rest] = text.lines().filter_map(line => line.strip_prefix(label)) else panic("it has one line")
  rest.trim()
}
