// The page with a line for each stride. It can be very long, so its columns have fixed widths and
// it's written a line at a time.
import ./analysis { Analysis }
import ./figures { Terms }
import ./reports { LapNumber }
import ./verdicts { Kind, Verdict }

pub data Filter { kind: Kind? = none, lap: LapNumber? = none }

pub fn page(analysis: Analysis, filter: Filter) -> Text {
  var text = line("stride", "time", "lap", "gap ms", "+/- ms", "verdict")
  for stride in analysis.strides {
    lap = analysis.lap_of(stride)?.number
    if filter.kind is some(kind) and kind != stride.verdict.kind() { continue }
    if filter.lap is not none and filter.lap != lap { continue }

    gap = stride.verdict.gap()
    text.add(
      line(
        figures.name_of(stride),
        figures.time_of(stride, analysis),
        lap.map(number => "{number}") else "-",
        gap.map(span => figures.signed_milliseconds(span.middle(), 3)) else "-",
        gap.map(span => figures.milliseconds(span.uncertainty(), 3)) else "-",
        describe(stride.verdict, Terms.at(analysis.limit)),
      )
    )
  }

  text
}

fn line(stride: Str, time: Str, lap: Str, gap: Str, uncertainty: Str, verdict: Str) -> Text {
  "{stride.pad_end(7)} {time.pad_start(9)} {lap.pad_start(5)} "
    + "{gap.pad_start(10)} {uncertainty.pad_start(10)}  {verdict}\n"
}

fn describe(verdict: Verdict, terms: Terms) -> Text {
  :undecided(doubt) = verdict else return terms.word_for(verdict.kind())
  "undecided ({figures.reason(doubt)})"
}
