// How numbers, verdicts and reasons are written for the coach.
import ./analysis { Analysis }
import ./laps { Pace }
import ./paces { Band }
import ./strides { Stride }
import ./tallies { Sample }
import ./verdicts { Doubt, Kind, Limit }

pub table Terms | grounded: Str | airborne: Str | flight: Str {
  plain         | "grounded"    | "airborne"    | "flight"
  with_limit    | "unseen"      | "visible"     | "visible flight"
}

pub fn Terms.at(limit: Limit?) -> Terms {
  if limit is none { :plain } else { :with_limit }
}

pub fn Terms.word_for(self, kind: Kind) -> Str {
  match kind {
    :grounded => @grounded
    :airborne => @airborne
    :undecided => "undecided"
  }
}

pub fn pace(seconds: Pace) -> Text { "{seconds / 60}:{(seconds % 60).zero_pad(2)}" }

pub fn paces_of(band: Band) -> Text {
  "{pace(band.fastest)}-{pace(band.fastest + paces.band_width - 1)}"
}

pub fn name_of(stride: Stride) -> Text { "{stride.foot.letter}{stride.number}" }

// Times are counted from the walk's first stride.
pub fn time_of(stride: Stride, analysis: Analysis) -> Text {
  (some(start), some(time)) = (analysis.strides[0].time, stride.time) else return "-"
  stopwatch(time - start)
}

fn stopwatch(micros: Int) -> Text {
  seconds = micros / 1_000_000
  "{seconds / 60}:{(seconds % 60).zero_pad(2)}.{micros / 100_000 % 10}"
}

// Halves are rounded up.
pub fn whole_seconds(micros: Int) -> Text { "{(micros + 500_000) / 1_000_000}" }

pub fn milliseconds(micros: Int, places: Size = 1) -> Text {
  (F64(micros) / 1_000.0).to_fixed(places)
}

// This is to the nearest tenth, with halves rounded up. As a float, 5.05 is just under the half.
pub fn rounded_milliseconds(micros: Int) -> Text { milliseconds((micros + 50) / 100 * 100) }

pub fn signed_milliseconds(micros: Int, places: Size = 1) -> Text {
  "{if micros < 0 { "-" } else { "+" }}{milliseconds(micros.abs(), places)}"
}

// The share is rounded down, so that it never seems to reach a threshold that it hasn't.
pub fn airborne_share(sample: Sample) -> Text {
  if sample.measured() == 0 { "-" } else { "{100 * sample.airborne / sample.measured()}%" }
}

pub table reason(doubt: Doubt) -> Str {
  :too_close(_)       => "too close"
  :blurred(_)         => "too close"
  :no_report          => "no report"
  :no_clock           => "no clock"
  :out_of_step        => "out of step"
  :barely_out_of_step => "out of step"
}

expect pace(245) == "4:05"
expect stopwatch(61_250_000) == "1:01.2"
expect rounded_milliseconds(5_049) == "5.0"
expect rounded_milliseconds(5_050) == "5.1"
expect rounded_milliseconds(9_950) == "10.0"
expect signed_milliseconds(-20_040) == "-20.0"
expect signed_milliseconds(3_001, 3) == "+3.001"
