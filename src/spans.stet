// A number of microseconds that isn't known exactly. The true value is somewhere from `low` to
// `high`, and all timing uncertainty is carried this way.
pub data Span { low: Int, high: Int } where low <= high

pub fn Span.around(middle: Int, error: Size) -> Span {
  Span { low: middle - error, high: middle + error }
}

pub spec fn Span.has(self, value: Int) -> Bool { @low <= value <= @high }

// The coach reads a span as its middle, plus or minus its uncertainty.
pub fn Span.middle(self) -> Int { @low + @uncertainty() }

pub fn Span.uncertainty(self) -> Int { (@high - @low).ceil_div(2) }

pub fn Span.minus(self, other: Span) -> Span {
  Span { low: @low - other.high, high: @high - other.low }
}

// Returns the values that both spans allow, or none if they contradict each other.
pub fn Span.overlap(self, other: Span) -> Span? {
  low = max(@low, other.low)
  high = min(@high, other.high)
  if low <= high { Span { low, high } } else { none }
}
