// Decides whether one leg is responsible for the flights.
import ./reports { Foot }
import ./tallies { Sample }

pub fn responsible(left: Sample, right: Sample) -> Foot? {
  // A leg is never blamed for a difference that the clocks could explain.
  claim if result == :left { is_surely_worse(left, right) }
  claim if result == :right { is_surely_worse(right, left) }

  if lifts_more(left, right) { :left } else if lifts_more(right, left) { :right } else { none }
}

// The leg has the larger airborne share, even if all of its close calls were really grounded and
// all of the other leg's were really airborne.
pub spec fn is_surely_worse(leg: Sample, other: Sample) -> Bool {
  leg.airborne * (other.grounded + other.airborne + other.too_close)
    > (other.airborne + other.too_close) * (leg.grounded + leg.airborne + leg.too_close)
}

// An error in the clocks moves one leg's flights into the close calls and the other's out of them,
// which looks just like a limp. So the other leg's close calls count as flights here.
fn lifts_more(leg: Sample, other: Sample) -> Bool {
  claim if result { is_surely_worse(leg, other) }

  if not leg.is_enough() or not other.is_enough() { return false }
  explained = ((other.airborne + other.too_close) * leg.measured()).ceil_div(other.measured())
  excess = leg.airborne - explained

  // Chance alone seldom makes two counts differ by twice the square root of their sum.
  excess > 0 and excess * excess > 4 * (leg.airborne + explained)
}
