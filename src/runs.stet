// Finds where flights come again and again. With a limit, only a visible stride is a flight.
import ./strides { Stride }

const min_flights = 6

// The places of its first and last flights, among all of a walk's strides.
pub data Run { first: Size, last: Size }

// Takes all of a walk's strides, and returns its runs in the order walked.
pub fn find(strides: [Stride]) -> List<Run> {
  of_any_length(strides).filter(run => run.flights(strides).size >= min_flights)
}

pub fn Run.flights(self, strides: [Stride]) -> List<Stride> {
  strides[@first..@last + 1].filter(stride => stride.verdict is :airborne(_))
}

fn of_any_length(strides: [Stride]) -> List<Run> {
  var found = List<Run>()
  for at, stride in strides {
    if stride.verdict is not :airborne(_) { continue }
    if found.last() is some(run) and carries_on(strides[run.last + 1..at + 1]) {
      found[found.size - 1].last = at
    } else {
      found.push(Run { first: at, last: at })
    }
  }

  found
}

// Takes the strides that follow one flight, up to and including the next.
fn carries_on(following: [Stride]) -> Bool {
  following.size <= 2
    and following.all(stride => stride.verdict.gap() is not none and not stride.is_from_stop)
}
