// Finds where flights come again and again. With a limit, only a visible stride is a flight.
import ./strides { Stride }

const min_flights = 6

// The places of its first and last flights, among all of a walk's strides.
pub data Run { first: Size, last: Size }

// Takes all of a walk's strides, and returns its runs in the order walked.
pub fn find(strides: [Stride]) -> List<Run> {
  claim every run in result { is_unbroken(strides, run.first, run.last) }
  claim every run in result { flights_in(strides, run.first, run.last) >= 6 }

  // No stride is in two runs.
  claim are_apart(result)

  // No run is left out or cut short.
  claim every first: Int, last: Int {
    if is_unbroken(strides, first, last) and flights_in(strides, first, last) >= 6 {
      any run in result { run.first <= first and last <= run.last }
    }
  }

  of_any_length(strides).filter(run => run.flights(strides).size >= min_flights)
}

pub fn Run.flights(self, strides: [Stride]) -> List<Stride> {
  claim result.size == flights_in(strides, @first, @last)

  strides[@first..@last + 1].filter(stride => stride.verdict is :airborne(_))
}

fn of_any_length(strides: [Stride]) -> List<Run> {
  claim are_apart(result) and every run in result { is_unbroken(strides, run.first, run.last) }
  claim every first: Int, last: Int {
    if is_unbroken(strides, first, last) {
      any run in result { run.first <= first and last <= run.last }
    }
  }

  var found = List<Run>()
  for at, stride in strides {
    invariant are_apart(found) and every run in found {
      run.last < at
        and is_unbroken(strides, run.first, run.last)
        and not is_carried_on(strides, run.first)
    }

    invariant every i in 0..at {
      if is_flight(strides, i) {
        any run in found { run.first <= i <= run.last }
      }
    }

    if stride.verdict is not :airborne(_) { continue }
    if found.last() is some(run) and carries_on(strides[run.last + 1..at + 1]) {
      found[found.size - 1].last = at
    } else {
      found.push(Run { first: at, last: at })
    }
  }

  found
}

// Takes the strides that follow one flight, up to and including the next.
fn carries_on(following: [Stride]) -> Bool {
  following.size <= 2
    and following.all(stride => stride.verdict.gap() is not none and not stride.is_from_stop)
}

// ## What a run is

// Both ends are flights, and so is at least one of any two strides in a row. Every stride has a
// gap, which a lost one never does, and only the first may push off from a stop.
spec fn is_unbroken(strides: [Stride], first: Int, last: Int) -> Bool {
  first <= last
    and is_flight(strides, first)
    and is_flight(strides, last)
    and every at in first + 1..last + 1 {
      is_walked(strides, at) and (is_flight(strides, at) or is_flight(strides, at - 1))
    }
}

spec fn is_carried_on(strides: [Stride], at: Int) -> Bool {
  is_walked(strides, at)
    and (is_flight(strides, at - 1) or (is_walked(strides, at - 1) and is_flight(strides, at - 2)))
}

spec fn is_flight(strides: [Stride], at: Int) -> Bool {
  0 <= at < strides.size and strides[at].verdict is :airborne(_)
}

spec fn is_walked(strides: [Stride], at: Int) -> Bool {
  0 <= at < strides.size and strides[at].verdict.gap() is not none and not strides[at].is_from_stop
}

spec fn flights_in(strides: [Stride], first: Int, last: Int) -> Int {
  if not 0 <= first <= last < strides.size { return 0 }
  strides[first..last + 1].count(stride => stride.verdict is :airborne(_))
}

spec fn are_apart(runs: [Run]) -> Bool {
  every i in 0..runs.size, j in 0..i { runs[j].last < runs[i].first }
}
