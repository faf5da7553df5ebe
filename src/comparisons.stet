// Finds where any two clocks stop keeping time with each other.
part of clocks

// What two clocks showed at one instant. `reference` may be a shoe's or the collector's.
data Comparison { clock: Span, reference: Span }

// The places of two comparisons that drift can't explain together.
data Contradiction { before: Size, after: Size }

// Follows the comparisons in order, and starts afresh at each that contradicts an earlier one.
fn contradictions(compared: [Comparison], drift: Drift) -> List<Contradiction> {
  claim every places in result {
    places.before < places.after < compared.size
      and not could_be_true(compared[places.before], compared[places.after], drift)
  }

  var found = List<Contradiction>()

  // Of those since the last contradiction, these bound the clock's lead most tightly.
  var floor = compared.first() else return found
  var ceiling = floor
  for at, next in compared {
    if agree(floor, next, drift) and agree(ceiling, next, drift) {
      if next.lead().low >= floor.lead_at(next, drift).low { floor = next }
      if next.lead().high <= ceiling.lead_at(next, drift).high { ceiling = next }
      continue
    }

    before = compared[..at].find_last_where(earlier => not agree(earlier, next, drift))
      else panic("the floor or the ceiling disagrees")
    found.push(Contradiction { before, after: at })
    floor = next
    ceiling = next
  }

  found
}

// The right shoe is the reference, whichever made the checks.
fn contradictions_among(syncs: [Sync], drift: Drift) -> List<Contradiction> {
  claim every places in result { places.before < places.after < syncs.size }
  claim every instants: List<Instant> {
    if all_keep_time(instants, drift) and (every sync in syncs { sync.is_among(instants) }) {
      result.is_empty()
    }
  }

  contradictions(syncs.map(sync => sync.comparison(:left)), drift)
}

fn agree(a: Comparison, b: Comparison, drift: Drift) -> Bool {
  claim if could_be_true(a, b, drift) { result }

  a.clock_at(b, drift).overlap(b.clock) is not none
    and b.clock_at(a, drift).overlap(a.clock) is not none
}

// Returns what the clock would have shown at another comparison, had it kept time since this one.
fn Comparison.clock_at(self, other: Comparison, drift: Drift) -> Span {
  carry(other.reference, @reference, @clock, drift)
}

// Returns how far the clock was ahead of the reference.
fn Comparison.lead(self) -> Span { @clock.minus(@reference) }

// Returns what the lead could have drifted to by the time of another comparison.
fn Comparison.lead_at(self, other: Comparison, drift: Drift) -> Span {
  @lead().minus(Span.around(0, drift.most_in(other.reference.middle() - @reference.middle())))
}

// Two good clocks could have given both comparisons.
spec fn could_be_true(a: Comparison, b: Comparison, drift: Drift) -> Bool {
  any clock_then: Int, reference_then: Int, clock_now: Int, reference_now: Int {
    a.clock.has(clock_then)
      and a.reference.has(reference_then)
      and b.clock.has(clock_now)
      and b.reference.has(reference_now)
      and keep_time(reference_now - reference_then, clock_now - clock_then, drift)
  }
}
