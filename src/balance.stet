// Decides whether one leg's gaps are longer than the other's.
import ./analysis { Analysis }
import ./reports { Foot }
import ./spans { Span }
import ./strides { Stride }
import ./tallies { Tally }
import ./verdicts { Limit }

const min_strides = 20
const min_difference = 5_000  // Fewer microseconds aren't worth a coach's time.

pub type Balance = too_few | even | longer(foot: Foot, difference: Int)

// Takes all of a walk's strides.
pub fn Balance.of(strides: [Stride]) -> Balance {
  // Every complete stride that has a gap counts toward the 20, so close calls do too.
  claim (result is :too_few) == any foot: Foot {
    Tally.of(tallies.of_leg(strides, foot)).complete.measured() < 20
  }

  // A leg that's named has the greater gap in the table, by the figure given, and by 5 ms or more.
  claim if result is :longer(foot, difference) {
    Tally.of(tallies.of_leg(strides, foot)).complete.gap_of_leg(foot) is some(gap)
      and Tally.of(tallies.of_leg(strides, foot.other())).complete.gap_of_leg(foot.other())
        is some(other)
      and gap - other == difference
      and difference >= 5_000
  }

  // A leg is never named for a difference that the clocks could explain.
  claim if result is :longer(foot, _) {
    is_surely_longer(tallies.of_leg(strides, foot), tallies.of_leg(strides, foot.other()))
  }

  // A leg is never named unless it wins more than half of the pairs.
  claim if result is :longer(foot, _) { 2 * times_won(strides, foot) > pair_count(strides) }

  // Its wins outnumber the other pairs by more than twice the square root of all the pairs.
  claim if result is :longer(foot, _) { wins_beyond_chance(strides, foot) }

  // Nothing else keeps a leg from being named.
  claim every foot: Foot {
    if result is :even
        and Tally.of(tallies.of_leg(strides, foot)).complete.gap_of_leg(foot) is some(gap)
        and Tally.of(tallies.of_leg(strides, foot.other())).complete.gap_of_leg(foot.other())
          is some(other)
        and gap - other >= 5_000
        and wins_beyond_chance(strides, foot) {
      not is_surely_longer(tallies.of_leg(strides, foot), tallies.of_leg(strides, foot.other()))
    }
  }

  left = tallies.of_leg(strides, :left)
  right = tallies.of_leg(strides, :right)
  left_gap = gap_to_compare(left, :left) else return :too_few
  right_gap = gap_to_compare(right, :right) else return :too_few
  lead = left_gap - right_gap
  if lead >= min_difference and stays_longer(left, right) and wins_enough(strides, :left) {
    return :longer(:left, lead)
  }

  if -lead >= min_difference and stays_longer(right, left) and wins_enough(strides, :right) {
    return :longer(:right, -lead)
  }

  :even
}

// Two medians can be far apart by chance, or because both legs changed at about halfway. A real
// limp also shows from each left stride to the right one that follows it.
fn wins_enough(strides: [Stride], foot: Foot) -> Bool {
  claim result == wins_beyond_chance(strides, foot)

  var pairs = 0, wins = 0
  for at, left in strides {
    invariant pairs == range_list(0, at).count(i => begins_pair(strides, i))
    invariant wins
      == range_list(0, at).count(i => begins_pair(strides, i) and is_won(strides, i, foot))

    right = strides.get(at + 1) else continue
    if left.foot != :left or right.foot != :right { continue }
    if not left.is_complete or not right.is_complete { continue }
    pairs += 1
    has_won = if foot == :left { beats(left, right) } else { beats(right, left) }
    if has_won { wins += 1 }
  }

  excess = wins - (pairs - wins)
  excess > 0 and excess * excess > 4 * pairs
}

fn beats(stride: Stride, other: Stride) -> Bool {
  (some(gap), some(other_gap)) = (stride.verdict.gap(), other.verdict.gap()) else return false
  gap.middle() - other_gap.middle() > gap.uncertainty() + other_gap.uncertainty()
}

// Returns the leg's gap in the report's table, or none if it has too few complete strides.
fn gap_to_compare(leg: [Stride], foot: Foot) -> Int? {
  proved require every stride in leg { stride.foot == foot }
  claim (result is none) == (Tally.of(leg).complete.measured() < 20)
  claim if result is not none { leg.any(stride => stride.is_complete) }

  sample = Tally.of(leg).complete
  if sample.measured() < min_strides { none } else { sample.gap_of_leg(foot) }
}

// An error in the clocks lengthens one leg's gaps by as much as it shortens the other's, which
// looks just like a limp. So the lead has to last when every doubt goes against it.
fn stays_longer(leg: [Stride], other: [Stride]) -> Bool {
  claim if result { is_surely_longer(leg, other) }
  claim if not result
      and leg.any(stride => stride.is_complete)
      and other.any(stride => stride.is_complete) {
    not is_surely_longer(leg, other)
  }

  lows = possible_gaps(leg).map(gap => gap.low)
  highs = possible_gaps(other).map(gap => gap.high)
  shortest = tallies.median(lows) else return false
  longest = tallies.median(highs) else return false
  prove could_have(leg, lows) and could_have(other, highs)
  prove every gaps: List<Int>, middle: Int {
    if could_have(leg, gaps) and tallies.is_median(middle, gaps) { shortest <= middle }
  } by {
    tallies.medians_keep_order(lows, gaps, shortest, middle, 0)
  }

  prove every gaps: List<Int>, middle: Int {
    if could_have(other, gaps) and tallies.is_median(middle, gaps) { middle <= longest }
  } by {
    tallies.medians_keep_order(gaps, highs, middle, longest, 0)
  }

  shortest > longest
}

// The error can also move a median by putting one leg's strides out of step, so those count here.
fn possible_gaps(leg: [Stride]) -> List<Span> {
  leg
    .filter(stride => stride.is_complete or stride.verdict is :undecided(:barely_out_of_step))
    .map(stride => possible_gap(stride))
}

fn possible_gap(stride: Stride) -> Span {
  match stride.verdict {
    :grounded(gap) | :airborne(gap) | :undecided(:too_close(gap)) => gap

    // Its real gap may run until the next landing.
    :undecided(:blurred(gap)) => Span { low: gap.low, high: Int.max_value() }
    :undecided(_) => Span { low: Int.min_value(), high: Int.max_value() }
  }
}

// ## What the clocks could explain

// The leg has the greater median, whatever the gaps really were.
spec fn is_surely_longer(leg: [Stride], other: [Stride]) -> Bool {
  every gaps: List<Int>, other_gaps: List<Int>, middle: Int, other_middle: Int {
    if could_have(leg, gaps)
        and could_have(other, other_gaps)
        and tallies.is_median(middle, gaps)
        and tallies.is_median(other_middle, other_gaps) {
      middle > other_middle
    }
  }
}

// `gaps` has one for each stride that's complete, or that the clocks may have put out of step.
spec fn could_have(leg: [Stride], gaps: [Int]) -> Bool {
  counted =
    leg.filter(stride => stride.is_complete or stride.verdict is :undecided(:barely_out_of_step))
  gaps.size == counted.size and every at, stride in counted {
    match stride.verdict {
      :undecided(:blurred(gap)) => gap.low <= gaps[at]
      else => if stride.verdict.gap() is some(gap) { gap.has(gaps[at]) }
    }
  }
}

// ## Pairs

spec fn wins_beyond_chance(strides: [Stride], foot: Foot) -> Bool {
  others = pair_count(strides) - times_won(strides, foot)
  excess = times_won(strides, foot) - others
  excess > 0 and excess * excess > 4 * pair_count(strides)
}

spec fn pair_count(strides: [Stride]) -> Int {
  range_list(0, strides.size).count(at => begins_pair(strides, at))
}

spec fn times_won(strides: [Stride], foot: Foot) -> Int {
  range_list(0, strides.size).count(at => begins_pair(strides, at) and is_won(strides, at, foot))
}

// A pair is a complete left stride and the next in the walk, if that's a complete right one.
spec fn begins_pair(strides: [Stride], at: Int) -> Bool {
  strides.get(at) is some(Stride { foot: :left, is_complete: true, .. })
    and strides.get(at + 1) is some(Stride { foot: :right, is_complete: true, .. })
}

// The leg's gap is the longer by more than the two strides' uncertainties together.
spec fn is_won(strides: [Stride], at: Int, foot: Foot) -> Bool {
  left = strides.get(at)?.verdict.gap() else return false
  right = strides.get(at + 1)?.verdict.gap() else return false
  lead = if foot == :left { left.middle() - right.middle() } else { right.middle() - left.middle() }
  lead > left.uncertainty() + right.uncertainty()
}

// ## With a limit

pub proof fn a_limit_changes_no_balance(analysis: Analysis, limit: Limit) {
  claim Balance.of(analysis.over(limit).strides) == Balance.of(analysis.strides)

  seen = analysis.over(limit).strides
  alike_walks_have_the_same_pairs(seen, analysis.strides, :left)
  alike_walks_have_the_same_pairs(seen, analysis.strides, :right)
  legs_are_alike(seen, analysis.strides, :left)
  legs_are_alike(seen, analysis.strides, :right)  // Both legs go the same way.
  alike_legs_have_the_same_gaps(
    tallies.of_leg(seen, :left),
    tallies.of_leg(analysis.strides, :left),
    :left,
  )
  alike_legs_have_the_same_gaps(
    tallies.of_leg(seen, :right),
    tallies.of_leg(analysis.strides, :right),
    :right,
  )
}

// The strides differ in nothing that the balance goes by.
spec fn are_alike(a: [Stride], b: [Stride]) -> Bool {
  a.size == b.size and every at in 0..a.size {
    a[at].foot == b[at].foot
      and a[at].is_complete == b[at].is_complete
      and a[at].verdict.gap() == b[at].verdict.gap()
      and (a[at].verdict is :undecided(:blurred(_))) == (b[at].verdict is :undecided(:blurred(_)))
      and (a[at].verdict is :undecided(:barely_out_of_step))
        == (b[at].verdict is :undecided(:barely_out_of_step))
  }
}

proof fn alike_walks_have_the_same_pairs(a: [Stride], b: [Stride], foot: Foot) {
  require are_alike(a, b)

  claim pair_count(a) == pair_count(b) and times_won(a, foot) == times_won(b, foot)

  prove every at in 0..a.size { begins_pair(a, at) == begins_pair(b, at) }
}

proof fn legs_are_alike(a: [Stride], b: [Stride], foot: Foot) {
  require are_alike(a, b)

  claim are_alike(tallies.of_leg(a, foot), tallies.of_leg(b, foot))

  filters_are_alike(a, b, stride => stride.foot == foot)
}

proof fn filters_are_alike(a: [Stride], b: [Stride], keep: fn(Stride) -> Bool) {
  require are_alike(a, b), every at in 0..a.size { keep(a[at]) == keep(b[at]) }

  claim are_alike(a.filter(keep), b.filter(keep))

  if a.size > 0 { filters_are_alike(a[..a.size - 1], b[..b.size - 1], keep) }
}

proof fn alike_legs_have_the_same_gaps(a: [Stride], b: [Stride], foot: Foot) {
  require are_alike(a, b), every stride in a { stride.foot == foot }

  claim possible_gaps(a) == possible_gaps(b)
  claim gap_to_compare(a, foot) == gap_to_compare(b, foot)

  filters_are_alike(
    a,
    b,
    stride => stride.is_complete or stride.verdict is :undecided(:barely_out_of_step),
  )
  filters_are_alike(a, b, stride => stride.is_complete)
  complete_a = a.filter(stride => stride.is_complete)
  complete_b = b.filter(stride => stride.is_complete)
  middles_are_equal(complete_a, complete_b)
  legs_are_alike(complete_a, complete_b, foot)
  middles_are_equal(tallies.of_leg(complete_a, foot), tallies.of_leg(complete_b, foot))
  prove Tally.of(a).complete.measured() == Tally.of(b).complete.measured()
  prove Tally.of(a).complete.gap_of_leg(foot) == Tally.of(b).complete.gap_of_leg(foot)
}

proof fn middles_are_equal(a: [Stride], b: [Stride]) {
  require are_alike(a, b)

  claim a.count(stride => stride.verdict.gap() is not none)
    == b.count(stride => stride.verdict.gap() is not none)
  claim a.filter_map(stride => stride.verdict.gap()?.middle())
    == b.filter_map(stride => stride.verdict.gap()?.middle())

  if a.size > 0 { middles_are_equal(a[..a.size - 1], b[..b.size - 1]) }
}
