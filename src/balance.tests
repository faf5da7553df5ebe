import ./analysis { analyze }
import ./readouts { finding, leg_row }
import ./reports { WalkLog }
import ./simulator { Delay, GapMs, Rate, SmallGapMs, Workout }
import ./verdicts { Limit, Verdict }

fn strides_of(foot: Foot, count: Size, verdict: Verdict) -> List<Stride> {
  List.filled_by(count, at => Stride {
    foot,
    number: at + 1,
    time: none,
    verdict,
    is_from_stop: false,
    is_complete: verdict.gap() is not none,
  })
}

fn flight(gap: Int, uncertainty: Size = 1_000) -> Verdict {
  :airborne(Span.around(gap, uncertainty))
}

fn in_turn(strides: [Stride]) -> List<Stride> {
  strides.sorted_by(stride => 2 * stride.number + Int(stride.foot))
}

// Each leg has 20 strides that are all alike.
fn balance_of(left: Verdict, right: Verdict) -> Balance {
  Balance.of(in_turn(strides_of(:left, 20, left) + strides_of(:right, 20, right)))
}

expect Balance.of([]) == :too_few
expect balance_of(flight(25_000), flight(20_000)) == :longer(:left, 5_000)
expect balance_of(flight(20_000), flight(25_000)) == :longer(:right, 5_000)
expect balance_of(flight(24_999), flight(20_000)) == :even
expect balance_of(flight(20_000), flight(24_999)) == :even

test "each leg needs 20 complete strides, and no others make up for them" {
  (short, other) = each((Foot.left, Foot.right), (Foot.right, Foot.left))
  var strides = strides_of(short, 20, :grounded(Span.around(-20_000, 1_000)))
    + strides_of(other, 100, flight(20_000))
  expect Balance.of(in_turn(strides)) == :longer(other, 40_000)
  strides[0].is_complete = false
  expect Balance.of(strides + strides_of(short, 1, :undecided(:barely_out_of_step))) == :too_few
}

// ## What the clocks could explain

test "a lead has to be more than both legs' uncertainties together" {
  expect balance_of(flight(50_000, 8_000), flight(30_000, 12_000)) == :even
  expect balance_of(flight(30_000, 8_000), flight(50_000, 12_000)) == :even
  expect balance_of(flight(50_001, 8_000), flight(30_000, 12_000)) == :longer(:left, 20_001)
  expect balance_of(flight(30_000, 8_000), flight(50_001, 12_000)) == :longer(:right, 20_001)
}

test "a gap that's measured to a contact that may have ended may be longer than it seems" {
  gap = Span.around(0, 40_000)
  expect balance_of(flight(150_000), :undecided(:too_close(gap))) == :longer(:left, 150_000)
  expect balance_of(flight(150_000), :undecided(:blurred(gap))) == :even
  expect balance_of(:grounded(Span.around(-90_000, 1_000)), :undecided(:blurred(gap)))
    == :longer(:right, 90_000)
}

test "a pair is won only by more than its two uncertainties together" {
  (gap, expected) = each((22_000, Balance.even), (22_001, Balance.longer(:left, 10_000)))
  var strides =
    in_turn(strides_of(:left, 20, flight(30_000)) + strides_of(:right, 20, flight(20_000)))
  for at in 0..12 by 2 { strides[at].verdict = flight(gap) }
  expect Balance.of(strides) == expected
}

test "a left stride makes a pair only with the very next, and only if both are complete" {
  lefts = strides_of(:left, 24, flight(30_000))
  rights = strides_of(:right, 24, flight(20_000))
  expect Balance.of(lefts + rights) == :even

  // Only 4 pairs are left, and it takes 5.
  var strides = in_turn(lefts[..4] + rights[..4]) + rights[4..] + lefts[4..]
  expect Balance.of(strides) == :even
  strides.push(rights[0])
  expect Balance.of(strides) == :longer(:left, 10_000)
  strides[each(0, 1)].is_complete = false
  expect Balance.of(strides) == :even
}

// The gaps are in milliseconds, and repeat. The delays are each shoe's, out and back.
fn walked(gaps: [Int], delays: [Int], rates: [Int] = [0, 0]) -> List<Stride> {
  var workout = Workout.with_shoes(delays, rates)
  workout.step_time = 300_000  // This leaves room for a gap of 250 ms.
  for step in 0..240 { workout.walk(1, gaps[step % gaps.size]) }
  analyze(workout.log()).strides
}

fn lead_in_table(strides: [Stride]) -> Int? {
  (try gap_to_compare(tallies.of_leg(strides, :left), :left))
    - (try gap_to_compare(tallies.of_leg(strides, :right), :right))
}

test "a lopsided network doesn't give an even walker a limp" {
  strides = walked([20], each([0, 0, 15_000, 0], [15_000, 0, 0, 0]))
  expect lead_in_table(strides) is some(lead) and lead.abs() > 14_000
  expect Balance.of(strides) == :even
}

test "clocks that put just one leg's longest flights out of step don't give an even walker a limp" {
  strides = walked([198, 198, 20], each([0, 0, 10_000, 0], [10_000, 0, 0, 0]))
  expect lead_in_table(strides) is some(lead) and lead.abs() > 150_000
  expect Balance.of(strides) == :even
}

test "a few flights that are barely too long don't hide a limp, nor do many that are far too long" {
  expect Balance.of(walked([50, 25, 50, 25, 50, 201], [0; 4])) is :longer(:left, _)
  expect Balance.of(walked([50, 25, 50, 220, 50, 220], [0; 4])) is :longer(:left, _)
}

type AnyGapMs = Int where -150 <= it <= 250
type LongFlightMs = Int where 180 <= it <= 220

// Some strides at a walk's ends are incomplete. Between those, both legs have each of three gaps
// that repeat just as often.
fn without_ends(strides: [Stride]) -> List<Stride> {
  strides.filter(stride => 4 <= stride.number <= 117)
}

test "no error in the clocks gets a leg of an even athlete named, whatever her strides" (
  gaps: [AnyGapMs; 2],
  long: LongFlightMs,
  delays: [Delay; 4],
  rates: [Rate; 2],
) {
  strides = walked(
    each([gaps[0], gaps[0], gaps[1]], [long, long, gaps[0]], [long, gaps[0], gaps[1]]),
    delays,
    rates,
  )
  expect Balance.of(without_ends(strides)) is not :longer(_, _)
}

test "a leg's gap is its median, which one stride can tip when two kinds are tied" {
  // In each of these walks, one kind of stride in three is out of step. In the first two, that
  // leaves only the pairs that the right leg wins.
  (gaps, delays, is_named) = each(
    ([180, 203, 0], [0, 0, 0, 0], true),
    ([200, 203, 0], [0, 0, 1, 0], true),
    ([-84, -84, 218], [0, 0, 0, 0], false),
  )
  strides = walked(gaps, delays)
  expect Balance.of(without_ends(strides)) == :even
  lead = lead_in_table(strides) else panic("each leg has a gap")
  expect lead.abs() >= 5_000
  expect Balance.of(strides) == if is_named { :longer(:right, -lead) } else { :even }
}

type Step = Int where 0 <= it < 240

test "no leg is named for a change that both make, whenever it comes" (
  gaps: [AnyGapMs; 2],
  at: Step,
) {
  change = each(at, 118 + at % 5)
  steps = List.filled_by(240, step => Int(gaps[if step < change { 0 } else { 1 }]))
  expect Balance.of(walked(steps, [0; 4])) is not :longer(_, _)
}

test "a leg that's named really has the longer gaps, and a clear limp is named, at any limit" (
  gaps: [GapMs; 2],
  delays: [Delay; 4],
  limit: Limit,
) {
  strides = walked([gaps[0], gaps[1]], delays)
  found = Balance.of(strides)
  expect Balance.of(strides.map(stride => stride.over(limit))) == found

  // A gap's uncertainty is half of both round trips, and under 2 ms for the sensors and drift. The
  // lead that's seen may be off by twice that, and then has to be more than twice that.
  is_clear = 1_000 * (gaps[0] - gaps[1]).abs() > 2 * delays.sum(delay => Int(delay)) + 8_000
  if found is :longer(foot, _) {
    expect gaps[Int(foot)] > gaps[1 - Int(foot)]
  } else {
    expect found == :even and not is_clear
  }
}

// ## What the report says

// Takes 400 steps in no lap. The gaps are in microseconds, and repeat.
fn steps_with(gaps: [Int]) -> WalkLog {
  var workout = Workout {}
  workout.walk_exactly(List.filled_by(400, step => gaps[step % gaps.size]))
  workout.log()
}

fn gap_in_table(log: WalkLog, leg: Str) -> Text { leg_row(log, leg)[4] }

test "the longer gap is the one further toward flight, even if neither leg lifts" {
  log = steps_with([-30_000, -10_000])
  expect finding(log, "Leg:") == "No stride was called airborne."
  expect finding(log, "Balance:") == "The right leg's gaps are 20.0 ms longer than the left's."
}

test "a difference has to be 5 ms before it's rounded" {
  (gap, shown, expected) = each(
    (20_000, "+20.0", "Neither leg's gaps stand out."),
    (24_960, "+25.0", "Neither leg's gaps stand out."),
    (25_010, "+25.0", "The left leg's gaps are 5.0 ms longer than the right's."),
    (25_260, "+25.3", "The left leg's gaps are 5.3 ms longer than the right's."),
  )
  log = steps_with([gap, 20_000])
  expect gap_in_table(log, "left") == shown and finding(log, "Balance:") == expected
}

test "close calls count toward the 20 strides that Balance needs" {
  log = steps_with([12_000, 0])
  expect leg_row(log, "right")[..3] == ["0", "0", "200"]
  expect finding(log, "Balance:") == "The left leg's gaps are 12.0 ms longer than the right's."
}

test "a few long flights don't make a leg's gaps the longer" {
  log = steps_with([150_000] + List.filled(19, 20_000))
  expect gap_in_table(log, "left") == "+20.0" and gap_in_table(log, "right") == "+20.0"
  expect finding(log, "Balance:") == "Neither leg's gaps stand out."
}

test "on a slow network, a limp is named only if it's more than the clocks could explain" {
  (gap, expected) = each(
    (50, "Neither leg's gaps stand out."),
    (60, "The left leg's gaps are 35.0 ms longer than the right's."),
  )
  var workout = Workout.on_a_slow_network()
  workout.lap_of(400, [gap, 25])
  expect finding(workout.log(), "Balance:", over: each(none, some(40))) == expected
}

test "Balance agrees with the table, and reads the same at every limit" (
  gaps: [SmallGapMs; 4],
  lost: [u8; 8],
  limit: Limit,
) {
  var log = steps_with([1_000 * gaps[0], 1_000 * gaps[1], 1_000 * gaps[2], 1_000 * gaps[3]])
  for at in lost { log.left.contacts[Int(at) % 200] = none }
  line = finding(log, "Balance:")
  expect finding(log, "Balance:", over: limit) == line

  [some(left), some(right)] =
    ["left", "right"].map(leg => gap_in_table(log, leg).to_float()) else panic("each leg has a gap")
  (longer, shorter) = if left > right { ("left", "right") } else { ("right", "left") }
  difference = (left - right).abs()

  // There are two kinds of pair, and it takes a lead of 3 ms to win one.
  sign = if left > right { 1 } else { -1 }
  wins_both = sign * (gaps[0] - gaps[1]) >= 3 and sign * (gaps[2] - gaps[3]) >= 3
  if line.starts_with("Neither") {
    expect difference <= 5.0 or not wins_both
  } else {
    expect difference >= 5.0 and wins_both
    expect line
      == "The {longer} leg's gaps are {difference.to_fixed(1)} ms longer than the {shorter}'s."
  }
}

test "an even walker whose gaps are of two kinds in about equal numbers has no limp" {
  var workout = Workout.steady(400)
  workout.set_gaps(step => if step < 799 { -20 } else { 20 })
  log = workout.log()
  expect gap_in_table(log, "left") == "-20.0" and gap_in_table(log, "right") == "+20.0"
  expect finding(log, "Balance:") == "Neither leg's gaps stand out."
}

test "a leg has to win 61 of 100 pairs" {
  (last_long, expected) = each(
    (62, "The left leg's gaps are 30.0 ms longer than the right's."),
    (61, "Neither leg's gaps stand out."),
  )
  var workout = Workout.steady(51)
  workout.set_gaps(step => if step % 2 == 0 and step / 2 < last_long { 50 } else { 20 })
  expect finding(workout.log(), "Balance:", over: each(none, some(40))) == expected
}
