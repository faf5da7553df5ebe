import ./analysis { analyze }
import ./verdicts { Limit, Verdict }
import ./simulator { Delay, GapMs, Rate, Workout }

fn strides_of(foot: Foot, count: Size, verdict: Verdict) -> List<Stride> {
  List.filled_by(count, at => Stride {
    foot,
    number: at + 1,
    time: none,
    verdict,
    is_from_stop: false,
    is_complete: verdict.gap() is not none,
  })
}

fn flight(gap: Int, uncertainty: Size = 1_000) -> Verdict {
  :airborne(Span.around(gap, uncertainty))
}

fn in_turn(strides: [Stride]) -> List<Stride> {
  strides.sorted_by(stride => 2 * stride.number + Int(stride.foot))
}

// Each leg has 20 strides that are all alike.
fn balance_of(left: Verdict, right: Verdict) -> Balance {
  Balance.of(in_turn(strides_of(:left, 20, left) + strides_of(:right, 20, right)))
}

expect Balance.of([]) == :too_few
expect balance_of(flight(25_000), flight(20_000)) == :longer(:left, 5_000)
expect balance_of(flight(20_000), flight(25_000)) == :longer(:right, 5_000)
expect balance_of(flight(24_999), flight(20_000)) == :even
expect balance_of(flight(20_000), flight(24_999)) == :even

test "each leg needs 20 complete strides, and no others make up for them" {
  (short, other) = each((Foot.left, Foot.right), (Foot.right, Foot.left))
  var strides = strides_of(short, 20, :grounded(Span.around(-20_000, 1_000)))
    + strides_of(other, 100, flight(20_000))
  expect Balance.of(in_turn(strides)) == :longer(other, 40_000)
  strides[0].is_complete = false
  expect Balance.of(strides + strides_of(short, 1, :undecided(:barely_out_of_step))) == :too_few
}

// ## What the clocks could explain

test "a lead has to be more than both legs' uncertainties together" {
  expect balance_of(flight(50_000, 8_000), flight(30_000, 12_000)) == :even
  expect balance_of(flight(30_000, 8_000), flight(50_000, 12_000)) == :even
  expect balance_of(flight(50_001, 8_000), flight(30_000, 12_000)) == :longer(:left, 20_001)
  expect balance_of(flight(30_000, 8_000), flight(50_001, 12_000)) == :longer(:right, 20_001)
}

test "a gap that's measured to a contact that may have ended may be longer than it seems" {
  gap = Span.around(0, 40_000)
  expect balance_of(flight(150_000), :undecided(:too_close(gap))) == :longer(:left, 150_000)
  expect balance_of(flight(150_000), :undecided(:blurred(gap))) == :even
  expect balance_of(:grounded(Span.around(-90_000, 1_000)), :undecided(:blurred(gap)))
    == :longer(:right, 90_000)
}

test "a pair is won only by more than its two uncertainties together" {
  (gap, expected) = each((22_000, Balance.even), (22_001, Balance.longer(:left, 10_000)))
  var strides =
    in_turn(strides_of(:left, 20, flight(30_000)) + strides_of(:right, 20, flight(20_000)))
  for at in 0..12 by 2 { strides[at].verdict = flight(gap) }
  expect Balance.of(strides) == expected
}

test "a left stride makes a pair only with the very next, and only if both are complete" {
  lefts = strides_of(:left, 24, flight(30_000))
  rights = strides_of(:right, 24, flight(20_000))
  expect Balance.of(lefts + rights) == :even

  // Only 4 pairs are left, and it takes 5.
  var strides = in_turn(lefts[..4] + rights[..4]) + rights[4..] + lefts[4..]
  expect Balance.of(strides) == :even
  strides.push(rights[0])
  expect Balance.of(strides) == :longer(:left, 10_000)
  strides[each(0, 1)].is_complete = false
  expect Balance.of(strides) == :even
}

// The gaps are in milliseconds, and repeat. The delays are each shoe's, out and back.
fn walked(gaps: [Int], delays: [Int], rates: [Int] = [0, 0]) -> List<Stride> {
  var workout = Workout.with_shoes(delays, rates)
  workout.step_time = 300_000  // This leaves room for a gap of 250 ms.
  for step in 0..240 { workout.walk(1, gaps[step % gaps.size]) }
  analyze(workout.log()).strides
}

fn lead_in_table(strides: [Stride]) -> Int? {
  (try gap_to_compare(tallies.of_leg(strides, :left), :left))
    - (try gap_to_compare(tallies.of_leg(strides, :right), :right))
}

test "a lopsided network doesn't give an even walker a limp" {
  strides = walked([20], each([0, 0, 15_000, 0], [15_000, 0, 0, 0]))
  expect lead_in_table(strides) is some(lead) and lead.abs() > 14_000
  expect Balance.of(strides) == :even
}

test "nor do clocks that put just one leg's longest flights out of step" {
  strides = walked([198, 198, 20], each([0, 0, 10_000, 0], [10_000, 0, 0, 0]))
  expect lead_in_table(strides) is some(lead) and lead.abs() > 150_000
  expect Balance.of(strides) == :even
}

test "a few such flights don't hide a limp, nor do many that are far too long" {
  expect Balance.of(walked([50, 25, 50, 25, 50, 201], [0; 4])) is :longer(:left, _)
  expect Balance.of(walked([50, 25, 50, 220, 50, 220], [0; 4])) is :longer(:left, _)
}

type AnyGapMs = Int where -150 <= it <= 250
type LongFlightMs = Int where 180 <= it <= 220

// Some strides at a walk's ends are incomplete. Between those, both legs have each of three gaps
// that repeat just as often.
fn without_ends(strides: [Stride]) -> List<Stride> {
  strides.filter(stride => 4 <= stride.number <= 117)
}

test "no error in the clocks gets a leg of an even athlete named, whatever her strides" (
  gaps: [AnyGapMs; 2],
  long: LongFlightMs,
  delays: [Delay; 4],
  rates: [Rate; 2],
) {
  strides = walked(
    each([gaps[0], gaps[0], gaps[1]], [long, long, gaps[0]], [long, gaps[0], gaps[1]]),
    delays,
    rates,
  )
  expect Balance.of(without_ends(strides)) is not :longer(_, _)
}

test "a leg's gap is its median, which one stride can tip when two kinds are tied" {
  // In each of these walks, one kind of stride in three is out of step. In the first two, that
  // leaves only the pairs that the right leg wins.
  (gaps, delays, is_named) = each(
    ([180, 203, 0], [0, 0, 0, 0], true),
    ([200, 203, 0], [0, 0, 1, 0], true),
    ([-84, -84, 218], [0, 0, 0, 0], false),
  )
  strides = walked(gaps, delays)
  expect Balance.of(without_ends(strides)) == :even
  lead = lead_in_table(strides) else panic("each leg has a gap")
  expect lead.abs() >= 5_000
  expect Balance.of(strides) == if is_named { :longer(:right, -lead) } else { :even }
}

type Step = Int where 0 <= it < 240

test "no leg is named for a change that both make, whenever it comes" (
  gaps: [AnyGapMs; 2],
  at: Step,
) {
  change = each(at, 118 + at % 5)
  steps = List.filled_by(240, step => Int(gaps[if step < change { 0 } else { 1 }]))
  expect Balance.of(walked(steps, [0; 4])) is not :longer(_, _)
}

test "a leg that's named really has the longer gaps, and a clear limp is named, at any limit" (
  gaps: [GapMs; 2],
  delays: [Delay; 4],
  limit: Limit,
) {
  strides = walked([gaps[0], gaps[1]], delays)
  found = Balance.of(strides)
  expect Balance.of(strides.map(stride => stride.over(limit))) == found

  // A gap's uncertainty is half of both round trips, and under 2 ms for the sensors and drift. The
  // lead that's seen may be off by twice that, and then has to be more than twice that.
  is_clear = 1_000 * (gaps[0] - gaps[1]).abs() > 2 * delays.sum(delay => Int(delay)) + 8_000
  if found is :longer(foot, _) {
    expect gaps[Int(foot)] > gaps[1 - Int(foot)]
  } else {
    expect found == :even and not is_clear
  }
}
