import ./analysis { analyze }
import ./readouts { analysis_of, finding, leg_row, pace_rows }
import ./reports { Foot, WalkLog }
import ./verdicts { Limit }
import ./simulator { Delay, Rate, Workout }

type SmallGapMs = Int where -30 <= it <= 30

// Each lap has a pace, and a gap in milliseconds.
fn walk_of(plan: [(Int, Int)]) -> WalkLog {
  var workout = Workout.with_realistic_shoes()
  for (pace, gap) in plan { workout.lap_at(pace, gap, gap) }
  workout.log()
}

test "no drift or lopsided network gets a leg of an even walker blamed" (
  gap: SmallGapMs,
  rates: [Rate; 2],
  delays: [Delay; 4],
) {
  var workout = Workout.with_shoes(delays, rates)
  workout.lap_at(30, -60, -60)  // This gives both legs enough decided strides.
  workout.lap_at(60, gap, gap)
  expect not finding(workout.log(), "Leg:").contains("leg")
}

test "the leg that limps is the one that's named" {
  (left_gap, right_gap, leg) = each((20, -20, "left"), (-20, 20, "right"))
  var workout = Workout.with_realistic_shoes()
  workout.lap_at(30, left_gap, right_gap)
  expect finding(workout.log(), "Leg:") == "The {leg} leg pushes off into flight more often."
}

test "fatigue has a direction, and 2 ms is enough to report" {
  (late_gap, direction) = each((-18, "toward"), (-22, "away from"))
  expect finding(walk_of([(270, -20), (270, late_gap)]), "Fatigue:")
    == "At the same pace, gaps move 2.0 ms {direction} flight in the 2nd half."
}

test "lifting at a slow pace alone names both paces" {
  expect finding(walk_of([(300, 20), (270, -20)]), "Pace:")
    == "Lifting at 5:00-5:04 /km (100% airborne), "
      + "but not seen at the faster 4:30-4:34 /km (0% airborne)."
}

test "each doubt has its own name" {
  var workout = Workout.with_realistic_shoes()
  workout.walk(10, gap: -20)
  var log = workout.log()
  _ = log.right.contacts.remove(2)  // The sensor never noticed this one.
  expect finding(log, "Undecided:") == "1 out of step, 1 no report"
  log.right.checks.clear()
  expect finding(log, "Undecided:") == "9 no clock"
}

test "halves that were walked at one pace aren't said to have none in common" {
  expect finding(walk_of([(270, -2), (270, 20)]), "Fatigue:")
    == "No pace has enough decided strides in both halves."
}

test "the report says that no pace is in common just when the halves share none" (
  gaps: [SmallGapMs; 2],
  has_clocks: Bool,
) {
  late_pace = each(150, 154, 155)
  var log = walk_of([(150, gaps[0]), (late_pace, gaps[1])])
  if not has_clocks { log.right.checks.clear() }
  expect finding(log, "Fatigue:").contains("no pace in common") == (late_pace == 155)
}

// ## Lost reports

// Every fifth contact of both shoes is lost, up to this one.
fn varied_laps(last_lost: Int) -> WalkLog {
  var workout = Workout {}
  for _ in 0..4 { workout.lap_of(420, [-10, -10, 10, 10, 20, 20]) }
  var log = workout.log()
  for number in 5..=last_lost by 5 {
    log.left.contacts[number - 1] = none
    log.right.contacts[number - 1] = none
  }

  log
}

test "lost reports give an even walker no limp" {
  log = varied_laps(last_lost: 840)
  expect finding(log, "Leg:")
    == "Neither stands out by more than the clocks or chance could explain."
  expect leg_row(log, "left") == ["224", "224", "392", "66%", "+10.0"]
  expect leg_row(log, "right") == ["168", "336", "336", "66%", "+10.0"]
}

test "a pace needs 20 decided strides that are complete, and a group with none shows no share" {
  var workout = Workout {}
  workout.slow_lap()
  var log = workout.log()
  for at in 0..240 by 2 { log.left.contacts[at] = none }
  expect finding(log, "Pace:") == "No pace has enough decided strides yet."
  expect leg_row(log, "both") == ["240", "0", "240", "-", "-"]
  expect finding(log, "Timing:").starts_with("A typical gap is known to within")
}

test "reports lost in the first half give an untiring walker no fatigue" {
  log = varied_laps(last_lost: 420)
  expect finding(log, "Fatigue:") == "At the same pace, gaps are no different in the 2nd half."
  expect pace_rows(analyze(log)).map(row => row[5..].join(" "))
    == ["66% +10.0", "66% +10.0", "66% +10.0"]
}

// ## Close calls

// Every clock check takes 7 ms each way, so a gap is known to within about 15 ms.
fn on_a_slow_network() -> Workout { Workout.with_shoes([7_000; 4]) }

fn Workout.mixed_lap(edit self) { @lap_of(400, [30, -30] + List.filled(18, 10)) }

test "a slow network doesn't clear an athlete who lifts" {
  var workout = on_a_slow_network()
  workout.slow_lap()
  workout.mixed_lap()
  log = workout.log()
  expect page(analyze(log)).starts_with("""
    Pace:      Too close to call at 4:10-4:14 /km (5-94% airborne).
    At worst:  Lifting starts at 4:10-4:14 /km (94% airborne).
    """)
  expect finding(log, "1st half:") == "No lifting seen, even at 5:00-5:04 /km (0% airborne)."
  expect finding(log, "2nd half:") == finding(log, "Pace:")
}

test "a slow network doesn't clear a pace that's faster than one at which she lifts" {
  var workout = on_a_slow_network()
  workout.slow_lap()
  workout.lap_of(440, [30])
  workout.mixed_lap()
  log = workout.log()
  expect finding(log, "Pace:")
    == "Lifting at 4:35-4:39 /km (99% airborne), "
      + "but too close to call at the faster 4:10-4:14 /km (5-94% airborne)."
  expect finding(log, "At worst:") == "Lifting starts at 4:35-4:39 /km (99% airborne)."
}

test "at worst, close calls count toward the 20 decided strides that a pace needs" {
  var workout = on_a_slow_network()
  workout.lap_of(400, [10])
  expect finding(workout.log(), "Pace:") == "No pace has enough decided strides yet."
  expect finding(workout.log(), "At worst:")
    == "Lifting at every pace, even 4:10-4:14 /km (100% airborne)."
}

type Flights = Int where 0 <= it <= 20  // in every 20 strides

test "no line of the report clears a pace at which she really lifts, however slow the network" (
  flights: [Flights; 2],
  delays: [Delay; 4],
) {
  var workout = Workout.with_shoes(delays)

  // The first lap is at 5:00, and the second is at 4:10.
  for lap, steps in [480, 400] {
    workout.lap_of(steps, List.filled_by(20, step => if step < flights[lap] { 5 } else { -60 }))
  }

  report = page(analyze(workout.log()))
  for lap, pace in ["5:00", "4:10"] {
    // Two in 20 is just the threshold, which the strides at a lap's ends could tip.
    if flights[lap] <= 2 { continue }
    expect not report.contains("No lifting seen, even at {pace}")
    expect not report.contains("not seen at the faster {pace}")
  }
}

// The gaps are in milliseconds. The right foot lands `late` microseconds after halfway between the
// left's landings.
fn limping_walk(left_gap: Int, right_gap: Int, late: Int) -> Workout {
  var workout = Workout.steady(400)
  for step in 1..workout.contacts.size by 2 { workout.contacts[step].touchdown += late }
  workout.set_gaps(step => if step % 2 == 0 { left_gap } else { right_gap })
  workout
}

test "a slow network doesn't clear an athlete by putting her lifting leg out of step" {
  var workout = limping_walk(50, 25, late: 25_000)
  workout.right.slow_checks(235_000, 1_000)
  log = workout.log()
  expect finding(log, "Pace:", over: 40) == "Too close to call at 4:10-4:14 /km (0-49% visible)."
  expect finding(log, "At worst:", over: 40)
    == "Lifting at every pace, even 4:10-4:14 /km (49% visible)."
  expect finding(log, "Undecided:", over: 40) == "798 out of step, 3 no report"
  expect finding(log, each("1st half:", "2nd half:"), over: 40).starts_with("Too close to call")
  expect leg_row(log, "both", over: 40) == ["799", "0", "801", "0%", "-"]
}

type BlurringDelay = Int where 0 <= it <= 600_000
type Lateness = Int where -40_000 <= it <= 40_000

test "no delay, however long, clears an athlete who lifts on every stride of one leg" (
  lifter: Foot,
  slow: Foot,
  late: Lateness,
  delay: BlurringDelay,
  limit: Limit?,
) {
  (lifting, clear) = ((limit else 0) + 10, (limit else 0) - 15)
  (left_gap, right_gap) = if lifter == :left { (lifting, clear) } else { (clear, lifting) }
  var workout = limping_walk(left_gap, right_gap, late)

  // The order of the feet begins to blur at about one step's time.
  slowest = each(delay, 200_000 + delay / 6)
  (out, back) = each((slowest, 1_000), (1_000, slowest))
  workout.shoe(slow).slow_checks(out, back)
  expect not page(analysis_of(workout.log(), limit)).contains("No lifting seen")
}

// ## Flights that are too long

// One stride in three is a flight of this many milliseconds, so the legs take turns at it.
fn even_leaper(gap: Int, delays: [Int], overlap: Int = 45) -> WalkLog {
  var workout = Workout.with_shoes(delays)
  workout.step_time = 300_000  // This leaves room for a gap of 250 ms.
  for _ in 0..140 {
    workout.walk_exactly([gap * 1_000, -overlap * 1_000, -overlap * 1_000])
  }

  workout.log()
}

test "clocks that make one leg's flights seem too long don't get the other leg blamed" {
  log = even_leaper(each(196, 200, 204), each([0, 10_000, 0, 0], [10_000, 0, 0, 0]))
  expect finding(log, "Undecided:").contains("out of step")
  expect finding(log, "Leg:")
    == "Neither stands out by more than the clocks or chance could explain."
}

test "clocks that blur the order of one leg's short contacts don't get the other leg blamed" {
  expect finding(even_leaper(150, [0, 20_000, 20_000, 0], overlap: 110), "Leg:")
    == "Neither stands out by more than the clocks or chance could explain."
}

type FlightMs = Int where 0 <= it <= 250
type OverlapMs = Int where 0 <= it <= 150

test "no error in the clocks gets a leg of an even athlete blamed, whatever her strides" (
  gap: FlightMs,
  overlap: OverlapMs,
  delays: [Delay; 4],
) {
  log = even_leaper(gap, delays, overlap)
  expect not finding(log, "Leg:").contains("leg")
}

test "gaps that are far too long don't hide a limp in the other leg" {
  var workout = Workout {}
  workout.lap_of(400, [20, 220, -20, -20, -20, -20])
  expect finding(workout.log(), "Leg:") == "The left leg pushes off into flight more often."
}

// ## With a limit

test "a limit names the leg whose flights a judge could see" {
  var workout = Workout {}
  workout.lap_of(400, [50, 25])
  expect finding(workout.log(), "Leg:").starts_with("Neither")
  expect finding(workout.log(), "Leg:", over: 40)
    == "The left leg pushes off into visible flight more often."
}

test "no leg is named while the other's flights are too close to the limit" {
  var workout = on_a_slow_network()
  workout.lap_of(400, [60, 30])
  log = workout.log()
  expect leg_row(log, "left", over: 40)[..3] == ["0", "198", "2"]
  expect leg_row(log, "right", over: 40)[..3] == ["0", "0", "200"]
  expect finding(log, "Undecided:", over: 40) == "199 too close, 3 no report"
  expect finding(log, "Leg:", over: 40).starts_with("Neither")
}

test "a pace isn't cleared while its flights are too close to the limit" {
  var workout = on_a_slow_network()
  workout.lap_of(480, [20])
  workout.lap_of(400, [60, 20] + List.filled(18, 45))
  log = workout.log()
  expect finding(log, "Pace:", over: 40) == "Too close to call at 4:10-4:14 /km (5-94% visible)."
  expect finding(log, "At worst:", over: 40) == "Lifting starts at 4:10-4:14 /km (94% visible)."
  expect finding(log, "Undecided:", over: 40) == "358 too close, 3 no report"
  expect finding(log, "Runs:", over: 40) == "none"
}

test "strides that a limit decides count toward the 20 that a finding needs" {
  var workout = on_a_slow_network()
  for gap in [4, 10] { workout.lap_of(400, [gap]) }
  log = workout.log()
  expect finding(log, "Fatigue:") == "No pace has enough decided strides in both halves."
  expect finding(log, "Fatigue:", over: 40)
    == "At the same pace, gaps move 6.0 ms toward flight in the 2nd half."
}

test "at no limit does an error in the clocks get a leg of an even athlete blamed" (
  gap: FlightMs,
  overlap: OverlapMs,
  delays: [Delay; 4],
  limit: Limit,
) {
  log = even_leaper(each(gap, limit + gap % 10), delays, overlap)
  expect not finding(log, "Leg:", over: limit).contains("leg")
}

test "the longest run is the one with most flights, and not the first or the one with most strides" {
  var workout = Workout {}
  workout.lap_of(20, [20, 50])
  workout.lap_of(4, [20])
  workout.lap_of(13, [50])
  expect finding(workout.log(), "Runs:", over: 40)
    == "The longest has 11 visible strides, from L13 at 0:05.9."
}

// ## Balance

// Takes 400 steps in no lap. The gaps are in microseconds, and repeat.
fn steps_with(gaps: [Int]) -> WalkLog {
  var workout = Workout {}
  workout.walk_exactly(List.filled_by(400, step => gaps[step % gaps.size]))
  workout.log()
}

fn gap_in_table(log: WalkLog, leg: Str) -> Text { leg_row(log, leg)[4] }

test "the longer gap is the one further toward flight, even if neither leg lifts" {
  log = steps_with([-30_000, -10_000])
  expect finding(log, "Leg:") == "No stride was called airborne."
  expect finding(log, "Balance:") == "The right leg's gaps are 20.0 ms longer than the left's."
}

test "a difference has to be 5 ms before it's rounded" {
  (gap, shown, expected) = each(
    (20_000, "+20.0", "Neither leg's gaps stand out."),
    (24_960, "+25.0", "Neither leg's gaps stand out."),
    (25_010, "+25.0", "The left leg's gaps are 5.0 ms longer than the right's."),
    (25_260, "+25.3", "The left leg's gaps are 5.3 ms longer than the right's."),
  )
  log = steps_with([gap, 20_000])
  expect gap_in_table(log, "left") == shown and finding(log, "Balance:") == expected
}

expect balance_finding(:longer(:left, 5_050))
  == "The left leg's gaps are 5.1 ms longer than the right's."

test "close calls count toward the 20 strides that Balance needs" {
  log = steps_with([12_000, 0])
  expect leg_row(log, "right")[..3] == ["0", "0", "200"]
  expect finding(log, "Balance:") == "The left leg's gaps are 12.0 ms longer than the right's."
}

test "a few long flights don't make a leg's gaps the longer" {
  log = steps_with([150_000] + List.filled(19, 20_000))
  expect gap_in_table(log, "left") == "+20.0" and gap_in_table(log, "right") == "+20.0"
  expect finding(log, "Balance:") == "Neither leg's gaps stand out."
}

test "on a slow network, a limp is named only if it's more than the clocks could explain" {
  (gap, expected) = each(
    (50, "Neither leg's gaps stand out."),
    (60, "The left leg's gaps are 35.0 ms longer than the right's."),
  )
  var workout = on_a_slow_network()
  workout.lap_of(400, [gap, 25])
  expect finding(workout.log(), "Balance:", over: each(none, some(40))) == expected
}

test "Balance agrees with the table, and reads the same at every limit" (
  gaps: [SmallGapMs; 4],
  lost: [u8; 8],
  limit: Limit,
) {
  var log = steps_with([1_000 * gaps[0], 1_000 * gaps[1], 1_000 * gaps[2], 1_000 * gaps[3]])
  for at in lost { log.left.contacts[Int(at) % 200] = none }
  line = finding(log, "Balance:")
  expect finding(log, "Balance:", over: limit) == line

  [some(left), some(right)] =
    ["left", "right"].map(leg => gap_in_table(log, leg).to_float()) else panic("each leg has a gap")
  (longer, shorter) = if left > right { ("left", "right") } else { ("right", "left") }
  difference = (left - right).abs()

  // There are two kinds of pair, and it takes a lead of 3 ms to win one.
  sign = if left > right { 1 } else { -1 }
  wins_both = sign * (gaps[0] - gaps[1]) >= 3 and sign * (gaps[2] - gaps[3]) >= 3
  if line.starts_with("Neither") {
    expect difference <= 5.0 or not wins_both
  } else {
    expect difference >= 5.0 and wins_both
    expect line
      == "The {longer} leg's gaps are {difference.to_fixed(1)} ms longer than the {shorter}'s."
  }
}

test "an even walker whose gaps are of two kinds in about equal numbers has no limp" {
  var workout = Workout.steady(400)
  workout.set_gaps(step => if step < 799 { -20 } else { 20 })
  log = workout.log()
  expect gap_in_table(log, "left") == "-20.0" and gap_in_table(log, "right") == "+20.0"
  expect finding(log, "Balance:") == "Neither leg's gaps stand out."
}

test "a leg has to win 61 of 100 pairs" {
  (last_long, expected) = each(
    (62, "The left leg's gaps are 30.0 ms longer than the right's."),
    (61, "Neither leg's gaps stand out."),
  )
  var workout = Workout.steady(51)
  workout.set_gaps(step => if step % 2 == 0 and step / 2 < last_long { 50 } else { 20 })
  expect finding(workout.log(), "Balance:", over: each(none, some(40))) == expected
}
