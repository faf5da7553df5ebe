import ./analysis { analyze }
import ./reports { Check, ShoeLog, WalkLog }
import ./simulator { foot_of, lose_step, mistime, second, steady_lap }
import ./tallies { Tally }
import ./verdicts { Verdict }

const no_reports = WalkLog { left: ShoeLog {}, right: ShoeLog {} }

// Each contact begins at one of these seconds.
fn are_timed(seconds: [Size]) -> List<Bool> {
  contacts: List<Contact?> =
    seconds.map(at => some(Contact { touchdown: at * second, liftoff: at * second + 300_000 }))

  place(Clocks(no_reports), :left, contacts).map(footfall => footfall is :timed(_))
}

test "a right contact moves to the left shoe's clock, once the clocks have been compared" {
  contacts: List<Contact?> = [none, Contact { touchdown: 1_000, liftoff: 301_000 }]
  expect place(Clocks(no_reports), :right, contacts) == [Footfall.missing, Footfall.untimed]

  clocks = Clocks(WalkLog {
    left: ShoeLog { checks: [Check { sent: 70_000, run: 1, answer: 9, received: 72_000 }] },
    right: ShoeLog { checks: [Check { sent: 0, run: 1, answer: 9, received: 2_000 }] },
  })

  expect place(clocks, :right, contacts)[1] is :timed(stance)
    and stance.touchdown == Span.around(71_000, 2_505)
}

test "one wild time spoils only its own contact" {
  expect are_timed([1, 2, 900, 4, 5]) == [true, true, false, true, true]
}

test "after a clock goes back, contacts are untimed until it has caught up" {
  expect are_timed([3, 4, 5, 2, 3, 4, 5]) == [true, true, false, false, false, false, true]
}

// ## Wild times in a whole walk

test "a liftoff that's under 2 seconds late grounds no flight, though the next report is lost" {
  var log = steady_lap(400, gap: 20)
  mistime(edit log, 20, 0, 1_700_000)
  lose_step(edit log, 22)
  expect Tally.of(analyze(log).strides).grounded == 0
}

test "a touchdown that's inside its foot's previous contact grounds no flight" {
  var log = steady_lap(400, gap: 20)
  mistime(edit log, 20, -400_000, 0)
  expect Tally.of(analyze(log).strides).grounded == 0
}

test "a contact that's far too late spoils only its own strides, though the next report is lost" {
  var log = steady_lap(400, gap: 20)
  mistime(edit log, 20, 900 * second, 900 * second)
  lose_step(edit log, 22)

  // Six strides need one of those two contacts, and three are at the ends of the walk.
  expect Tally.of(analyze(log).strides).airborne == 400 - 6 - 3
}

fn is_out_of_order(contacts: [Contact?], at: Size) -> Bool {
  contact = contacts[at] else return false
  contacts[..at].any(report => report is some(other) and contact.touchdown < other.liftoff)
    or contacts[at + 1..].any(report => report is some(other) and other.touchdown < contact.liftoff)
}

// Returns the verdicts in the order that the steps were really taken.
fn verdicts_by_step(log: WalkLog) -> List<Verdict> {
  analyze(log).strides
    .sorted_by(stride => 2 * stride.number + Int(stride.foot))
    .map(stride => stride.verdict)
}

test "a wild contact that any report contradicts can only leave nearby strides undecided" {
  errors = [-900_000, -2_600, -1_200, -400, 0, 400, 1_200, 2_600, 900_000].map(ms => ms * 1_000)
  step = each(30, 31)
  whole = steady_lap(60, gap: each(-20, 20))

  // Any of the foot's three reports on each side may be lost.
  for pattern in 0..64 {
    var honest = copy whole
    for bit, distance in [-3, -2, -1, 1, 2, 3] {
      if ((pattern >> bit) & 1) == 1 { lose_step(edit honest, step + 2 * distance) }
    }

    expected = verdicts_by_step(honest)
    for i, touchdown in errors {
      for liftoff in errors[i..] {
        var log = copy honest
        mistime(edit log, step, touchdown, liftoff)
        if not is_out_of_order(log.shoe(foot_of(step)).contacts, step / 2) { continue }

        expect analyze(log).laps()[0].stopped == 0
        for at, verdict in verdicts_by_step(log) {
          expect verdict == expected[at] or ((at - step).abs() <= 10 and verdict.gap() is none)
        }
      }
    }
  }
}

test "two contacts in a row that are far too late don't spoil the rest of the walk" {
  var log = steady_lap(400, gap: 20)
  for step in [20, 22] { mistime(edit log, step, 900 * second, 900 * second) }
  expect Tally.of(analyze(log).strides).airborne == 400 - 6 - 3
}

// In seconds. It's further than the contacts around it could reach, even if half are lost.
type FarOff = Int where 30 <= it <= 900
type Burst = List<(FarOff, Bool, Bool)> where it.size <= 8

test "a burst of up to eight contacts that are far off can only leave nearby strides undecided" (
  burst: Burst,
  foot: Foot,
) {
  var honest = steady_lap(400, gap: each(-20, 20))
  var log = copy honest
  first = 150 + Int(foot)
  var step = first
  for (seconds, is_early, is_next_lost) in burst {
    error = if is_early { -seconds * second } else { seconds * second }
    mistime(edit log, step, error, error)
    step += 2
    if is_next_lost {
      lose_step(edit log, step)
      lose_step(edit honest, step)
      step += 2
    }
  }

  expected = verdicts_by_step(honest)
  for at, verdict in verdicts_by_step(log) {
    expect verdict == expected[at] or (first - 4 <= at <= step and verdict.gap() is none)
  }
}
