import random
import ./analysis { analyze }
import ./reports { Foot, WalkLog }
import ./simulator { lose_step, second, Workout }

// A letter is a step: F is a flight, g is grounded and c is too close. A step that's lost is x. S
// is a flight from a stop, and s is grounded from one. Grounded steps are added at both ends.
fn walk_of(steps: Str) -> WalkLog {
  var workout = Workout {}
  all = "gg{steps}gg"
  for step in all.bytes {
    gap = if step is 'F' | 'S' | 'x' { 50 } else if step == 'c' { 0 } else { -20 }
    if step is 'S' | 's' { workout.linger(3 * second, gap) } else { workout.walk(1, gap) }
  }

  var log = workout.log()
  for at, step in all.bytes {
    if step == 'x' { lose_step(edit log, at) }
  }

  log
}

fn runs_in(steps: Str) -> Text {
  find(analyze(walk_of(steps)).strides).map(run => steps[run.first - 2..run.last - 1]).join(" ")
}

test runs_in {
  ""                 => ""
  "FFFFF"            => ""
  "FFFFFF"           => "FFFFFF"
  "gFgFcFgFcFgFg"    => "FgFcFgFcFgF"
  "FFFggFFF"         => ""
  "FFFFFFgcFFFFFFF"  => "FFFFFF FFFFFFF"
  "FFFFFFSFFFFF"     => "FFFFFF SFFFFF"
  "FFFFFFsFFFFFF"    => "FFFFFF FFFFFF"
  "FFFFFFFFxFFFFFFF" => "FFFFFF FFFFFF"
}

test "one stride with no gap ends a run" {
  var workout = Workout {}
  for (steps, gap) in [(7, 50), (1, 220), (8, 50)] { workout.walk(steps, gap) }
  expect find(analyze(workout.log()).strides)
    == [Run { first: 1, last: 6 }, Run { first: 8, last: 13 }]
}

test "either foot's contact ends a run only if it lasts more than 2 seconds" {
  (extra, count) = each((1_800_000, 1), (1_800_001, 2))
  var workout = Workout {}
  workout.walk(each(10, 11), 50)
  workout.linger(extra, 50)
  workout.walk(10, 50)
  expect find(analyze(workout.log()).strides).size == count
}

test "no run reaches across a lost report, wherever the lost stride is listed" (seed: u32) {
  var rng = random.new(seed), steps = ""
  choices = "FFFFFFFFFFFFFFFFFFFFFFFFgcSsxx"
  for _ in 0..200 { steps.push(choices[rng.below(choices.size)]) }
  strides = analyze(walk_of(steps)).strides
  for run in find(strides) {
    ends = [run.first, run.last].map(at => 2 * (strides[at].number - 2) + Int(strides[at].foot))
    expect not steps[ends[0]..ends[1] + 1].has('x')
  }
}
