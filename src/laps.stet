// Gives each stride the pace of the lap that it was walked in.
import ./clocks { Clocks }
import ./footfalls
import ./reports { Contact, Foot, LapNumber, Meters, ShoeLog, Split, WalkLog }
import ./stops { StoppedTime }
import ./strides { Stride }
import ./truth { TrueWalk }
import ./verdicts { Limit }

// This is in seconds a kilometer, so less is faster. Nobody walks faster than 2:30.
pub type Pace = Int where it >= 150

// Its start and end are on the timeline.
pub data Lap {
  number: LapNumber,
  start: Int,
  end: Int,
  meters: Meters,
  pace: Pace?,   // This is none if it would be too fast, or if a clock may have jumped.
  stopped: Int,  // in microseconds
  strides: List<Stride> = [],
}

// A whole walk, judged.
pub data Analysis {
  strides: List<Stride>,
  laps: List<Lap>,             // by their starts, which isn't as walked if a clock went back
  outside_laps: List<Stride>,  // such as a warm-up, or a lap that hasn't been reported yet
  limit: Limit? = none,        // the one that the verdicts go by
}

pub fn analyze(log: WalkLog) -> Analysis {
  // A stride is called airborne only when its gap exceeds its uncertainty, and it's complete.
  claim every stride in result.strides {
    if stride.verdict is :airborne(gap) { gap.middle() > gap.uncertainty() and stride.is_complete }
  }

  // No flight is shown as longer than 200 ms.
  claim every stride in result.strides {
    if stride.verdict is :airborne(gap) { gap.middle() <= 200_000 }
  }

  // A stride is complete only when both feet's contacts on both sides of its gap have arrived.
  claim every stride in result.strides {
    if stride.is_complete {
      own = log.shoe(stride.foot).contacts
      other = log.shoe(stride.foot.other()).contacts
      has_pair_from(own, stride.number - 1) and any at in 0..other.size { has_pair_from(other, at) }
    }
  }

  // A lost report's stride has no gap. One that has a gap is from a stop if its contact is long.
  claim every stride in result.strides {
    if stride.verdict.gap() is not none {
      log.shoe(stride.foot).contacts.get(stride.number - 1) is some(some(contact))
        and stride.is_from_stop == (contact.liftoff - contact.touchdown > 2_000_000)
    }
  }

  // If the shoes are honest, every verdict is true of the real walk, whichever reports were lost.
  claim every walk: TrueWalk {
    if walk.is_told_by(log) {
      every stride in result.strides { walk.bears_out(stride) }
    }
  }

  // The laps and what's outside them add up to all the contacts that the shoes have made.
  claim result.strides.size == log.left.contacts.size + log.right.contacts.size
  claim result.laps.sum(lap => lap.strides.size) + result.outside_laps.size == result.strides.size

  // Each of those contacts gives exactly one stride.
  claim every foot: Foot, number: Int {
    strides.times_listed(result.strides, foot, number)
      == if 1 <= number <= log.shoe(foot).contacts.size { 1 } else { 0 }
  }

  // Each stride is in just one lap or else outside them all, according to its time.
  claim result.has_each_stride_in_its_lap()

  // A lap's time stopped and its pace come from its own split, and from all of both feet's stops.
  claim any stopped: StoppedTime {
    (every time: Int { stopped.has(time) == is_stopped(log, time) })
      and every lap in result.laps { lap.is_reported(log, Clocks(log), stopped) }
  }

  // If the shoes are honest, every long contact that has arrived is a stop, whatever else is lost.
  claim every walk: TrueWalk {
    if walk.is_told_by(log) {
      every time: Int { is_stopped(log, time) == is_in_long_contact(log, time) }
    }
  }

  // No lap is listed twice, and none that the left shoe reports is left out.
  claim has_each_lap_once(result.laps, log)

  clocks = Clocks(log)
  left = footfalls.place(clocks, :left, log.left.contacts)
  right = footfalls.place(clocks, :right, log.right.contacts)
  stopped_time = StoppedTime(
    stops.find(clocks, :left, log.left.contacts, left)
      + stops.find(clocks, :right, log.right.contacts, right)
  )

  prove every time: Int { stopped_time.has(time) == is_stopped(log, time) }

  analysis = group_by_lap(strides.interleave(left, right), empty_laps(log, clocks, stopped_time))
  prove every lap in analysis.laps { lap.is_reported(log, clocks, stopped_time) }
  analysis
}

pub fn in_order_walked(laps: [Lap]) -> List<Lap> { laps.sorted_by(lap => lap.number) }

// Returns the walk as a judge would see it.
pub fn Analysis.over(self, limit: Limit) -> Analysis {
  // Only verdicts change, so every stride is still counted once, in the same lap at the same pace.
  claim differ_only_in_verdicts(result.strides, @strides)
  claim differ_only_in_verdicts(result.outside_laps, @outside_laps)
  claim differ_only_in_strides(result.laps, @laps) and every at, lap in @laps {
    differ_only_in_verdicts(result.laps[at].strides, lap.strides)
  }

  // Verdicts that were true of the real walk stay true.
  claim every walk: TrueWalk {
    if truth.are_in_order(walk.left) and truth.are_in_order(walk.right) {
      every at, stride in @strides {
        if walk.bears_out(stride) { walk.bears_out_over(result.strides[at], limit) }
      }
    }
  }

  Analysis {
    strides: @strides.map(stride => stride.over(limit)),
    laps: @laps.map(lap => Lap { ..lap, strides: lap.strides.map(stride => stride.over(limit)) }),
    outside_laps: @outside_laps.map(stride => stride.over(limit)),
    limit,
  }
}

spec fn has_pair_from(contacts: [Contact?], at: Int) -> Bool {
  contacts.get(at) is some(some(_)) and contacts.get(at + 1) is some(some(_))
}

fn group_by_lap(take all: List<Stride>, take laps: List<Lap>) -> Analysis {
  proved require are_in_order(laps) and every lap in laps { lap.strides.is_empty() }
  claim result.strides == all and result.has_each_stride_in_its_lap()
  claim result.laps.sum(lap => lap.strides.size) + result.outside_laps.size == all.size
  claim differ_only_in_strides(result.laps, old laps)

  var outside_laps = List<Stride>()
  for stride in all {
    invariant differ_only_in_strides(laps, old laps)

    if find_lap(laps, stride) is some(at) {
      laps[at].strides.push(stride)
    } else {
      outside_laps.push(stride)
    }
  }

  Analysis { strides: all, laps, outside_laps }
}

// A lap is cut short if another begins before it ends.
pub fn find_lap(laps: [Lap], stride: Stride) -> Size? {
  claim if are_in_order(laps) {
    every at in 0..laps.size { (result == at) == is_walked_in(stride, laps, at) }
  }

  time = try stride.time
  at = try Size.of(laps.partition_point(lap => lap.start <= time) - 1)
  if time < laps[at].end { at } else { none }
}

// Either shoe may report a lap. If both do, the left one's split is used.
fn empty_laps(log: WalkLog, clocks: Clocks, stopped_time: StoppedTime) -> List<Lap> {
  claim are_in_order(result) and every lap in result { lap.strides.is_empty() }
  claim every lap in result { lap.is_reported(log, clocks, stopped_time) }
  claim has_each_lap_once(result, log)

  var laps = List<Lap>(), numbers = Set<Int>()
  for turn, foot in Foot.all {
    invariant turn == 0 or every report in log.left.splits { numbers.has(report.0) }
    invariant every n: Int {
      numbers.has(n) == any lap in laps { lap.number == n }
    }

    invariant every i in 0..laps.size, j in 0..i { laps[i].number != laps[j].number }
    invariant every lap in laps { lap.is_reported(log, clocks, stopped_time) }

    for done, (number, split) in log.shoe(foot).splits {
      invariant every i, report in log.left.splits {
        (turn == 0 and i >= done) or numbers.has(report.0)
      }

      invariant every n: Int {
        numbers.has(n) == any lap in laps { lap.number == n }
      }

      invariant every i in 0..laps.size, j in 0..i { laps[i].number != laps[j].number }
      invariant every lap in laps { lap.is_reported(log, clocks, stopped_time) }

      // The ends are placed as strides are, to group those, and as stops are, to measure those.
      start = footfalls.on_timeline(clocks, foot, split.start)?.middle() else continue
      end = footfalls.on_timeline(clocks, foot, split.end)?.middle() else continue
      from = footfalls.best_time(clocks, foot, split.start) else continue
      to = footfalls.best_time(clocks, foot, split.end) else continue
      if numbers.add(number) {
        stopped = stopped_time.between(from, to)
        is_spoiled = clocks.may_have_jumped_in_lap(foot, split, from, to)
        pace = if is_spoiled { none } else { pace_of(split, to - from, stopped) }
        laps.push(Lap { number, start, end, meters: split.meters, pace, stopped })
      }
    }
  }

  laps.sort_by_int(lap => lap.start)
  laps
}

// The split took `elapsed` on the timeline, and `stopped` is part of that. The pace is rounded to
// the nearest second.
fn pace_of(split: Split, elapsed: Int, stopped: Int) -> Pace? {
  claim if 0 <= stopped <= max(elapsed, 0) { is_pace(result, split, elapsed, stopped) }

  // A split's own times are exact, but they may be the right shoe's. Taking a stop from those would
  // count the clocks' drift during it as walking.
  walked = if stopped == 0 { split.end - split.start } else { elapsed - stopped }
  milliseconds_per_kilometer = walked / split.meters
  Pace.of((milliseconds_per_kilometer + 500) / 1_000)
}

// ## What a lap's times mean

spec fn is_stopped(log: WalkLog, time: Int) -> Bool {
  clocks = Clocks(log)
  left = footfalls.place(clocks, :left, log.left.contacts)
  right = footfalls.place(clocks, :right, log.right.contacts)
  stops.is_standing(clocks, :left, log.left.contacts, left, time)
    or stops.is_standing(clocks, :right, log.right.contacts, right, time)
}

spec fn is_in_long_contact(log: WalkLog, time: Int) -> Bool {
  clocks = Clocks(log)
  stops.has_long_contact(clocks, :left, log.left.contacts, time)
    or stops.has_long_contact(clocks, :right, log.right.contacts, time)
}

spec fn Lap.is_reported(self, log: WalkLog, clocks: Clocks, stopped: StoppedTime) -> Bool {
  any foot: Foot {
    any report in log.shoe(foot).splits {
      (number, split) = report
      number == @number
        and (foot == :left or not has_split(log.left, number))
        and footfalls.on_timeline(clocks, foot, split.start)?.middle() == @start
        and footfalls.on_timeline(clocks, foot, split.end)?.middle() == @end
        and footfalls.best_time(clocks, foot, split.start) is some(from)
        and footfalls.best_time(clocks, foot, split.end) is some(to)
        and @is_timed_by(
          split,
          from,
          to,
          stopped,
          clocks.may_have_jumped_in_lap(foot, split, from, to),
        )
    }
  }
}

spec fn has_each_lap_once(laps: [Lap], log: WalkLog) -> Bool {
  (every i in 0..laps.size, j in 0..i { laps[i].number != laps[j].number })
    and every report in log.left.splits {
      any lap in laps { lap.number == report.0 }
    }
}

spec fn has_split(shoe: ShoeLog, number: Int) -> Bool {
  any report in shoe.splits { report.0 == number }
}

// The split runs from `from` until `to`, on the timeline.
spec fn Lap.is_timed_by(
  self,
  split: Split,
  from: Int,
  to: Int,
  stopped: StoppedTime,
  may_have_jumped: Bool,
) -> Bool {
  @meters == split.meters
    and @stopped == stopped.count(from, to)
    and if may_have_jumped { @pace is none } else { is_pace(@pace, split, to - from, @stopped) }
}

// The pace is the time walked over the meters, to the nearest second a kilometer. A lap has none
// if that would be under 2:30.
spec fn is_pace(pace: Pace?, split: Split, elapsed: Int, stopped: Int) -> Bool {
  walked = if stopped == 0 { split.end - split.start } else { elapsed - stopped }
  seconds = pace else return walked < 149_500 * split.meters
  (1_000 * seconds - 500) * split.meters <= walked < (1_000 * seconds + 500) * split.meters
}

// The lap runs from `from` until `to`, or until `later_to` if she stands for longer at `at`.
pub proof fn standing_longer_keeps_the_pace(
  split: Split,
  longer_split: Split,
  stopped: StoppedTime,
  longer_stopped: StoppedTime,
  from: Int,
  at: Int,
  to: Int,
  later_to: Int,
) {
  require from <= at < to, later_to - from <= Int.max_value(), split.meters == longer_split.meters
  require stops.is_prolonged(stopped, longer_stopped, at, later_to - to)

  claim every lap: Lap, longer: Lap, may_have_jumped: Bool {
    if lap.is_timed_by(split, from, to, stopped, may_have_jumped)
        and longer.is_timed_by(longer_split, from, later_to, longer_stopped, may_have_jumped) {
      longer.pace == lap.pace
    }
  }

  stops.extra_time_is_all_stopped(stopped, longer_stopped, at, later_to - to, from, later_to)

  // Both laps have a stop, so both are timed on the timeline, where they have the same time left.
  prove range_list(from, to)[at - from] == at
  prove stopped.count(from, to) > 0  // It has the one at `at`.
}

// ## Where each stride belongs

spec fn Analysis.has_each_stride_in_its_lap(self) -> Bool {
  is_listed_once = every stride: Stride {
    @laps.sum(lap => lap.strides.count_of(stride)) + @outside_laps.count_of(stride)
      == @strides.count_of(stride)
  }

  is_listed_once and every at, lap in @laps {
    (every stride in lap.strides { is_walked_in(stride, @laps, at) })
      and every stride in @outside_laps { not is_walked_in(stride, @laps, at) }
  }
}

// The stride lifted during the lap at `at`, and before any later lap began.
spec fn is_walked_in(stride: Stride, laps: [Lap], at: Int) -> Bool {
  stride.time is some(time)
    and laps.get(at) is some(lap)
    and lap.start <= time < lap.end
    and every later in at + 1..laps.size { time < laps[later].start }
}

spec fn are_in_order(laps: [Lap]) -> Bool {
  every i in 0..laps.size, j in 0..i { laps[j].start <= laps[i].start }
}

spec fn differ_only_in_strides(a: [Lap], b: [Lap]) -> Bool {
  a.size == b.size and every at in 0..a.size { a[at] == Lap { ..b[at], strides: a[at].strides } }
}

// ## What a limit means

spec fn differ_only_in_verdicts(a: [Stride], b: [Stride]) -> Bool {
  a.size == b.size and every at in 0..a.size {
    a[at] == Stride { ..b[at], verdict: a[at].verdict }
      and a[at].verdict.gap() == b[at].verdict.gap()
  }
}

// If the shoes are honest, every verdict is true of the real walk, whichever reports were lost.
pub proof fn verdicts_are_true_at_any_limit(log: WalkLog, limit: Limit, walk: TrueWalk) {
  require walk.is_told_by(log)

  claim if analyze(log) returns plain and plain.over(limit) returns seen {
    every stride in seen.strides { walk.bears_out_over(stride, limit) }
  }
}

pub proof fn a_higher_limit_shows_no_more(analysis: Analysis, limit: Limit, higher: Limit) {
  require limit <= higher

  claim every at, stride in analysis.over(higher).strides {
    if stride.verdict is :airborne(_) { analysis.over(limit).strides[at].verdict is :airborne(_) }
  }
}
