// Judges a whole walk, from all that its shoes have reported. Every page is written from the
// result.
import ./clocks { Clocks }
import ./footfalls
import ./laps { are_in_order, has_each_lap_once, Lap, timed_laps }
import ./reports { Contact, Foot, WalkLog }
import ./stops { StoppedTime }
import ./strides { Stride }
import ./truth { TrueWalk }
import ./verdicts { Limit }

pub type Analysis {
  pub readonly strides: List<Stride>,
  pub readonly outside_laps: List<Stride>,  // such as a warm-up, or a lap that isn't reported yet
  pub readonly limit: Limit? = none,        // the one that the verdicts go by

  // This order finds a stride's lap. It's private, since it isn't as walked if a clock went back.
  laps_by_start: List<Lap>,
}

pub fn analyze(log: WalkLog) -> Analysis {
  // A stride is called airborne only when its gap exceeds its uncertainty, and it's complete.
  claim every stride in result.strides {
    if stride.verdict is :airborne(gap) { gap.middle() > gap.uncertainty() and stride.is_complete }
  }

  // No flight is shown as longer than 200 ms.
  claim every stride in result.strides {
    if stride.verdict is :airborne(gap) { gap.middle() <= 200_000 }
  }

  // A stride is complete only when both feet's contacts on both sides of its gap have arrived.
  claim every stride in result.strides {
    if stride.is_complete {
      own = log.shoe(stride.foot).contacts
      other = log.shoe(stride.foot.other()).contacts
      has_two_from(own, stride.number - 1) and any at in 0..other.size { has_two_from(other, at) }
    }
  }

  // A lost report's stride has no gap. One that has a gap is from a stop if its contact is long.
  claim every stride in result.strides {
    if stride.verdict.gap() is not none {
      log.shoe(stride.foot).contacts.get(stride.number - 1) is some(some(contact))
        and stride.is_from_stop == (contact.liftoff - contact.touchdown > 2_000_000)
    }
  }

  // If the shoes are honest, every verdict is true of the real walk, whichever reports were lost.
  claim every walk: TrueWalk {
    if walk.is_told_by(log) {
      every stride in result.strides { walk.bears_out(stride) }
    }
  }

  // The laps and what's outside them add up to all the contacts that the shoes have made.
  claim result.strides.size == log.left.contacts.size + log.right.contacts.size
  claim result.laps_by_start.sum(lap => lap.strides.size) + result.outside_laps.size
    == result.strides.size

  // Each of those contacts gives exactly one stride.
  claim every foot: Foot, number: Int {
    strides.times_listed(result.strides, foot, number)
      == if 1 <= number <= log.shoe(foot).contacts.size { 1 } else { 0 }
  }

  // Each stride is in just one lap or else outside them all, according to its time.
  claim result.has_each_stride_in_its_lap()

  // A lap's time stopped and its pace come from its own split, and from all of both feet's stops.
  claim any stopped: StoppedTime {
    (every time: Int { stopped.has(time) == is_stopped(log, time) })
      and every lap in result.laps_by_start { lap.is_reported(log, Clocks(log), stopped) }
  }

  // If the shoes are honest, every long contact that has arrived is a stop, whatever else is lost.
  claim every walk: TrueWalk {
    if walk.is_told_by(log) {
      every time: Int { is_stopped(log, time) == is_in_long_contact(log, time) }
    }
  }

  // No lap is listed twice, and none that the left shoe reports is left out.
  claim has_each_lap_once(result.laps_by_start, log)

  clocks = Clocks(log)
  left = footfalls.place(clocks, :left, log.left.contacts)
  right = footfalls.place(clocks, :right, log.right.contacts)
  stopped_time = StoppedTime(
    stops.find(clocks, :left, log.left.contacts, left)
      + stops.find(clocks, :right, log.right.contacts, right)
  )

  prove every time: Int { stopped_time.has(time) == is_stopped(log, time) }

  analysis = group_by_lap(strides.interleave(left, right), timed_laps(log, clocks, stopped_time))
  prove every lap in analysis.laps_by_start { lap.is_reported(log, clocks, stopped_time) }
  analysis
}

// Returns the laps in the order walked, which is that of their numbers.
pub fn Analysis.laps(self) -> List<Lap> {
  claim every lap: Lap { result.count_of(lap) == @laps_by_start.count_of(lap) }
  claim every i in 0..result.size, j in 0..i { result[j].number <= result[i].number }

  @laps_by_start.sorted_by(lap => lap.number)
}

pub fn Analysis.lap_of(self, stride: Stride) -> read Lap? {
  @laps_by_start[try find_lap(@laps_by_start, stride)]
}

// Returns the walk as a judge would see it.
pub fn Analysis.over(self, limit: Limit) -> Analysis {
  // Only verdicts change, so every stride is still counted once, in the same lap at the same pace.
  claim differ_only_in_verdicts(result.strides, @strides)
  claim differ_only_in_verdicts(result.outside_laps, @outside_laps)
  claim differ_only_in_strides(result.laps_by_start, @laps_by_start)
    and every at, lap in @laps_by_start {
      differ_only_in_verdicts(result.laps_by_start[at].strides, lap.strides)
    }

  // Verdicts that were true of the real walk stay true.
  claim every walk: TrueWalk {
    if truth.are_in_order(walk.left) and truth.are_in_order(walk.right) {
      every at, stride in @strides {
        if walk.bears_out(stride) { walk.bears_out_over(result.strides[at], limit) }
      }
    }
  }

  Analysis {
    strides: @strides.map(stride => stride.over(limit)),
    laps_by_start: @laps_by_start.map(lap => Lap {
      ..lap,
      strides: lap.strides.map(stride => stride.over(limit)),
    }),
    outside_laps: @outside_laps.map(stride => stride.over(limit)),
    limit,
  }
}

fn group_by_lap(take all: List<Stride>, take laps: List<Lap>) -> Analysis {
  proved require are_in_order(laps) and every lap in laps { lap.strides.is_empty() }
  claim result.strides == all and result.has_each_stride_in_its_lap()
  claim result.laps_by_start.sum(lap => lap.strides.size) + result.outside_laps.size == all.size
  claim differ_only_in_strides(result.laps_by_start, old laps)

  var outside_laps = List<Stride>()
  for stride in all {
    invariant differ_only_in_strides(laps, old laps)

    if find_lap(laps, stride) is some(at) {
      laps[at].strides.push(stride)
    } else {
      outside_laps.push(stride)
    }
  }

  Analysis { strides: all, outside_laps, laps_by_start: laps }
}

// A lap is cut short if another begins before it ends.
fn find_lap(laps: [Lap], stride: Stride) -> Size? {
  claim if are_in_order(laps) {
    every at in 0..laps.size { (result == at) == is_walked_in(stride, laps, at) }
  }

  time = try stride.time
  at = try Size.of(laps.partition_point(lap => lap.start <= time) - 1)
  if time < laps[at].end { at } else { none }
}

// ## What the shoes reported

spec fn has_two_from(contacts: [Contact?], at: Int) -> Bool {
  contacts.get(at) is some(some(_)) and contacts.get(at + 1) is some(some(_))
}

spec fn is_stopped(log: WalkLog, time: Int) -> Bool {
  clocks = Clocks(log)
  left = footfalls.place(clocks, :left, log.left.contacts)
  right = footfalls.place(clocks, :right, log.right.contacts)
  stops.is_standing(clocks, :left, log.left.contacts, left, time)
    or stops.is_standing(clocks, :right, log.right.contacts, right, time)
}

spec fn is_in_long_contact(log: WalkLog, time: Int) -> Bool {
  clocks = Clocks(log)
  stops.has_long_contact(clocks, :left, log.left.contacts, time)
    or stops.has_long_contact(clocks, :right, log.right.contacts, time)
}

// ## Where each stride belongs

spec fn Analysis.has_each_stride_in_its_lap(self) -> Bool {
  is_listed_once = every stride: Stride {
    @laps_by_start.sum(lap => lap.strides.count_of(stride)) + @outside_laps.count_of(stride)
      == @strides.count_of(stride)
  }

  is_listed_once and every at, lap in @laps_by_start {
    (every stride in lap.strides { is_walked_in(stride, @laps_by_start, at) })
      and every stride in @outside_laps { not is_walked_in(stride, @laps_by_start, at) }
  }
}

// The stride lifted during the lap at `at`, and before any later lap began.
spec fn is_walked_in(stride: Stride, laps: [Lap], at: Int) -> Bool {
  stride.time is some(time)
    and laps.get(at) is some(lap)
    and lap.start <= time < lap.end
    and every later in at + 1..laps.size { time < laps[later].start }
}

spec fn differ_only_in_strides(a: [Lap], b: [Lap]) -> Bool {
  a.size == b.size and every at in 0..a.size { a[at] == Lap { ..b[at], strides: a[at].strides } }
}

// ## What a limit means

spec fn differ_only_in_verdicts(a: [Stride], b: [Stride]) -> Bool {
  a.size == b.size and every at in 0..a.size {
    a[at] == Stride { ..b[at], verdict: a[at].verdict }
      and a[at].verdict.gap() == b[at].verdict.gap()
  }
}

// If the shoes are honest, every verdict is true of the real walk, whichever reports were lost.
pub proof fn verdicts_are_true_at_any_limit(log: WalkLog, limit: Limit, walk: TrueWalk) {
  require walk.is_told_by(log)

  claim if analyze(log) returns plain and plain.over(limit) returns seen {
    every stride in seen.strides { walk.bears_out_over(stride, limit) }
  }
}

pub proof fn a_higher_limit_shows_no_more(analysis: Analysis, limit: Limit, higher: Limit) {
  require limit <= higher

  claim every at, stride in analysis.over(higher).strides {
    if stride.verdict is :airborne(_) { analysis.over(limit).strides[at].verdict is :airborne(_) }
  }
}
