// Interleaves the two feet. Every contact that a shoe has made ends in one stride, whether or not
// its report arrived.
import ./footfalls { Footfall }
import ./reports { Foot, Reading }
import ./truth { describes, TrueWalk }
import ./verdicts { Limit, Verdict }

pub data Stride {
  foot: Foot,   // the one that pushed off
  number: Int,  // of that foot's contact
  time: Int?,   // about when it lifted, on the timeline, which is only used to sort and group
  verdict: Verdict,
  is_from_stop: Bool,  // The contact that it pushed off from is a stop.

  // Its gap is measured, and the four contacts that a flight takes have arrived and are trusted.
  is_complete: Bool,

  // This is none if the clocks are too uncertain to show which contact took the weight.
  mixed_interval: MixedInterval? = none,
}

// A landing by one shoe's clock, less a liftoff by the other's. It isn't a gap, since it also has
// the difference between the clocks, so all that can be done with one is to add another to it.
pub type MixedInterval { micros: Int }

pub fn MixedInterval.new(liftoff: Reading, landing: Reading) -> MixedInterval {
  MixedInterval { micros: landing - liftoff }
}

// Takes the other leg's, so that the clocks' difference cancels. Returns both gaps together.
pub fn MixedInterval.plus(self, other: MixedInterval) -> Int { @micros + other.micros }

pub fn Stride.over(self, limit: Limit) -> Stride {
  claim every walk: TrueWalk {
    if walk.bears_out(self) and truth.are_in_order(walk.contacts(@foot.other())) {
      walk.bears_out_over(result, limit)
    }
  }

  Stride { ..self, verdict: @verdict.over(limit) }
}

// A timed contact's place among its foot's footfalls, and about when it ended.
data Liftoff { at: Size, time: Int }

// Returns the strides in the order they were walked, followed by those that have no time.
pub fn interleave(left: [Footfall], right: [Footfall]) -> List<Stride> {
  // Every stride is there exactly once, and there are no others.
  claim result.size == left.size + right.size
  claim every foot: Foot, number: Int {
    made = if foot == :left { left.size } else { right.size }
    times_listed(result, foot, number) == if 1 <= number <= made { 1 } else { 0 }
  }

  // Each has the verdict that `judge` gave its own contact.
  claim every stride in result {
    if stride.foot == :left { stride.is_judged(left, right) } else { stride.is_judged(right, left) }
  }

  claim every walk: TrueWalk {
    if describes(left, walk.left) and describes(right, walk.right) {
      every stride in result { walk.bears_out(stride) }
    }
  }

  var strides = pushed_off_by(:left, left, right) + pushed_off_by(:right, right, left)
  strides.sort_by_int(stride => stride.time else Int.max_value())
  strides
}

pub spec fn times_listed(strides: [Stride], foot: Foot, number: Int) -> Int {
  strides.count(stride => stride.foot == foot and stride.number == number)
}

pub spec fn Stride.is_judged(self, own: [Footfall], other: [Footfall]) -> Bool {
  1 <= @number <= own.size and any partner in 0..=other.size {
    verdicts.judge(own, @number - 1, other, partner) returns _
      and @verdict == verdicts.judge(own, @number - 1, other, partner)
      and @is_from_stop == (own[@number - 1] is :timed(stance) and stance.is_stop)
      and @is_complete
        == (@verdict.gap() is not none
          and verdicts.has_four_contacts(own, @number - 1, other, partner))
  }
}

fn pushed_off_by(foot: Foot, own: [Footfall], other: [Footfall]) -> List<Stride> {
  claim result.size == own.size
  claim every pusher: Foot, number: Int {
    times_listed(result, pusher, number)
      == if pusher == foot and 1 <= number <= own.size { 1 } else { 0 }
  }

  claim every stride in result { stride.foot == foot and stride.is_judged(own, other) }

  own_liftoffs = liftoffs(own)
  other_liftoffs = liftoffs(other)
  var strides = List<Stride>()
  for at in 0..own.size {
    time = estimate_time(own_liftoffs, at)

    // A contact with no time is undecided whichever partner it's given.
    partner = if time is some(lifted) { find_partner(other_liftoffs, lifted) } else { 0 }
    verdict = verdicts.judge(own, at, other, partner)
    is_complete = verdict.gap() is not none and verdicts.has_four_contacts(own, at, other, partner)
    is_from_stop = own[at] is :timed(stance) and stance.is_stop
    mixed_interval = mixed_interval_of(own[at], other, partner)
    strides.push(Stride {
      foot,
      number: at + 1,
      time,
      verdict,
      is_from_stop,
      is_complete,
      mixed_interval,
    })
  }

  strides
}

fn mixed_interval_of(footfall: Footfall, other: [Footfall], partner: Size) -> MixedInterval? {
  :timed(stance) = footfall else return none
  some(:timed(previous)) = other.get(partner - 1) else return none
  some(:timed(landing)) = other.get(partner) else return none
  is_sure =
    previous.liftoff.high <= stance.liftoff.low and stance.liftoff.high <= landing.liftoff.low
  if is_sure {
    MixedInterval(stance.reported.liftoff, landing.reported.touchdown)
  } else {
    none
  }
}

fn liftoffs(all: [Footfall]) -> List<Liftoff> {
  var found = List<Liftoff>()
  for at, footfall in all {
    if footfall is :timed(stance) { found.push(Liftoff { at, time: stance.liftoff.middle() }) }
  }

  found
}

// Contacts without a time of their own are spread evenly between their timed neighbors.
fn estimate_time(known: [Liftoff], at: Size) -> Int? {
  place = known.partition_point(liftoff => liftoff.at < at)
  after = try known.get(place)
  if after.at == at { return after.time }
  before = try known.get(place - 1)
  before.time + (after.time - before.time) / (after.at - before.at) * (at - before.at)
}

// The other foot takes the weight with its first timed contact that ends after `time`. If there's
// none, the place after the last one shows what's lacking.
fn find_partner(other: [Liftoff], time: Int) -> Size {
  if other.get(other.partition_point(liftoff => liftoff.time <= time)) is some(next) {
    return next.at
  }

  if other.last() is some(last) { last.at + 1 } else { 0 }
}
