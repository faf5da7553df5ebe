// Relates the two shoes' clocks. The shoes never talk to each other, so each is compared with the
// collector's clock, which then cancels out. Nothing assumes that a datagram's two trips take
// equally long, so a slow network widens the uncertainty and can't move a span off the truth.
part comparisons, disputes, jumps

import ./reports { Check, Contact, Foot, Reading, ShoeLog, Split, WalkLog }
import ./spans { Span }

// Two clocks may drift apart by one microsecond in each period. Every uncertainty allows for normal
// drift, which is 100 parts per million. Checks reveal a jump only if even extreme drift, of 1,000,
// can't explain them. A clock that slow shows 999 for every 1,000.
pub table Drift | period: Int {
  normal        | 10_000
  extreme       | 999
}

// Clocks show whole microseconds, so an interval may be off by one on each of two clocks.
pub const rounding = 2

// A reading is placed by this many syncs on each side of it, so that a slow check does no harm.
const reach = 8

// What the two shoes' clocks showed as a check of either one was answered.
data Sync {
  left: Span,
  right: Span,
  check: Check,
  sides: List<Size>,  // the check's side in each division
}

pub type Clocks {
  syncs: List<Sync>,  // in the order of the right shoe's clock
  disputes: Disputes,
  divisions: List<Division>,  // the jumps that are revealed
}

pub fn Clocks.new(log: WalkLog) -> Clocks {
  // True checks of good clocks give true syncs, and never seem to contradict each other.
  claim every instants: List<Instant> {
    if all_keep_time(instants, :normal)
        and are_true(log.left.checks, :left, instants)
        and are_true(log.right.checks, :right, instants) {
      result.are_true_to(instants)
    }
  }

  // Clocks that keep within 1,000 parts per million reveal no jump. So none spoils a pace, or keeps
  // two checks from being compared.
  claim every instants: List<Instant> {
    if all_keep_time(instants, :extreme)
        and are_true(log.left.checks, :left, instants)
        and are_true(log.right.checks, :right, instants) {
      result.divisions.is_empty()
    }
  }

  // It takes one check from each shoe, in the same run of the collector. With no jump, that's all.
  claim if result.are_compared() { share_a_run(log.left.checks, log.right.checks) }
  claim if result.divisions.is_empty() and share_a_run(log.left.checks, log.right.checks) {
    result.are_compared()
  }

  divisions = divide(log)
  (by_left, by_right) = syncs_of(log.left.checks, log.right.checks, :normal, divisions)
  var syncs = by_left + by_right
  syncs.sort_by_int(sync => sync.right.middle())
  Clocks { disputes: Disputes(syncs, by_left, by_right), syncs, divisions }
}

// Returns what the left shoe's clock showed when the right one showed `reading`. That's none if
// the clocks haven't been compared on its side of a jump, or if the checks show that one jumped
// around then or drifts too fast.
pub fn Clocks.to_left(self, reading: Span) -> Span? {
  claim every instants: List<Instant> {
    if @are_true_to(instants) and @are_compared() {
      every now in instants {
        if reading.has(now.right) { result is some(span) and span.has(now.left) }
      }
    }
  }

  claim @are_compared() or result is none

  place = @syncs.partition_point(sync => sync.right.middle() <= reading.middle())
  if not @disputes.is_agreed[place] or is_disputed(@disputes.by_right, reading) { return none }
  found = try narrowest(carry_by_each(reading, around(@syncs, place), @divisions))
  if is_disputed(@disputes.by_left, found) { none } else { found }
}

// Returns where each sync puts the right clock's reading, unless that's across a jump.
fn carry_by_each(reading: Span, syncs: [Sync], divisions: [Division]) -> List<Span> {
  claim if divisions.is_empty() and not syncs.is_empty() { not result.is_empty() }
  claim every instants: List<Instant> {
    if all_keep_time(instants, :normal) and (every sync in syncs { sync.is_among(instants) }) {
      every now in instants, span in result {
        if reading.has(now.right) { span.has(now.left) }
      }
    }
  }

  syncs.filter_map(sync => {
    span = carry(reading, sync.right, sync.left, :normal)
    if is_on_side_of(sync, reading, span, divisions) { span } else { none }
  })
}

// At some instant, one clock showed `from` and another showed `to`. Returns what the second showed
// when the first showed `reading`.
fn carry(reading: Span, from: Span, to: Span, drift: Drift) -> Span {
  // Whatever the clocks really showed, the result has the truth, if they drift no more than
  // allowed.
  claim every first_then: Int, first_now: Int, second_then: Int, second_now: Int {
    if from.has(first_then)
        and reading.has(first_now)
        and to.has(second_then)
        and keep_time(first_now - first_then, second_now - second_then, drift) {
      result.has(second_now)
    }
  }

  elapsed = reading.minus(from)
  Span {
    low: to.low + elapsed.low - drift.most_in(elapsed.low),
    high: to.high + elapsed.high + drift.most_in(elapsed.high),
  }
}

// Whether two clocks' measures of one interval are within the allowed drift, after rounding.
spec fn keep_time(first: Int, second: Int, drift: Drift) -> Bool {
  ((second - first).abs() - 2) * 1_000_000
    <= if drift == :normal { first.abs() * 100 } else { first.abs() * 1_000 }
}

fn Drift.most_in(self, elapsed: Int) -> Int { elapsed.abs().ceil_div(@period) + rounding }

fn narrowest(spans: [Span]) -> Span? {
  // Combining several checks never loses a value that they all allow.
  claim every truth: Int {
    if not spans.is_empty() and (every span in spans { span.has(truth) }) {
      result is some(found) and found.has(truth)
    }
  }

  claim if spans.is_empty() { result is none }

  var common = try spans.first()
  for span in spans { common = try common.overlap(span) }
  common
}

// Returns the syncs of the left shoe's checks, and those of the right's.
fn syncs_of(
  left: [Check],
  right: [Check],
  drift: Drift,
  divisions: [Division],
) -> (List<Sync>, List<Sync>) {
  claim every instants: List<Instant> {
    if all_keep_time(instants, drift)
        and are_true(left, :left, instants)
        and are_true(right, :right, instants) {
      (every sync in result.0 { sync.is_among(instants) })
        and every sync in result.1 { sync.is_among(instants) }
    }
  }

  claim every sync in result.1 { right.has(sync.check) }
  claim if result.0.size + result.1.size > 0 { share_a_run(left, right) }
  claim if divisions.is_empty() and share_a_run(left, right) { result.0.size > 0 }

  (syncs_by(:left, left, right, drift, divisions), syncs_by(:right, right, left, drift, divisions))
}

// Returns a sync for each of this foot's checks. A check is left out if the other shoe made none in
// the same run, on the same side of every jump.
fn syncs_by(
  foot: Foot,
  own: [Check],
  other: [Check],
  drift: Drift,
  divisions: [Division],
) -> List<Sync> {
  claim every instants: List<Instant> {
    if all_keep_time(instants, drift)
        and are_true(own, foot, instants)
        and are_true(other, foot.other(), instants) {
      every sync in result { sync.is_among(instants) }
    }
  }

  claim every sync in result {
    own.has(sync.check) and any partner in other { partner.run == sync.check.run }
  }

  claim if divisions.is_empty() and share_a_run(own, other) { result.size > 0 }

  groups = other
    .sorted_by(check => check.answer)
    .group_by(check => (check.run, sides_of(check, divisions)))
  prove every key, group in groups {
    every check in group { check.run == key.0 and other.has(check) }
  }

  prove every check in other { groups.has((check.run, sides_of(check, divisions))) }

  own.filter_map(check => {
    sides = try sides_of(check, divisions)
    partner = try nearest(try groups.get((check.run, some(sides))), check.answer)
    prove other.has(partner) and partner.run == check.run
    (sender, reference) = (round_trip(check), shoe_time_at(check.answer, partner, drift))
    (left, right) = if foot == :left { (sender, reference) } else { (reference, sender) }
    Sync { left, right, check, sides }
  })
}

// Returns what the shoe that made `check` showed when the collector showed `answer`, in that run.
fn shoe_time_at(answer: Reading, check: Check, drift: Drift) -> Span {
  claim every instants: List<Instant>, foot: Foot {
    if all_keep_time(instants, drift) and is_true(check, foot, instants) {
      every now in instants {
        if now.run == check.run and now.collector == answer { result.has(now.shoe(foot)) }
      }
    }
  }

  carry(Span.around(answer, 0), Span.around(check.answer, 0), round_trip(check), drift)
}

fn nearest(checks: [Check], answer: Int) -> Check? {
  claim if result is some(check) { checks.has(check) } else { checks.is_empty() }

  place = checks.partition_point(check => check.answer < answer)
  [place - 1, place].filter_map(at => checks.get(at)).min_by(check => (check.answer - answer).abs())
}

fn round_trip(check: Check) -> Span { Span { low: check.sent, high: check.received } }

fn around(syncs: [Sync], place: Int) -> [Sync] {
  syncs[max(place - reach, 0)..min(place + reach, syncs.size)]
}

fn Sync.shoe(self, foot: Foot) -> Span {
  if foot == :left { @left } else { @right }
}

// Compares this foot's clock with the other shoe's.
fn Sync.comparison(self, foot: Foot) -> Comparison {
  Comparison { clock: @shoe(foot), reference: @shoe(foot.other()) }
}

// ## What the clocks really showed

// What all three clocks showed at one instant. The collector's starts again with each run.
pub data Instant { left: Int, right: Int, run: Int, collector: Int }

pub spec fn Instant.shoe(self, foot: Foot) -> Int {
  if foot == :left { @left } else { @right }
}

// No clock jumps, and no two drift apart by more than 100 parts per million, or 1,000 if extreme.
pub spec fn all_keep_time(instants: [Instant], drift: Drift) -> Bool {
  every a in instants, b in instants {
    keep_time(b.right - a.right, b.left - a.left, drift)
      and if a.run == b.run {
        keep_time(b.collector - a.collector, b.left - a.left, drift)
          and keep_time(b.collector - a.collector, b.right - a.right, drift)
      }
  }
}

pub spec fn are_true(checks: [Check], foot: Foot, instants: [Instant]) -> Bool {
  every check in checks { is_true(check, foot, instants) }
}

// The check was answered after it was sent and before it was received, however long those took.
spec fn is_true(check: Check, foot: Foot, instants: [Instant]) -> Bool {
  any then in instants {
    then.run == check.run
      and then.collector == check.answer
      and check.sent <= then.shoe(foot) <= check.received
  }
}

pub spec fn Clocks.are_true_to(self, instants: [Instant]) -> Bool {
  all_keep_time(instants, :normal)
    and (every sync in @syncs { sync.is_among(instants) })
    and @disputes.are_none()
    and @divisions.is_empty()
}

spec fn Sync.is_among(self, instants: [Instant]) -> Bool {
  any then in instants { @left.has(then.left) and @right.has(then.right) }
}

pub spec fn Clocks.are_compared(self) -> Bool { @syncs.size > 0 }

pub spec fn share_a_run(own: [Check], other: [Check]) -> Bool {
  any a in own, b in other { a.run == b.run }
}
