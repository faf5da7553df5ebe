// Finds when the athlete stood still, and adds that time up.
import ./clocks { Clocks }
import ./footfalls { Footfall }
import ./reports { Contact, Foot }
import ./truth { TrueWalk }

// One foot stood from `start` until `end`, on the timeline.
pub data Stop { start: Int, end: Int }

pub fn find(clocks: Clocks, foot: Foot, contacts: [Contact?], placed: [Footfall]) -> List<Stop> {
  // `placed` has the footfall of each contact.
  proved require placed.size == contacts.size
  proved require every at, contact in contacts { (placed[at] is :missing) == (contact is none) }

  // Every stop is a trusted contact of more than 2 seconds that has arrived, and never a lost one.
  claim every stop in result {
    any at in 0..contacts.size {
      contacts[at] is some(contact)
        and placed.get(at) is some(:timed(_))
        and contact.liftoff - contact.touchdown > 2_000_000
        and footfalls.best_time(clocks, foot, contact.touchdown) == stop.start
        and footfalls.best_time(clocks, foot, contact.liftoff) == stop.end
    }
  }

  // No such contact is missed.
  claim every time: Int {
    (any stop in result { stop.start <= time < stop.end })
      == is_standing(clocks, foot, contacts, placed, time)
  }

  // An honest shoe's long contacts are all stops.
  claim every walk: TrueWalk {
    if clocks.are_true_to(walk.instants)
        and walk.is_sensed_as(foot, contacts)
        and footfalls.are_true_and_trusted(placed, clocks, foot, walk) {
      every time: Int {
        (any stop in result { stop.start <= time < stop.end })
          == has_long_contact(clocks, foot, contacts, time)
      }
    }
  }

  var found = List<Stop>()
  for at, report in contacts {
    contact = report else continue
    if not contact.is_long() or placed[at] is not :timed(_) { continue }
    start = footfalls.best_time(clocks, foot, contact.touchdown) else continue
    end = footfalls.best_time(clocks, foot, contact.liftoff) else continue
    found.push(Stop { start, end })
  }

  found
}

pub spec fn is_standing(
  clocks: Clocks,
  foot: Foot,
  contacts: [Contact?],
  placed: [Footfall],
  time: Int,
) -> Bool {
  any at in 0..contacts.size { is_stop_at(clocks, foot, contacts, placed, at, time) }
}

pub spec fn has_long_contact(clocks: Clocks, foot: Foot, contacts: [Contact?], time: Int) -> Bool {
  any report in contacts { is_long_around(clocks, foot, report, time) }
}

spec fn is_long_around(clocks: Clocks, foot: Foot, report: Contact?, time: Int) -> Bool {
  report is some(contact)
    and contact.liftoff - contact.touchdown > 2_000_000
    and footfalls.best_time(clocks, foot, contact.touchdown) is some(start)
    and footfalls.best_time(clocks, foot, contact.liftoff) is some(end)
    and start <= time < end
}

spec fn is_stop_at(
  clocks: Clocks,
  foot: Foot,
  contacts: [Contact?],
  placed: [Footfall],
  at: Int,
  time: Int,
) -> Bool {
  contacts.get(at) is some(report)
    and is_long_around(clocks, foot, report, time)
    and placed.get(at) is some(:timed(_))
}

// The part of a stop that no earlier one covers. `earlier` is all the time stopped before it, so
// that a lap needs two lookups however many stops it has.
data Piece { start: Int, end: Int, earlier: Int }

// The time when either foot stood.
pub type StoppedTime { pieces: List<Piece> }
  claim is_running_total(@pieces)

pub fn StoppedTime.new(take stops: List<Stop>) -> StoppedTime {
  claim every time: Int {
    result.has(time) == any stop in old stops { stop.start <= time < stop.end }
  }

  stops.sort_by_int(stop => stop.start)
  var pieces = List<Piece>(), total = 0
  for at, stop in stops {
    invariant is_running_total(pieces) and total == total_of_first(pieces, pieces.size)
    invariant if pieces.last() is some(last) {
      any i in 0..at { stops[i].end == last.end }
    }

    invariant every time: Int {
      covers(pieces, time) == any i in 0..at { stops[i].start <= time < stops[i].end }
    }

    start = if pieces.last() is some(last) { max(last.end, stop.start) } else { stop.start }
    if start < stop.end {
      pieces.push(Piece { start, end: stop.end, earlier: total })
      total += stop.end - start
    }
  }

  StoppedTime { pieces }
}

pub fn StoppedTime.between(self, from: Int, to: Int) -> Int {
  // Each stopped microsecond counts once, even if both feet stood.
  claim result == @count(from, to)

  if to <= from { return 0 }
  proof totals_count_each_microsecond(self, from, to)
  @before(to) - @before(from)
}

fn StoppedTime.before(self, time: Int) -> Int {
  claim result == @total_before(time)

  begun = @pieces.partition_point(piece => piece.start < time)
  last = @pieces.get(begun - 1) else return 0
  proof last_piece_gives_total(self, begun, time)
  last.earlier + min(time, last.end) - last.start
}

// ## What the totals mean

// Whether the microsecond that begins at `time` is stopped.
pub spec fn StoppedTime.has(self, time: Int) -> Bool { covers(@pieces, time) }

pub spec fn StoppedTime.count(self, from: Int, to: Int) -> Int {
  claim 0 <= result <= max(to - from, 0)

  range_list(from, to).count(time => @has(time))
}

spec fn covers(pieces: [Piece], time: Int) -> Bool {
  any piece in pieces { piece.start <= time < piece.end }
}

spec fn is_running_total(pieces: [Piece]) -> Bool {
  (every piece in pieces { piece.start < piece.end })
    and (every i in 0..pieces.size, j in 0..i { pieces[j].end <= pieces[i].start })
    and every i in 0..pieces.size { pieces[i].earlier == total_of_first(pieces, i) }
}

spec fn total_of_first(pieces: [Piece], count: Int) -> Int {
  if pieces.get(count - 1) is some(last) { last.earlier + last.end - last.start } else { 0 }
}

// Just the first `count` pieces begin before `time`.
spec fn have_begun(pieces: [Piece], count: Int, time: Int) -> Bool {
  0 <= count <= pieces.size
    and every i in 0..pieces.size { (i < count) == (pieces[i].start < time) }
}

spec fn StoppedTime.total_before(self, time: Int) -> Int {
  if @pieces.first() is some(first) { @count(first.start, time) } else { 0 }
}

proof fn last_piece_gives_total(stopped: StoppedTime, begun: Int, time: Int) {
  require begun >= 1, have_begun(stopped.pieces, begun, time)
  decreases time - stopped.pieces[0].start
  claim stopped.pieces.get(begun - 1) is some(last)
    and stopped.total_before(time) == last.earlier + min(time, last.end) - last.start

  if stopped.pieces[begun - 1].start < time - 1 {
    last_piece_gives_total(stopped, begun, time - 1)
  } else if begun > 1 {
    last_piece_gives_total(stopped, begun - 1, time - 1)
  }
}

proof fn totals_count_each_microsecond(stopped: StoppedTime, from: Int, to: Int) {
  require from <= to
  decreases to - from
  claim stopped.total_before(to) - stopped.total_before(from) == stopped.count(from, to)

  if from < to { totals_count_each_microsecond(stopped, from, to - 1) }
}

// `longer` is the same walk, except that she stands for `extra` more at a stopped time, `at`.
pub spec fn is_prolonged(shorter: StoppedTime, longer: StoppedTime, at: Int, extra: Int) -> Bool {
  extra >= 0 and shorter.has(at) and every time: Int {
    longer.has(time) == shorter.has(without_extra(time, at, extra))
  }
}

spec fn without_extra(time: Int, at: Int, extra: Int) -> Int { min(time, max(at, time - extra)) }

pub proof fn extra_time_is_all_stopped(
  shorter: StoppedTime,
  longer: StoppedTime,
  at: Int,
  extra: Int,
  from: Int,
  to: Int,
) {
  require is_prolonged(shorter, longer, at, extra), from <= at, from <= to
  decreases to - from
  claim to - longer.count(from, to)
    == without_extra(to, at, extra) - shorter.count(from, without_extra(to, at, extra))

  if from < to {
    extra_time_is_all_stopped(shorter, longer, at, extra, from, to - 1)
  }
}
