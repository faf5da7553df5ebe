// Finds when the athlete stood still, and adds that time up.
import ./clocks { Clocks }
import ./footfalls { Footfall }
import ./reports { Contact, Foot }

const longest_step = 2_000_000  // A contact that lasts more microseconds than this is a stop.

// One foot stood from `start` until `end`, on the timeline.
pub data Stop { start: Int, end: Int }

// `placed` has the footfall of each contact.
pub fn find(clocks: Clocks, foot: Foot, contacts: [Contact?], placed: [Footfall]) -> List<Stop> {
  var found = List<Stop>()
  for at, report in contacts {
    contact = report else continue
    if contact.liftoff - contact.touchdown <= longest_step { continue }
    :timed(stance) = placed[at] else continue
    if footfalls.is_contradicted(clocks, foot, contacts, at, stance) { continue }
    start = footfalls.best_time(clocks, foot, contact.touchdown) else continue
    end = footfalls.best_time(clocks, foot, contact.liftoff) else continue
    found.push(Stop { start, end })
  }

  found
}

// The part of a stop that no earlier one covers. `earlier` is all the time stopped before it, so
// that a lap needs two lookups however many stops it has.
data Piece { start: Int, end: Int, earlier: Int }

// The time when either foot stood.
pub type StoppedTime { pieces: List<Piece> }

pub fn StoppedTime.new(take stops: List<Stop>) -> StoppedTime {
  stops.sort_by_int(stop => stop.start)
  var pieces = List<Piece>(), total = 0
  for stop in stops {
    start = if pieces.last() is some(last) { max(last.end, stop.start) } else { stop.start }
    if start < stop.end {
      pieces.push(Piece { start, end: stop.end, earlier: total })
      total += stop.end - start
    }
  }

  StoppedTime { pieces }
}

pub fn StoppedTime.between(self, from: Int, to: Int) -> Int {
  if from < to { @before(to) - @before(from) } else { 0 }
}

fn StoppedTime.before(self, time: Int) -> Int {
  piece = @pieces.get(@pieces.partition_point(each => each.start < time) - 1) else return 0
  piece.earlier + min(time, piece.end) - piece.start
}
