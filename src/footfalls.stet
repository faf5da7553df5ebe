// Puts both shoes' contacts on one timeline, which is the left shoe's clock.
import ./clocks { Clocks, Instant }
import ./reports { Contact, Foot, Reading }
import ./spans { Span }
import ./truth { describes, TrueContact, TrueWalk }

// A sensor that's read a thousand times a second is off by up to this many microseconds.
const sensor_error = 500

// Two of an honest shoe's times may be out of order by this much.
const slack = 2 * sensor_error + clocks.rounding

// Up to this many contacts in a row may be far too late. More than that means a clock went back.
const longest_burst = 8

// `reported` has its times by its own shoe's clock.
pub data Stance { touchdown: Span, liftoff: Span, reported: Contact, is_stop: Bool = false }

// What's known of one contact. A foot has one of these for each number, so neighbors in its list
// are consecutive contacts.
pub type Footfall =
  | timed(Stance)
  | untimed  // The report arrived, but its times can't be trusted.
  | missing

pub fn on_timeline(clocks: Clocks, foot: Foot, reading: Reading) -> Span? {
  claim every walk: TrueWalk, time: Int {
    if clocks.are_true_to(walk.instants) and walk.is_close(foot, reading, time) {
      if can_time(clocks, foot) { result is some(span) and span.has(time) } else { result is none }
    }
  }

  sensed = Span.around(reading, sensor_error)
  match foot {
    :left => sensed
    :right => clocks.to_left(sensed)
  }
}

pub spec fn can_time(clocks: Clocks, foot: Foot) -> Bool { foot == :left or clocks.are_compared() }

// Returns the likeliest time of a reading, for measuring how long something took. The middle of
// `on_timeline` can be a microsecond late even on perfect clocks, which would tip a rounded pace.
pub fn best_time(clocks: Clocks, foot: Foot, reading: Reading) -> Int? {
  // It's exact for the left shoe, and as good as the clock checks for the right.
  claim if foot == :left { result == reading }
  claim every instants: List<Instant> {
    if foot == :right and clocks.are_true_to(instants) and clocks.are_compared() {
      every now in instants {
        if now.right == reading {
          result is some(time)
            and clocks.to_left(Span.around(reading, 0)) is some(span)
            and (time - now.left).abs() <= span.uncertainty()
        }
      }
    }
  }

  match foot {
    :left => reading
    :right => clocks.to_left(Span.around(reading, 0))?.middle()
  }
}

pub fn place(clocks: Clocks, foot: Foot, contacts: [Contact?]) -> List<Footfall> {
  // A lost report leaves a hole, which nothing fills or closes up.
  claim result.size == contacts.size
  claim every at, contact in contacts { (result[at] is :missing) == (contact is none) }

  // A trusted contact is a stop just when it lasts more than 2 seconds.
  claim every at, report in contacts {
    if result[at] is :timed(stance) and report is some(contact) {
      stance.is_stop == (contact.liftoff - contact.touchdown > 2_000_000)
    }
  }

  // An honest shoe's true times are inside their spans, and none of its contacts is distrusted.
  claim every walk: TrueWalk {
    if clocks.are_true_to(walk.instants) and walk.is_sensed_as(foot, contacts) {
      are_true_and_trusted(result, clocks, foot, walk)
    }
  }

  // A long contact isn't used if its foot is reported to have landed again during it.
  claim every at, report in contacts {
    if report is some(contact) and contact.liftoff - contact.touchdown > 2_000_000 {
      every other in contacts {
        if other is some(again)
            and contact.touchdown + 1_002 < again.touchdown < contact.liftoff - 1_002 {
          result[at] is :untimed
        }
      }
    }
  }

  touchdowns = contacts.filter_map(report => report?.touchdown).sorted()

  // An honest shoe has no interrupted contact.
  prove every walk: TrueWalk {
    if clocks.are_true_to(walk.instants) and walk.is_sensed_as(foot, contacts) {
      are_in_turn(contacts)
    }
  }

  reported = contacts.map(report => place_one(clocks, foot, report))
  var footfalls = copy reported
  for at, report in contacts {
    if report is some(contact) and is_interrupted(contact, touchdowns) { footfalls[at] = :untimed }
  }

  distrust_overlaps(edit footfalls, reported)
  footfalls
}

pub spec fn are_true_and_trusted(
  placed: [Footfall],
  clocks: Clocks,
  foot: Foot,
  walk: TrueWalk,
) -> Bool {
  describes(placed, walk.contacts(foot))
    and if can_time(clocks, foot) {
      every footfall in placed { footfall is not :untimed }
    }
}

fn place_one(clocks: Clocks, foot: Foot, report: Contact?) -> Footfall {
  contact = report else return :missing
  touchdown = on_timeline(clocks, foot, contact.touchdown) else return :untimed
  liftoff = on_timeline(clocks, foot, contact.liftoff) else return :untimed

  // Every gap takes a right contact, and a long one may last from one side of a jump to the other.
  if foot == :right and clocks.may_have_jumped_in_contact(contact, touchdown.low, liftoff.high) {
    return :untimed
  }

  :timed(Stance { touchdown, liftoff, reported: contact, is_stop: contact.is_long() })
}

// Whether this is a long contact during which its foot landed again. Its neighbors may be lost or
// wild too, and it would then pass for a stop, and ground every stride of the other foot.
fn is_interrupted(contact: Contact, touchdowns: [Reading]) -> Bool {
  proved require touchdowns.is_sorted()
  claim result
    == (contact.is_long()
      and any time in touchdowns { contact.touchdown + slack < time < contact.liftoff - slack })

  if not contact.is_long() { return false }
  next = touchdowns.partition_point(time => time <= contact.touchdown + slack)
  touchdowns.get(next) is some(time) and time < contact.liftoff - slack
}

// A foot can't land before it has lifted, so such times come from a faulty clock or sensor.
// `reported` has the footfalls as they were before any was distrusted.
fn distrust_overlaps(edit footfalls: [Footfall], reported: [Footfall]) {
  claim footfalls.size == old footfalls.size
  claim every at, was in old footfalls {
    footfalls[at] == was or (was is :timed(_) and footfalls[at] is :untimed)
  }

  claim every real: List<TrueContact> {
    if describes(reported, real) { footfalls == old footfalls }
  }

  var last_trusted: Stance? = none
  for at, footfall in reported {
    invariant if last_trusted is some(trusted) {
      any i in 0..at { reported[i] == :timed(trusted) }
    }

    :timed(stance) = footfall else continue
    if footfalls[at] is not :timed(_) { continue }
    later = first_stances(reported[at + 1..], 2 * longest_burst)

    // Of two neighbors that overlap, either may be wild, unless the first overlaps a third too.
    is_disputed = last_stance(reported[..at]) is some(previous)
      and overlaps(previous, stance)
      and not overlaps_first(previous, later)
    is_early = last_trusted is some(trusted) and overlaps(trusted, stance)

    // Were a late contact trusted, all that follow it would seem early.
    is_late =
      overlaps_first(stance, later) or later.count(other => overlaps(stance, other)) > longest_burst
    if is_disputed or is_early or is_late {
      footfalls[at] = :untimed
    } else {
      last_trusted = stance
    }
  }
}

// These look past lost reports, which would otherwise hide a contradiction.
fn first_stances(placed: [Footfall], limit: Int) -> List<Stance> {
  claim every stance in result { placed.has(:timed(stance)) }

  var found = List<Stance>()
  for footfall in placed {
    if found.size == limit { break }
    if footfall is :timed(stance) { found.push(stance) }
  }

  found
}

fn last_stance(placed: [Footfall]) -> Stance? {
  claim if result is some(stance) { placed.has(:timed(stance)) }

  for footfall in reverse placed {
    if footfall is :timed(stance) { return stance }
  }

  none
}

fn overlaps_first(stance: Stance, later: [Stance]) -> Bool {
  later.first() is some(next) and overlaps(stance, next)
}

fn overlaps(first: Stance, second: Stance) -> Bool { second.touchdown.high < first.liftoff.low }

// No contact begins well inside another.
spec fn are_in_turn(contacts: [Contact?]) -> Bool {
  every first in contacts, second in contacts {
    if first is some(a) and second is some(b) {
      b.touchdown <= a.touchdown + slack or a.liftoff - slack <= b.touchdown
    }
  }
}
