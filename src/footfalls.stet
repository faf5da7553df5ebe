// Puts both shoes' contacts on one timeline, which is the left shoe's clock.
import ./clocks { Clocks }
import ./reports { Contact, Foot, Reading }
import ./spans { Span }
import ./truth { describes, TrueContact, TrueWalk }

// A sensor that's read a thousand times a second is off by up to this many microseconds.
const sensor_error = 500

pub data Stance { touchdown: Span, liftoff: Span }

// What's known of one contact. A foot has one of these for each number, so neighbors in its list
// are consecutive contacts.
pub type Footfall =
  | timed(Stance)
  | untimed  // The report arrived, but its times can't be trusted.
  | missing

pub fn on_timeline(clocks: Clocks, foot: Foot, reading: Reading) -> Span? {
  claim every walk: TrueWalk, time: Int {
    if clocks.are_true_to(walk.instants) and walk.is_close(foot, reading, time) {
      if can_time(clocks, foot) { result is some(span) and span.has(time) } else { result is none }
    }
  }

  sensed = Span.around(reading, sensor_error)
  match foot {
    :left => sensed
    :right => clocks.to_left(sensed)
  }
}

pub spec fn can_time(clocks: Clocks, foot: Foot) -> Bool { foot == :left or clocks.are_compared() }

// Returns the likeliest time of a reading, for measuring how long something took. The middle of
// `on_timeline` can be a microsecond late even on perfect clocks, which would tip a rounded pace.
pub fn best_time(clocks: Clocks, foot: Foot, reading: Reading) -> Int? {
  match foot {
    :left => reading
    :right => clocks.to_left(Span.around(reading, 0))?.middle()
  }
}

pub fn place(clocks: Clocks, foot: Foot, contacts: [Contact?]) -> List<Footfall> {
  // A lost report leaves a hole, which nothing fills or closes up.
  claim result.size == contacts.size
  claim every at, contact in contacts { (result[at] is :missing) == (contact is none) }

  // An honest shoe's true times are inside their spans, and none of its contacts is distrusted.
  claim every walk: TrueWalk {
    if clocks.are_true_to(walk.instants) and walk.is_sensed_as(foot, contacts) {
      describes(result, walk.contacts(foot))
        and if can_time(clocks, foot) {
          every footfall in result { footfall is not :untimed }
        }
    }
  }

  var footfalls = contacts.map(contact => place_one(clocks, foot, contact))
  distrust_overlaps(edit footfalls)
  footfalls
}

fn place_one(clocks: Clocks, foot: Foot, report: Contact?) -> Footfall {
  contact = report else return :missing
  touchdown = on_timeline(clocks, foot, contact.touchdown) else return :untimed
  liftoff = on_timeline(clocks, foot, contact.liftoff) else return :untimed
  :timed(Stance { touchdown, liftoff })
}

// A foot can't land before it has lifted, so such times come from a faulty clock or sensor. Looking
// at the next contact too keeps one wild time from condemning all that follow it.
fn distrust_overlaps(edit footfalls: [Footfall]) {
  claim footfalls.size == old footfalls.size
  claim every at, was in old footfalls {
    footfalls[at] == was or (was is :timed(_) and footfalls[at] is :untimed)
  }

  claim every real: List<TrueContact> {
    if describes(old footfalls, real) { footfalls == old footfalls }
  }

  var last_trusted: Stance? = none
  for at in 0..footfalls.size {
    invariant if last_trusted is some(previous) {
      any i in 0..at { (old footfalls)[i] == :timed(previous) }
    }

    invariant every i, was in old footfalls {
      footfalls[i] == was or (was is :timed(_) and footfalls[i] is :untimed)
    }

    invariant every real: List<TrueContact> {
      if describes(old footfalls, real) { footfalls == old footfalls }
    }

    :timed(stance) = footfalls[at] else continue
    is_early = last_trusted is some(previous) and overlaps(previous, stance)
    is_late = footfalls.get(at + 1) is some(:timed(next)) and overlaps(stance, next)
    if is_early or is_late { footfalls[at] = :untimed } else { last_trusted = stance }
  }
}

// Whether the foot is reported to have landed again while the contact at `at` lasted. `place` can
// miss that when the reports nearby are lost, and a wild time would then look like a long stop.
pub fn is_contradicted(
  clocks: Clocks,
  foot: Foot,
  contacts: [Contact?],
  at: Size,
  stance: Stance,
) -> Bool {
  for report in contacts[at + 1..] {
    :timed(next) = place_one(clocks, foot, report) else continue
    if overlaps(stance, next) { return true }
    break
  }

  // If an earlier contact only ends too late, the wild time is its own.
  for report in reverse contacts[..at] {
    :timed(previous) = place_one(clocks, foot, report) else continue
    return stance.touchdown.high < previous.touchdown.low and overlaps(stance, previous)
  }

  false
}

fn overlaps(first: Stance, second: Stance) -> Bool { second.touchdown.high < first.liftoff.low }
