// Judges one stride. A stride begins when a foot lifts off, and its gap is the time from then until
// the other foot lands. The gap is negative if that foot was already down.
import ./footfalls { Footfall, Stance }
import ./spans { Span }
import ./truth { describes, is_in_the_air, TrueContact }

// A longer gap than this many microseconds means that the sensors missed something.
const longest_flight = 200_000

// A judge sees only the flights that are longer than this many milliseconds.
pub type Limit = Int where 1 <= it <= 100

// With a limit, `grounded` stands for unseen and `airborne` for visible.
pub type Verdict = grounded(gap: Span) | airborne(gap: Span) | undecided(Doubt)

pub type Doubt =
  | too_close(gap: Span)  // The gap is within the uncertainty.
  | blurred(gap: Span)    // It's too close, and is measured to a contact that may have ended.
  | no_report             // A contact that would decide it hasn't been reported.
  | no_clock              // Such a contact's times can't be trusted.
  | out_of_step           // The feet didn't clearly take turns.
  | barely_out_of_step    // This is out of step by no more than the clocks could explain.

// A verdict without its details.
pub type Kind = grounded | airborne | undecided

pub fn Verdict.kind(self) -> Kind {
  match self {
    :grounded(_) => :grounded
    :airborne(_) => :airborne
    :undecided(_) => :undecided
  }
}

pub fn Verdict.gap(self) -> Span? {
  match self {
    :grounded(gap) | :airborne(gap) | :undecided(:too_close(gap) | :blurred(gap)) => gap
    :undecided(_) => none
  }
}

// Judges the stride again, by its gap and uncertainty as the coach reads them.
pub fn Verdict.over(self, limit: Limit) -> Verdict {
  claim result.gap() == @gap()

  // A stride that's blurred or has no gap stays undecided, for the same reason.
  claim if @gap() is some(gap) and self is not :undecided(:blurred(_)) {
    (result is :airborne(_)) == (gap.low > 1_000 * limit)
      and (result is :grounded(_)) == (gap.middle() + gap.uncertainty() <= 1_000 * limit)
  } else {
    result == self
  }

  // A blurred stride's real gap may run until the next landing.
  if self is :undecided(:blurred(_)) { return self }

  gap = @gap() else return self
  if gap.middle() - gap.uncertainty() > 1_000 * limit { return :airborne(gap) }
  if gap.middle() + gap.uncertainty() <= 1_000 * limit { return :grounded(gap) }
  :undecided(:too_close(gap))
}

// Judges the stride from `own[at]` to `other[partner]`. The claims hold for any partner, so a wrong
// choice can only leave the stride undecided.
pub fn judge(own: [Footfall], at: Size, other: [Footfall], partner: Size) -> Verdict {
  // A stride is called airborne only when its gap exceeds the uncertainty.
  claim if result is :airborne(gap) { gap.middle() > gap.uncertainty() }

  // No flight is longer than 200 ms.
  claim if result is :airborne(gap) { gap.middle() <= 200_000 }

  // It takes the contacts on both sides of the flight, from both feet, with no number skipped.
  claim if result is :airborne(_) { has_four_contacts(own, at, other, partner) }

  // A stride that's barely out of step can count in findings on legs and pace, so it takes them
  // too.
  claim if result is :undecided(:barely_out_of_step) { has_four_contacts(own, at, other, partner) }

  decide(own, at, other, partner) catch doubt {
    is_plain = doubt is :barely_out_of_step and not has_four_contacts(own, at, other, partner)
    :undecided(if is_plain { :out_of_step } else { doubt })
  }
}

pub fn has_four_contacts(own: [Footfall], at: Size, other: [Footfall], partner: Size) -> Bool {
  own.get(at) is some(:timed(_))
    and own.get(at + 1) is some(:timed(_))
    and other.get(partner - 1) is some(:timed(_))
    and other.get(partner) is some(:timed(_))
}

fn decide(own: [Footfall], at: Size, other: [Footfall], partner: Size) -> Verdict fails Doubt {
  liftoff = stance_at(own, at).liftoff
  landing = stance_at(other, partner)
  gap = landing.touchdown.minus(liftoff)
  if gap.low <= 0 < gap.high {
    if landing.liftoff.low < liftoff.high { fail :blurred(gap) }
    fail :too_close(gap)
  }

  if gap.high <= 0 {
    require_order(liftoff, landing.liftoff)
    return :grounded(gap)
  }

  // The other foot had already lifted, and this one didn't come down again first.
  require_order(stance_at(other, partner - 1).liftoff, liftoff)
  require_order(landing.touchdown, stance_at(own, at + 1).touchdown)
  if gap.middle() <= longest_flight { return :airborne(gap) }

  // The clocks can lengthen one leg's gaps by the uncertainty, and shorten the other's by as much.
  if gap.middle() - 2 * gap.uncertainty() <= longest_flight { fail :barely_out_of_step }
  fail :out_of_step
}

fn stance_at(footfalls: [Footfall], at: Int) -> Stance fails Doubt {
  match footfalls.get(at) {
    some(:timed(stance)) => stance
    some(:untimed) => fail :no_clock
    some(:missing) | none => fail :no_report
  }
}

fn require_order(first: Span, second: Span) fails Doubt {
  if first.low > second.high { fail :out_of_step }
  if first.high > second.low { fail :barely_out_of_step }
}

// ## What a verdict says about the real walk

// Whichever reports were lost, neither foot touched the ground during a flight that's called.
pub proof fn nobody_is_wrongly_accused(
  own: [Footfall],
  at: Size,
  other: [Footfall],
  partner: Size,
  own_truth: [TrueContact],
  other_truth: [TrueContact],
) {
  require describes(own, own_truth), describes(other, other_truth)

  claim if judge(own, at, other, partner) is :airborne(gap) {
    from = own_truth[at].liftoff
    to = other_truth[partner].touchdown
    from < to
      and gap.has(to - from)
      and is_in_the_air(own_truth, from, to)
      and is_in_the_air(other_truth, from, to)
  }
}

// In a stride that's called grounded, the other foot really was down at the liftoff.
pub proof fn nobody_is_wrongly_cleared(
  own: [Footfall],
  at: Size,
  other: [Footfall],
  partner: Size,
  own_truth: [TrueContact],
  other_truth: [TrueContact],
) {
  require describes(own, own_truth), describes(other, other_truth)

  claim if judge(own, at, other, partner) is :grounded(gap) {
    other_truth[partner].touchdown <= own_truth[at].liftoff <= other_truth[partner].liftoff
      and gap.has(other_truth[partner].touchdown - own_truth[at].liftoff)
  }
}
