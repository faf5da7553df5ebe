// The walk as it really happened, which only claims can see. `is_told_by` is all that the proofs
// assume of the shoes, and `bears_out` is what they conclude of a verdict.
import ./clocks { Instant }
import ./footfalls { Footfall }
import ./reports { Contact, Foot, WalkLog }
import ./strides { Stride }

// A contact, whether or not its report arrived. Its times are what the left shoe's clock showed.
pub data TrueContact { touchdown: Int, liftoff: Int }

// `instants` has those at which a foot landed or lifted, or a clock check was answered.
pub data TrueWalk { left: List<TrueContact>, right: List<TrueContact>, instants: List<Instant> }

pub spec fn TrueWalk.contacts(self, foot: Foot) -> [TrueContact] {
  if foot == :left { @left } else { @right }
}

// The shoes are honest, though any of their reports may be lost.
pub spec fn TrueWalk.is_told_by(self, log: WalkLog) -> Bool {
  clocks.all_keep_time(@instants, :normal)
    and clocks.are_true(log.left.checks, :left, @instants)
    and clocks.are_true(log.right.checks, :right, @instants)
    and @is_sensed_as(:left, log.left.contacts)
    and @is_sensed_as(:right, log.right.contacts)
}

// The shoe gives each contact the next number, and its sensor is right to within 0.5 ms.
pub spec fn TrueWalk.is_sensed_as(self, foot: Foot, reported: [Contact?]) -> Bool {
  real = @contacts(foot)
  reported.size <= real.size and are_in_order(real) and every at, report in reported {
    if report is some(contact) {
      @is_close(foot, contact.touchdown, real[at].touchdown)
        and @is_close(foot, contact.liftoff, real[at].liftoff)
    }
  }
}

pub spec fn TrueWalk.is_close(self, foot: Foot, reading: Int, time: Int) -> Bool {
  any then in @instants {
    then.left == time and (then.shoe(foot) - reading).abs() <= 500
  }
}

pub spec fn are_in_order(real: [TrueContact]) -> Bool {
  (every contact in real { contact.touchdown < contact.liftoff })
    and every i in 0..real.size, j in 0..i { real[j].liftoff <= real[i].touchdown }
}

// The footfalls are an honest account of one foot's contacts, though any may be missing.
pub spec fn describes(placed: [Footfall], real: [TrueContact]) -> Bool {
  placed.size <= real.size and are_in_order(real) and every at, footfall in placed {
    if footfall is :timed(stance) {
      stance.touchdown.has(real[at].touchdown) and stance.liftoff.has(real[at].liftoff)
    }
  }
}

pub spec fn TrueWalk.bears_out(self, stride: Stride) -> Bool {
  own = @contacts(stride.foot)
  other = @contacts(stride.foot.other())
  pushed_off = own.get(stride.number - 1) else return false
  lifted = pushed_off.liftoff
  match stride.verdict {
    :airborne(gap) => any landing in other {
      lifted < landing.touchdown
        and gap.has(landing.touchdown - lifted)
        and is_in_the_air(own, lifted, landing.touchdown)
        and is_in_the_air(other, lifted, landing.touchdown)
    }
    :grounded(gap) => any landing in other {
      landing.touchdown <= lifted <= landing.liftoff and gap.has(landing.touchdown - lifted)
    }
    :undecided(:too_close(gap)) => gap.low <= 0 and any landing in other {
      lifted <= landing.liftoff and gap.has(landing.touchdown - lifted)
    }
    :undecided(:blurred(gap)) => gap.low <= 0
    :undecided(_) => true
  }
}

// After a visible stride's liftoff, neither foot was down until more than `limit` milliseconds had
// passed. After an unseen one's, the other foot was down at some moment by then.
pub spec fn TrueWalk.bears_out_over(self, stride: Stride, limit: Int) -> Bool {
  own = @contacts(stride.foot)
  other = @contacts(stride.foot.other())
  pushed_off = own.get(stride.number - 1) else return false
  lifted = pushed_off.liftoff
  deadline = lifted + 1_000 * limit
  match stride.verdict {
    :airborne(_) =>
      is_in_the_air(own, lifted, deadline + 1) and is_in_the_air(other, lifted, deadline + 1)
    :grounded(_) => any landing in other {
      landing.touchdown <= deadline and lifted <= landing.liftoff
    }
    :undecided(_) => true
  }
}

pub spec fn is_in_the_air(real: [TrueContact], from: Int, to: Int) -> Bool {
  every contact in real { contact.liftoff <= from or to <= contact.touchdown }
}
