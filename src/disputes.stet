// Finds where the two shoes' clocks disagree by more than normal drift. The cause may be a jump,
// whether or not it's revealed, a clock that runs too fast or a check that's far off. Whichever it
// is, no reading there is put on the left shoe's clock.
part of clocks

// A dispute also takes in this many of the shoe's checks, beyond the two that show it.
const dispute_margin = 3

type Disputes {
  is_agreed: List<Bool>,  // for each place among all the syncs, whether those around it agree
  by_left: List<Span>,    // the times that one shoe's syncs dispute, in order, by its own clock
  by_right: List<Span>,
}

// `all` has the syncs of both shoes' checks, in the order of the right shoe's clock.
fn Disputes.new(all: [Sync], by_left: [Sync], by_right: [Sync]) -> Disputes {
  Disputes {
    is_agreed: List.filled_by(all.size + 1, place => all_agree(around(all, place))),
    by_left: disputed_times(by_left, :left),
    by_right: disputed_times(by_right, :right),
  }
}

fn all_agree(syncs: [Sync]) -> Bool {
  claim every instants: List<Instant> {
    if all_keep_time(instants, :normal) and (every sync in syncs { sync.is_among(instants) }) {
      result
    }
  }

  syncs.all(
    a => syncs.all(b => carry(b.right, a.right, a.left, :normal).overlap(b.left) is not none)
  )
}

// Takes the syncs of one shoe's checks. If two contradict each other, its clock may have gone wrong
// at any time between them. The nearest syncs can hide that, when they're slow, or are the other
// shoe's and all rest on one check of this shoe.
fn disputed_times(own: [Sync], foot: Foot) -> List<Span> {
  claim every instants: List<Instant> {
    if all_keep_time(instants, :normal) and (every sync in own { sync.is_among(instants) }) {
      result.is_empty()
    }
  }

  // If the clock went back, this order mixes the syncs of all the times that it showed twice.
  syncs = own.sorted_by(sync => sync.shoe(foot).middle())
  contradictions_among(syncs, :normal).map(found => Span {
    low: syncs[max(found.before - dispute_margin, 0)].shoe(foot).middle(),
    high: syncs[min(found.after + dispute_margin, syncs.size - 1)].shoe(foot).middle(),
  })
}

fn is_disputed(disputed: [Span], reading: Span) -> Bool {
  time = reading.middle()
  disputed.get(disputed.partition_point(times => times.high < time)) is some(next)
    and next.low <= time
}

spec fn Disputes.are_none(self) -> Bool {
  @by_left.is_empty() and @by_right.is_empty() and every is_agreed in @is_agreed { is_agreed }
}
