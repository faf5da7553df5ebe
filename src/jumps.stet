// Finds the jumps that a shoe's own checks reveal. Within a run, the collector's clock shows them.
// Across a restart only the other shoe's can, and then either shoe may be the one that jumped.
//
// The jumps cut a shoe's checks into sides. Side 0 comes before the first jump, side 1 after it,
// and so on. Three questions are asked of them:
// - `is_on_side_of` says whether a sync may be used to place a reading.
// - `may_have_jumped_in_contact` says whether a right contact is lost to a jump.
// - `may_have_jumped_in_lap` says whether a lap's pace is.
//
// A reading can be lost with no jump revealed, too. `is_disputed`, in disputes.stet, decides that.
part of clocks

// A jump may have come at any time from one side's last check until the next side's first.
data Side {
  first: Check?,  // This is none if no jump comes before the side.
  last: Check?,   // This is none if none comes after.
  shown: Span,    // all that the shoe's clock may have shown, from one jump until the next
}

// The times that a clock may have shown on one side. If it went back, two sides' stretches overlap.
// It isn't a Span, since faulty checks can make it end before it begins.
data Stretch { from: Int, to: Int }

// One shoe's checks, cut at the jumps that the collector shows, or at those that the other shoe
// does.
type Division {
  foot: Foot,
  sides: List<Side>,
  checks: List<(Check, Size)>,  // those that are on a side, and which, in the collector's order
  shown_from: List<Int>,        // These have the ends of each side's `shown`, sorted.
  shown_until: List<Int>,

  // Laps go by these. Each has a stretch for every side, or is empty if it has nothing to add.
  on_timeline: List<Stretch> = [],
  on_right_clock: List<Stretch> = [],
}

// ## Finding jumps

// Returns up to two divisions for each shoe, and none if no jump is revealed.
fn divide(log: WalkLog) -> List<Division> {
  claim every instants: List<Instant> {
    if all_keep_time(instants, :extreme)
        and are_true(log.left.checks, :left, instants)
        and are_true(log.right.checks, :right, instants) {
      result.is_empty()
    }
  }

  (by_left, by_right) = syncs_of(log.left.checks, log.right.checks, :extreme, [])
  divide_shoe(:left, log.left, by_left) + divide_shoe(:right, log.right, by_right)
}

fn divide_shoe(foot: Foot, shoe: ShoeLog, syncs: [Sync]) -> List<Division> {
  claim every instants: List<Instant> {
    if all_keep_time(instants, :extreme)
        and are_true(shoe.checks, foot, instants)
        and (every sync in syncs { sync.is_among(instants) }) {
      result.is_empty()
    }
  }

  var found = List<Division>()
  within = jumps_within_runs(shoe.checks)
  if not within.is_empty() { found.push(divide_within_runs(foot, shoe, syncs, within)) }
  across = jumps_across_runs(syncs)
  if not across.is_empty() { found.push(divide_across_runs(foot, shoe, syncs, across)) }
  found
}

// The result has places among the checks.
fn jumps_within_runs(checks: [Check]) -> List<Contradiction> {
  claim every instants: List<Instant>, foot: Foot {
    if all_keep_time(instants, :extreme) and are_true(checks, foot, instants) { result.is_empty() }
  }

  compared = with_collector(checks)

  // The instants at which two checks were answered show that they could both be true.
  prove every instants: List<Instant>, foot: Foot {
    if all_keep_time(instants, :extreme) and are_true(checks, foot, instants) {
      every a in compared, b in compared {
        every then in instants, now in instants {
          if then.run == now.run
              and a.clock.has(then.shoe(foot))
              and a.reference.has(then.collector)
              and b.clock.has(now.shoe(foot))
              and b.reference.has(now.collector) {
            could_be_true(a, b, :extreme)
          }
        }
      }
    }
  }

  contradictions(compared, :extreme)
    .filter(jump => checks[jump.before].run == checks[jump.after].run)
}

// The result has places among the syncs.
fn jumps_across_runs(syncs: [Sync]) -> List<Contradiction> {
  claim every instants: List<Instant> {
    if all_keep_time(instants, :extreme) and (every sync in syncs { sync.is_among(instants) }) {
      result.is_empty()
    }
  }

  contradictions_among(syncs, :extreme)
    .filter(jump => syncs[jump.before].check.run != syncs[jump.after].check.run)
}

fn with_collector(checks: [Check]) -> List<Comparison> {
  checks.map(check => Comparison {
    clock: round_trip(check),
    reference: Span.around(check.answer, 0),
  })
}

// ## Cutting the checks

fn divide_within_runs(
  foot: Foot,
  shoe: ShoeLog,
  syncs: [Sync],
  jumps: [Contradiction],
) -> Division {
  own = cut_jumping(with_collector(shoe.checks), jumps)
  var division = Division(foot, shoe.checks, jumps, own, ends_if_back(shoe))
  match foot {
    :left => division.on_timeline = own
    :right => {
      division.on_timeline = cut_steady(left_times_of(shoe.checks, syncs), jumps)
      division.on_right_clock = own  // This needs no checks from the left shoe.
    }
  }

  division
}

fn divide_across_runs(
  foot: Foot,
  shoe: ShoeLog,
  syncs: [Sync],
  jumps: [Contradiction],
) -> Division {
  if_jumping = cut_jumping(syncs.map(sync => sync.comparison(foot)), jumps)
  if_steady = cut_steady(syncs.map(sync => sync.shoe(foot)), jumps)

  // One clock going back looks just like the other going ahead, except in the contacts.
  ends = ends_if_back(shoe)
  own = if ends is none { if_steady } else { if_jumping }
  var division = Division(foot, syncs.map(sync => sync.check), jumps, own, ends)

  // For laps, this shoe is suspected whatever its contacts show.
  division.on_timeline = match foot {
    :left => if_jumping
    :right => cut_steady(syncs.map(sync => sync.left), jumps)
  }

  division
}

// `own` has each side's stretch by this shoe's clock, and `ends` is as `ends_if_back` gives it.
fn Division.new(
  foot: Foot,
  checks: [Check],
  jumps: [Contradiction],
  own: [Stretch],
  ends: Stretch?,
) -> Division {
  var sides = List<Side>(), sided = List<(Check, Size)>()
  for side, stretch in own {
    var low = stretch.from, high = stretch.to
    if ends is some(walked) {
      if side == 0 { low = min(low, walked.from) }
      if side == jumps.size { high = max(high, walked.to) }
    }

    first = jumps.get(side - 1)?.after
    last = jumps.get(side)?.before
    for check in checks[(first else 0)..(last else (checks.size - 1)) + 1] {
      low = min(low, check.sent)
      high = max(high, check.received)
      sided.push((check, side))
    }

    sides.push(Side {
      first: first.map(at => checks[at]),
      last: last.map(at => checks[at]),
      shown: Span { low, high },
    })
  }

  Division {
    foot,
    checks: sided.sorted_by(((check, _)) => (check.run, check.answer)),
    shown_from: sides.map(side => side.shown.low).sorted(),
    shown_until: sides.map(side => side.shown.high).sorted(),
    sides,
  }
}

// Returns each side's stretch on a clock that kept time while another jumped. It showed `times` at
// the checks. A jump may have come just before the later of its checks, or just after the earlier.
fn cut_steady(times: [Span], jumps: [Contradiction]) -> List<Stretch> {
  claim result.size <= jumps.size + 1

  if times.is_empty() { return [] }
  List.filled_by(jumps.size + 1, side => Stretch {
    from: times[jumps.get(side - 1)?.before else 0].low,
    to: times[jumps.get(side)?.after else (times.size - 1)].high,
  })
}

// Returns each side's stretch on the clock that jumped. Its times across a jump are of no use, so
// the reference shows how far it could have got.
fn cut_jumping(compared: [Comparison], jumps: [Contradiction]) -> List<Stretch> {
  var stretches = cut_steady(compared.map(comparison => comparison.clock), jumps)
  for side, jump in jumps {
    (before, after) = (compared[jump.before], compared[jump.after])
    stretches[side].to = before.clock_at(after, :extreme).high
    stretches[side + 1].from = after.clock_at(before, :extreme).low
  }

  stretches
}

// Returns when the shoe's first contact began and its last one ended, if its contacts go back in
// time. Those before its first check, or since its last, may then pass for another side's.
fn ends_if_back(shoe: ShoeLog) -> Stretch? {
  contacts = shoe.contacts.filter_map(report => report)
  if contacts.map(contact => contact.touchdown).is_sorted() { return none }
  Stretch { from: contacts[0].touchdown, to: contacts[contacts.size - 1].liftoff }
}

// Returns what the left clock showed at each of the right shoe's checks, if any has a sync. A run
// in which the left shoe made no check is tied to another by the right clock, and then followed by
// the collector's.
fn left_times_of(right: [Check], by_right: [Sync]) -> List<Span> {
  var anchor = by_right.first() else return []
  known = Map.of(by_right, sync => (sync.check, sync))
  var times = List<Span>(), is_anchor_ahead = true
  for run in right.chunks_by(check => check.run) {
    if known.get(run[run.size - 1]) is some(last) {
      times.extend(run.filter_map(check => known.get(check)?.left))
      anchor = last
      is_anchor_ahead = false
      continue
    }

    near = if is_anchor_ahead { run[run.size - 1] } else { run[0] }
    then = carry(round_trip(near), anchor.right, anchor.left, :extreme)
    for check in run {
      times.push(carry(Span.around(check.answer, 0), Span.around(near.answer, 0), then, :extreme))
    }
  }

  times
}

// ## Which side something is on

// Returns the check's side in each division. That's none for a check, of either shoe, that may have
// been made on either side of a jump.
fn sides_of(check: Check, divisions: [Division]) -> List<Size>? {
  claim if divisions.is_empty() { result is some(sides) and sides.is_empty() }

  var sides = List<Size>()
  for division in divisions { sides.push(try division.side_of(check)) }
  sides
}

// Nothing shows for sure which clock jumped, so the other shoe's checks are given sides too.
fn Division.side_of(self, check: Check) -> Size? {
  place = @checks.partition_point(((own, _)) => (own.run, own.answer) <= (check.run, check.answer))
  if @checks.get(place - 1) is some((earlier, side)) and earlier.run == check.run {
    may_be_past_jump = @sides[side].last == earlier and earlier.answer < check.answer
    return if may_be_past_jump { none } else { side }
  }

  (later, side) = try @checks.get(place)
  if later.run != check.run or @sides[side].first == later { none } else { side }
}

// The sync puts the right clock's reading at `left`. Returns whether that's surely on the sync's
// own side of every jump.
fn is_on_side_of(sync: Sync, reading: Span, left: Span, divisions: [Division]) -> Bool {
  claim if divisions.is_empty() { result }

  for at, division in divisions {
    // A contact that's nearer than its uncertainty could be taken for a left stride's landing.
    times = match division.foot {
      :left => left
      :right => reading.minus(Span.around(0, left.high - left.low))
    }

    side = division.sides[sync.sides[at]]
    if side.first is some(check) and times.low < check.received { return false }
    if side.last is some(check) and check.sent < times.high { return false }

    // A clock that went back has shown some times on two sides.
    own_count = if side.shown.overlap(times) is none { 0 } else { 1 }
    if division.count_showing(times.low, times.high) > own_count { return false }
  }

  true
}

// The contact is the right foot's, and runs from `from` until `to` on the timeline. Returns whether
// it may reach from one side of either clock's jump to the other.
pub fn Clocks.may_have_jumped_in_contact(self, contact: Contact, from: Int, to: Int) -> Bool {
  claim every instants: List<Instant> {
    if @are_true_to(instants) { not result }
  }

  @divisions.any(division => match division.foot {
    :left => division.count_showing(min(from, to), max(from, to)) >= 2
    :right => division.count_showing(contact.touchdown, contact.liftoff) >= 2
  })
}

// Returns how many sides may have shown some time from `low` to `high`.
fn Division.count_showing(self, low: Int, high: Int) -> Int {
  @shown_from.partition_point(time => time <= high)
    - @shown_until.partition_point(time => time < low)
}

// The split is this foot's, and runs from `from` until `to` on the timeline. Returns whether it may
// have times from two sides of either clock's jump.
pub fn Clocks.may_have_jumped_in_lap(self, foot: Foot, split: Split, from: Int, to: Int) -> Bool {
  // Good clocks never cost a lap its pace.
  claim every instants: List<Instant> {
    if @are_true_to(instants) { not result }
  }

  // Nor do any others that reveal no jump.
  claim if @divisions.is_empty() { not result }

  // If the left clock went far back, a right shoe's lap may end before it begins.
  @divisions.any(division => {
    touches_two(division.on_timeline, min(from, to), max(from, to))
      or (foot == :right and touches_two(division.on_right_clock, split.start, split.end))
  })
}

fn touches_two(stretches: [Stretch], from: Int, to: Int) -> Bool {
  stretches.count(stretch => stretch.from <= to and from <= stretch.to) >= 2
}
