// Keeps checks from being used across a jump. These are the jumps that cost a lap its pace, and
// they divide a shoe's checks into sides. Nothing shows for sure which clock jumped, so the other
// shoe's checks are divided at the same places.
part of clocks

// Both are by the shoe's own clock. If that went back, two sides have shown the same times.
data Side {
  checked: Stretch,  // between its checks, and without end where no jump bounds it
  shown: Span,       // all that the clock may have shown, from one jump until the next
}

// One of a side's checks, by the collector's clock.
data Mark { run: Int, answer: Int, side: Size, follows_jump: Bool, precedes_jump: Bool }

// What one way of finding jumps makes of one shoe's checks. All but `sides` are sorted.
type Division {
  foot: Foot,
  sides: List<Side>,
  marks: List<Mark>,
  shown_from: List<Int>,
  shown_until: List<Int>,
}

// Checks are compared only within an era. It has a side for each division.
data Era { run: Int, sides: List<Size> }

// Returns a division for each shoe and each way that shows a jump.
fn divide(log: WalkLog) -> List<Division> {
  claim every instants: List<Instant> {
    if all_keep_time(instants, :extreme)
        and are_true(log.left.checks, :left, instants)
        and are_true(log.right.checks, :right, instants) {
      result.is_empty()
    }
  }

  (by_left, by_right) = syncs_of(log.left.checks, log.right.checks, :extreme, [])
  divide_shoe(:left, log.left, by_left) + divide_shoe(:right, log.right, by_right)
}

fn divide_shoe(foot: Foot, shoe: ShoeLog, syncs: [Sync]) -> List<Division> {
  claim every instants: List<Instant> {
    if all_keep_time(instants, :extreme)
        and are_true(shoe.checks, foot, instants)
        and (every sync in syncs { sync.is_among(instants) }) {
      result.is_empty()
    }
  }

  var found = List<Division>()
  within_runs = jumps_within_runs(shoe.checks)
  if not within_runs.is_empty() {
    stretches = cut_jumping(with_collector(shoe.checks), within_runs)
    found.push(Division(foot, shoe.checks, within_runs, stretches, ends_if_back(shoe)))
  }

  across_runs = jumps_across_runs(syncs)
  if not across_runs.is_empty() {
    // One clock going back looks just like the other going ahead, except in the contacts.
    ends = ends_if_back(shoe)
    stretches = if ends is none {
      cut_steady(syncs.map(sync => sync.shoe(foot)), across_runs)
    } else {
      cut_jumping(syncs.map(sync => sync.comparison(foot)), across_runs)
    }

    found.push(Division(foot, syncs.map(sync => sync.check), across_runs, stretches, ends))
  }

  found
}

// Returns when the shoe's first contact began and its last one ended, if its contacts go back in
// time. Those before its first check, or since its last, may then pass for another side's.
fn ends_if_back(shoe: ShoeLog) -> Stretch? {
  contacts = shoe.contacts.filter_map(report => report)
  if contacts.map(contact => contact.touchdown).is_sorted() { return none }
  Stretch { from: contacts[0].touchdown, to: contacts[contacts.size - 1].liftoff }
}

// The stretches are by this shoe's clock.
fn Division.new(
  foot: Foot,
  checks: [Check],
  jumps: [Contradiction],
  take stretches: List<Stretch>,
  ends: Stretch?,
) -> Division {
  if ends is some(walked) {
    stretches[0].from = min(stretches[0].from, walked.from)
    stretches[jumps.size].to = max(stretches[jumps.size].to, walked.to)
  }

  var sides = List<Side>(), marks = List<Mark>()
  for side, stretch in stretches {
    first = jumps.get(side - 1)?.after
    last = jumps.get(side)?.before
    checked = Stretch {
      from: first.map(at => checks[at].received) else Int.min_value(),
      to: last.map(at => checks[at].sent) else Int.max_value(),
    }

    var low = stretch.from, high = stretch.to
    for at in (first else 0)..=(last else (checks.size - 1)) {
      low = min(low, checks[at].sent)
      high = max(high, checks[at].received)
      Check { run, answer, .. } = checks[at]
      marks.push(Mark { run, answer, side, follows_jump: first == at, precedes_jump: last == at })
    }

    sides.push(Side { checked, shown: Span { low, high } })
  }

  Division {
    foot,
    marks: marks.sorted_by(mark => (mark.run, mark.answer)),
    shown_from: sides.map(side => side.shown.low).sorted(),
    shown_until: sides.map(side => side.shown.high).sorted(),
    sides,
  }
}

// Returns none for a check, of either shoe, that may have been on either side of a jump.
fn era_of(check: Check, divisions: [Division]) -> Era? {
  claim if result is some(era) { era.run == check.run }
  claim if divisions.is_empty() { result is some(era) and era.sides.is_empty() }

  var sides = List<Size>()
  for division in divisions { sides.push(try division.side_of(check)) }
  Era { run: check.run, sides }
}

fn Division.side_of(self, check: Check) -> Size? {
  place = @marks.partition_point(mark => (mark.run, mark.answer) <= (check.run, check.answer))
  if @marks.get(place - 1) is some(earlier) and earlier.run == check.run {
    return if earlier.precedes_jump and earlier.answer < check.answer { none } else { earlier.side }
  }

  later = try @marks.get(place)
  if later.run != check.run or later.follows_jump { none } else { later.side }
}

// The sync puts the right clock's reading at `left`. Returns whether that's surely on the sync's
// own side of every jump.
fn is_on_side_of(sync: Sync, reading: Span, left: Span, divisions: [Division]) -> Bool {
  claim if divisions.is_empty() { result }

  for at, division in divisions {
    // A contact that's nearer than its uncertainty could be taken for a left stride's landing.
    times = match division.foot {
      :left => left
      :right => reading.minus(Span.around(0, left.high - left.low))
    }

    Side { checked, shown } = division.sides[sync.sides[at]]
    if times.low < checked.from or checked.to < times.high { return false }
    own_count = if shown.overlap(times) is none { 0 } else { 1 }
    if division.count_showing(times.low, times.high) > own_count { return false }
  }

  true
}

// Whether this foot's clock may have jumped between two of its times.
pub fn Clocks.has_jump_between(self, foot: Foot, from: Int, to: Int) -> Bool {
  claim every instants: List<Instant> {
    if @are_true_to(instants) { not result }
  }

  @divisions.any(division => {
    division.foot == foot and division.count_showing(min(from, to), max(from, to)) >= 2
  })
}

// Returns how many sides may have shown some time from `low` to `high`.
fn Division.count_showing(self, low: Int, high: Int) -> Int {
  @shown_from.partition_point(time => time <= high)
    - @shown_until.partition_point(time => time < low)
}
