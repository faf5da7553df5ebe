// Tells whether a clock may have jumped during a lap. Jumps cut a shoe's checks into stretches, and
// a lap with a jump in it has times from two of them. Within a run, the collector's clock shows
// which shoe jumped. Across a restart only the other shoe's can show a jump, so both are suspected.
part of clocks

// The times that a clock may have shown from one jump until the next. If it went back, two overlap.
data Stretch { from: Int, to: Int }

// Each way of finding jumps gives its own list of stretches.
type Stretches {
  on_timeline: List<List<Stretch>>,
  on_right_clock: List<Stretch>,  // This needs no checks from the left shoe.
}

fn Stretches.new(left: [Check], right: [Check]) -> Stretches {
  claim every instants: List<Instant> {
    if all_keep_time(instants, :extreme)
        and are_true(left, :left, instants)
        and are_true(right, :right, instants) {
      result.show_no_jump()
    }
  }

  (by_left, by_right) = syncs_of(left, right, :extreme, [])
  Stretches {
    on_timeline: [
      cut(with_collector(left), jumps_within_runs(left), :left),
      cut(by_left, jumps_across_runs(by_left), :left),
      cut(for_every_check(right, by_right), jumps_within_runs(right), :right),
      cut(by_right, jumps_across_runs(by_right), :right),
    ],
    on_right_clock: cut(with_collector(right), jumps_within_runs(right), :left),
  }
}

// Returns a sync for each of the right shoe's checks, if any has one. A run in which the left shoe
// made no check is tied to another by the right clock, and then followed by the collector's.
fn for_every_check(right: [Check], by_right: [Sync]) -> List<Sync> {
  var anchor = by_right.first() else return []
  known = Map.of(by_right, sync => (sync.check, sync))
  var syncs = List<Sync>(), is_anchor_ahead = true
  for run in right.chunks_by(check => check.run) {
    if known.get(run[run.size - 1]) is some(last) {
      syncs.extend(run.filter_map(check => known.get(check)))
      anchor = last
      is_anchor_ahead = false
      continue
    }

    near = if is_anchor_ahead { run[run.size - 1] } else { run[0] }
    then = carry(round_trip(near), anchor.right, anchor.left, :extreme)
    for check in run {
      left = carry(Span.around(check.answer, 0), Span.around(near.answer, 0), then, :extreme)
      syncs.push(Sync { left, right: round_trip(check), check })
    }
  }

  syncs
}

// The split is this foot's, and runs from `from` until `to` on the timeline.
pub fn Clocks.may_have_jumped(self, foot: Foot, split: Split, from: Int, to: Int) -> Bool {
  // Good clocks never cost a lap its pace.
  claim every instants: List<Instant> {
    if @are_true_to(instants) { not result }
  }

  // Nor do any others that show no jump.
  claim if @stretches.show_no_jump() { not result }

  // If the left clock went far back, a right shoe's lap may end before it begins.
  @stretches.on_timeline.any(stretches => touches_two(stretches, min(from, to), max(from, to)))
    or (foot == :right and touches_two(@stretches.on_right_clock, split.start, split.end))
}

fn touches_two(stretches: [Stretch], from: Int, to: Int) -> Bool {
  stretches.count(stretch => stretch.from <= to and from <= stretch.to) >= 2
}

// Returns stretches of the syncs' left clock. `jumper` is the side of the syncs that's suspected.
fn cut(syncs: [Sync], jumps: [Jump], jumper: Foot) -> List<Stretch> {
  claim result.size <= jumps.size + 1

  first = syncs.first() else return []
  var stretches = List<Stretch>(), from = first.left.low
  for jump in jumps {
    (before, after) = (syncs[jump.before], syncs[jump.after])

    // The jump may have come just before the later check, or just after the earlier one.
    (latest, earliest) = match jumper {
      :left => (
        carry(after.right, before.right, before.left, :extreme),
        carry(before.right, after.right, after.left, :extreme),
      )
      :right => (after.left, before.left)
    }

    stretches.push(Stretch { from, to: latest.high })
    from = earliest.low
  }

  stretches.push(Stretch { from, to: syncs[syncs.size - 1].left.high })
  stretches
}

fn jumps_within_runs(checks: [Check]) -> List<Jump> {
  claim every instants: List<Instant>, foot: Foot {
    if all_keep_time(instants, :extreme) and are_true(checks, foot, instants) { result.is_empty() }
  }

  syncs = with_collector(checks)

  // The instants at which two checks were answered show that they could both be true.
  prove every instants: List<Instant>, foot: Foot {
    if all_keep_time(instants, :extreme) and are_true(checks, foot, instants) {
      every a in syncs, b in syncs {
        every then in instants, now in instants {
          if then.run == now.run
              and a.left.has(then.shoe(foot))
              and a.right.has(then.collector)
              and b.left.has(now.shoe(foot))
              and b.right.has(now.collector) {
            could_be_true(a, b, :extreme)
          }
        }
      }
    }
  }

  contradictions(syncs, :extreme).filter(jump => checks[jump.before].run == checks[jump.after].run)
}

fn jumps_across_runs(syncs: [Sync]) -> List<Jump> {
  claim every instants: List<Instant> {
    if all_keep_time(instants, :extreme) and (every sync in syncs { sync.is_among(instants) }) {
      result.is_empty()
    }
  }

  contradictions(syncs, :extreme)
    .filter(jump => syncs[jump.before].check.run != syncs[jump.after].check.run)
}

// In these syncs, the shoe's clock stands for the left one and the collector's for the right.
fn with_collector(checks: [Check]) -> List<Sync> {
  checks.map(check => Sync { left: round_trip(check), right: Span.around(check.answer, 0), check })
}

spec fn Stretches.show_no_jump(self) -> Bool {
  @on_right_clock.size <= 1 and every stretches in @on_timeline { stretches.size <= 1 }
}
