// Tells whether a clock may have jumped during a lap. Jumps cut a shoe's checks into stretches, and
// a lap with a jump in it has times from two of them. Within a run, the collector's clock shows
// which shoe jumped. Across a restart only the other shoe's can show a jump, so both are suspected.
part of clocks

// The times that a clock may have shown from one jump until the next. If it went back, two overlap.
data Stretch { from: Int, to: Int }

// Each way of finding jumps gives its own list of stretches.
type Stretches {
  on_timeline: List<List<Stretch>>,
  on_right_clock: List<Stretch>,  // This needs no checks from the left shoe.
}

fn Stretches.new(left: [Check], right: [Check]) -> Stretches {
  claim every instants: List<Instant> {
    if all_keep_time(instants, :extreme)
        and are_true(left, :left, instants)
        and are_true(right, :right, instants) {
      result.show_no_jump()
    }
  }

  (by_left, by_right) = syncs_of(left, right, :extreme, [])
  Stretches {
    on_timeline: [
      cut_jumping(with_collector(left), jumps_within_runs(left)),
      cut_jumping(by_left.map(sync => sync.comparison(:left)), jumps_across_runs(by_left)),
      cut_steady(left_times_of(right, by_right), jumps_within_runs(right)),
      cut_steady(by_right.map(sync => sync.left), jumps_across_runs(by_right)),
    ],
    on_right_clock: cut_jumping(with_collector(right), jumps_within_runs(right)),
  }
}

// Returns what the left clock showed at each of the right shoe's checks, if any has a sync. A run
// in which the left shoe made no check is tied to another by the right clock, and then followed by
// the collector's.
fn left_times_of(right: [Check], by_right: [Sync]) -> List<Span> {
  var anchor = by_right.first() else return []
  known = Map.of(by_right, sync => (sync.check, sync))
  var times = List<Span>(), is_anchor_ahead = true
  for run in right.chunks_by(check => check.run) {
    if known.get(run[run.size - 1]) is some(last) {
      times.extend(run.filter_map(check => known.get(check)?.left))
      anchor = last
      is_anchor_ahead = false
      continue
    }

    near = if is_anchor_ahead { run[run.size - 1] } else { run[0] }
    then = carry(round_trip(near), anchor.right, anchor.left, :extreme)
    for check in run {
      times.push(carry(Span.around(check.answer, 0), Span.around(near.answer, 0), then, :extreme))
    }
  }

  times
}

// The split is this foot's, and runs from `from` until `to` on the timeline.
pub fn Clocks.may_have_jumped(self, foot: Foot, split: Split, from: Int, to: Int) -> Bool {
  // Good clocks never cost a lap its pace.
  claim every instants: List<Instant> {
    if @are_true_to(instants) { not result }
  }

  // Nor do any others that show no jump.
  claim if @stretches.show_no_jump() { not result }

  // If the left clock went far back, a right shoe's lap may end before it begins.
  @stretches.on_timeline.any(stretches => touches_two(stretches, min(from, to), max(from, to)))
    or (foot == :right and touches_two(@stretches.on_right_clock, split.start, split.end))
}

fn touches_two(stretches: [Stretch], from: Int, to: Int) -> Bool {
  stretches.count(stretch => stretch.from <= to and from <= stretch.to) >= 2
}

// Returns each side's stretch on a clock that kept time while another jumped. It showed `times` at
// the checks. A jump may have come just before the later of its checks, or just after the earlier.
fn cut_steady(times: [Span], jumps: [Contradiction]) -> List<Stretch> {
  claim result.size <= jumps.size + 1

  if times.is_empty() { return [] }
  List.filled_by(jumps.size + 1, side => Stretch {
    from: times[jumps.get(side - 1)?.before else 0].low,
    to: times[jumps.get(side)?.after else (times.size - 1)].high,
  })
}

// Returns each side's stretch on the clock that jumped. Its times across a jump are of no use, so
// the reference shows how far it could have got.
fn cut_jumping(compared: [Comparison], jumps: [Contradiction]) -> List<Stretch> {
  var stretches = cut_steady(compared.map(comparison => comparison.clock), jumps)
  for side, jump in jumps {
    (before, after) = (compared[jump.before], compared[jump.after])
    stretches[side].to = before.clock_at(after, :extreme).high
    stretches[side + 1].from = after.clock_at(before, :extreme).low
  }

  stretches
}

fn jumps_within_runs(checks: [Check]) -> List<Contradiction> {
  claim every instants: List<Instant>, foot: Foot {
    if all_keep_time(instants, :extreme) and are_true(checks, foot, instants) { result.is_empty() }
  }

  compared = with_collector(checks)

  // The instants at which two checks were answered show that they could both be true.
  prove every instants: List<Instant>, foot: Foot {
    if all_keep_time(instants, :extreme) and are_true(checks, foot, instants) {
      every a in compared, b in compared {
        every then in instants, now in instants {
          if then.run == now.run
              and a.clock.has(then.shoe(foot))
              and a.reference.has(then.collector)
              and b.clock.has(now.shoe(foot))
              and b.reference.has(now.collector) {
            could_be_true(a, b, :extreme)
          }
        }
      }
    }
  }

  contradictions(compared, :extreme)
    .filter(jump => checks[jump.before].run == checks[jump.after].run)
}

fn jumps_across_runs(syncs: [Sync]) -> List<Contradiction> {
  claim every instants: List<Instant> {
    if all_keep_time(instants, :extreme) and (every sync in syncs { sync.is_among(instants) }) {
      result.is_empty()
    }
  }

  contradictions_among(syncs, :extreme)
    .filter(jump => syncs[jump.before].check.run != syncs[jump.after].check.run)
}

fn with_collector(checks: [Check]) -> List<Comparison> {
  checks.map(check => Comparison {
    clock: round_trip(check),
    reference: Span.around(check.answer, 0),
  })
}

spec fn Stretches.show_no_jump(self) -> Bool {
  @on_right_clock.size <= 1 and every stretches in @on_timeline { stretches.size <= 1 }
}
