import ./reports { Contact }

// Each time is uncertain by 2, so a gap is uncertain by 4.
fn down(from: Int, to: Int) -> Footfall {
  reported = Contact { touchdown: 1_000 + from, liftoff: 1_000 + to }
  :timed(Stance { touchdown: Span.around(from, 2), liftoff: Span.around(to, 2), reported })
}

// One foot lifts at 300, and the other lands `gap` later.
fn with_gap(gap: Int) -> Verdict {
  judge([down(0, 300), down(640, 940)], 0, [down(-320, -20), down(300 + gap, 620)], 1)
}

expect with_gap(5) == :airborne(Span.around(5, 4))
expect with_gap(4) == :undecided(:too_close(Span.around(4, 4)))
expect with_gap(-3) == :undecided(:too_close(Span.around(-3, 4)))
expect with_gap(-4) == :grounded(Span.around(-4, 4))

test "a flight isn't called if any of its four contacts is missing or untimed" {
  (hole, doubt) = each((Footfall.missing, Doubt.no_report), (Footfall.untimed, Doubt.no_clock))
  var four = [down(0, 300), down(640, 940), down(-320, -20), down(320, 620)]
  four[each(0..4)] = hole
  expect judge(four[..2], 0, four[2..], 1) == :undecided(doubt)
}

test "two contacts are enough to show that a stride was grounded" {
  expect judge([down(0, 300)], 0, [Footfall.missing, down(280, 620)], 1)
    == :grounded(Span.around(-20, 4))
}

test "a contact that a sensor never noticed isn't a flight" {
  own = [down(0, 330), down(600, 930)]
  other = [down(-300, 30), down(900, 1_230)]
  expect judge(own, 0, other, 1) == :undecided(:out_of_step)
}

test "the wrong partner leaves a stride undecided" {
  own = [down(0, 300), down(640, 940)]
  other = [down(-320, -20), down(320, 620), down(960, 1_260)]
  expect judge(own, 0, other, each(0, 2, 3)) is :undecided(_)
}

test "a flight of exactly 200 ms is called, and a longer one isn't" {
  own = [down(0, 300_000), down(900_000, 990_000)]
  (gap, kind) = each((200_000, Kind.airborne), (200_001, Kind.undecided))
  expect judge(own, 0, [down(0, 20_000), down(300_000 + gap, 800_000)], 1).kind() == kind
}

test "a stride with no gap stays undecided at any limit, for the same reason" (limit: Limit) {
  verdict = Verdict.undecided(each(Doubt.no_report, :no_clock, :out_of_step, :barely_out_of_step))
  expect verdict.over(limit) == verdict
}

test "a limit goes by the uncertainty that's shown, which is rounded up" {
  gap = Span { low: 37_999, high: 40_000 }
  expect Verdict.airborne(gap).over(40) == :undecided(:too_close(gap))
}
