import ./reports { Check, ShoeLog, WalkLog }

const no_reports = WalkLog { left: ShoeLog {}, right: ShoeLog {} }

// Each contact begins at one of these seconds.
fn are_timed(seconds: [Size]) -> List<Bool> {
  contacts: List<Contact?> = seconds.map(second => some(Contact {
    touchdown: second * 1_000_000,
    liftoff: second * 1_000_000 + 300_000,
  }))

  place(Clocks(no_reports), :left, contacts).map(footfall => footfall is :timed(_))
}

test "a right contact moves to the left shoe's clock, once the clocks have been compared" {
  contacts: List<Contact?> = [none, Contact { touchdown: 1_000, liftoff: 301_000 }]
  expect place(Clocks(no_reports), :right, contacts) == [Footfall.missing, Footfall.untimed]

  clocks = Clocks(WalkLog {
    left: ShoeLog { checks: [Check { sent: 70_000, run: 1, answer: 9, received: 72_000 }] },
    right: ShoeLog { checks: [Check { sent: 0, run: 1, answer: 9, received: 2_000 }] },
  })

  expect place(clocks, :right, contacts)[1] is :timed(stance)
    and stance.touchdown == Span.around(71_000, 2_505)
}

test "one wild time spoils only its own contact" {
  expect are_timed([1, 2, 900, 4, 5]) == [true, true, false, true, true]
}

test "after a clock goes back, contacts are untimed until it has caught up" {
  expect are_timed([3, 4, 5, 2, 3, 4, 5]) == [true, true, false, false, false, false, true]
}
