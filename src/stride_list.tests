import ./analysis { analyze }
import ./readouts { stride_rows }
import ./reports { Check, Contact, ShoeLog, WalkLog }

fn shoe_with(times: [(Int, Int)]) -> ShoeLog {
  ShoeLog {
    contacts: times.map(((touchdown, liftoff)) => some(Contact { touchdown, liftoff })),
    checks: [Check { sent: 1_000_000, run: 1, answer: 5, received: 1_000_000 }],
  }
}

test "a stride is unseen or visible only when all of its uncertainty is on that side of the limit" {
  (landing, shown) = each(
    (1_300_500, "+0.501 1.035 unseen"),
    (1_338_962, "+38.962 1.038 unseen"),
    (1_338_963, "+38.963 1.038 undecided (too close)"),
    (1_341_039, "+41.039 1.039 undecided (too close)"),
    (1_341_040, "+41.040 1.039 visible"),
  )
  log = WalkLog {
    left: shoe_with([(1_000_000, 1_300_000), (1_600_000, 1_900_000)]),
    right: shoe_with([(700_000, 1_010_000), (landing, 1_610_000)]),
  }

  expect stride_rows(analyze(log).over(40))[1].join(" ") == "L1 0:00.2 - {shown}"
}
