// A simulated athlete, whose true gaps are known. The shoes' clocks have different zeros and rates.
import ./reports { Check, Contact, Foot, ShoeLog, Split, WalkLog }

const step_time = 300_000
const check_period = 5_000_000
pub const start_time = 1_000_000

// `rate` is in parts per million, and `out` and `back` are the network's delays.
pub data SimulatedShoe { zero: Int, rate: Int, out: Int = 1_000, back: Int = 1_000 }

pub data Walker {
  left: SimulatedShoe = SimulatedShoe { zero: 7_000_000, rate: 20 },
  right: SimulatedShoe = SimulatedShoe { zero: 1_800_000_000_000_000, rate: -25 },
  gaps: List<Int> = [],    // The left foot pushes off first, and then they take turns.
  laps: List<Split> = [],  // in true time
}

// Walks 600 m at this many seconds a kilometer, with these gaps in milliseconds.
pub fn Walker.walk_lap(edit self, pace: Int, left_gap: Int, right_gap: Int) {
  start = @now()
  for _ in 0..pace { @gaps.extend([left_gap * 1_000, right_gap * 1_000]) }
  @laps.push(Split { start, end: @now(), meters: 600 })
}

// This is halfway through the next contact.
fn Walker.now(self) -> Int { start_time + @gaps.size * step_time + step_time / 2 }

pub fn Walker.true_gap(self, foot: Foot, number: Int) -> Int { @gaps[2 * (number - 1) + Int(foot)] }

pub fn Walker.log(self) -> WalkLog {
  WalkLog { left: @shoe_log(:left, @left), right: @shoe_log(:right, @right) }
}

fn Walker.shoe_log(self, foot: Foot, shoe: SimulatedShoe) -> ShoeLog {
  shoe.log(foot, @contacts(), @laps, @now())
}

// Returns both feet's contacts in turn, in true time.
pub fn Walker.contacts(self) -> List<Contact> {
  List.filled_by(@gaps.size, step => {
    touchdown = start_time + step * step_time
    Contact { touchdown, liftoff: touchdown + step_time - @gaps[step] }
  })
}

// Returns what this shoe reports until `end`. The contacts are both feet's in turn, left first, and
// all the times are true ones.
pub fn SimulatedShoe.log(
  self,
  foot: Foot,
  contacts: [Contact],
  laps: [Split],
  end: Int,
) -> ShoeLog {
  var log = ShoeLog {}
  for step in Int(foot)..contacts.size by 2 {
    Contact { touchdown, liftoff } = contacts[step]
    log.contacts.push(Contact { touchdown: @clock(touchdown), liftoff: @clock(liftoff) })
  }

  for time in start_time..end by check_period {
    log.checks.push(Check {
      sent: @clock(time - @out),
      run: 1,
      answer: time,
      received: @clock(time + @back),
    })
  }

  for at, lap in laps {
    log.splits.push((at + 1, Split { ..lap, start: @clock(lap.start), end: @clock(lap.end) }))
  }

  log
}

pub fn SimulatedShoe.clock(self, time: Int) -> Int {
  @zero + time + (time * @rate).floor_div(1_000_000)
}

// Returns the datagrams that the two shoes would send. Each one's serial number is its index.
pub fn datagrams(walk: Str, log: WalkLog) -> List<Text> {
  var all = List<Text>()
  for foot in Foot.all {
    lines = report_lines(log.shoe(foot))
    for chunk in lines.chunks(20) {
      all.push("BFG1 REPORTS {all.size} {walk} {foot.letter} 1\n{chunk.join("\n")}")
    }
  }

  all
}

fn report_lines(log: ShoeLog) -> List<Text> {
  var lines = List<Text>()
  for at, report in log.contacts {
    if report is some(contact) {
      lines.push("STEP {at + 1} {contact.touchdown} {contact.liftoff}")
    }
  }

  for at, check in log.checks {
    lines.push("CLOCK {at + 1} {check.sent} {check.run} {check.answer} {check.received}")
  }

  for (number, split) in log.splits {
    lines.push("LAP {number} {split.start} {split.end} {split.meters}")
  }

  lines.push("COUNT {log.contacts.size}")
  lines
}
