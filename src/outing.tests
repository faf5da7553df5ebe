// A simulated walk whose clocks can jump, and whose clock checks can be slow or lost. Unless a test
// changes that, all clocks show the true time, and the left shoe reports 400 m every 100 seconds.
import ./laps
import ./reports { Check, Contact, Foot, ShoeLog, Split, WalkLog }
import ./summary
import ./verdicts { Limit }
import ./simulator { second }

const step_time = 250_000
const start_time = 20 * second
const lap_time = 100 * second

// A clock check, which is sent at the true time `at`. `out` and `back` are the network's delays.
pub data Exchange { at: Int, out: Int = 1_000, back: Int = 1_000 }

pub data ClockJump { at: Int, size: Int }

// `rate` is in parts per million.
pub data TrackShoe {
  exchanges: List<Exchange>,
  zero: Int = 0,
  rate: Int = 0,
  jumps: List<ClockJump> = [],
}

// All the times are true ones.
pub data Outing {
  left: TrackShoe,
  right: TrackShoe,
  contacts: List<Contact>,  // The feet take turns, left first.
  restart: Int? = none,     // when the collector's clock starts again
}

// Every gap is -20 ms. Each shoe checks its clock every 10 seconds, from before the walk until
// after it.
pub fn Outing.new(seconds: Int) -> Outing {
  exchanges = List.filled_by(seconds / 10 + 3, at => Exchange { at: 10 * (at + 1) * second })
  contacts = List.filled_by(4 * seconds, step => {
    touchdown = start_time + step * step_time
    Contact { touchdown, liftoff: touchdown + step_time + 20_000 }
  })

  Outing { left: TrackShoe { exchanges }, right: TrackShoe { exchanges }, contacts }
}

// The steps are counted from 0, and the gaps are in milliseconds.
pub fn Outing.set_gaps(edit self, gap_of_step: fn(Int) -> Int) {
  for step in 0..@contacts.size {
    landing = @contacts.get(step + 1)?.touchdown else (@contacts[step].touchdown + step_time)
    @contacts[step].liftoff = landing - 1_000 * gap_of_step(step)
  }
}

pub fn Outing.shoe(self, foot: Foot) -> edit TrackShoe {
  match foot {
    :left => @left
    :right => @right
  }
}

pub fn Outing.log(self) -> WalkLog {
  var log = WalkLog { left: @shoe_log(:left), right: @shoe_log(:right) }
  for number in 1..=@contacts.size * step_time / lap_time {
    start = @left.clock(start_time + (number - 1) * lap_time)
    end = @left.clock(start_time + number * lap_time)
    if start < end {
      log.left.splits.push((number, Split { start, end, meters: 400 }))
    }
  }

  log
}

// A shoe can't report anything that would end before it began.
fn Outing.shoe_log(self, foot: Foot) -> ShoeLog {
  shoe = @shoe(foot)
  var log = ShoeLog {}
  for step in Int(foot)..@contacts.size by 2 {
    touchdown = shoe.clock(@contacts[step].touchdown)
    liftoff = shoe.clock(@contacts[step].liftoff)
    log.contacts.push(if touchdown < liftoff { Contact { touchdown, liftoff } } else { none })
  }

  for exchange in shoe.exchanges {
    time = exchange.at + exchange.out
    (run, answer) = if @restart is some(at) and at <= time { (2, time - at) } else { (1, time) }
    (sent, received) = (shoe.clock(exchange.at), shoe.clock(time + exchange.back))
    if sent <= received { log.checks.push(Check { sent, run, answer, received }) }
  }

  log
}

fn TrackShoe.clock(self, time: Int) -> Int {
  jumped = @jumps.sum(jump => if jump.at <= time { jump.size } else { 0 })
  @zero + time + (time * @rate).floor_div(1_000_000) + jumped
}

// These take the checks that are sent from `from` seconds until just before `to`.
pub fn TrackShoe.lose_checks(edit self, from: Int, to: Int = 9_999) {
  @exchanges.retain(exchange => not from * second <= exchange.at < to * second)
}

pub fn TrackShoe.slow_checks(edit self, out: Int, back: Int, from: Int = 0, to: Int = 9_999) {
  for edit exchange in @exchanges {
    if from * second <= exchange.at < to * second { exchange = Exchange { ..exchange, out, back } }
  }
}

// Returns the rest of the report's line that begins with `label`.
pub fn finding(log: WalkLog, label: Str, over: Limit? = none) -> Text {
  analysis = laps.analyze(log)
  text = summary.page(if over is some(limit) { analysis.over(limit) } else { analysis })
  [rest] = text.lines().filter_map(line => line.strip_prefix(label)) else panic("it has one line")
  rest.trim()
}
