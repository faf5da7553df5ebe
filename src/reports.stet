// What a shoe reports. Each range is part of a type, so it's checked once, where a value is read
// from a datagram or from the disk.

// These quotas are for one shoe in one walk. In 50 km it makes about 25,000 contacts.
const max_contacts = 100_000
const max_checks = 20_000
const max_laps = 2_000

const max_lap_meters = 100_000

const longest_step = 2_000_000  // A contact that lasts more microseconds than this is standing.

pub table Foot | letter: Str {
  left         | "L"
  right        | "R"
}

pub fn Foot.other(self) -> Foot {
  if self == :left { :right } else { :left }
}

// A walk is one athlete's outing. Both shoes are given its name.
pub type WalkName = Text where is_walk_name(it)

// A shoe picks a new one at random whenever its clock or its numbering starts again.
pub type ShoeId = Int where it >= 0

// A shoe numbers each kind of report from 1.
pub type ContactNumber = Int where 1 <= it <= max_contacts
pub type CheckNumber = Int where 1 <= it <= max_checks
pub type LapNumber = Int where 1 <= it <= max_laps

pub type ContactCount = Int where 0 <= it <= max_contacts
pub type Meters = Int where 1 <= it <= max_lap_meters

// What a clock shows, in microseconds. Each clock has its own zero, which may be as early as 1970.
pub type Reading = Int where 0 <= it <= 1 << 53

// One foot's time on the ground, by its own shoe's clock.
pub data Contact { touchdown: Reading, liftoff: Reading } where touchdown < liftoff

// The shoe asked for the time at `sent`, by its own clock, and had the answer at `received`. The
// collector's clock starts again with the program, so `run` says which clock gave the answer.
pub data Check { sent: Reading, run: Int, answer: Reading, received: Reading }
  where sent <= received

// A lap split has both of its ends, so that losing one doesn't spoil the next.
pub data Split { start: Reading, end: Reading, meters: Meters } where start < end

pub type Report =
  | contact(ContactNumber, Contact)
  | check(CheckNumber, Check)
  | split(LapNumber, Split)
  | count(ContactCount)  // how many contacts the shoe has finished so far

// The reports in one datagram.
pub data Batch { walk: WalkName, foot: Foot, shoe: ShoeId, reports: List<Report> }

// All that has arrived from one shoe, in the order of its numbers.
pub data ShoeLog {
  contacts: List<Contact?> = [],  // Contact n is at n - 1, and is none if its report is missing.
  checks: List<Check> = [],
  splits: List<(LapNumber, Split)> = [],
}

pub data WalkLog { left: ShoeLog, right: ShoeLog }

pub fn WalkLog.shoe(self, foot: Foot) -> edit ShoeLog {
  match foot {
    :left => @left
    :right => @right
  }
}

pub fn Contact.is_long(self) -> Bool { @liftoff - @touchdown > longest_step }

fn is_walk_name(text: Str) -> Bool {
  1 <= text.size <= 64 and text.bytes.all(c => c is 'a'..='z' | '0'..='9' | '-')
}
