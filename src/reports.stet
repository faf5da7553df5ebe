// What a shoe reports. Each range is part of a type, so it's checked once, where a value is read
// from a datagram or from the disk.

// One shoe makes about 25,000 contacts in 50 km.
pub const max_contacts = 100_000

pub table Foot | letter: Str {
  left         | "L"
  right        | "R"
}

// A walk is one athlete's outing. Both shoes are given its name.
pub type WalkName = Text where is_walk_name(it)

// A shoe picks a new one at random whenever its clock or its numbering starts again.
pub type ShoeId = Int where it >= 0

pub type ContactCount = Int where 0 <= it <= max_contacts

pub type Report =
  | count(ContactCount)  // how many contacts the shoe has finished so far

// The reports in one datagram.
pub data Batch { walk: WalkName, foot: Foot, shoe: ShoeId, reports: List<Report> }

fn is_walk_name(text: Str) -> Bool {
  1 <= text.size <= 64 and text.bytes.all(c => c is 'a'..='z' | '0'..='9' | '-')
}
