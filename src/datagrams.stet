// Parses a shoe's datagram. README.md describes the format.
import ./reports {
  Batch, Check, CheckNumber, Contact, ContactCount, ContactNumber, Foot, LapNumber, Meters, Reading,
  Report, ShoeId, Split, WalkName,
}

// A reply repeats its request's `sent` or `serial`, so that the shoe can match the two.
pub type Request = time(sent: Reading) | batch(serial: Int, batch: Batch) | malformed(serial: Int)

// Returns none for a datagram of some other protocol, which gets no reply.
pub fn parse(datagram: [u8]) -> Request? {
  text = datagram.utf8_lossy()  // No field allows the character that stands for a bad byte.
  lines = text.lines()
  header = (try lines.first()).words().list()
  match header {
    ["BFG1", "TIME", sent] => :time(try Reading.of(try parse_number(sent)))
    ["BFG1", "REPORTS", digits, ..] => {
      serial = try parse_number(digits)
      batch = parse_batch(header[3..], lines[1..]) else return :malformed(serial)
      :batch(serial, batch)
    }
    else => none
  }
}

fn parse_batch(sender: [Str], lines: [Str]) -> Batch? {
  [walk, letter, shoe] = sender else return none
  var batch = Batch {
    walk: try WalkName.of(walk),
    foot: try Foot.all.first_where(foot => foot.letter == letter),
    shoe: try ShoeId.of(try parse_number(shoe)),
    reports: [],
  }

  for line in lines {
    if not line.is_blank() { batch.reports.push(try parse_report(line)) }
  }

  batch
}

// A report is a word, followed by numbers.
fn parse_report(line: Str) -> Report? {
  words = line.words().list()
  kind = try words.first()
  var numbers = List<Int>()
  for word in words[1..] { numbers.push(try parse_number(word)) }

  match (kind, numbers[..]) {
    ("STEP", [number, touchdown, liftoff]) if touchdown < liftoff => :contact(
      try ContactNumber.of(number),
      Contact { touchdown: try Reading.of(touchdown), liftoff: try Reading.of(liftoff) },
    )
    ("CLOCK", [number, sent, run, answer, received]) if sent <= received => :check(
      try CheckNumber.of(number),
      Check {
        sent: try Reading.of(sent),
        run,
        answer: try Reading.of(answer),
        received: try Reading.of(received),
      },
    )
    ("LAP", [number, start, end, meters]) if start < end => :split(try LapNumber.of(number), Split {
      start: try Reading.of(start),
      end: try Reading.of(end),
      meters: try Meters.of(meters),
    })
    ("COUNT", [count]) => :count(try ContactCount.of(count))
    else => none
  }
}

fn parse_number(word: Str) -> Int? { word.parse_digits(10) }
