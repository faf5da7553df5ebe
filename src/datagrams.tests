test "each kind of report is read" {
  datagram =
    "BFG1 REPORTS 9 ana-1 R 77\r\nSTEP 3 10 20\nCLOCK 2 5 8 6 7\n\nLAP 1 0 99 400\nCOUNT 4\n"
  expected: List<Report> = [
    :contact(3, Contact { touchdown: 10, liftoff: 20 }),
    :check(2, Check { sent: 5, run: 8, answer: 6, received: 7 }),
    :split(1, Split { start: 0, end: 99, meters: 400 }),
    :count(4),
  ]
  expect parse(datagram)
    == :batch(9, Batch { walk: "ana-1", foot: :right, shoe: 77, reports: expected })
}

test "a report that's out of range or runs backward is malformed" {
  line = each(
    "STEP 0 1 2",
    "STEP 100001 1 2",
    "STEP 1 2 2",
    "STEP 1 -1 2",
    "STEP 1 1",
    "STEP 1 1 2 3",
    "STEP 1 1 9007199254740993",
    "STEP 1 1 99999999999999999999",
    "CLOCK 1 5 1 1 4",
    "CLOCK 20001 1 1 1 1",
    "LAP 1 5 5 400",
    "LAP 1 1 2 0",
    "LAP 2001 1 2 400",
    "COUNT 100001",
    "JUMP 1",
  )
  expect parse("BFG1 REPORTS 4 ana L 1\n{line}") == :malformed(4)
}

test "a bad walk, foot or shoe is malformed" {
  sender = each("Ana L 1", "ana X 1", "ana L -1")
  expect parse("BFG1 REPORTS 4 {sender}") == :malformed(4)
}

test "no datagram makes the parser panic" (bytes: List<u8>) {
  _ = parse(bytes)
  _ = parse(concat(["BFG1 REPORTS 1 ana L 1\n", bytes]))
}

test "a batch is answered under its serial, whatever follows that" (rest: List<u8>) {
  start = each("BFG1 REPORTS 4 ", "BFG1 REPORTS 4\n", "BFG1 REPORTS 4 ana L 1\n")
  expect parse(concat([start, rest])) is some(:batch(4, _) | :malformed(4))
}
