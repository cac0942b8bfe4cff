import model { Test }

fn scan(logs: List<Text>) -> List<Record> {
  tests: List<Test> = [Test { name: "CONT", fail_bin: 9 }, Test { name: "SCAN", fail_bin: 6 }]
  var scanner = Scanner.new(Program { tests, pass_bin: 1 }) else panic("the names are valid")
  for log in logs {
    for line in log.lines() { scanner.add_line(line) }
    scanner.end_log()
  }

  scanner.records
}

fn outcomes(log: Str) -> List<Outcome> { scan([log]).map(record => record.outcome) }
fn at(line: Size) -> Location { Location { log: 0, line } }

test "a record has the die, its failures in log order, and its bin" {
  expect scan(["Tester 4\nLOT A\nWAFER 7\nDIE 3 -4\nSCAN FAIL\nsite 2\nCONT FAIL\nBIN 6\nDone"])
    == [
      Record {
        die: Die { lot: "A", wafer: "7", x: 3, y: -4 },
        location: at(4),
        outcome: :complete([1, 0], 6, 2),
      },
    ]
}

test "failures and flaws don't carry over to the next die" {
  expect outcomes("DIE 0 0\nCONT FAIL\nNEW FAIL\nBIN 9\nDIE 0 1\nCONT PASS\nBIN 1")
    == [:flawed(:unknown_test, at(3), 9), :complete([], 1, 1)]
}

test "a test that fails and then passes has still failed" {
  expect outcomes("DIE 0 0\nCONT FAIL\nCONT PASS\nBIN 1") == [:complete([0], 1, 1)]
}

test "a record covers the tests before the earliest that has no result" {
  expect outcomes("DIE 0 0\nSCAN PASS\nCONT PASS\nBIN 1") == [:complete([], 1, 2)]
  expect outcomes("DIE 0 0\nCONT PASS\nCONT PASS\nBIN 1") == [:complete([], 1, 1)]
  expect outcomes("DIE 0 0\nSCAN PASS\nCONT SCAN PASS\nBIN 1") == [:complete([], 1, 0)]
}

test "only a record's own results count" {
  before = each("CONT PASS", "DIE 1 1\nCONT PASS", "DIE 1 1\nCONT FAIL\nBIN 9")
  record = "DIE 0 0\nSCAN PASS\nBIN 1\nCONT PASS"
  expect outcomes("{before}\n{record}").last() == :complete([], 1, 0)
  expect scan(["DIE 2 2\n{before}", record]).last()?.outcome == :complete([], 1, 0)
}

test "a lot and a wafer last until they're replaced or the log ends" {
  records =
    scan(["WAFER 1\nLOT A\nDIE 0 0\nBIN 1\n\u{feff}WAFER 2\nDIE 0 0\nBIN 1", "DIE 0 0\nBIN 1"])
  expect records.map(record => "{record.die.lot}/{record.die.wafer}") == ["A/1", "A/2", "/"]
  expect records[2].location == Location { log: 1, line: 1 }
}

test "a record that's cut short has no bin" {
  next = each("", "DIE 0 1\nBIN 1", "WAFER 2", "LOT B")
  expect outcomes("DIE 0 0\nCONT FAIL\n{next}")[0] == :flawed(:no_bin, at(1), none)
}

test "a record keeps its first flaw" {
  expect outcomes("DIE 0 0\nCONT\nNEW FAIL") == [:flawed(:neither_result, at(2), none)]
}

test "a flawed record keeps its own bin" {
  expect outcomes("DIE 0 0\nCONT\nBIN 7\nDIE 0 1\nCONT")
    == [:flawed(:neither_result, at(2), 7), :flawed(:neither_result, at(5), none)]
}

test "a failure or a bin that belongs to no die is refused" {
  stray = each("CONT FAIL", "NEW FAIL", "CONT PASS FAIL", "BIN 1")
  expect scan(["DIE 0 0\nBIN 1\n{stray}"]) fails BadLog { line: some(3), .. }
  expect scan(["DIE 0 0", stray]) fails BadLog { line: some(1), .. }
  expect scan(["DIE 0 0\n{each("WAFER", "LOT")} 2\n{stray}"]) fails BadLog { line: some(3), .. }
}

test "a header may name a test" {
  expect outcomes("Limits for CONT\nDIE 0 0\nBIN 1") == [:complete([], 1, 0)]
}

test "a header or a footer may mention failures" {
  expect outcomes("Stop on failure\nDIE 0 0\nBIN 1\nFailed dies: 0") == [:complete([], 1, 0)]
}

test "a line may mention a die, unless it's inside a record and ends as a DIE line does" {
  mention = each("DIE", "next DIE 3", "next DIE 3 4 in 2 s", "PASS DIES 3 4", "PASS DIE3 4")
  expect outcomes("Reference DIE 3 4\nDIE 0 0\n# {mention}\nBIN 1") == [:complete([], 1, 0)]
  expect scan(["DIE 0 0\nnext DIE 3 4\nBIN 1"]) fails BadLog { line: some(2), .. }
}

test "a malformed line, or a log with no dies, is refused" {
  expect scan(["\nDIE 3"]) fails BadLog { line: some(2), .. }
  expect scan(["DIE 0 0\nBIN 1", each("", "LOT A")]) fails BadLog { line: none, .. }
}

test "a form feed, wherever it's put, is read as a space would be" {
  log = "LOT A\nWAFER 2\nDIE X=0 Y=0\nPass/Fail\nCONT FAIL\nBIN 9\nDIE 0 1\nNEW FAIL\nBIN 1\n"
  place = each(0..=log.size)
  with_feed = ["{log[..place]}\u{c}{log[place..]}"]
  expected = scan(["{log[..place]} {log[place..]}"]) catch BadLog(refusal) {
    expect scan(with_feed) fails BadLog(same) and same == refusal
    return
  }

  expect scan(with_feed) == expected
}

// A tester can die at any byte and then carry on, and `cat` can join a log to one that was cut.
test "wherever a log breaks off and goes on with a die, neither die is mixed up with the other" {
  first = "LOT A\r\nDIE 0 0\n  10 CONT 3 V PASS\nFAIL,SCAN,7\nNEW PASS 2\nsite 2\nBIN 16\n"
  size = each(0..=first.size)
  die_line = each("DIE 1 -2", "DIE X=1 Y=-2", "\u{feff} DIE,1,-2,\r", "\u{0}\u{0}DIE 1 -2")
  records = scan(["{first[..size]}{die_line}\nCONT FAIL\nBIN 9\n"]) catch BadLog(_) {
    // A break between two lines does no harm, unless it's filled with zeros.
    expect (size > 0 and first[size - 1] != '\n') or die_line.has(0)
    return
  }

  expect records.last() is some(last)
    and (last.die.x, last.die.y, last.outcome) == (1, -2, :complete([0], 9, 1))
  for cut in records[..records.size - 1] {
    expect (cut.outcome is :complete(_, _, _)) == (size == first.size)
  }
}
