// How a log's bytes become lines: line ends, byte-order marks, encodings and logs that were joined.
import server/scenarios { CommandResult, run_command, write_file }
import /src/main { printed_map, refusal, run_on, with_tool }
import ./models/ignore_model { RawLine }
import ./models/sample_logs { MapLog }

test "a form feed doesn't hide a WAFER line, or begin a new line" with scenarios {
  log = "WAFER 1\nDIE 0 0\nBIN 1\n\u{c}WAFER 2\nDIE 0 0\nVDD_LEAK\u{c}FAIL\u{c}\nBIN 1\n"
  stdout = """
    Misbinned
    Lot  Wafer  X  Y  Logged bin  Correct bin  Deciding test  Where
    -    2      0  0  1           4            VDD_LEAK       a.log:5

    2 dies: 1 correct, 1 misbinned, 0 duplicate, 0 unchecked

    """
  with_tool(() => {
    expect run_on("", log) == CommandResult { exit_code: 1, stdout }
  })
}

test "a lone carriage return ends a line, and counts in line numbers" with scenarios {
  log = "WAFER 1\r\nDIE 0 0\r\r\nCONT PASS\ntesting VDD_LEAK\rNEW_T FAIL\nBIN 4\n"
    + "loading\rWAFER 2\n\rDIE 0 0\rCONT FAIL\rBIN 1\r"
  stdout = """
    Misbinned
    Lot  Wafer  X  Y  Logged bin  Correct bin  Deciding test  Where
    -    2      0  0  1           9            CONT           a.log:10

    Unchecked
    Lot  Wafer  X  Y  Reason                              Where
    -    1      0  0  the test has neither PASS nor FAIL  a.log:4

    2 dies: 0 correct, 1 misbinned, 0 duplicate, 1 unchecked

    """
  with_tool(() => {
    expect run_on("", log) == CommandResult { exit_code: 1, stdout }
  })
}

table LineEnd | text: Str {
  lf          | "\n"
  crlf        | "\r\n"
  cr          | "\r"
  cr_crlf     | "\r\r\n"
}

test "a log gives the same answer whichever line ends it has, or any mix of them" (
  drawn: MapLog,
  blanks: List<u8>,
  mix: List<LineEnd>,
  is_map: Bool,
) with scenarios {
  var lines = drawn.lines().map(line => line.fields().join(" "))
  for place in blanks { lines.insert(Int(place) % (lines.size + 1), "") }

  // A blank line has a space here, or a CR before it and an LF after it would make one line end.
  var mixed = ""
  for at, line in lines { mixed.add("{line} {(mix.get(at) else LineEnd.cr).text}") }

  options = if is_map { "--map --retests" } else { "" }
  with_tool(() => {
    expected = run_on(options, lines.join("\n"))
    for end in LineEnd.all { expect run_on(options, lines.join(end.text)) == expected }
    expect run_on(options, mixed) == expected
  })
}

test "a log's own byte-order mark may be followed by that of a log that was joined to it"
    with scenarios {
  with_tool(() => {
    expect run_on("--map", "\u{feff}\u{feff}LOT A\rDIE 0 0\rCONT FAIL\rBIN 9")
      == printed_map(0, "A,,0,0,1,9,9,keep,CONT,a.log:2")
  })
}

test "each log's first line may have two byte-order marks, and any other line one" with scenarios {
  (start, allowed) = each(("", 2), ("\n", 1), ("\u{feff}\r", 1))
  count = each(0..=3)
  lot = if count <= allowed { "A" } else { "" }
  with_tool(() => {
    write_file("a.log", "{start}{"\u{feff}".repeat(count)}LOT A\nDIE 0 0\nBIN 1\n")
    rows = run_command("--tests tests.csv --map {each("", "good.log")} a.log").stdout.lines()
    expect rows.last() is some(row) and row.starts_with("{lot},,0,0,1,")
  })
}

const has_nul = "the line has a NUL byte (if the log is in UTF-16, convert it to UTF-8)"

test "a log that goes on in UTF-16 is refused" with scenarios {
  good = "DIE 0 0\nCONT PASS\nVDD_LEAK PASS\nBIN 1\n"
  appended = "DIE 1 0\nCONT FAIL\nBIN 1\n".bytes.flat_map(byte => [byte, 0])
  log = concat([good, each("", "Tester \u{0}\u{0}\u{0}\n"), appended])
  options = each("", "--map", "--ignore Tester")
  with_tool(() => { expect run_on(options, log) == refusal("a.log:5: {has_nul}") })
}

// Each character takes `width` bytes, of which the one at `place` is its ASCII code.
table Encoding | width: Size | place: Size {
  utf16_little | 2           | 0
  utf16_big    | 2           | 1
  utf32_little | 4           | 0
  utf32_big    | 4           | 3
}

fn Encoding.encode(self, text: Str) -> List<u8> {
  text.bytes.flat_map(byte => List.filled_by(@width, at => if at == @place { byte } else { 0 }))
}

test "a log is refused wherever any line of it is in a wide encoding, even if that's ignored" (
  line: RawLine,
  encoding: Encoding,
  place: u8,
  is_ignored: Bool,
) with scenarios {
  var lines = "Tester 4\nDIE 0 0\nCONT PASS\nBIN 1\nDone".lines().map(text => copy text.bytes)
  at = Int(place) % (lines.size + 1)
  lines.insert(at, concat([if is_ignored { "note " } else { "" }, encoding.encode(line.text)]))
  with_tool(() => {
    expect run_on("--ignore note", lines.join("\n")) == refusal("a.log:{at + 1}: {has_nul}")
  })
}

test "a record that runs into the next die's isn't called correct" with scenarios {
  log = "DIE 0 0\n  100 CO" + "DIE 1 0\n  100 CONT PASS\nBIN 1\n"
  with_tool(() => {
    expect run_command("--tests tests.csv -", input: log)
      == refusal("-:2: the line ends with a DIE line, so two records may have run together")
  })
}
