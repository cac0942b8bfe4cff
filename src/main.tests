// These tests run the real main on a simulated machine.
import server/scenarios { CommandResult, run_command, start_command, write_file }
import ./features/models/ignore_model { RawLine }
import ./features/models/sample_logs { MapLog }

const usual_list = "test,bin\nCONT,9\nVDD_LEAK,4\nVDD_LEAK_HI,5\n"

// A pass of each test in the usual list.
pub const all_pass = "CONT PASS\nVDD_LEAK PASS\nVDD_LEAK_HI PASS\n"

// Plays the scene on a machine that has the list in tests.csv, and one correct die in good.log.
pub fn with_tool(list: Str = usual_list, scene: fn()) {
  scenarios.run(
    main,
    autostart: false,
    files: [("tests.csv", list), ("good.log", "WAFER 1\r\nDIE 0 0\r\nCONT PASS\r\nBIN 1\r\n")],
    scene,
  )
}

// Saves the log as a.log, and runs the tool on it with tests.csv.
pub fn run_on(options: Str, log: [u8]) -> CommandResult {
  write_file("a.log", log)
  run_command("--tests tests.csv {options} a.log")
}

pub fn refusal(message: Str) -> CommandResult {
  CommandResult { exit_code: 2, stderr: "binaudit: {message}\n" }
}

pub fn printed_map(exit_code: u8, rows: Str) -> CommandResult {
  header = "lot,wafer,x,y,records,logged_bin,bin,action,reason,where"
  CommandResult { exit_code, stdout: "{header}\n{rows}\n" }
}

pub const held_in_pass_bin = "--hold-bin is the pass bin, so a held die would be sorted as good"

test "a clean audit exits with 0" with scenarios {
  with_tool(() => {
    expect run_command("--tests tests.csv good.log")
      == CommandResult { stdout: "1 die: 1 correct, 0 misbinned, 0 duplicate, 0 unchecked\n" }
  })
}

test "findings from several logs exit with 1" with scenarios {
  log = "WAFER 1\nDIE 0 0\nBIN 4\nDIE 0 1\nVDD_LEAK PASS\nVDD_LEAK_HI FAIL\nBIN 4"
  stdout = """
    Misbinned
    Lot  Wafer  X  Y  Logged bin  Correct bin  Deciding test  Where
    -    1      0  1  4           5            VDD_LEAK_HI    -:4

    Duplicate
    Lot  Wafer  X  Y  Where
    -    1      0  0  good.log:2, -:2

    2 dies: 0 correct, 1 misbinned, 1 duplicate, 0 unchecked

    """
  with_tool(() => {
    expect run_command("--tests tests.csv good.log -", input: log)
      == CommandResult { exit_code: 1, stdout }
  })
}

test "a die whose failure can't be read isn't called correct" with scenarios {
  line = each("NEW_T FAILED", "[VDD_LEAK] [FAIL]")
  stdout = """
    Unchecked
    Lot  Wafer  X  Y  Reason                                                     Where
    -    -      0  0  the line mentions a failure, but its result can't be read  -:2

    1 die: 0 correct, 0 misbinned, 0 duplicate, 1 unchecked

    """
  with_tool(() => {
    expect run_command("--tests tests.csv -", input: "DIE 0 0\n{line}\nBIN 1\n")
      == CommandResult { exit_code: 1, stdout }
  })
}

test "a header that names the test WAFER ID doesn't change the wafer" with scenarios {
  log = "WAFER 1\n  WAFER ID\nDIE 0 0\nBIN 1\nWAFER 2\n  WAFER ID\nDIE 0 0\nBIN 4\n"
  stdout = """
    Misbinned
    Lot  Wafer  X  Y  Logged bin  Correct bin  Deciding test  Where
    -    2      0  0  4           1            (no failure)   -:7

    2 dies: 1 correct, 1 misbinned, 0 duplicate, 0 unchecked

    """
  with_tool(list: "test,bin\nWAFER ID,3\n", () => {
    expect run_command("--tests tests.csv -", input: log) == CommandResult { exit_code: 1, stdout }
  })
}

test "a Pass/Fail heading doesn't make a die unchecked, or hide a failure" with scenarios {
  log = "DIE 0 0\nTest  Value  Pass/Fail\nVDD_LEAK 1.2 PASS\nBIN 1\n"
    + "DIE 1 0\nTest  Value  Pass/Fail\nVDD_LEAK_HI 14.2 FAIL\nBIN 4\n"
    + "DIE 2 0\nTEST,PASS/FAIL\nVDD_LEAK Pass/Fail: PASS\nBIN 1\n"
    + "DIE 3 0\nNEW_T Pass/Fail: FAILED\nBIN 1\n"
    + "DIE 4 0\nTest  Value  Pass/Fail\n[VDD_LEAK] [FAIL]\nBIN 1\n"
  stdout = """
    Misbinned
    Lot  Wafer  X  Y  Logged bin  Correct bin  Deciding test  Where
    -    -      1  0  4           5            VDD_LEAK_HI    a.log:5

    Unchecked
    Lot  Wafer  X  Y  Reason                                                     Where
    -    -      3  0  the line mentions a failure, but its result can't be read  a.log:14
    -    -      4  0  the line mentions a failure, but its result can't be read  a.log:18

    5 dies: 2 correct, 1 misbinned, 0 duplicate, 2 unchecked

    """
  with_tool(() => {
    expect run_on("", log) == CommandResult { exit_code: 1, stdout }
  })
}

test "a form feed doesn't hide a WAFER line, or begin a new line" with scenarios {
  log = "WAFER 1\nDIE 0 0\nBIN 1\n\u{c}WAFER 2\nDIE 0 0\nVDD_LEAK\u{c}FAIL\u{c}\nBIN 1\n"
  stdout = """
    Misbinned
    Lot  Wafer  X  Y  Logged bin  Correct bin  Deciding test  Where
    -    2      0  0  1           4            VDD_LEAK       a.log:5

    2 dies: 1 correct, 1 misbinned, 0 duplicate, 0 unchecked

    """
  with_tool(() => {
    expect run_on("", log) == CommandResult { exit_code: 1, stdout }
  })
}

test "the pass bin can be chosen" with scenarios {
  with_tool(() => {
    expect run_command("--tests tests.csv --pass-bin 0 -", input: "DIE 0 0\nBIN 0").exit_code == 0
    expect run_command("--tests tests.csv --pass-bin 0 good.log").exit_code == 1
  })
}

test "bad input exits with 2, says where it is and prints no report" with scenarios {
  with_tool(() => {
    write_file("twice.csv", "test,bin\nCONT,9\nCONT,8\n")
    write_file("bad.log", "DIE 0 0\nBIN x\n")
    write_file("empty.log", "")
    expect run_command("--tests twice.csv good.log") == refusal("twice.csv:3: CONT is listed twice")
    expect run_command("--tests tests.csv good.log bad.log")
      == refusal("bad.log:2: expected a whole number of 0 or more after BIN, as in BIN 7")
    expect run_command("--tests tests.csv empty.log") == refusal("empty.log: no DIE line was found")
    expect run_command("--tests tests.csv gone.log") == refusal("gone.log: no such file or folder")
    expect run_command("--tests gone.csv good.log") == refusal("gone.csv: no such file or folder")
  })
}

test "--ignore skips a note that begins with its fields, in full and in that case" with scenarios {
  log = "DIE 0 0\nCONT FAIL\n  failing  pins: IO3\nBIN 4\n"
    + "DIE 1 0\nCONT PASS\nFailures: 0\nBIN 1\n"
    + "DIE 2 0\nfailing pins2\nBIN 1\n"
    + "DIE 3 0\nno failing pins\nBIN 1\n"
    + "DIE 4 0\nFailing pins: IO3\nBIN 1\n"
  stdout = """
    Misbinned
    Lot  Wafer  X  Y  Logged bin  Correct bin  Deciding test  Where
    -    -      0  0  4           9            CONT           a.log:1

    Unchecked
    Lot  Wafer  X  Y  Reason                                                     Where
    -    -      2  0  the line mentions a failure, but its result can't be read  a.log:10
    -    -      3  0  the line mentions a failure, but its result can't be read  a.log:13
    -    -      4  0  the line mentions a failure, but its result can't be read  a.log:16

    5 dies: 1 correct, 1 misbinned, 0 duplicate, 3 unchecked

    """
  with_tool(() => {
    expect run_on("--ignore 'failing pins' --ignore Failures", log)
      == CommandResult { exit_code: 1, stdout }
  })
}

test "--ignore skips headers, footers and tallies" with scenarios {
  log = "Stop on fail: off\nDIE 0 0\nVDD_LEAK FAIL\nBIN 1\nDIE 1 0\nVDD_LEAK PASS\nBIN 1\n"
    + "Pass: 1 Fail: 1\nTotal VDD_LEAK FAIL 1\nBIN SUMMARY\n"
  stdout = """
    Misbinned
    Lot  Wafer  X  Y  Logged bin  Correct bin  Deciding test  Where
    -    -      0  0  1           4            VDD_LEAK       a.log:2

    2 dies: 1 correct, 1 misbinned, 0 duplicate, 0 unchecked

    """
  with_tool(() => {
    expect run_on("--ignore 'Stop on fail' --ignore Pass: --ignore Total --ignore BIN", log)
      == CommandResult { exit_code: 1, stdout }
  })
}

test "a line that --ignore skips names no wafer" with scenarios {
  log = "LOT A1\nWAFER 1\nWAFER START\nDIE 0 0\nVDD_LEAK PASS\nBIN 1\n"
    + "\u{c}WAFER 2\nWAFER START\nDIE 0 0\nVDD_LEAK FAIL\u{c}\nBIN 1\n"
  stdout = """
    Misbinned
    Lot  Wafer  X  Y  Logged bin  Correct bin  Deciding test  Where
    A1   2      0  0  1           4            VDD_LEAK       a.log:9

    2 dies: 1 correct, 1 misbinned, 0 duplicate, 0 unchecked

    """
  with_tool(() => {
    expect run_on("--ignore 'WAFER START'", log) == CommandResult { exit_code: 1, stdout }
  })
}

test "--ignore can't hide a die, its bin or a listed test" with scenarios {
  log = "DIE 0 0\n210 VDD_LEAK_HI 14.2 FAIL\nBIN 1\nDIE 1 0\n210 VDD_LEAK_HI 14.\nBIN 1\n"
    + "DIE 2 0\n210 NEW_T FAIL\nBIN 1\nDIE 3 0\nCONT PASS\n"
  stdout = """
    Misbinned
    Lot  Wafer  X  Y  Logged bin  Correct bin  Deciding test  Where
    -    -      0  0  1           5            VDD_LEAK_HI    a.log:1

    Unchecked
    Lot  Wafer  X  Y  Reason                              Where
    -    -      1  0  the test has neither PASS nor FAIL  a.log:5
    -    -      3  0  the record has no BIN line          a.log:10

    4 dies: 1 correct, 1 misbinned, 0 duplicate, 2 unchecked

    """
  with_tool(() => {
    expect run_on("--ignore 210 --ignore DIE --ignore BIN", log)
      == CommandResult { exit_code: 1, stdout }
  })
}

test "--ignore can't hide that two records ran together" with scenarios {
  log = "DIE 0 0\nCONT FAIL\nfailing pins: IODIE 1 0\nCONT PASS\nBIN 9\n"
  with_tool(() => {
    expect run_on("--ignore 'failing pins'", log)
      == refusal("a.log:3: the line ends with a DIE line, so two records may have run together")
  })
}

test "the error for a FAIL outside a record mentions --ignore, and so does the help"
    with scenarios {
  message = "a.log:4: FAIL outside a die's record, which runs from DIE to BIN "
    + "(if the line is harmless, skip it with --ignore)"
  with_tool(() => {
    expect run_on("", "DIE 0 0\nVDD_LEAK PASS\nBIN 1\nPass: 1 Fail: 0\n") == refusal(message)
    expect run_command("--help").stdout.contains("--ignore TEXT")
  })
}

test "a TEXT with no field is bad input" with scenarios {
  options = each("--ignore ' : '", "--ignore ''", "--ignore Total --ignore=,")
  with_tool(() => {
    expect run_on(options, "DIE 0 0\nBIN 1\n")
      == refusal("--ignore: TEXT has to have at least one field (see --help)")
  })
}

test "a TEXT may begin with a dash, and a line with a byte-order mark" with scenarios {
  with_tool(() => {
    expect run_on("--ignore '-- FAIL LOG'", "\u{feff}-- FAIL LOG --\nDIE 0 0\nBIN 1\n")
      == CommandResult { stdout: "1 die: 1 correct, 0 misbinned, 0 duplicate, 0 unchecked\n" }
  })
}

test "a record that runs into the next die's isn't called correct" with scenarios {
  log = "DIE 0 0\n  100 CO" + "DIE 1 0\n  100 CONT PASS\nBIN 1\n"
  with_tool(() => {
    expect run_command("--tests tests.csv -", input: log)
      == refusal("-:2: the line ends with a DIE line, so two records may have run together")
  })
}

test "a bad command line exits with 2" with scenarios {
  arguments = each("good.log", "--tests tests.csv", "--tests tests.csv --pass-bin=-1 good.log")
  with_tool(() => { expect run_command(arguments).exit_code == 2 })
}

test "a report that can't be written exits with 3" with scenarios {
  with_tool(() => {
    process = start_command("--tests tests.csv good.log")
    process.close_output()
    expect process.wait_for_exit(1m) == 3
  })
}

test "the report lists a die that the tester didn't pass as misbinned" with scenarios {
  stdout = """
    Misbinned
    Lot  Wafer  X  Y  Logged bin  Correct bin  Deciding test  Where
    -    -      0  0  7           1            (no failure)   a.log:1

    1 die: 0 correct, 1 misbinned, 0 duplicate, 0 unchecked

    """
  with_tool(() => {
    expect run_on("", "DIE 0 0\n{all_pass}NEW_T NG\nBIN 7\n")
      == CommandResult { exit_code: 1, stdout }
  })
}

test "padding doesn't change which test a line names" with scenarios {
  list = "test,bin\nIDD,3\nIDD LOW,6\nPAD:OPEN,8\nWAFER ID,2\n"
  log = "WAFER 1\nWAFER  ID\nDIE 0 0\nIDD PASS\nIDD  LOW FAIL\nBIN 3\n"
    + "DIE 1 0\nIDD\tLOW\t2.1\tFAIL\nBIN 6\n"
    + "DIE 2 0\nPAD: OPEN FAIL\nBIN 1\n"
    + "DIE 3 0\nIDD  LOWER FAIL\nBIN 3\n"
    + "DIE 4 0\nIDD 2.1 LOW FAIL\nBIN 3\n"
    + "WAFER 2\nWAFER  ID\nDIE 0 0\nIDD PASS\nBIN 4\n"
  stdout = """
    Misbinned
    Lot  Wafer  X  Y  Logged bin  Correct bin  Deciding test  Where
    -    1      0  0  3           6            IDD LOW        a.log:3
    -    1      2  0  1           8            PAD:OPEN       a.log:10
    -    2      0  0  4           1            (no failure)   a.log:21

    6 dies: 3 correct, 3 misbinned, 0 duplicate, 0 unchecked

    """
  with_tool(list, () => {
    expect run_on("--ignore PAD", log) == CommandResult { exit_code: 1, stdout }
  })
}

test "a name that has no fields of its own is refused, with its line" with scenarios {
  (name, message) = each(
    ("IDD:LOW", "IDD:LOW has the same fields as IDD LOW"),
    ("|CONT|", "|CONT| has the same fields as CONT"),
    (": =", "the test's name has no field"),
    ("BIN:", "BIN is a keyword in datalogs, so it can't name a test"),
    ("=fail", "fail is a keyword in datalogs, so it can't name a test"),
  )
  with_tool(list: "test,bin\nIDD LOW,6\nCONT,9\n{name},3\n", () => {
    expect run_on("", "DIE 0 0\nIDD:LOW FAIL\nBIN 3\n") == refusal("tests.csv:4: {message}")
  })
}

const has_nul = "the line has a NUL byte (if the log is in UTF-16, convert it to UTF-8)"

test "a log that goes on in UTF-16 is refused" with scenarios {
  good = "DIE 0 0\nCONT PASS\nVDD_LEAK PASS\nBIN 1\n"
  appended = "DIE 1 0\nCONT FAIL\nBIN 1\n".bytes.flat_map(byte => [byte, 0])
  log = concat([good, each("", "Tester \u{0}\u{0}\u{0}\n"), appended])
  options = each("", "--map", "--ignore Tester")
  with_tool(() => { expect run_on(options, log) == refusal("a.log:5: {has_nul}") })
}

// Each character takes `width` bytes, of which the one at `place` is its ASCII code.
table Encoding | width: Size | place: Size {
  utf16_little | 2           | 0
  utf16_big    | 2           | 1
  utf32_little | 4           | 0
  utf32_big    | 4           | 3
}

fn Encoding.encode(self, text: Str) -> List<u8> {
  text.bytes.flat_map(byte => List.filled_by(@width, at => if at == @place { byte } else { 0 }))
}

test "a log is refused wherever any line of it is in a wide encoding, even if that's ignored" (
  line: RawLine,
  encoding: Encoding,
  place: u8,
  is_ignored: Bool,
) with scenarios {
  var lines = "Tester 4\nDIE 0 0\nCONT PASS\nBIN 1\nDone".lines().map(text => copy text.bytes)
  at = Int(place) % (lines.size + 1)
  lines.insert(at, concat([if is_ignored { "note " } else { "" }, encoding.encode(line.text)]))
  with_tool(() => {
    expect run_on("--ignore note", lines.join("\n")) == refusal("a.log:{at + 1}: {has_nul}")
  })
}

test "a lone carriage return ends a line, and counts in line numbers" with scenarios {
  log = "WAFER 1\r\nDIE 0 0\r\r\nCONT PASS\ntesting VDD_LEAK\rNEW_T FAIL\nBIN 4\n"
    + "loading\rWAFER 2\n\rDIE 0 0\rCONT FAIL\rBIN 1\r"
  stdout = """
    Misbinned
    Lot  Wafer  X  Y  Logged bin  Correct bin  Deciding test  Where
    -    2      0  0  1           9            CONT           a.log:10

    Unchecked
    Lot  Wafer  X  Y  Reason                              Where
    -    1      0  0  the test has neither PASS nor FAIL  a.log:4

    2 dies: 0 correct, 1 misbinned, 0 duplicate, 1 unchecked

    """
  with_tool(() => {
    expect run_on("", log) == CommandResult { exit_code: 1, stdout }
  })
}

table LineEnd | text: Str {
  lf          | "\n"
  crlf        | "\r\n"
  cr          | "\r"
  cr_crlf     | "\r\r\n"
}

test "a log gives the same answer whichever line ends it has, or any mix of them" (
  drawn: MapLog,
  blanks: List<u8>,
  mix: List<LineEnd>,
  is_map: Bool,
) with scenarios {
  var lines = drawn.lines().map(line => line.fields().join(" "))
  for place in blanks { lines.insert(Int(place) % (lines.size + 1), "") }

  // A blank line has a space here, or a CR before it and an LF after it would make one line end.
  var mixed = ""
  for at, line in lines { mixed.add("{line} {(mix.get(at) else LineEnd.cr).text}") }

  options = if is_map { "--map --retests" } else { "" }
  with_tool(() => {
    expected = run_on(options, lines.join("\n"))
    for end in LineEnd.all { expect run_on(options, lines.join(end.text)) == expected }
    expect run_on(options, mixed) == expected
  })
}

test "a log's own byte-order mark may be followed by that of a log that was joined to it"
    with scenarios {
  with_tool(() => {
    expect run_on("--map", "\u{feff}\u{feff}LOT A\rDIE 0 0\rCONT FAIL\rBIN 9")
      == printed_map(0, "A,,0,0,1,9,9,keep,CONT,a.log:2")
  })
}

test "a second test list is refused" with scenarios {
  with_tool(() => {
    write_file("u.csv", "test,bin\nCONT,9\n")
    expect run_on("--tests u.csv --map", "DIE 0 0\nCONT PASS\nBIN 1\n")
      == refusal("--tests was given twice (see --help)")
  })
}

test "only --ignore and the flags can be given twice, even with the same value" with scenarios {
  options = "--pass-bin 1 --hold-bin 99 --map --map --retests --retests --ignore A --ignore A"
  (name, value) = each(
    ("--tests", " tests.csv"),
    ("--pass-bin", " 1"),
    ("--pass-bin", "=0"),
    ("--hold-bin", " 99"),
    ("--hold-bin", "=98"),
  )
  log = "DIE 0 0\nCONT FAIL\nBIN 9\n"
  with_tool(() => {
    expect run_on(options, log) == printed_map(0, ",,0,0,1,9,9,keep,CONT,a.log:1")
    expect run_on("{options} {name}{value}", log) == refusal("{name} was given twice (see --help)")
  })
}
