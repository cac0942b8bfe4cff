// Runs the real main on a simulated machine. This file has the helpers for that, and the tests of
// the command line and of bad input. Each feature's tests are in features/.
import server/scenarios { CommandResult, run_command, write_file }

const usual_list = "test,bin\nCONT,9\nVDD_LEAK,4\nVDD_LEAK_HI,5\n"

// A pass of each test in the usual list.
pub const all_pass = "CONT PASS\nVDD_LEAK PASS\nVDD_LEAK_HI PASS\n"

// Plays the scene on a machine that has the list in tests.csv, and one correct die in good.log.
pub fn with_tool(list: Str = usual_list, scene: fn()) {
  scenarios.run(
    main,
    autostart: false,
    files: [("tests.csv", list), ("good.log", "WAFER 1\r\nDIE 0 0\r\nCONT PASS\r\nBIN 1\r\n")],
    scene,
  )
}

// Saves the log as a.log, and runs the tool on it with tests.csv.
pub fn run_on(options: Str, log: [u8]) -> CommandResult {
  write_file("a.log", log)
  run_command("--tests tests.csv {options} a.log")
}

pub fn refusal(message: Str) -> CommandResult {
  CommandResult { exit_code: 2, stderr: "binaudit: {message}\n" }
}

pub fn printed_map(exit_code: u8, rows: Str) -> CommandResult {
  header = "lot,wafer,x,y,records,logged_bin,bin,action,reason,where"
  CommandResult { exit_code, stdout: "{header}\n{rows}\n" }
}

pub const held_in_pass_bin = "--hold-bin is the pass bin, so a held die would be sorted as good"

test "bad input exits with 2, says where it is and prints no report" with scenarios {
  with_tool(() => {
    write_file("twice.csv", "test,bin\nCONT,9\nCONT,8\n")
    write_file("bad.log", "DIE 0 0\nBIN x\n")
    write_file("empty.log", "")
    expect run_command("--tests twice.csv good.log") == refusal("twice.csv:3: CONT is listed twice")
    expect run_command("--tests tests.csv good.log bad.log")
      == refusal("bad.log:2: expected a whole number of 0 or more after BIN, as in BIN 7")
    expect run_command("--tests tests.csv empty.log") == refusal("empty.log: no DIE line was found")
    expect run_command("--tests tests.csv gone.log") == refusal("gone.log: no such file or folder")
    expect run_command("--tests gone.csv good.log") == refusal("gone.csv: no such file or folder")
  })
}

test "a record doesn't go on into the next log" with scenarios {
  with_tool(() => {
    write_file("a.log", "DIE 0 0\nCONT FAIL\n")
    write_file("b.log", "Tester 4\nBIN 9\nDIE 1 0\n{all_pass}BIN 1\n")
    expect run_command("--tests tests.csv a.log b.log")
      == refusal("b.log:2: BIN outside a die's record, which runs from DIE to BIN")
  })
}

test "every log needs a die of its own" with scenarios {
  with_tool(() => {
    write_file("a.log", "DIE 0 0\nCONT FAIL\nBIN 1\n")
    write_file("b.log", "LOT A\nWAFER 2\nDie 0 0\n")
    expect run_command("--tests tests.csv --map a.log b.log")
      == refusal("b.log: no DIE line was found")
  })
}

test "a bad command line exits with 2" with scenarios {
  arguments = each("good.log", "--tests tests.csv", "--tests tests.csv --pass-bin=-1 good.log")
  with_tool(() => { expect run_command(arguments).exit_code == 2 })
}

test "a second test list is refused" with scenarios {
  with_tool(() => {
    write_file("u.csv", "test,bin\nCONT,9\n")
    expect run_on("--tests u.csv --map", "DIE 0 0\nCONT PASS\nBIN 1\n")
      == refusal("--tests was given twice (see --help)")
  })
}

test "only --ignore and the flags can be given twice, even with the same value" with scenarios {
  options = "--pass-bin 1 --hold-bin 99 --map --map --retests --retests --ignore A --ignore A"
  (name, value) = each(
    ("--tests", " tests.csv"),
    ("--pass-bin", " 1"),
    ("--pass-bin", "=0"),
    ("--hold-bin", " 99"),
    ("--hold-bin", "=98"),
  )
  log = "DIE 0 0\nCONT FAIL\nBIN 9\n"
  with_tool(() => {
    expect run_on(options, log) == printed_map(0, ",,0,0,1,9,9,keep,CONT,a.log:1")
    expect run_on("{options} {name}{value}", log) == refusal("{name} was given twice (see --help)")
  })
}
