// The report: which dies are listed, in which section, and the exit code.
import server/scenarios { CommandResult, run_command, start_command, write_file }
import /src/main { all_pass, run_on, with_tool }

test "a clean audit exits with 0" with scenarios {
  with_tool(() => {
    expect run_command("--tests tests.csv good.log")
      == CommandResult { stdout: "1 die: 1 correct, 0 misbinned, 0 duplicate, 0 unchecked\n" }
  })
}

test "a spreadsheet's list and a log that's loosely written can give a clean audit" with scenarios {
  list = "\u{feff}Bin,Unit, Test ,Unit\r\n09,V, CONT ,\"mV, max\"\r\n\r\n4,uA,VDD_LEAK,nA\r\n"
  log = "Stop on failure\nDIE 0 0\nCONT Pass\nVDD_LEAK FAIL_COUNT=0 pass\nNEW_T PASS\nBIN 1\n"
    + "DIE 1 0\nfail,VDD_LEAK\nVDD_LEAK PASS\nBIN=004\nFailed dies: 1"
  with_tool(list, () => {
    expect run_on("", log)
      == CommandResult { stdout: "2 dies: 2 correct, 0 misbinned, 0 duplicate, 0 unchecked\n" }
  })
}

test "findings from several logs exit with 1" with scenarios {
  log = "WAFER 1\nDIE 0 0\nBIN 4\nDIE 0 1\nVDD_LEAK PASS\nVDD_LEAK_HI FAIL\nBIN 4"
  stdout = """
    Misbinned
    Lot  Wafer  X  Y  Logged bin  Correct bin  Deciding test  Where
    -    1      0  1  4           5            VDD_LEAK_HI    -:4

    Duplicate
    Lot  Wafer  X  Y  Where
    -    1      0  0  good.log:2, -:2

    2 dies: 0 correct, 1 misbinned, 1 duplicate, 0 unchecked

    """
  with_tool(() => {
    expect run_command("--tests tests.csv good.log -", input: log)
      == CommandResult { exit_code: 1, stdout }
  })
}

test "ids are compared as text, and coordinates as numbers" with scenarios {
  first = "LOT A\nWAFER 07\nDIE X=3 Y=-4\nCONT FAIL\nBIN 0\n"
    + "DIE -10 2\nVDD_LEAK FAIL\nCONT FAIL\nBIN 4\n"
    + "DIE 0 0\nCONT PASS\nVDD_LEAK PASS\nBIN 0\n"
  second = "LOT A\nWAFER 07\nDIE +03 -4\nCONT FAIL\nBIN 9\n"
    + "WAFER 7\nDIE 0 0\nCONT PASS\nVDD_LEAK PASS\nBIN 1\n"
  stdout = """
    Misbinned
    Lot  Wafer    X  Y  Logged bin  Correct bin  Deciding test  Where
    A    07     -10  2  4           9            CONT           a.log:6
    A    7        0  0  1           0            (no failure)   -:7

    Duplicate
    Lot  Wafer  X   Y  Where
    A    07     3  -4  a.log:3, -:3

    4 dies: 1 correct, 2 misbinned, 1 duplicate, 0 unchecked

    """
  with_tool(() => {
    write_file("a.log", first)
    expect run_command("--tests tests.csv --pass-bin 0 a.log -", input: second)
      == CommandResult { exit_code: 1, stdout }
  })
}

test "the report lists a die that the tester didn't pass as misbinned" with scenarios {
  stdout = """
    Misbinned
    Lot  Wafer  X  Y  Logged bin  Correct bin  Deciding test  Where
    -    -      0  0  7           1            (no failure)   a.log:1

    1 die: 0 correct, 1 misbinned, 0 duplicate, 0 unchecked

    """
  with_tool(() => {
    expect run_on("", "DIE 0 0\n{all_pass}NEW_T NG\nBIN 7\n")
      == CommandResult { exit_code: 1, stdout }
  })
}

test "the pass bin can be chosen" with scenarios {
  with_tool(() => {
    expect run_command("--tests tests.csv --pass-bin 0 -", input: "DIE 0 0\nBIN 0").exit_code == 0
    expect run_command("--tests tests.csv --pass-bin 0 good.log").exit_code == 1
  })
}

test "an unchecked die is shown with the first flaw in its record" with scenarios {
  log = "DIE 0 0\nCONT PASS FAIL\nBIN 9\n"
    + "DIE 1 0\nCONT VDD_LEAK FAIL\nNEW_T FAIL\nBIN 9\n"
    + "DIE 2 0\nIO.FAIL PASS\nBIN 1\n"
    + "DIE 3 0\nVDD_LEAK.HI FAIL\nBIN 4\n"
    + "DIE 4 0\nCONT FAIL\n"
    + "WAFER 2\nDIE 0 0\ncont FAIL\n"
  stdout = """
    Unchecked
    Lot  Wafer  X  Y  Reason                                                     Where
    -    -      0  0  the line has both PASS and FAIL                            a.log:2
    -    -      1  0  the failing line names more than one test                  a.log:5
    -    -      2  0  the line mentions a failure, but its result can't be read  a.log:9
    -    -      3  0  the failing test isn't in the test list                    a.log:12
    -    -      4  0  the record has no BIN line                                 a.log:14
    -    2      0  0  the failing test isn't in the test list                    a.log:18

    6 dies: 0 correct, 0 misbinned, 0 duplicate, 6 unchecked

    """
  with_tool(() => {
    expect run_on("", log) == CommandResult { exit_code: 1, stdout }
  })
}

test "a die whose failure can't be read isn't called correct" with scenarios {
  line = each("NEW_T FAILED", "[VDD_LEAK] [FAIL]")
  stdout = """
    Unchecked
    Lot  Wafer  X  Y  Reason                                                     Where
    -    -      0  0  the line mentions a failure, but its result can't be read  -:2

    1 die: 0 correct, 0 misbinned, 0 duplicate, 1 unchecked

    """
  with_tool(() => {
    expect run_command("--tests tests.csv -", input: "DIE 0 0\n{line}\nBIN 1\n")
      == CommandResult { exit_code: 1, stdout }
  })
}

test "a Pass/Fail heading doesn't make a die unchecked, or hide a failure" with scenarios {
  log = "DIE 0 0\nTest  Value  Pass/Fail\nVDD_LEAK 1.2 PASS\nBIN 1\n"
    + "DIE 1 0\nTest  Value  Pass/Fail\nVDD_LEAK_HI 14.2 FAIL\nBIN 4\n"
    + "DIE 2 0\nTEST,PASS/FAIL\nVDD_LEAK Pass/Fail: PASS\nBIN 1\n"
    + "DIE 3 0\nNEW_T Pass/Fail: FAILED\nBIN 1\n"
    + "DIE 4 0\nTest  Value  Pass/Fail\n[VDD_LEAK] [FAIL]\nBIN 1\n"
  stdout = """
    Misbinned
    Lot  Wafer  X  Y  Logged bin  Correct bin  Deciding test  Where
    -    -      1  0  4           5            VDD_LEAK_HI    a.log:5

    Unchecked
    Lot  Wafer  X  Y  Reason                                                     Where
    -    -      3  0  the line mentions a failure, but its result can't be read  a.log:14
    -    -      4  0  the line mentions a failure, but its result can't be read  a.log:18

    5 dies: 2 correct, 1 misbinned, 0 duplicate, 2 unchecked

    """
  with_tool(() => {
    expect run_on("", log) == CommandResult { exit_code: 1, stdout }
  })
}

test "a report that can't be written exits with 3" with scenarios {
  with_tool(() => {
    process = start_command("--tests tests.csv good.log")
    process.close_output()
    expect process.wait_for_exit(1m) == 3
    expect process.stderr().starts_with("binaudit: the report is incomplete: ")
  })
}
