// --ignore: which lines are skipped, and what can't be hidden.
import server/scenarios { CommandResult, run_command }
import /src/main { refusal, run_on, with_tool }

test "--ignore skips a note that begins with its fields, in full and in that case" with scenarios {
  log = "DIE 0 0\nCONT FAIL\n  failing  pins: IO3\nBIN 4\n"
    + "DIE 1 0\nCONT PASS\nFailures: 0\nBIN 1\n"
    + "DIE 2 0\nfailing pins2\nBIN 1\n"
    + "DIE 3 0\nno failing pins\nBIN 1\n"
    + "DIE 4 0\nFailing pins: IO3\nBIN 1\n"
  stdout = """
    Misbinned
    Lot  Wafer  X  Y  Logged bin  Correct bin  Deciding test  Where
    -    -      0  0  4           9            CONT           a.log:1

    Unchecked
    Lot  Wafer  X  Y  Reason                                                     Where
    -    -      2  0  the line mentions a failure, but its result can't be read  a.log:10
    -    -      3  0  the line mentions a failure, but its result can't be read  a.log:13
    -    -      4  0  the line mentions a failure, but its result can't be read  a.log:16

    5 dies: 1 correct, 1 misbinned, 0 duplicate, 3 unchecked

    """
  with_tool(() => {
    expect run_on("--ignore 'failing pins' --ignore Failures", log)
      == CommandResult { exit_code: 1, stdout }
  })
}

test "--ignore skips headers, footers and tallies" with scenarios {
  log = "Stop on fail: off\nDIE 0 0\nVDD_LEAK FAIL\nBIN 1\nDIE 1 0\nVDD_LEAK PASS\nBIN 1\n"
    + "Pass: 1 Fail: 1\nTotal VDD_LEAK FAIL 1\nBIN SUMMARY\n"
  stdout = """
    Misbinned
    Lot  Wafer  X  Y  Logged bin  Correct bin  Deciding test  Where
    -    -      0  0  1           4            VDD_LEAK       a.log:2

    2 dies: 1 correct, 1 misbinned, 0 duplicate, 0 unchecked

    """
  with_tool(() => {
    expect run_on("--ignore 'Stop on fail' --ignore Pass: --ignore Total --ignore BIN", log)
      == CommandResult { exit_code: 1, stdout }
  })
}

test "a line that --ignore skips names no wafer" with scenarios {
  log = "LOT A1\nWAFER 1\nWAFER START\nDIE 0 0\nVDD_LEAK PASS\nBIN 1\n"
    + "\u{c}WAFER 2\nWAFER START\nDIE 0 0\nVDD_LEAK FAIL\u{c}\nBIN 1\n"
  stdout = """
    Misbinned
    Lot  Wafer  X  Y  Logged bin  Correct bin  Deciding test  Where
    A1   2      0  0  1           4            VDD_LEAK       a.log:9

    2 dies: 1 correct, 1 misbinned, 0 duplicate, 0 unchecked

    """
  with_tool(() => {
    expect run_on("--ignore 'WAFER START'", log) == CommandResult { exit_code: 1, stdout }
  })
}

test "--ignore can't hide a die, its bin or a listed test" with scenarios {
  log = "DIE 0 0\n210 VDD_LEAK_HI 14.2 FAIL\nBIN 1\nDIE 1 0\n210 VDD_LEAK_HI 14.\nBIN 1\n"
    + "DIE 2 0\n210 NEW_T FAIL\nBIN 1\nDIE 3 0\nCONT PASS\n"
  stdout = """
    Misbinned
    Lot  Wafer  X  Y  Logged bin  Correct bin  Deciding test  Where
    -    -      0  0  1           5            VDD_LEAK_HI    a.log:1

    Unchecked
    Lot  Wafer  X  Y  Reason                              Where
    -    -      1  0  the test has neither PASS nor FAIL  a.log:5
    -    -      3  0  the record has no BIN line          a.log:10

    4 dies: 1 correct, 1 misbinned, 0 duplicate, 2 unchecked

    """
  with_tool(() => {
    expect run_on("--ignore 210 --ignore DIE --ignore BIN", log)
      == CommandResult { exit_code: 1, stdout }
  })
}

test "--ignore can't hide that two records ran together" with scenarios {
  log = "DIE 0 0\nCONT FAIL\nfailing pins: IODIE 1 0\nCONT PASS\nBIN 9\n"
  with_tool(() => {
    expect run_on("--ignore 'failing pins'", log)
      == refusal("a.log:3: the line ends with a DIE line, so two records may have run together")
  })
}

test "the error for a FAIL outside a record mentions --ignore, and so does the help"
    with scenarios {
  message = "a.log:4: FAIL outside a die's record, which runs from DIE to BIN "
    + "(if the line is harmless, skip it with --ignore)"
  with_tool(() => {
    expect run_on("", "DIE 0 0\nVDD_LEAK PASS\nBIN 1\nPass: 1 Fail: 0\n") == refusal(message)
    expect run_command("--help").stdout.contains("--ignore TEXT")
  })
}

test "a TEXT with no field is bad input" with scenarios {
  options = each("--ignore ' : '", "--ignore ''", "--ignore Total --ignore=,")
  with_tool(() => {
    expect run_on(options, "DIE 0 0\nBIN 1\n")
      == refusal("--ignore: TEXT has to have at least one field (see --help)")
  })
}

test "a TEXT may begin with a dash, and a line with a byte-order mark" with scenarios {
  with_tool(() => {
    expect run_on("--ignore '-- FAIL LOG'", "\u{feff}-- FAIL LOG --\nDIE 0 0\nBIN 1\n")
      == CommandResult { stdout: "1 die: 1 correct, 0 misbinned, 0 duplicate, 0 unchecked\n" }
  })
}
