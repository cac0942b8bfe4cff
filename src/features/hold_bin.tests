// --hold-bin: where a held die is parked.
import server/scenarios { CommandResult, run_command, write_file }
import /src/main { all_pass, held_in_pass_bin, printed_map, refusal, run_on, with_tool }

test "with --hold-bin a held die stays in its logged bin" with scenarios {
  log = "LOT A123\nWAFER 07\nDIE 0 0\n{all_pass}BIN 1\n"
    + "DIE 1 0\nVDD_LEAK_HI FAIL\nBIN 4\n"
    + "DIE 2 0\nNEW_T FAIL\nBIN 7\n"
    + "DIE 3 0\nCONT PASS\nBIN 6\n"
    + "DIE 4 0\nCONT FAIL\nVDD_LEAK\nBIN 4\n"
  rows = """
    A123,07,0,0,1,1,1,keep,,a.log:3
    A123,07,1,0,1,4,5,rebin,VDD_LEAK_HI,a.log:8
    A123,07,2,0,1,7,7,hold,the failing test isn't in the test list,a.log:12
    A123,07,3,0,1,6,6,hold,no result for VDD_LEAK,a.log:14
    A123,07,4,0,1,4,4,hold,the test has neither PASS nor FAIL,a.log:19
    """
  with_tool(() => {
    expect run_on("--map --hold-bin 99", log) == printed_map(1, rows)
  })
}

test "a duplicate, or a die with no BIN line, gets the hold bin" with scenarios {
  log = "DIE 0 0\nCONT FAIL\nBIN 9\nDIE 1 0\nVDD_LEAK FAIL\nDIE 0 0\nCONT FAIL\nBIN 9\n"
  rows = """
    ,,0,0,2,,0,hold,duplicate,"a.log:1, a.log:6"
    ,,1,0,1,,0,hold,the record has no BIN line,a.log:4
    """
  with_tool(() => {
    expect run_on("--map --hold-bin 0", log) == printed_map(1, rows)
  })
}

test "with --retests a held die never stays in an earlier record's bin" with scenarios {
  first = "LOT A\nWAFER 1\nDIE 0 0\nVDD_LEAK FAIL\nBIN 4\n"
    + "DIE 1 0\nVDD_LEAK_HI FAIL\nBIN 5\n"
    + "DIE 2 0\nNEW_T FAIL\nBIN 7\n"
  second = "LOT A\nWAFER 1\nDIE 2 0\n{all_pass}BIN 1\n"
    + "DIE 0 0\nNEW_T FAIL\nBIN 6\n"
    + "DIE 1 0\nCONT PASS\n"
  rows = """
    A,1,0,0,2,6,6,hold,the failing test isn't in the test list,b.log:9
    A,1,1,0,2,,9,hold,the record has no BIN line,b.log:11
    A,1,2,0,2,1,1,keep,,b.log:3
    """
  with_tool(() => {
    write_file("a.log", first)
    write_file("b.log", second)
    expect run_command("--tests tests.csv --map --retests --hold-bin 9 a.log b.log")
      == printed_map(1, rows)
  })
}

test "--hold-bin works with --ignore, and exits with 0 if every die keeps its bin" with scenarios {
  log = "WAFER 2\nDIE 0 0\nCONT FAIL\nfailing pins: IO3\nBIN 9\nDIE 1 0\n{all_pass}BIN 1\n"
  with_tool(() => {
    expect run_on("--map --hold-bin 99 --ignore 'failing pins'", log)
      == printed_map(0, ",2,0,0,1,9,9,keep,CONT,a.log:2\n,2,1,0,1,1,1,keep,,a.log:6")
  })
}

test "a held die doesn't stay in the pass bin, whichever that is" with scenarios {
  log = "DIE 0 0\nNEW_T FAIL\nBIN 1\nDIE 1 0\nCONT PASS\nBIN 1\nDIE 2 0\nCONT PASS\nBIN 0\n"
  (pass_bin, from_1, from_0) = each((1, 99, 0), (0, 1, 99))
  rows = """
    ,,0,0,1,1,{from_1},hold,the failing test isn't in the test list,a.log:2
    ,,1,0,1,1,{from_1},hold,no result for VDD_LEAK,a.log:4
    ,,2,0,1,0,{from_0},hold,no result for VDD_LEAK,a.log:7
    """
  with_tool(() => {
    expect run_on("--map --pass-bin {pass_bin} --hold-bin 99", log) == printed_map(1, rows)
  })
}

test "the hold bin can't be the pass bin if a die would get it" with scenarios {
  bin = each(1, 9)  // 9 is also a test's fail bin.
  log = each("DIE 0 0\n", "DIE 0 0\nNEW_T FAIL\nBIN {bin}\n", "DIE 0 0\nBIN 4\nDIE 0 0\nBIN 4\n")
  with_tool(() => {
    expect run_on("--map --pass-bin {bin} --hold-bin {bin}", log) == refusal(held_in_pass_bin)
  })
}

test "the hold bin may be the pass bin if no die would get it" with scenarios {
  with_tool(() => {
    expect run_on("--map --hold-bin 1", "DIE 0 0\n{all_pass}BIN 1\nDIE 1 0\nBIN 6\n")
      == printed_map(1, ",,0,0,1,1,1,keep,,a.log:1\n,,1,0,1,6,6,hold,no result for CONT,a.log:6")
  })
}

test "a die that the tester didn't pass stays in its bin, whatever the hold bin" with scenarios {
  log = "DIE 0 0\n{all_pass}BIN 1\nDIE 1 0\n{all_pass}BIN 7\nDIE 2 0\nVDD_LEAK FAIL\nBIN 9\n"
  rows = """
    ,,0,0,1,1,1,keep,,a.log:1
    ,,1,0,1,7,7,hold,the tester didn't pass it,a.log:6
    ,,2,0,1,9,4,rebin,VDD_LEAK,a.log:11
    """
  with_tool(() => {
    expect run_on("--map --hold-bin {each(1, 99)} --map", log) == printed_map(1, rows)
  })
}

test "--hold-bin needs --map, and is in the help" with scenarios {
  with_tool(() => {
    write_file("a.log", "DIE 0 0\nNEW_T FAIL\nBIN 7\n")
    expect run_command("--tests tests.csv --hold-bin 99 a.log")
      == refusal("--hold-bin only works with --map (see --help)")
    expect run_command("--help").stdout.contains("\n  --hold-bin N ")
  })
}

test "--hold-bin refuses what --pass-bin does, and the error names it" with scenarios {
  number = each("-1", "x", "1.5", "''", "9223372036854775808")
  log = "DIE 0 0\nNEW_T FAIL\nBIN 7\n"
  with_tool(() => {
    stderr = run_on("--map --pass-bin {number}", log).stderr.replace("--pass-bin", "--hold-bin")
    expect stderr.contains("--hold-bin")
    expect run_on("--map --hold-bin {number}", log) == CommandResult { exit_code: 2, stderr }
  })
}
