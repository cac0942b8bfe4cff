// --retests: which of a die's records the map goes by.
import server/scenarios { run_command, write_file }
import /src/main { all_pass, printed_map, refusal, with_tool }

test "with --retests a die's last record stands, in the order the logs are named" with scenarios {
  first = "LOT A\nWAFER 1\nDIE 0 0\nCONT FAIL\nBIN 9\n"
    + "DIE 1 0\nCONT FAIL\nBIN 9\n"
    + "DIE 2 0\n{all_pass}BIN 1\n"
    + "DIE 3 0\nCONT PASS\nVDD_LEAK PASS\nVDD_LEAK_HI FAIL\nBIN 5\n"
    + "DIE 4 0\nNEW_T FAIL\nBIN 7\n"
    + "DIE 1 0\n{all_pass}BIN 1\n"
  second = "LOT A\nWAFER 1\nDIE 4 0\nCONT FAIL\nBIN 9\n"
    + "DIE 3 0\nVDD_LEAK_HI PASS\nBIN 1\n"
    + "DIE 1 0\nCONT PASS\nVDD_LEAK FAIL\nBIN 1\n"
    + "DIE 0 0\n{all_pass}BIN 1\n"
    + "DIE 2 0\nCONT PASS\n"
  rows = """
    A,1,0,0,2,1,1,keep,,b.log:13
    A,1,1,0,3,1,4,rebin,VDD_LEAK,b.log:9
    A,1,2,0,2,,,hold,the record has no BIN line,b.log:18
    A,1,3,0,2,1,,hold,no result for CONT,b.log:6
    A,1,4,0,2,9,9,keep,CONT,b.log:3
    """
  with_tool(() => {
    write_file("z.log", first)
    write_file("b.log", second)
    expect run_command("--tests tests.csv --map --retests z.log b.log") == printed_map(1, rows)
  })
}

test "--retests only applies to a die with both a lot and a wafer" with scenarios {
  first = "WAFER 1\nDIE 0 0\nCONT FAIL\nBIN 9\nDIE 0 0\nVDD_LEAK FAIL\nBIN 4\n"
    + "DIE 1 0\nCONT FAIL\nBIN 9\n"
  second = "LOT A\nDIE 0 0\nCONT FAIL\nBIN 9\nDIE 0 0\nCONT FAIL\nBIN 9\n"
    + "WAFER 1\nDIE 0 0\nCONT FAIL\nBIN 9\nDIE 0 0\nVDD_LEAK FAIL\nBIN 4\n"
  rows = """
    ,1,0,0,2,,,hold,duplicate,"a.log:2, a.log:5"
    ,1,1,0,1,9,9,keep,CONT,a.log:8
    A,,0,0,2,,,hold,duplicate,"b.log:2, b.log:5"
    A,1,0,0,2,4,4,keep,VDD_LEAK,b.log:12
    """
  with_tool(() => {
    write_file("a.log", first)
    write_file("b.log", second)
    expect run_command("--tests tests.csv --map --retests a.log b.log") == printed_map(1, rows)
  })
}

test "the tester has to have passed the standing record, and no other" with scenarios {
  first = "LOT A\nWAFER 1\nDIE 0 0\n{all_pass}BIN 7\nDIE 1 0\n{all_pass}BIN 1\n"
    + "DIE 2 0\nNEW_T FAIL\nBIN 1\n"
  second = "LOT A\nWAFER 1\nDIE 0 0\n{all_pass}BIN 1\nDIE 1 0\n{all_pass}BIN 6\n"
  rows = """
    A,1,0,0,2,1,1,keep,,b.log:3
    A,1,1,0,2,6,6,hold,the tester didn't pass it,b.log:8
    A,1,2,0,1,1,99,hold,the failing test isn't in the test list,a.log:14
    """
  with_tool(() => {
    write_file("a.log", first)
    write_file("b.log", second)
    expect run_command("--tests tests.csv --map --retests --hold-bin 99 a.log b.log")
      == printed_map(1, rows)
  })
}

test "a log that's named twice retests its own dies, and a new lot keeps the wafer" with scenarios {
  joined = "\u{feff}LOT A\r\nWAFER 1\r\nDIE 0 0\r\nCONT FAIL\r\nBIN 4\r\n"
    + "\u{feff}LOT B\nDIE 0 0\n{all_pass}BIN 1\n"
  rows = """
    A,1,0,0,2,4,9,rebin,CONT,a.log:3
    B,1,0,0,2,1,1,keep,,a.log:7
    ,,0,0,1,9,9,keep,CONT,b.log:1
    """
  with_tool(() => {
    write_file("a.log", joined)
    write_file("b.log", "\u{feff}DIE 0 0\nCONT FAIL\nBIN 9\n")
    expect run_command("--tests tests.csv --map --retests a.log b.log a.log")
      == printed_map(1, rows)
  })
}

test "--retests works with --pass-bin, --ignore and standard input" with scenarios {
  log = "LOT A\nWAFER 1\nDIE 0 0\nCONT FAIL\nBIN 4\n"
    + "DIE 1 0\nCONT FAIL\nfailing pins: IO3\nBIN 9\n"
    + "DIE 0 0\n{all_pass}BIN 0\n"
  options = "--map --retests --pass-bin 0 --ignore 'failing pins'"
  with_tool(() => {
    expect run_command("--tests tests.csv {options} -", input: log)
      == printed_map(0, "A,1,0,0,2,0,0,keep,,-:10\nA,1,1,0,1,9,9,keep,CONT,-:6")
  })
}

test "--retests without --map is bad input, and the help has both" with scenarios {
  with_tool(() => {
    write_file("a.log", "LOT A\nWAFER 1\nDIE 0 0\nCONT FAIL\nBIN 9\n")
    expect run_command("--tests tests.csv --retests a.log")
      == refusal("--retests only works with --map (see --help)")
    help = run_command("--help").stdout
    expect help.contains("\n  --map ") and help.contains("\n  --retests ")
  })
}
