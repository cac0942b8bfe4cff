// --map: which dies keep their bins, which are rebinned and which are held.
import server/scenarios { run_command, start_command, write_file }
import /src/main { all_pass, printed_map, refusal, run_on, with_tool }

test "the map has every die, in the order of the log" with scenarios {
  log = "LOT A123\nWAFER 07\nDIE X=1 Y=0\n{all_pass}BIN 1\n"
    + "DIE X=0 Y=0\nCONT PASS\nVDD_LEAK PASS\nVDD_LEAK_HI FAIL\nBIN 1\n"
    + "DIE X=2 Y=-1\nVDD_LEAK FAIL\nCONT FAIL\nBIN 4\n"
    + "DIE X=3 Y=0\n{all_pass}BIN 5\n"
    + "DIE X=4 Y=0\nCONT PASS\nVDD_LEAK FAIL\nBIN 4\n"
  rows = """
    A123,07,1,0,1,1,1,keep,,a.log:3
    A123,07,0,0,1,1,5,rebin,VDD_LEAK_HI,a.log:8
    A123,07,2,-1,1,4,9,rebin,CONT,a.log:13
    A123,07,3,0,1,5,,hold,the tester didn't pass it,a.log:17
    A123,07,4,0,1,4,4,keep,VDD_LEAK,a.log:22
    """
  with_tool(() => { expect run_on("--map", log) == printed_map(1, rows) })
}

test "a map in which every die keeps its bin exits with 0" with scenarios {
  with_tool(() => {
    expect run_on("--map", "DIE 0 0\n{all_pass}BIN 1\nDIE 1 0\nCONT FAIL\nBIN 9\n")
      == printed_map(0, ",,0,0,1,1,1,keep,,a.log:1\n,,1,0,1,9,9,keep,CONT,a.log:6")
  })
}

test "the map holds a die that would pass without a result for every test" with scenarios {
  log = "WAFER 3\nDIE 0 0\nCONT PASS\nVDD_LEAK_HI PASS\nVDD_LEAK_HI PASS\nBIN 1\n"
    + "DIE 1 0\nBIN 6\n"
    + "DIE 2 0\nCONT PASS\nVDD_LEAK VDD_LEAK_HI PASS\nBIN 1\n"
    + "DIE 3 0\nVDD_LEAK_HI FAIL\nBIN 5\n"
    + "DIE 4 0\nCONT PASS\nVDD_LEAK PASS\nBIN 1\nVDD_LEAK_HI PASS\n"
    + "DIE 5 0\nVDD_LEAK_HI Pass\nNEW_T PASS\npass VDD_LEAK\nCONT PASS\nBIN 1\n"
  rows = """
    ,3,0,0,1,1,,hold,no result for VDD_LEAK,a.log:2
    ,3,1,0,1,6,,hold,no result for CONT,a.log:7
    ,3,2,0,1,1,,hold,no result for VDD_LEAK,a.log:9
    ,3,3,0,1,5,5,keep,VDD_LEAK_HI,a.log:13
    ,3,4,0,1,1,,hold,no result for VDD_LEAK_HI,a.log:16
    ,3,5,0,1,1,1,keep,,a.log:21
    """
  with_tool(() => { expect run_on("--map", log) == printed_map(1, rows) })
}

test "the map holds duplicate and unchecked dies" with scenarios {
  log = "LOT A\nWAFER 1\nDIE 0 0\nCONT FAIL\nBIN 9\n"
    + "DIE 1 0\nNEW_T FAIL\nBIN 1\n"
    + "DIE 2 0\nCONT PASS\nVDD_LEAK FAILED\nBIN 4\n"
    + "DIE 0 0\n{all_pass}BIN 1\n"
    + "DIE 3 0\nCONT PASS\n"
  rows = """
    A,1,0,0,2,,,hold,duplicate,"a.log:3, a.log:13"
    A,1,1,0,1,1,,hold,the failing test isn't in the test list,a.log:7
    A,1,2,0,1,4,,hold,the test has neither PASS nor FAIL,a.log:11
    A,1,3,0,1,,,hold,the record has no BIN line,a.log:18
    """
  with_tool(() => { expect run_on("--map", log) == printed_map(1, rows) })
}

test "the map holds a die that the tester didn't pass, unless another hold comes first"
    with scenarios {
  passes = "CONT PASS\nVDD_LEAK PASS\nMONITOR PASS\n"
  log = "DIE 0 0\n{passes}NEW_T NG\nBIN 7\n"
    + "DIE 1 0\n{passes}210 NEW_T FAIL\nBIN 7\n"
    + "DIE 2 0\nCONT PASS\nVDD_LEAK PASS\nMONITOR FAIL\nBIN 3\n"
    + "DIE 3 0\nCONT PASS\nBIN 7\n"
    + "DIE 4 0\n{passes}BIN 1\n"
    + "DIE 5 0\nCONT FAIL\nBIN 1\n"
    + "DIE 6 0\nCONT FAIL\nBIN 4\n"
  rows = """
    ,,0,0,1,7,,hold,the tester didn't pass it,a.log:1
    ,,1,0,1,7,,hold,the tester didn't pass it,a.log:7
    ,,2,0,1,3,,hold,the tester didn't pass it,a.log:13
    ,,3,0,1,7,,hold,no result for VDD_LEAK,a.log:18
    ,,4,0,1,1,1,keep,,a.log:21
    ,,5,0,1,1,9,rebin,CONT,a.log:26
    ,,6,0,1,4,9,rebin,CONT,a.log:29
    """
  with_tool(list: "test,bin\nCONT,9\nVDD_LEAK,4\nMONITOR,1\n", () => {
    expect run_on("--map --ignore 210", log) == printed_map(1, rows)
  })
}

test "the map quotes names and reasons, and holds a failure into the pass bin" with scenarios {
  log = "DIE 0 0\nMONITOR FAIL\nBIN 1\n"
    + "DIE 1 0\nMONITOR FAIL\nIDD,LOW PASS\nPAD \"A\" OPEN PASS\nBIN 1\n"
    + "DIE 2 0\nPAD \"A\" OPEN FAIL\nBIN 3\n"
    + "DIE 3 0\nMONITOR PASS\nFailures: 0\nBIN 1\n"
  rows = """
    ,,0,0,1,1,,hold,"no result for IDD,LOW",a.log:1
    ,,1,0,1,1,1,keep,MONITOR,a.log:4
    ,,2,0,1,3,8,rebin,"PAD ""A"" OPEN",a.log:9
    ,,3,0,1,1,,hold,"the line mentions a failure, but its result can't be read",a.log:14
    """
  list = "test,bin\nMONITOR,1\n\"IDD,LOW\",3\n\"PAD \"\"A\"\" OPEN\",8\n"
  with_tool(list, () => { expect run_on("--map", log) == printed_map(1, rows) })
}

test "bad input prints no map" with scenarios {
  with_tool(() => {
    write_file("bad.log", "DIE 0 0\nBIN x\n")
    expect run_command("--tests tests.csv --map good.log bad.log")
      == refusal("bad.log:2: expected a whole number of 0 or more after BIN, as in BIN 7")
  })
}

test "a map that can't be written exits with 3" with scenarios {
  with_tool(() => {
    process = start_command("--tests tests.csv --map good.log")
    process.close_output()
    expect process.wait_for_exit(1m) == 3
    expect process.stderr().starts_with("binaudit: the map is incomplete: ")
  })
}
