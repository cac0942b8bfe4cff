// Which names a test list may have, and which test a line names.
import server/scenarios { CommandResult, run_command }
import /src/main { printed_map, refusal, run_on, with_tool }

test "padding doesn't change which test a line names" with scenarios {
  list = "test,bin\nIDD,3\nIDD LOW,6\nPAD:OPEN,8\nWAFER ID,2\n"
  log = "WAFER 1\nWAFER  ID\nDIE 0 0\nIDD PASS\nIDD  LOW FAIL\nBIN 3\n"
    + "DIE 1 0\nIDD\tLOW\t2.1\tFAIL\nBIN 6\n"
    + "DIE 2 0\nPAD: OPEN FAIL\nBIN 1\n"
    + "DIE 3 0\nIDD  LOWER FAIL\nBIN 3\n"
    + "DIE 4 0\nIDD 2.1 LOW FAIL\nBIN 3\n"
    + "WAFER 2\nWAFER  ID\nDIE 0 0\nIDD PASS\nBIN 4\n"
  stdout = """
    Misbinned
    Lot  Wafer  X  Y  Logged bin  Correct bin  Deciding test  Where
    -    1      0  0  3           6            IDD LOW        a.log:3
    -    1      2  0  1           8            PAD:OPEN       a.log:10
    -    2      0  0  4           1            (no failure)   a.log:21

    6 dies: 3 correct, 3 misbinned, 0 duplicate, 0 unchecked

    """
  with_tool(list, () => {
    expect run_on("--ignore PAD", log) == CommandResult { exit_code: 1, stdout }
  })
}

test "a header that names the test WAFER ID doesn't change the wafer" with scenarios {
  log = "WAFER 1\n  WAFER ID\nDIE 0 0\nBIN 1\nWAFER 2\n  WAFER ID\nDIE 0 0\nBIN 4\n"
  stdout = """
    Misbinned
    Lot  Wafer  X  Y  Logged bin  Correct bin  Deciding test  Where
    -    2      0  0  4           1            (no failure)   -:7

    2 dies: 1 correct, 1 misbinned, 0 duplicate, 0 unchecked

    """
  with_tool(list: "test,bin\nWAFER ID,3\n", () => {
    expect run_command("--tests tests.csv -", input: log) == CommandResult { exit_code: 1, stdout }
  })
}

test "a name may have a keyword or a result in it, but a BIN line is always one" with scenarios {
  list = "test,bin\nFAIL SAFE,2\nBIN 2,3\nLOT ID,5\nECID_DIE,6\n"
  log = "LOT A\nLOT ID\n"
    + "DIE 0 0\nFAIL SAFE PASS\nBIN 2 PASS\nLOT ID PASS\nPASS ECID_DIE 3 4\nBIN 1\n"
    + "DIE 1 0\nBIN 2 FAIL\nBIN 2\n"
    + "DIE 2 0\nLOT ID FAIL\nFAIL SAFE FAIL\nBIN 5\n"
  rows = """
    A,,0,0,1,1,1,keep,,a.log:3
    A,,1,0,1,2,3,rebin,BIN 2,a.log:9
    A,,2,0,1,5,2,rebin,FAIL SAFE,a.log:12
    """
  with_tool(list, () => { expect run_on("--map", log) == printed_map(1, rows) })
}

test "a name that has no fields of its own is refused, with its line" with scenarios {
  (name, message) = each(
    ("IDD:LOW", "IDD:LOW has the same fields as IDD LOW"),
    ("|CONT|", "|CONT| has the same fields as CONT"),
    (": =", "the test's name has no field"),
    ("BIN:", "BIN is a keyword in datalogs, so it can't name a test"),
    ("=fail", "fail is a keyword in datalogs, so it can't name a test"),
  )
  with_tool(list: "test,bin\nIDD LOW,6\nCONT,9\n{name},3\n", () => {
    expect run_on("", "DIE 0 0\nIDD:LOW FAIL\nBIN 3\n") == refusal("tests.csv:4: {message}")
  })
}
