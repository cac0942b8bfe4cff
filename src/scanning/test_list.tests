test "the tests keep the order of their rows" {
  expect parse("test,bin\nSCAN,6\nCONT,9\nIDD LOW,6\n") == [
    Test { name: "SCAN", fail_bin: 6 },
    Test { name: "CONT", fail_bin: 9 },
    Test { name: "IDD LOW", fail_bin: 6 },
  ]
}

test "a spreadsheet's export is read" {
  expect parse("\u{feff}Bin,Limit, Test\r\n\r\n 06 ,\"1,5\", SCAN \r\n")
    == [Test { name: "SCAN", fail_bin: 6 }]
}

test "a list without its header is refused" {
  expect parse(each("", "SCAN,6\n", "test\nSCAN\n")) fails BadTestList { line: 1, .. }
}

test "a bad row is refused, with its line" {
  row = each("SCAN,7", ",7", "FAIL,7", "BIN,7", "\"A\nB\",7", "A,-1", "A,x", "A,", "A", "A,7,7")
  expect parse("test,bin\nSCAN,6\n\n{row}\nCONT,9\n") fails BadTestList { line: 4, .. }
}
