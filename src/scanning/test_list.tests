test "the tests keep the order of their rows" {
  expect parse("test,bin\nSCAN,6\nCONT,9\nIDD LOW,6\n") == [
    Test { name: "SCAN", fail_bin: 6 },
    Test { name: "CONT", fail_bin: 9 },
    Test { name: "IDD LOW", fail_bin: 6 },
  ]
}

test "a spreadsheet's export is read" {
  expect parse("\u{feff}Bin,Limit, Test\r\n\r\n 06 ,\"1,5\", SCAN \r\n")
    == [Test { name: "SCAN", fail_bin: 6 }]
}

test "columns that aren't used may share a heading" {
  expect parse("test,low,unit,high,unit,bin\nCONT,0.2,V,900,mV,9\n")
    == [Test { name: "CONT", fail_bin: 9 }]
}

test "a list without its header is refused" {
  expect parse(each("", "SCAN,6\n", "test\nSCAN\n")) fails BadTestList { line: 1, .. }
}

test "a list with two columns of tests or of bins is refused" {
  expect parse("test,bin, Bin\nSCAN,6,7\n") fails BadTestList {
    line: 1,
    message: "more than one column is called bin",
  }

  expect parse("\ntest,test,bin\nSCAN,CONT,6\n") fails BadTestList {
    line: 2,
    message: "more than one column is called test",
  }
}

test "a bad row is refused, with its line" {
  row = each("SCAN,7", ",7", "FAIL,7", "BIN,7", "\"A\nB\",7", "A,-1", "A,x", "A,", "A", "A,7,7")
  expect parse("test,bin\nSCAN,6\n\n{row}\nCONT,9\n") fails BadTestList { line: 4, .. }
}

test "no keyword or result can name a test" {
  name = each("LOT", "WAFER", "DIE", "BIN", "PASS", "Pass", "pass", "FAIL", "Fail", "fail")
  expect parse("test,bin\n{name},7\n") fails BadTestList { line: 2, .. }
}

test "any list is read back in order, unless a name is repeated" (
  rows: List<(u8, Bin)>,
  is_bin_first: Bool,
) {
  var text = if is_bin_first { "bin,test\n" } else { "test,bin\n" }, tests = List<Test>()
  for (number, fail_bin) in rows {
    cell = "\"T{number}, \"\"hot\"\"\""
    text.add(if is_bin_first { "{fail_bin},{cell}\n" } else { "{cell},{fail_bin}\n" })

    name = "T{number}, \"hot\""
    if tests.any(test => test.name == name) {
      expect parse(text) fails BadTestList {
        line: tests.size + 2,
        message: "{name} is listed twice",
      }

      return
    }

    tests.push(Test { name, fail_bin })
  }

  expect parse(text) == tests
}

// Few headings are used, so that they're often repeated.
table Heading | text: Str {
  unit        | "unit"
  spaced_unit | " Unit "
  blank       | ""
  space       | " "
  hard_bin    | "hard bin"
  test_number | "test number"
}

test "no other columns change what's read" (
  others: List<(Heading, Text)>,
  name_place: u8,
  bin_place: u8,
) {
  var columns: List<(Text, Text)> = others.map(((heading, cell)) => ("{heading.text}", cell))
  columns.insert(Int(name_place) % (columns.size + 1), ("test", "CONT"))
  columns.insert(Int(bin_place) % (columns.size + 1), ("bin", "9"))

  var sheet = csv.Writer.for_programs(',')
  sheet.write_row(columns.map(column => column.0))
  sheet.write_row(columns.map(column => column.1))
  expect parse(sheet.take_text()) == [Test { name: "CONT", fail_bin: 9 }]
}
