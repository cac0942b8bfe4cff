import csv
import model { Location, Test }

fn die(x: Int) -> Die { Die { lot: "A1", wafer: "07", x, y: 2 } }
fn at(log: Size, line: Size) -> Location { Location { log, line } }

test "each kind of ruling has its cells" {
  tests: List<Test> = [Test { name: "CONT", fail_bin: 9 }, Test { name: "SCAN", fail_bin: 6 }]
  passed = Derived { bin: 1, deciding_test: none }
  failed = Derived { bin: 6, deciding_test: 1 }
  unnamed = Die { lot: "", wafer: "", x: 5, y: 6 }
  rows = Map.of_pairs([
    (die(-10), Row { records: 1, logged_bin: 1, ruling: :keep(passed, at(0, 3)) }),
    (die(1), Row { records: 1, logged_bin: 9, ruling: :rebin(failed, at(1, 1200)) }),
    (die(2), Row { records: 2, logged_bin: none, ruling: :hold(:duplicate([at(0, 8), at(1, 2)])) }),
    (die(3), Row { records: 1, logged_bin: 1, ruling: :hold(:missing_result(0, at(0, 12))) }),
    (die(4), Row { records: 1, logged_bin: 7, ruling: :hold(:not_passed(at(0, 20))) }),
    (unnamed, Row { records: 1, logged_bin: none, ruling: :hold(:unchecked(:no_bin, at(1, 40))) }),
  ])
  expect render(tabulate(Program { tests, pass_bin: 1 }, rows, ["a.log", "b.log"], none)) == """
    lot,wafer,x,y,records,logged_bin,bin,action,reason,where
    A1,07,-10,2,1,1,1,keep,,a.log:3
    A1,07,1,2,1,9,6,rebin,SCAN,b.log:1200
    A1,07,2,2,2,,,hold,duplicate,"a.log:8, b.log:2"
    A1,07,3,2,1,1,,hold,no result for CONT,a.log:12
    A1,07,4,2,1,7,,hold,the tester didn't pass it,a.log:20
    ,,5,6,1,,,hold,the record has no BIN line,b.log:40

    """
}

test "a cell is quoted only for a comma, a double quote or a line break" {
  plain = each("", " A ", "-1", "=A1", "can't", "A;B\tC", "\u{feff}A", "µA")
  expect encode(plain) == plain
  special = each("A,B", "A\nB", "A\rB")
  expect encode(special) == "\"{special}\""
  expect encode(`"A" B"`) == `"""A"" B"""`
}

test "a CSV reader gets back any cells" (rows: List<(Text, Text)>) {
  table: List<Cells> = rows.map(((first, last)) => [first, "{last},\"{first}\r\n", last])
  expect csv.rows(render(table), ',')[1..] == table
}
