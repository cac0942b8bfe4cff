import model { Location, Test }
import ./first_fail { Derived }

fn render_all(verdicts: List<(Die, Verdict)>) -> Text {
  tests: List<Test> = [Test { name: "CONT", fail_bin: 9 }, Test { name: "SCAN", fail_bin: 6 }]
  tabulate(Program { tests, pass_bin: 1 }, Map.of_pairs(verdicts), ["a.log", "b.log"]).render()
}

fn die(x: Int) -> Die { Die { lot: "A1", wafer: "07", x, y: 2 } }
fn at(log: Size, line: Size) -> Location { Location { log, line } }

test "a clean audit is one line" {
  expect render_all([(die(0), :correct)])
    == "1 die: 1 correct, 0 misbinned, 0 duplicate, 0 unchecked\n"
}

test "each kind of finding has its section" {
  expect render_all([
    (Die { lot: "", wafer: "", x: 5, y: 6 }, :unchecked(:no_bin, at(1, 40))),
    (die(-10), :misbinned(9, Derived { bin: 6, deciding_test: 1 }, at(0, 3))),
    (die(1), :duplicate([at(0, 8), at(1, 2)])),
    (die(2), :correct),
    (die(3), :misbinned(6, Derived { bin: 1, deciding_test: none }, at(1, 12))),
  ]) == """
    Misbinned
    Lot  Wafer    X  Y  Logged bin  Correct bin  Deciding test  Where
    A1   07     -10  2  9           6            SCAN           a.log:3
    A1   07       3  2  6           1            (no failure)   b.log:12

    Duplicate
    Lot  Wafer  X  Y  Where
    A1   07     1  2  a.log:8, b.log:2

    Unchecked
    Lot  Wafer  X  Y  Reason                      Where
    -    -      5  6  the record has no BIN line  b.log:40

    5 dies: 1 correct, 2 misbinned, 1 duplicate, 1 unchecked

    """
}

test "a log can't send escape codes to the terminal" {
  report = render_all([(Die { ..die(0), lot: "\u{1b}[2J" }, :unchecked(:no_bin, at(0, 1)))])
  expect not report.contains("\u{1b}")
}
