// The values that pass from the readers to the audit.
pub module

pub type Bin = Int where it >= 0

pub data Test { name: Text, fail_bin: Bin }

// A test program, with its tests in execution order.
pub data Program { tests: List<Test>, pass_bin: Bin }

// A test's index in `Program.tests`, so a lower one runs earlier.
pub type TestIndex = Size

// `lot` and `wafer` are empty if the log doesn't name them.
pub data Die { lot: Text, wafer: Text, x: Int, y: Int }

// A line of a log. `log` is the log's index among those being audited, and `line` counts from 1.
pub data Location { log: Size, line: Size }

// Why a record doesn't tell what the die's bin should be, or what it was.
pub table Flaw   | message: Str {
  no_bin         | "the record has no BIN line"
  unknown_test   | "the failing test isn't in the test list"
  many_tests     | "the failing line names more than one test"
  neither_result | "the test has neither PASS nor FAIL"
  unread_fail    | "the line mentions a failure, but its result can't be read"
  both_results   | "the line has both PASS and FAIL"
}

// `covered` is how many tests have a result before the first that has none, in program order. So
// it's that test's index, or the number of tests if they all have one.
pub type Outcome =
  | complete(failures: List<TestIndex>, logged_bin: Bin, covered: Size)
  | flawed(flaw: Flaw, location: Location, logged_bin: Bin?)

// What a log says of one die. A die that was logged twice has two records.
pub data Record { die: Die, location: Location, outcome: Outcome }
