// Compares the report with a short model of SPEC.md's rules. It draws whole dies, so its logs can
// always be audited, and it leaves out where things were logged. log_model.tests covers the rest.
import server/scenarios { run_command }
import /src/main { with_tool }
import ./sample_logs { Coordinate, SampleBin, SampleTest }

data SampleDie {
  on_second_wafer: Bool,
  x: Coordinate,
  y: Coordinate,
  runs: List<(SampleTest, Bool)>,  // each test that was run, and whether it passed
  logged_bin: SampleBin?,
}

fn SampleDie.wafer(self) -> Int {
  if @on_second_wafer { 2 } else { 1 }
}

fn SampleDie.label(self) -> Text { "- {@wafer()} {@x} {@y}" }
fn SampleDie.failed(self, test: SampleTest) -> Bool { @runs.has((test, false)) }

fn SampleDie.logged(self) -> Text {
  var text = "WAFER {@wafer()}\nDIE X={@x} Y={@y}\n"
  for (test, passed) in @runs {
    text.add("  10 {test.text} 1.5 uA {if passed { "PASS" } else { "FAIL" }}\n")
  }

  if @logged_bin is some(bin) { text.add("BIN {bin}\n") }
  text
}

// The die's section and row as SPEC.md words the rules, or none if it isn't to be listed.
fn expected_finding(die: SampleDie, lot: [SampleDie]) -> (Text, Text)? {
  if lot.count(other => other.label() == die.label()) > 1 { return ("Duplicate", die.label()) }
  if die.failed(:unlisted) {
    return ("Unchecked", "{die.label()} the failing test isn't in the test list")
  }

  logged = die.logged_bin else return ("Unchecked", "{die.label()} the record has no BIN line")
  for test in SampleTest.all {
    if die.failed(test) and test.fail_bin is some(bin) {
      if bin == logged { return none }
      return ("Misbinned", "{die.label()} {logged} {bin} {test.text}")
    }
  }

  if logged == 1 { none } else { ("Misbinned", "{die.label()} {logged} 1 (no failure)") }
}

// The report's rows with their sections, without the padding and the line numbers.
fn findings_in(printed: Str) -> List<(Text, Text)> {
  var findings = List<(Text, Text)>()
  for block in printed.split_text("\n\n") {
    lines = block.lines()
    [title, _heading, ..] = lines else continue
    for row in lines[2..] {
      findings.push((title, row.words().filter(word => not word.starts_with("-:")).join(" ")))
    }
  }

  findings
}

test "the report agrees with a plain model" (first: SampleDie, rest: List<SampleDie>)
    with scenarios {
  lot = [first] + rest
  var expected = List<(Text, Text)>()
  for die in lot {
    if expected_finding(die, lot) is some(finding) { expected.push_unique(finding) }
  }

  with_tool(() => {
    ran = run_command("--tests tests.csv -", input: lot.map(die => die.logged()).join(""))
    expect findings_in(ran.stdout).sorted() == expected.sorted()
    expect ran.exit_code == if expected.is_empty() { 0 } else { 1 }
  })
}
