import model { Outcome, Test }

const sample = Program {
  tests: [Test { name: "CONT", fail_bin: 9 }, Test { name: "SCAN", fail_bin: 6 }],
  pass_bin: 1,
}

const origin = Die { lot: "A", wafer: "1", x: 0, y: 0 }

fn at(line: Size) -> Location { Location { log: 0, line } }

// The verdicts on records that are logged one to a line, from line 0.
fn verdicts_on(logged: [(Die, Outcome)]) -> List<Verdict> {
  var records = List<Record>()
  for line, (die, outcome) in logged { records.push(Record { die, location: at(line), outcome }) }
  verdicts(sample, records).values()
}

test "a die is misbinned only if its bin disagrees" {
  expect verdicts_on([(origin, :complete([], 1, 2))]) == [:correct]
  expect verdicts_on([(origin, :complete([1, 0], 9, 2))]) == [:correct]
  expect verdicts_on([(origin, :complete([1, 0], 6, 2))])
    == [:misbinned(6, Derived { bin: 9, deciding_test: 0 }, at(0))]
  expect verdicts_on([(origin, :complete([], 6, 2))])
    == [:misbinned(6, Derived { bin: 1, deciding_test: none }, at(0))]
}

test "a die with a flawed record is unchecked" {
  expect verdicts_on([(origin, :flawed(:no_bin, at(7), none))]) == [:unchecked(:no_bin, at(7))]
}

test "a die that was logged again is only a duplicate, whatever its records say" {
  expect verdicts_on([
    (origin, :complete([0], 1, 2)),
    (Die { ..origin, x: 1 }, :complete([], 1, 2)),
    (origin, :complete([], 1, 2)),
    (origin, :flawed(:no_bin, at(3), none)),
  ]) == [:duplicate([at(0), at(2), at(3)]), :correct]
}

test "dies that differ in lot, wafer or either coordinate aren't duplicates" {
  other = each(
    Die { ..origin, lot: "B" },
    Die { ..origin, wafer: "2" },
    Die { ..origin, x: 1 },
    Die { ..origin, y: 1 },
  )
  expect verdicts_on([(origin, :complete([], 1, 2)), (other, :complete([], 1, 2))])
    == [:correct, :correct]
}
