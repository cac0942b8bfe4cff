import model { Test }

// The bins aren't in the order of the tests, so that the lowest bin isn't the right answer.
const sample = Program {
  tests: [
    Test { name: "CONT", fail_bin: 9 },
    Test { name: "VDD_LEAK", fail_bin: 4 },
    Test { name: "SCAN", fail_bin: 6 },
  ],
  pass_bin: 2,
}

test "a die with no failure gets the pass bin" {
  expect derive(sample, []) == Derived { bin: 2, deciding_test: none }
}

test "the earliest failure in program order decides" {
  expect derive(sample, [2]) == Derived { bin: 6, deciding_test: 2 }
  expect derive(sample, [2, 0, 1]) == Derived { bin: 9, deciding_test: 0 }
  expect derive(sample, [2, 1, 1]) == Derived { bin: 4, deciding_test: 1 }
}
