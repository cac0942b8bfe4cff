// Derives the bin that a die should have been given.
pub module

import model { Bin, Program, TestIndex }

// `deciding_test` is none for a die that failed nothing.
pub data Derived { bin: Bin, deciding_test: TestIndex? }

// Whether `derived` follows the first-fail rule for a die with these failures.
pub spec fn is_first_fail(derived: Derived, program: Program, failures: [TestIndex]) -> Bool {
  match derived.deciding_test {
    none => failures.size == 0 and derived.bin == program.pass_bin
    some(first) => failures.has(first)
      and (every other in failures { first <= other })
      and first < program.tests.size
      and derived.bin == program.tests[first].fail_bin
  }
}

pub fn derive(program: Program, failures: [TestIndex]) -> Derived {
  claim is_first_fail(result, program, failures)

  first = failures.min() else return Derived { bin: program.pass_bin, deciding_test: none }
  Derived { bin: program.tests[first].fail_bin, deciding_test: first }
}

// The order in which a tester happens to log the failures never changes a die's bin.
pub proof fn log_order_is_ignored(program: Program, logged: [TestIndex], shuffled: [TestIndex]) {
  require every failure in logged { failure < program.tests.size }
  require is_permutation(logged, shuffled)
  claim derive(program, logged) == derive(program, shuffled)
}
