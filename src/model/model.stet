// The values that pass from the readers to the audit.
pub module

pub type Bin = Int where it >= 0

pub data Test { name: Text, fail_bin: Bin }

// A test program, with its tests in execution order.
pub data Program { tests: List<Test>, pass_bin: Bin }

// A test's index in `Program.tests`, so a lower one runs earlier.
pub type TestIndex = Size
