// Gives each die in the logs exactly one verdict.
pub module

import model { Bin, Die, Flaw, Location, Program, Record }
import ./first_fail { Derived, derive, is_first_fail }

pub type Verdict =
  | correct
  | misbinned(logged_bin: Bin, derived: Derived, location: Location)
  | duplicate(locations: List<Location>)
  | unchecked(flaw: Flaw, location: Location)

// The verdict on a die whose only record is this one.
fn judge(program: Program, record: Record) -> Verdict {
  claim is_verdict_on(result, program, record)

  match record.outcome {
    :flawed(flaw, location, _) => :unchecked(flaw, location)
    :complete(failures, logged_bin, _) => {
      derived = derive(program, failures)
      if derived.bin == logged_bin { return :correct }
      :misbinned(logged_bin, derived, record.location)
    }
  }
}

spec fn is_verdict_on(verdict: Verdict, program: Program, record: Record) -> Bool {
  match record.outcome {
    :flawed(flaw, location, _) => verdict == :unchecked(flaw, location)
    :complete(failures, logged_bin, _) => match verdict {
      :correct =>
        is_first_fail(Derived { bin: logged_bin, deciding_test: failures.min() }, program, failures)
      :misbinned(shown_bin, derived, location) => is_first_fail(derived, program, failures)
        and derived.bin != logged_bin
        and shown_bin == logged_bin
        and location == record.location
      :duplicate(_) | :unchecked(_, _) => false
    }
  }
}

// Whether `verdict` is right for a die with these records.
spec fn is_verdict_on_all(verdict: Verdict, program: Program, records: [Record]) -> Bool {
  if records.size == 1 { return is_verdict_on(verdict, program, records[0]) }
  verdict is :duplicate(locations) and locations == records.map(record => record.location)
}

spec fn is_escape(program: Program, record: Record) -> Bool {
  record.outcome is :complete(failures, bin, _) and failures.size > 0 and bin == program.pass_bin
}

// Whether the record is its die's only one, is complete, and has the right bin for its failures.
pub spec fn is_clean(record: Record, program: Program, records: [Record]) -> Bool {
  records.count(other => other.die == record.die) == 1 and is_verdict_on(:correct, program, record)
}

// The dies are in the order in which they were first logged.
pub fn verdicts(program: Program, records: [Record]) -> Map<Die, Verdict> {
  // No die is dropped, and none is made up.
  claim every record in records { result.has(record.die) }
  claim every die, _ in result { records.any(record => record.die == die) }
  claim every die, verdict in result {
    is_verdict_on_all(verdict, program, records.filter(record => record.die == die))
  }

  claim (every _, verdict in result { verdict is :correct })
    == every record in records { is_clean(record, program, records) }

  // The harm to rule out: a die that failed a test is shipped as good, and the audit lets it by.
  claim if program.tests.all(test => test.fail_bin != program.pass_bin) {
    every record in records {
      if is_escape(program, record) { result.get(record.die) is not some(:correct) }
    }
  }

  groups = records.group_by(record => record.die)
  var by_die = Map<Die, Verdict>()
  by_die.reserve(groups.size)
  for die, group in groups {
    by_die[die] = match group {
      [only] => judge(program, only)
      else => :duplicate(group.map(record => record.location))
    }
  }

  by_die
}
