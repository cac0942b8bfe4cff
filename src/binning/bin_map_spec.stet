// What a die's row has to be, given its records. The claims in bin_map.stet use these.
part of bin_map

// Whether `row` is right for a die with these records.
spec fn is_row_for(row: Row, die: Die, group: [Record], program: Program, retests: Bool) -> Bool {
  if row.records != group.size { return false }
  if group.size == 0 or (group.size > 1 and (not retests or die.lot == "" or die.wafer == "")) {
    return row.logged_bin is none
      and row.ruling is :hold(:duplicate(locations))
      and locations == group.map(record => record.location)
  }

  standing = group[group.size - 1]
  shows_logged_bin(row, standing) and is_ruling_on(row.ruling, program, standing)
}

spec fn shows_logged_bin(row: Row, record: Record) -> Bool {
  match record.outcome {
    :complete(_, bin, _) => row.logged_bin == bin
    :flawed(_, _, bin) => row.logged_bin == bin
  }
}

// Whether `ruling` is right for a die whose standing record is this one.
spec fn is_ruling_on(ruling: Ruling, program: Program, record: Record) -> Bool {
  match record.outcome {
    :flawed(flaw, location, _) => ruling == :hold(:unchecked(flaw, location))
    :complete(failures, logged_bin, covered) => {
      earns_pass_bin = is_first_fail(
        Derived { bin: program.pass_bin, deciding_test: failures.min() },
        program,
        failures,
      )
      if earns_pass_bin and covered < program.tests.size {
        return ruling == :hold(:missing_result(covered, record.location))
      }

      if earns_pass_bin and logged_bin != program.pass_bin {
        return ruling == :hold(:not_passed(record.location))
      }

      (:keep(derived, location) | :rebin(derived, location)) = ruling else return false
      is_first_fail(derived, program, failures)
        and (ruling is :keep(_, _)) == (derived.bin == logged_bin)
        and location == record.location
    }
  }
}

spec fn gives_pass_bin(row: Row, program: Program) -> Bool {
  row.ruling is :keep(derived, _) | :rebin(derived, _) and derived.bin == program.pass_bin
}

// Whether the record was logged in the pass bin, is whole, has no flaw and has a result for every
// test. It mustn't have failed any either, unless a test can fail into the pass bin.
spec fn is_good(record: Record, program: Program) -> Bool {
  record.outcome is :complete(failures, logged_bin, covered)
    and logged_bin == program.pass_bin
    and covered >= program.tests.size
    and (failures.is_empty() or program.tests.any(test => test.fail_bin == program.pass_bin))
}
