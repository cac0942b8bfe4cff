// Gives each die in the logs its final bin, or a reason to hold it.
pub module

part bin_map_spec

import model { Bin, Die, Flaw, Location, Program, Record, TestIndex }
import ./first_fail { Derived, derive, is_first_fail }

pub type Ruling =
  | keep(derived: Derived, location: Location)
  | rebin(derived: Derived, location: Location)
  | hold(Hold)

// Why a die is held.
pub type Hold =
  | duplicate(locations: List<Location>)
  | unchecked(flaw: Flaw, location: Location)
  | missing_result(test: TestIndex, location: Location)
  | not_passed(location: Location)

// What the map says of one die. `logged_bin` is that of the die's standing record.
pub data Row { records: Size, logged_bin: Bin?, ruling: Ruling }

// The dies are in the order in which they were first logged.
pub fn rows(program: Program, records: [Record], retests: Bool) -> Map<Die, Row> {
  // No die is dropped, and none is made up.
  claim every record in records { result.has(record.die) }
  claim every die, _ in result { records.any(record => record.die == die) }
  claim every die, row in result {
    is_row_for(row, die, records.filter(record => record.die == die), program, retests)
  }

  // The harm to rule out: a die is shipped as good, though its last record doesn't show that it is,
  // or the tester rejected it. No log shows every reason for a reject.
  claim every die, row in result {
    if gives_pass_bin(row, program) {
      records.filter(record => record.die == die).last() is some(last) and is_good(last, program)
    }
  }

  var by_die = Map<Die, Row>()
  for die, group in records.group_by(record => record.die) {
    by_die[die] = row_for(die, group, program, retests)
  }

  by_die
}

// The record that the die is judged by. `group` has all of its records, in the order of the logs.
fn standing_record(die: Die, group: [Record], retests: Bool) -> read Record? {
  // Without both ids, the records may be of different wafers' dies.
  may_be_retested = retests and not die.lot.is_empty() and not die.wafer.is_empty()
  if group.size == 1 or may_be_retested { group.last() } else { none }
}

fn row_for(die: Die, group: [Record], program: Program, retests: Bool) -> Row {
  claim is_row_for(result, die, group, program, retests)

  record = standing_record(die, group, retests) else {
    locations = group.map(each => each.location)
    return Row { records: group.size, logged_bin: none, ruling: :hold(:duplicate(locations)) }
  }

  logged_bin: Bin? = match record.outcome {
    :complete(_, bin, _) => bin
    :flawed(_, _, bin) => bin
  }

  Row { records: group.size, logged_bin, ruling: rule_on(program, record) }
}

fn rule_on(program: Program, record: Record) -> Ruling {
  claim is_ruling_on(result, program, record)

  match record.outcome {
    :flawed(flaw, location, _) => :hold(:unchecked(flaw, location))
    :complete(failures, logged_bin, covered) => {
      derived = derive(program, failures)

      // This goes by the bin and not by the failures, since a test's fail bin may be the pass bin.
      if derived.bin == program.pass_bin and covered < program.tests.size {
        :hold(:missing_result(covered, record.location))
      } else if derived.bin == logged_bin {
        :keep(derived, record.location)
      } else if derived.bin == program.pass_bin {
        :hold(:not_passed(record.location))
      } else {
        :rebin(derived, record.location)
      }
    }
  }
}

// The bin that the map gives the row's die. A held die only gets one if there's a `hold_bin`.
pub fn final_bin(row: Row, program: Program, hold_bin: Bin?) -> Bin? {
  match row.ruling {
    :keep(derived, _) | :rebin(derived, _) => derived.bin
    :hold(_) => parking_bin(row.logged_bin, program, try hold_bin)
  }
}

// A held die stays in its logged bin, but never in the pass bin, where it would be sorted as good.
fn parking_bin(logged_bin: Bin?, program: Program, hold_bin: Bin) -> Bin {
  if logged_bin is some(logged) and logged != program.pass_bin { logged } else { hold_bin }
}

// Whether a held die would get the pass bin, which can only happen if `hold_bin` is that bin.
pub fn holds_in_pass_bin(by_die: Map<Die, Row>, program: Program, hold_bin: Bin?) -> Bool {
  hold_bin == program.pass_bin and by_die.any((_, row) => {
    row.ruling is :hold(_) and final_bin(row, program, hold_bin) == program.pass_bin
  })
}
