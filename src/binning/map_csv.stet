// Writes the bin map as CSV, for the floor's programs to read.
pub module

part map_csv_spec

import model { Bin, Die, Program }
import ./bin_map { Hold, Row, final_bin }
import ./cells { Cells, describe, describe_all, place }
import ./first_fail { Derived }

// `log_names` has a name for each log that a row's locations refer to.
pub fn tabulate(
  program: Program,
  rows: Map<Die, Row>,
  log_names: [Text],
  hold_bin: Bin?,
) -> List<Cells> {
  // Each die has one row, and there are no others.
  claim result.size == rows.size
  claim every at, entry in rows.entry_list() {
    are_cells_for(result[at], entry.key, entry.value, program, log_names, hold_bin)
  }

  rows.map((die, row) => cells_for(die, row, program, log_names, hold_bin))
}

// With a hold bin, any row that `tabulate` gives has a number in `bin`, and only a held die's
// `bin` changes.
pub proof fn hold_bin_only_fills_in(
  plain: Cells,
  filled: Cells,
  die: Die,
  row: Row,
  program: Program,
  log_names: [Text],
  hold_bin: Bin,
) {
  require are_cells_for(plain, die, row, program, log_names, none)
  require are_cells_for(filled, die, row, program, log_names, hold_bin)
  claim has_bin_number(filled)
  claim differ_only_in_held_bin(plain, filled)
}

fn cells_for(die: Die, row: Row, program: Program, log_names: [Text], hold_bin: Bin?) -> Cells {
  claim are_cells_for(result, die, row, program, log_names, hold_bin)

  logged_bin = bin_cell(row.logged_bin)
  bin = bin_cell(final_bin(row, program, hold_bin))
  start: Cells = [die.lot, die.wafer, "{die.x}", "{die.y}", "{row.records}", logged_bin, bin]
  details: Cells = match row.ruling {
    :keep(derived, location) => [
      "keep",
      decided_by(derived, program),
      describe(location, log_names),
    ]
    :rebin(derived, location) => [
      "rebin",
      decided_by(derived, program),
      describe(location, log_names),
    ]
    :hold(hold) => {
      (reason, places) = explain(hold, program, log_names)
      ["hold", reason, places]
    }
  }

  start + details
}

fn bin_cell(bin: Bin?) -> Text { bin.map(number => "{number}") else "" }

fn decided_by(derived: Derived, program: Program) -> Text {
  derived.deciding_test.map(index => program.tests[index].name) else ""
}

// Why the die is held, and where in the logs to look.
fn explain(hold: Hold, program: Program, log_names: [Text]) -> (Text, Text) {
  match hold {
    :duplicate(locations) => ("duplicate", describe_all(locations, log_names))
    :unchecked(flaw, location) => (flaw.message, describe(location, log_names))
    :missing_result(test, location) =>
      ("no result for {program.tests[test].name}", describe(location, log_names))
    :not_passed(location) => ("the tester didn't pass it", describe(location, log_names))
  }
}

pub fn render(table: [Cells]) -> Text {
  var text = "lot,wafer,x,y,records,logged_bin,bin,action,reason,where\n"
  for cells in table { text.add("{cells.map(cell => encode(cell)).join(",")}\n") }
  text
}

const needs_quotes = ascii_set(",\"\r\n")

// lib's csv would also quote a cell that begins with a byte-order mark, which the map mustn't.
fn encode(cell: Str) -> Text {
  if cell.find_in(needs_quotes) is none { cell } else { "\"{cell.replace("\"", "\"\"")}\"" }
}
