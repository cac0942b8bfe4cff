// What the report has to say, given the verdicts. The claims in report.stet use these.
part of report

pub spec fn Report.is_report_on(
  self,
  dies: [MapEntry<Die, Verdict>],
  program: Program,
  log_names: [Text],
) -> Bool {
  @correct == dies.count(die => die.value is :correct)
    and are_rows_for(
      @misbinned,
      dies.filter(die => die.value is :misbinned(_, _, _)),
      program,
      log_names,
    )
    and are_rows_for(
      @duplicates,
      dies.filter(die => die.value is :duplicate(_)),
      program,
      log_names,
    )
    and are_rows_for(
      @unchecked,
      dies.filter(die => die.value is :unchecked(_, _)),
      program,
      log_names,
    )
}

spec fn are_rows_for(
  rows: [Cells],
  dies: [MapEntry<Die, Verdict>],
  program: Program,
  log_names: [Text],
) -> Bool {
  rows.size == dies.size and every at, die in dies {
    are_cells_for(rows[at], die.key, die.value, program, log_names)
  }
}

spec fn are_cells_for(
  cells: Cells,
  die: Die,
  verdict: Verdict,
  program: Program,
  log_names: [Text],
) -> Bool {
  cells.size >= 4
    and shows_id(cells[0], die.lot)
    and shows_id(cells[1], die.wafer)
    and cells[2].bytes == signed_decimal(die.x)
    and cells[3].bytes == signed_decimal(die.y)
    and match verdict {
      :correct => true
      :misbinned(logged_bin, derived, location) => cells.size == 8
        and cells[4].bytes == signed_decimal(logged_bin)
        and cells[5].bytes == signed_decimal(derived.bin)
        and shows_test(cells[6], derived.deciding_test, program)
        and cells[7].bytes == place(location, log_names)
      :duplicate(locations) => cells.size == 5
        and cells[4].bytes == locations.map(each => place(each, log_names)).join(", ")
      :unchecked(flaw, location) => cells.size == 6
        and cells[4] == flaw.message
        and cells[5].bytes == place(location, log_names)
    }
}

spec fn shows_id(cell: Str, id: Str) -> Bool {
  if id == "" { cell == "-" } else { cell == id }
}

spec fn shows_test(cell: Str, deciding_test: TestIndex?, program: Program) -> Bool {
  index = deciding_test else return cell == "(no failure)"
  program.tests.get(index) is some(test) and cell == test.name
}

spec fn summary_of(report: Report) -> [u8] {
  dies = report.correct + report.misbinned.size + report.duplicates.size + report.unchecked.size
  counted(dies, if dies == 1 { " die: " } else { " dies: " })
    + counted(report.correct, " correct, ")
    + counted(report.misbinned.size, " misbinned, ")
    + counted(report.duplicates.size, " duplicate, ")
    + counted(report.unchecked.size, " unchecked\n")
}

spec fn counted(count: Int, label: Str) -> [u8] { decimal_with_commas(count) + label.bytes }
