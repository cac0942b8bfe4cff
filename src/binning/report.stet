// Lays out the verdicts for an engineer to read.
pub module

part report_spec

import model { Die, Program, TestIndex }
import unicode { Align }
import ./audit { Verdict }
import ./cells { Cells, describe, describe_all, place }

// The rows of each section, and the number of dies that need none.
pub type Report {
  pub readonly misbinned: List<Cells> = [],
  pub readonly duplicates: List<Cells> = [],
  pub readonly unchecked: List<Cells> = [],
  pub readonly correct: Size = 0,
}

// `log_names` has a name for each log that a verdict's locations refer to.
pub fn tabulate(program: Program, verdicts: Map<Die, Verdict>, log_names: [Text]) -> Report {
  // Each die that isn't correct has one row, in its own section, and there are no other rows.
  claim result.is_report_on(verdicts.entry_list(), program, log_names)

  // Each die is counted once, and no finding is passed over.
  claim result.correct + result.row_count() == verdicts.size
  claim (result.row_count() == 0) == every _, verdict in verdicts { verdict is :correct }

  var report = Report {}
  for die, verdict in verdicts {
    invariant report.is_report_on(
      verdicts.entry_list()[..verdicts.size - _rest.size()],
      program,
      log_names,
    )

    match verdict {
      :correct => report.correct += 1
      :misbinned(_, _, _) => report.misbinned.push(cells_for(die, verdict, program, log_names))
      :duplicate(_) => report.duplicates.push(cells_for(die, verdict, program, log_names))
      :unchecked(_, _) => report.unchecked.push(cells_for(die, verdict, program, log_names))
    }
  }

  report
}

pub fn Report.row_count(self) -> Int { @misbinned.size + @duplicates.size + @unchecked.size }

const misbinned_headings: Cells = ["Logged bin", "Correct bin", "Deciding test", "Where"]

pub fn Report.render(take self) -> Text {
  // The rows are printed under their own titles, and the counts are theirs.
  claim result
    == section("Misbinned", misbinned_headings, old @misbinned)
      + section("Duplicate", ["Where"], old @duplicates)
      + section("Unchecked", ["Reason", "Where"], old @unchecked)
      + (old self).summary()

  summary = @summary()
  Report { misbinned, duplicates, unchecked, .. } = take self
  section("Misbinned", misbinned_headings, misbinned)
    + section("Duplicate", ["Where"], duplicates)
    + section("Unchecked", ["Reason", "Where"], unchecked)
    + summary
}

fn Report.summary(self) -> Text {
  claim result.bytes == summary_of(self)

  "{(@correct + @row_count()).with_noun("die", "dies")}: {@correct.with_commas()} correct, "
    + "{@misbinned.size.with_commas()} misbinned, {@duplicates.size.with_commas()} duplicate, "
    + "{@unchecked.size.with_commas()} unchecked\n"
}

fn cells_for(die: Die, verdict: Verdict, program: Program, log_names: [Text]) -> Cells {
  claim are_cells_for(result, die, verdict, program, log_names)

  start: Cells = [or_dash(die.lot), or_dash(die.wafer), "{die.x}", "{die.y}"]
  details: Cells = match verdict {
    :correct => []
    :misbinned(logged_bin, derived, location) => {
      decided_by = derived.deciding_test.map(index => program.tests[index].name) else "(no failure)"
      ["{logged_bin}", "{derived.bin}", decided_by, describe(location, log_names)]
    }
    :duplicate(locations) => [describe_all(locations, log_names)]
    :unchecked(flaw, location) => [flaw.message, describe(location, log_names)]
  }

  start + details
}

fn or_dash(id: Str) -> Text {
  if id.is_empty() { "-" } else { id }
}

// A section with no rows is left out.
fn section(title: Str, take detail_headings: List<Text>, take rows: List<Cells>) -> Text {
  claim if (old rows).is_empty() {
    result == ""
  } else {
    any unicode.format_table(cells, _) returned body {
      cells.size > 0 and cells[1..] == old rows and result == "{title}\n{body}\n"
    }
  }

  if rows.is_empty() { return "" }

  die_headings: Cells = ["Lot", "Wafer", "X", "Y"]
  alignments: [Align] = [:left, :left, :right, :right]
  rows.insert(0, die_headings + detail_headings)
  "{title}\n{unicode.format_table(rows, alignments)}\n"
}
