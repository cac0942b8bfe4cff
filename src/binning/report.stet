// Lays out the verdicts for an engineer to read.
pub module

import model { Die, Location, Program }
import unicode { Align }
import ./audit { Verdict }

type Row = List<Text>

// `log_names` has a name for each log that a verdict's locations refer to.
pub fn render(program: Program, verdicts: Map<Die, Verdict>, log_names: [Text]) -> Text {
  var misbinned = List<Row>(), duplicates = List<Row>(), unchecked = List<Row>(), correct = 0
  for die, verdict in verdicts {
    match verdict {
      :correct => correct += 1
      :misbinned(logged_bin, derived, location) => {
        decided_by =
          derived.deciding_test.map(index => program.tests[index].name) else "(no failure)"
        where_logged = describe(location, log_names)
        misbinned.push(row(die, ["{logged_bin}", "{derived.bin}", decided_by, where_logged]))
      }
      :duplicate(locations) => {
        duplicates.push(row(die, [locations.map(each => describe(each, log_names)).join(", ")]))
      }
      :unchecked(flaw, location) => {
        unchecked.push(row(die, [flaw.message, describe(location, log_names)]))
      }
    }
  }

  summary = "{verdicts.size.with_noun("die", "dies")}: {correct.with_commas()} correct, "
    + "{misbinned.size.with_commas()} misbinned, {duplicates.size.with_commas()} duplicate, "
    + "{unchecked.size.with_commas()} unchecked\n"

  section("Misbinned", ["Logged bin", "Correct bin", "Deciding test", "Where"], misbinned)
    + section("Duplicate", ["Where"], duplicates)
    + section("Unchecked", ["Reason", "Where"], unchecked)
    + summary
}

fn describe(location: Location, log_names: [Text]) -> Text {
  "{log_names[location.log]}:{location.line}"
}

fn row(die: Die, take details: List<Text>) -> Row {
  start: Row = [or_dash(die.lot), or_dash(die.wafer), "{die.x}", "{die.y}"]
  start + details
}

fn or_dash(id: Str) -> Text {
  if id.is_empty() { "-" } else { id }
}

// A section with no rows is left out.
fn section(title: Str, take detail_headings: List<Text>, take rows: List<Row>) -> Text {
  if rows.is_empty() { return "" }

  die_headings: Row = ["Lot", "Wafer", "X", "Y"]
  alignments: [Align] = [:left, :left, :right, :right]
  rows.insert(0, die_headings + detail_headings)
  "{title}\n{unicode.format_table(rows, alignments)}\n"
}
