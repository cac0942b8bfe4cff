// Compares an audit with --ignore with one of the same log whose skipped lines are left blank.
import server/scenarios
import /src/main { run_on, with_tool }

// What --ignore may do with a line that matches. A `place` names a lot or a wafer, and like a
// `guarded` line it's only skipped outside a record.
pub type Role = die | bin | place | guarded | note

pub table RawLine | text: Str                  | role: Role {
  die             | "DIE 0 0"                  | :die
  other_die       | "DIE X 1 Y 0"              | :die
  bin             | "BIN 1"                    | :bin
  lot             | "LOT B"                    | :place
  wafer           | "WAFER START"              | :place
  bad_lot         | "LOT"                      | :guarded
  bad_wafer       | "WAFER START 2"            | :guarded
  bad_die         | "DIE 3"                    | :guarded
  bad_bin         | "BIN SUMMARY"              | :guarded
  listed_failure  | "210 VDD_LEAK FAIL"        | :guarded
  neither_result  | "210 VDD_LEAK"             | :guarded
  odd_result      | "210 VDD_LEAK PASS FAILED" | :guarded
  both_results    | "210 VDD_LEAK PASS FAIL"   | :guarded
  many_tests      | "CONT VDD_LEAK FAIL"       | :guarded
  run_together    | "failing pins IODIE 2 0"   | :guarded
  pins            | "failing pins IO3"         | :note
  longer_pins     | "failing pins2"            | :note
  capital_pins    | "Failing pins"             | :note
  later_pins      | "no failing pins"          | :note
  unlisted        | "210 VDD_LEAK_LO FAIL"     | :note
  tally           | "Pass 3 Fail 1"            | :note
  longer_keyword  | "BINS failed"              | :note
}

// The TEXT that has this many of the line's fields, or all if it has fewer.
fn RawLine.beginning(self, count: Size) -> Text {
  @text.words().list().first_items(count).join(" ")
}

// Expects what an audit without the option gives, once the lines that should be skipped are blank.
fn expect_skipped_lines_blank(log: [RawLine], texts: [Text], mark: Str) {
  var written = "", blanked = "", is_inside = false
  for line in log {
    is_match = texts.any(text => "{line.text} ".starts_with("{text} "))
    is_skipped = is_match and match line.role {
      :die | :bin => false
      :place | :guarded => not is_inside
      :note => true
    }

    text = " {line.text}".replace(" ", mark)
    written.add("{text}\n")
    blanked.add(if is_skipped { "\n" } else { "{text}\n" })
    if line.role is :die | :bin | :place { is_inside = line.role is :die }
  }

  options = texts.map(text => "--ignore '{text}'").join(" ")
  expect run_on(options, written) == run_on("", blanked)
}

test "--ignore does what it should with each line, in a record and on either side" with scenarios {
  line = each(RawLine.all)
  with_tool(() => {
    for place in 0..=2 {
      var log: List<RawLine> = [:die, :bin]
      log.insert(place, line)
      for count in 1..=3 {
        expect_skipped_lines_blank(log, [line.beginning(count)], " ")
      }

      expect_skipped_lines_blank(log, ["failing pins", "WAFER START 2", "21"], ":\t")
    }
  })
}

// A line, and how many of its fields to give --ignore, if any.
data RawStep { line: RawLine, ignored_fields: u8, has_own_record: Bool }

type RawSteps = List<RawStep> where it.size <= 8

test "any log with any --ignore is audited as if the skipped lines were blank" (
  steps: RawSteps,
  style: u8,
) with scenarios {
  var log: List<RawLine> = [:other_die, :bin], texts = List<Text>()
  for step in steps {
    if step.has_own_record { log.push(:die) }
    log.push(step.line)
    if step.has_own_record { log.push(:bin) }
    if step.ignored_fields > 0 { texts.push(step.line.beginning(step.ignored_fields)) }
  }

  mark = [" ", "\t ", "\u{c}", ",", ": ", "=", "|", "\";\""][style % 8]
  with_tool(() => expect_skipped_lines_blank(log, texts, mark))
}
