// Generated tests that the test list and the scanner agree on what a name is: its fields, whatever
// separates them.
import model { Program }
import ./datalog
import ./ignore { Prefix }
import ./test_list

// Few fields are used, so that names often overlap or are the same.
table Field | text: Str {
  idd       | "IDD"
  low       | "LOW"
  lower     | "LOWER"
  wafer     | "WAFER"
}

// Each item picks a separator.
type Gap = List<u8> where 1 <= it.size <= 3

// Some fields, each with the separators after it. Those at the two ends may be left out.
data Phrase { indent: Gap?, fields: List<(Field, Gap)>, has_last_gap: Bool } where fields.size <= 4

type Phrases = List<Phrase> where it.size <= 5

fn Phrase.words(self) -> List<Field> { @fields.map(field => field.0) }

fn gap_text(gap: Gap) -> Text {
  gap.map(pick => [" ", "\t", "\u{c}", ",", ";", ":", "=", "|", "\""][pick % 9]).join("")
}

fn Phrase.text(self) -> Text {
  var text = @indent.map(gap => gap_text(gap)) else ""
  for at, (field, gap) in @fields {
    text.add(field.text)
    if at < @fields.size - 1 or @has_last_gap { text.add(gap_text(gap)) }
  }

  text
}

// The nth name has the bin 10 + n.
fn list_of(names: [Phrase]) -> Text {
  var text = "test,bin\n"
  for at, name in names {
    text.add("\"{name.text().replace("\"", "\"\"")}\",{10 + at}\n")
  }

  text
}

// The first row that the list can't have.
fn first_bad_name(names: [Phrase]) -> Size? {
  for at, name in names {
    words = name.words()
    if words is [] | [:wafer] or names[..at].any(other => other.words() == words) { return at }
  }

  none
}

test "a list is refused for its names' fields, whatever separates them" (names: Phrases) {
  if first_bad_name(names) is some(at) {
    expect test_list.parse(list_of(names)) fails test_list.BadTestList(e) and e.line == at + 2
  } else {
    expect test_list.parse(list_of(names)).map(test => test.name)
      == names.map(name => "{name.text().trim()}")
  }
}

// The names whose fields come in a row, other than inside a longer name's.
fn named_in(words: [Field], names: [Phrase]) -> List<Size> {
  var spans = List<(Int, Int, Size)>(), named = List<Size>()
  for index, name in names {
    for start in 0..words.size {
      if words[start..].starts_with(name.words()) {
        spans.push((start, start + name.fields.size, index))
      }
    }
  }

  for (start, end, index) in spans {
    if spans.count(other => other.0 <= start and end <= other.1) == 1 { named.push_unique(index) }
  }

  named
}

test "a line names a test by its fields, whatever separators the list and the log have" (
  drawn: Phrases,
  line: Phrase,
) {
  // The line's first two fields are listed too, so that many lines name a test.
  fields: List<(Field, Gap)> = line.words().first_items(2).map(field => (field, [0]))
  var names = drawn + [Phrase { indent: none, fields, has_last_gap: false }]
  while first_bad_name(names) is some(at) { _ = names.remove(at) }

  named = named_in(line.words(), names)
  program = Program { tests: test_list.parse(list_of(names)), pass_bin: 1 }

  // --ignore can't hide a listed test.
  var ignored = List<Prefix>()
  if named.size > 0 {
    ignored.push(Prefix.parse(line.text()) else panic("a name has a field"))
  }

  var scanner = datalog.Scanner.new(program, ignored) else panic("the names are valid")

  // A line may only begin with WAFER if that's part of a name.
  begins_with_name = names.any(name => line.words().starts_with(name.words()))
  before = if line.words().first() == :wafer and not begins_with_name { "210 " } else { "" }
  for text in ["DIE 0 0", "{before}{line.text()} FAIL", "BIN 1"] { scanner.add_line(text) }
  outcome = scanner.records[0].outcome
  match named {
    [] => expect outcome is :flawed(:unknown_test, _, _)
    [only] => expect outcome is :complete(failures, 1, _) and failures == [only]
    else => expect outcome is :flawed(:many_tests, _, _)
  }
}
