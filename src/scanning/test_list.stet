// Reads the engineer's test list: a CSV file with the columns `test` and `bin`, in execution order.
pub module

import csv
import model { Bin, Test }
import ./fields { plain_name }
import ./lines { is_reserved }

pub data BadTestList { line: Size, message: Text }

pub fn parse(text: Str) -> List<Test> fails BadTestList {
  // A name in a log can only mean one thing.
  claim if succeeds { has_clear_names(result) }

  read_rows(text) catch csv.ParseError(e) {
    fail BadTestList { line: e.line, message: "{e.kind.message()}" }
  }
}

spec fn has_clear_names(tests: [Test]) -> Bool {
  every at, test in tests {
    plain_name(test.name) != ""
      and not is_reserved(plain_name(test.name))
      and every earlier in tests[..at] { plain_name(earlier.name) != plain_name(test.name) }
  }
}

fn read_rows(text: Str) -> List<Test> {
  // `csv.named_reader` would refuse any repeated heading, even on columns that are ignored.
  var rows = csv.reader(text, ',')
  _ = rows.next()
  headings = rows.row.map(heading => heading.trim().lower_ascii())
  name_column = find_column("test", headings, rows.line)
  bin_column = find_column("bin", headings, rows.line)

  // `seen` has each name as it was listed, under its plain name.
  var tests = List<Test>(), seen = Map<Text, Text>()
  while rows.next() {
    invariant has_clear_names(tests) and every test in tests { seen.has(plain_name(test.name)) }

    if rows.row.size != headings.size {
      fail BadTestList {
        line: rows.line,
        message: "a row has a different number of cells than the header",
      }
    }

    name = rows.row[name_column].trim()
    if problem_with_name(name, seen) is some(message) {
      fail BadTestList { line: rows.line, message }
    }

    fail_bin = parse_bin(rows.row[bin_column]) else fail BadTestList {
      line: rows.line,
      message: "the bin isn't a whole number of 0 or more",
    }

    seen[plain_name(name)] = name
    tests.push(Test { name, fail_bin })
  }

  tests
}

fn find_column(name: Str, headings: [Text], line: Size) -> Size {
  if headings.count(heading => heading == name) > 1 {
    fail BadTestList { line, message: "more than one column is called {name}" }
  }

  headings.find(name)
    else fail BadTestList { line, message: "expected a header with the columns test and bin" }
}

fn problem_with_name(name: Str, seen: Map<Text, Text>) -> Text? {
  if name.is_empty() { return "the test has no name" }
  if name.has('\n') { return "the test's name has a line break" }

  plain = plain_name(name)
  if plain.is_empty() { return "the test's name has no field" }
  if is_reserved(plain) {
    return "{plain} is a keyword in datalogs, so it can't name a test"
  }

  // A log wouldn't say which of the two had failed.
  earlier = try seen.get(plain)
  if earlier == name { "{name} is listed twice" } else { "{name} has the same fields as {earlier}" }
}

fn parse_bin(cell: Str) -> Bin? { Bin.of(try cell.trim().to_int()) }
