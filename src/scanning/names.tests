fn found_in(line: Str, names: List<Text>) -> List<Text> {
  finder = Finder.new(names) else panic("the names are valid")
  finder.find_all(line).map(found => names[found.index])
}

test "VDD_LEAK never matches inside VDD_LEAK_HI" {
  expect found_in("7 VDD_LEAK_HI 3uA", ["VDD_LEAK", "VDD_LEAK_HI"]) == ["VDD_LEAK_HI"]
  expect found_in("7 VDD_LEAK 3uA", ["VDD_LEAK_HI", "VDD_LEAK"]) == ["VDD_LEAK"]
}

test "a name doesn't match inside a word that isn't listed" {
  word = each("VDD_LEAK_HI", "AVDD_LEAK", "VDD_LEAK2", "VDD_LEAK.HI", "VDD_LEAK[3]", "VDD_LEAKµ")
  expect found_in(word, ["VDD_LEAK"]) == []
}

test "case matters" { expect found_in("vdd_leak", ["VDD_LEAK"]) == [] }

test "any separator ends a name" {
  mark = each(" ", "\t", "\r", "\u{c}", ",", ";", ":", "=", "|", "\"")
  expect found_in("7{mark}SCAN{mark}3", ["SCAN"]) == ["SCAN"]
}

test "a name needs a field" { expect Finder.new(["SCAN", each("", " : ")]) is none }

test "of names with spaces, the longest whole one wins" {
  names: List<Text> = ["IDD", "LOW", "IDD LOW"]
  expect found_in(each("IDD LOW 3uA", "IDD  LOW", " IDD:\tLOW,"), names) == ["IDD LOW"]
  expect found_in("IDD LOWER 3uA", names) == ["IDD"]
  expect found_in("LOW IDD", names) == ["LOW", "IDD"]
}

// Tries every span of the line. Its only separator is the space.
fn found_slowly(line: Str, names: List<Text>) -> List<Text> {
  words = line.words().list()
  var spans = List<(Int, Int)>()
  for start in 0..words.size {
    for end in start + 1..=words.size {
      if names.has(words[start..end].join(" ")) { spans.push((start, end)) }
    }
  }

  spans
    .filter(span => spans.count(other => other.0 <= span.0 and span.1 <= other.1) == 1)
    .map(span => words[span.0..span.1].join(" "))
}

test "every short line agrees with a search of every span" {
  pool: List<Text> = ["A", "B", "AB", "A A", "A B", "B A", "A B A"]
  left_out = each(0..=7)
  var names = copy pool
  if left_out < pool.size { _ = names.remove(left_out) }

  var lines: List<Text> = [""]
  for _ in 0..7 {
    lines = lines.flat_map(line => ["{line}A", "{line}B", "{line} "])
    for line in lines { expect found_in(line, names) == found_slowly(line, names) }
  }
}

fn is_listed_separator(byte: u8) -> Bool { " \t\r\u{c},;:=|\"".bytes.has(byte) }

test "no other byte ends a name" {
  finder = Finder.new(["SCAN"]) else panic("the names are valid")
  for number in 0..256 {
    byte = u8(number)
    expected = if is_listed_separator(byte) { 1 } else { 0 }
    expect finder.find_all(concat([[byte], "SCAN"])).size == expected
    expect finder.find_all(concat(["SCAN", [byte]])).size == expected
  }
}

// Where each field starts and ends.
fn field_spans(text: [u8]) -> List<(Int, Int)> {
  var spans = List<(Int, Int)>(), start = 0
  for end in 0..=text.size {
    if text.get(end) is some(byte) and not is_listed_separator(byte) { continue }
    if start < end { spans.push((start, end)) }
    start = end + 1
  }

  spans
}

fn fields_in(text: [u8]) -> List<[u8]> { field_spans(text).map(((start, end)) => text[start..end]) }

// Tries every name at every field, in the order in which they would end.
fn whole_names_slowly(line: [u8], names: [Text]) -> List<Match> {
  spans = field_spans(line)
  fields = fields_in(line)
  wanted = names.map(name => fields_in(name))
  var matches = List<Match>()
  for last, (_, end) in spans {
    for index, own in wanted {
      if fields[..last + 1].ends_with(own) {
        matches.push(Match { start: spans[last + 1 - own.size].0, end, index })
      }
    }
  }

  matches
}

fn expect_slow_answers(finder: Finder, line: [u8]) {
  whole = whole_names_slowly(line, finder.names)

  // This is what the proof of `find_all` takes on trust.
  searched = finder.whole_names(line)
  expect searched.is_sorted_by(found => found.end)
  expect searched.sorted_by(found => (found.end, found.index)) == whole

  expect finder.find_all(line) == whole.filter(found => {
    whole.count(other => other.start <= found.start and found.end <= other.end) == 1
  })
}

test "every short line agrees with a slow search, with any separator in it and in the names" {
  mark = each(" ", "\t", "\r", "\u{c}", ",", ";", ":", "=", "|", "\"")
  spaced: List<Text> = ["A{mark}A", "A {mark}A{mark}A", "_ A"]
  unspaced: List<Text> = ["A", "AA", "A_A", "{mark}_", "A_{mark}"]
  names = unspaced + spaced[..each(0, 3)]
  finder = Finder.new(names) else panic("the names are valid")

  var lines: List<Text> = [""]
  for _ in 0..5 {
    lines = lines.flat_map(line => ["{line}A", "{line}_", "{line} ", "{line}{mark}"])
    for line in lines { expect_slow_answers(finder, line) }
  }
}

// Few pieces are used, so that names often overlap.
table Piece | text: Str {
  a         | "A"
  b         | "B"
  micro     | "µ"
  space     | " "
  comma     | ","
  quote     | "\""
}

type Spelling = List<Piece> where 1 <= it.size <= 4

fn spell(pieces: [Piece]) -> Text { pieces.map(piece => piece.text).join("") }

test "any names agree with a slow search" (
  spellings: List<Spelling>,
  parts: List<(u8, Piece)>,
  has_many_names: Bool,
) {
  var names: List<Text> = ["A"]

  // multi_search builds other tables for more than 64 names.
  if has_many_names {
    for size in 1..=70 { names.push("B".repeat(size)) }
  }

  // A test list is refused if a name has no field, or the same fields as another.
  for spelling in spellings {
    name = spell(spelling)
    fields = fields_in(name)
    if fields.size > 0 and names.all(other => fields_in(other) != fields) { names.push(name) }
  }

  line = parts.map(((pick, piece)) => "{names[Int(pick) % names.size]}{piece.text}").join("")
  expect_slow_answers(Finder.new(names) else panic("the names are valid"), line)
}
