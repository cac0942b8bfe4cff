fn found_in(line: Str, names: List<Text>) -> List<Text> {
  finder = Finder.new(names) else panic("the names are valid")
  finder.find_all(line).map(found => names[found.index])
}

test "VDD_LEAK never matches inside VDD_LEAK_HI" {
  expect found_in("7 VDD_LEAK_HI 3uA", ["VDD_LEAK", "VDD_LEAK_HI"]) == ["VDD_LEAK_HI"]
  expect found_in("7 VDD_LEAK 3uA", ["VDD_LEAK_HI", "VDD_LEAK"]) == ["VDD_LEAK"]
}

test "a name doesn't match inside a word that isn't listed" {
  word = each("VDD_LEAK_HI", "AVDD_LEAK", "VDD_LEAK2", "VDD_LEAK.HI", "VDD_LEAK[3]", "VDD_LEAKµ")
  expect found_in(word, ["VDD_LEAK"]) == []
}

test "case matters" { expect found_in("vdd_leak", ["VDD_LEAK"]) == [] }

test "any separator ends a name" {
  mark = each(" ", "\t", "\r", ",", ";", ":", "=", "|", "\"")
  expect found_in("7{mark}SCAN{mark}3", ["SCAN"]) == ["SCAN"]
}

test "of names with spaces, the longest whole one wins" {
  names: List<Text> = ["IDD", "LOW", "IDD LOW"]
  expect found_in("IDD LOW 3uA", names) == ["IDD LOW"]
  expect found_in("IDD LOWER 3uA", names) == ["IDD"]
  expect found_in("LOW IDD", names) == ["LOW", "IDD"]
}

// Tries every span of the line. Its only separator is the space.
fn found_slowly(line: Str, names: List<Text>) -> List<Text> {
  padded = " {line} "
  var spans = List<(Int, Int)>()
  for start in 0..line.size {
    for end in start + 1..=line.size {
      if names.any(name => padded[start..end + 2] == " {name} ") { spans.push((start, end)) }
    }
  }

  spans
    .filter(span => spans.count(other => other.0 <= span.0 and span.1 <= other.1) == 1)
    .map(span => "{line[span.0..span.1]}")
}

test "every short line agrees with a search of every span" {
  pool: List<Text> = ["A", "B", "AB", "A A", "A B", "B A", "A B A"]
  left_out = each(0..=7)
  var names = copy pool
  if left_out < pool.size { _ = names.remove(left_out) }

  var lines: List<Text> = [""]
  for _ in 0..7 {
    lines = lines.flat_map(line => ["{line}A", "{line}B", "{line} "])
    for line in lines { expect found_in(line, names) == found_slowly(line, names) }
  }
}
