fn matches(text: [u8], line: [u8]) -> Bool {
  prefix = Prefix.parse(text) else panic("the text has a field")
  prefix.matches(line)
}

test "a line matches if it begins with the text's fields, whatever separates them" {
  text = each("failing pins", " failing=pins: ", "failing\u{c}pins", "\u{feff}failing pins")
  expect matches(text, each("failing pins", "  failing  pins: IO3", "\"failing\",\"pins\"\r"))
}

test "the fields have to be first, in order, in full and in the same case" {
  line = each("", "failing", "failingpins", "failing pin", "failing pins2", "no failing pins")
  expect not matches("failing pins", line)
  expect not matches("failing pins", each("Failing pins", "pins failing", "failing IO pins"))
}

test "a text needs a field" {
  expect Prefix.parse(each("", " : ", " \t\r\u{c},;:=|\"", "\u{feff}")) is none
}

test "every short text and line agree with a comparison of their words" {
  var samples: List<Text> = [""]
  for _ in 0..4 {
    samples = [""] + samples.flat_map(sample => ["{sample}A", "{sample}a", "{sample} "])
  }

  for text in samples.filter(sample => not sample.is_blank()) {
    words = text.words().list()
    for line in samples {
      expect matches(text, line) == (line.words().list().first_items(words.size) == words)
    }
  }
}
