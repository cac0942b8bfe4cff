test "a run of separators is one gap, and those at the ends don't count" {
  text = each("IDD LOW", " IDD:\tLOW,", "\"IDD\"|\"LOW\"\r")
  expect split(text).map(field => field.utf8_lossy()) == ["IDD", "LOW"]
  expect plain_name(text) == "IDD LOW"
  expect cut_first(text).0 == "IDD".bytes
}

test "text that's all separators has no field" {
  text = each("", " \t\r\u{c},;:=|\"")
  expect split(text).is_empty() and cut_first(text).0.is_empty()
  expect start_of_first(text) == text.size
}

test "splitting agrees with cutting off one field at a time" (text: List<u8>) {
  var rest = text[..]
  for field in split(text) {
    (first, after) = cut_first(rest)
    expect first == field
    rest = after
  }

  expect cut_first(rest).0.is_empty()
}

test "a plain name has the name's own fields" (name: Text) {
  plain = plain_name(name)
  expect split(plain) == split(name)
}
