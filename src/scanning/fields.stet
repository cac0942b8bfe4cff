// Splits text into fields. A log's lines, the names of tests and the TEXT of an --ignore are all
// compared by their fields, so it doesn't matter which separators are around them.
part fields_spec

// Any other byte continues a field, so that VDD_LEAK isn't found in VDD_LEAK.HI or VDD_LEAK[3].
const separators = ascii_set(" \t\r\u{c},;:=|\"")

// Drops a byte-order mark, which would otherwise be taken for part of the first field.
pub fn without_mark(text: [u8]) -> [u8] { text.strip_prefix("\u{feff}") else text }

pub fn split(text: [u8]) -> List<[u8]> {
  var fields = text.split_in(separators)
  fields.retain(field => not field.is_empty())
  fields
}

// The name's fields, with one space between them. Two names are the same if this is.
pub fn plain_name(name: Str) -> Text {
  split(name).join(" ").into_text() else panic("no separator is part of a character")
}

// Where the first field begins, or the text's size if it has none.
pub inline fn start_of_first(text: [u8]) -> Int { text.skip(0, separators) }

// The first field, which is empty if there's none, and all that follows it.
pub inline fn cut_first(text: [u8]) -> ([u8], [u8]) {
  start = start_of_first(text)
  end = start + text[start..].find_in_or_end(separators)
  (text[start..end], text[end..])
}

// Whether that part of the line is made of whole fields.
pub fn is_whole(line: [u8], start: Int, end: Int) -> Bool {
  claim result == stands_alone(line, start, end)

  (start == 0 or separators.has(line[start - 1]))
    and (end == line.size or separators.has(line[end]))
}

const other_separators = ascii_set_where(byte => byte != ' ' and separators.has(byte))

// Whether respacing the line would change nothing between its fields.
pub fn is_single_spaced(line: [u8]) -> Bool {
  rest = line[start_of_first(line)..]
  rest.find_in(other_separators) is none and not rest.contains("  ")
}

// Each byte, with a space for every separator. It's quicker to look that up than to test for one.
const spaced_bytes: List<u8> =
  List.filled_by(256, byte => if separators.has(u8(byte)) { ' ' } else { u8(byte) })

// The line with one space in place of the separators after each field, and where in the line each
// of those bytes is from.
pub fn respace(line: [u8]) -> (List<u8>, List<Int>) {
  var spaced = List.filled(line.size, u8(0)), origins = List.filled(line.size, 0)
  var size: Size = 0, follows_field = false
  for at, byte in line {
    // A byte that isn't kept is written too, and then overwritten, which is quicker than a branch.
    spaced[size] = spaced_bytes[byte]
    origins[size] = at
    is_in_field = spaced_bytes[byte] != ' '
    size += if is_in_field or follows_field { 1 } else { 0 }
    follows_field = is_in_field
  }

  spaced.truncate(size)
  origins.truncate(size)
  (spaced, origins)
}
