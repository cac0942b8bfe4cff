// Matches lines against the TEXT of an --ignore. The scanner decides which of them may be skipped.
pub module

import ./fields { cut_first, first_field, is_separator, split, without_mark }

// The fields that a line has to begin with.
pub type Prefix { fields: List<List<u8>> }
  // With no fields it would match every line.
  claim @fields.size > 0

// Returns none if the text has no field.
pub fn Prefix.parse(text: [u8]) -> Prefix? {
  fields = split(without_mark(text))
  if fields.is_empty() { return none }
  Prefix { fields: fields.map(field => copy field) }
}

pub fn Prefix.matches(self, line: [u8]) -> Bool {
  claim result == begins_with(line, @fields)

  var rest = line
  for at, field in @fields {
    invariant begins_with(line, @fields) == begins_with(rest, @fields[at..])

    (first, after) = cut_first(rest)
    if first != field { return false }
    rest = after
  }

  true
}

// Whether these are the line's first fields, in order and in full.
spec fn begins_with(line: [u8], fields: [List<u8>]) -> Bool {
  field = fields.first() else return true
  start = line.find_where(byte => not is_separator(byte)) else line.size
  first_field(line) == field and begins_with(line[start + field.size..], fields[1..])
}
