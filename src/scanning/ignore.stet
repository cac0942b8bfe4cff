// Matches lines against the TEXT of an --ignore. The scanner decides which of them may be skipped.
pub module

import ./lines { first_field, without_mark }
import ./names { is_separator, separators }

// The fields that a line has to begin with.
pub type Prefix { fields: List<List<u8>> }
  // With no fields it would match every line.
  claim @fields.size > 0

// Returns none if the text has no field.
pub fn Prefix.parse(text: [u8]) -> Prefix? {
  fields = without_mark(text).split_in(separators).filter(field => not field.is_empty())
  if fields.is_empty() { return none }
  Prefix { fields: fields.map(field => copy field) }
}

pub fn Prefix.matches(self, line: [u8]) -> Bool {
  claim result == begins_with(line, @fields)

  var rest = line
  for at, field in @fields {
    invariant begins_with(line, @fields) == begins_with(rest, @fields[at..])

    start = rest.skip(0, separators)
    end = start + rest[start..].find_in_or_end(separators)
    if rest[start..end] != field { return false }
    rest = rest[end..]
  }

  true
}

// Whether these are the line's first fields, in order and in full.
spec fn begins_with(line: [u8], fields: [List<u8>]) -> Bool {
  field = fields.first() else return true
  start = line.find_where(byte => not is_separator(byte)) else line.size
  first_field(line) == field and begins_with(line[start + field.size..], fields[1..])
}
