// What a field is, for the claims here and in the modules that read fields.
part of fields

// The separators as README.md lists them, apart from the set that the code uses.
pub spec fn is_separator(byte: u8) -> Bool {
  byte is ' ' | '\t' | '\r' | '\u{c}' | ',' | ';' | ':' | '=' | '|' | '"'
}

pub spec fn fields_of(text: [u8]) -> [[u8]] {
  text.split_where(byte => is_separator(byte)).filter(field => field.size > 0)
}

// The first run of bytes that aren't separators.
pub spec fn first_field(line: [u8]) -> [u8] {
  rest = line[line.find_where(byte => not is_separator(byte)) else line.size..]
  rest[..rest.find_where(byte => is_separator(byte)) else rest.size]
}

// Whether that part of the line has a separator or an end of the line on each side.
pub spec fn stands_alone(line: [u8], start: Int, end: Int) -> Bool {
  (start == 0 or (line.get(start - 1) is some(before) and is_separator(before)))
    and (end == line.size or (line.get(end) is some(after) and is_separator(after)))
}
