// Finds names in a line, in full and with the longest winning, in one pass however many there are.
import extra/multi_search { Match, Searcher }

// What may stand beside a name. Any other byte continues it, so that VDD_LEAK isn't found in
// VDD_LEAK.HI or VDD_LEAK[3] either.
pub const separators = ascii_set(" \t\r,;:=|\"")

pub type Finder { searcher: Searcher }

// Returns none if a name is empty, or if the names are too large to search for.
pub fn Finder.new(names: [Text]) -> Finder? {
  // With `:longest`, a long name that's only part of a word would hide a shorter one that's whole,
  // as "IDD LOW" would hide "IDD" in "IDD LOWER".
  needles = names.map(name => name.bytes)
  Finder { searcher: try multi_search.compile(needles, :overlapping, ignore_case: false) }
}

fn is_whole(line: [u8], found: Match) -> Bool {
  (found.start == 0 or separators.has(line[found.start - 1]))
    and (found.end == line.size or separators.has(line[found.end]))
}

// Adds a match that ends no earlier than any in `kept`, and keeps none that's inside another.
fn keep_longest(edit kept: List<Match>, found: Match) {
  while kept.last() is some(last) and found.start <= last.start { _ = kept.pop() }
  if kept.last() is some(last) and found.end == last.end { return }
  kept.push(found)
}

// Returns, from left to right, each whole name that isn't inside a longer whole one.
pub fn Finder.find_all(self, line: [u8]) -> List<Match> {
  var kept = List<Match>()
  @searcher.each_end(line, (end, index) => {
    found = Match { start: end - @searcher.needle_size(index), end, index }
    if is_whole(line, found) { keep_longest(edit kept, found) }
  })

  kept
}
