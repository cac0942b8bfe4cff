// Finds names in a line, in full and with the longest winning, in one pass however many there are.
// A name is its fields, so it doesn't matter which separators it or the line has around them.
import extra/multi_search { Match, Searcher }
import ./fields { fields_of, is_separator, stands_alone }

// Whether the match runs from the start of one field to the end of another, and those fields are
// its name's.
pub spec fn is_whole_name(found: Match, names: [Text], line: [u8]) -> Bool {
  0 <= found.index < names.size
    and 0 <= found.start < found.end <= line.size
    and not is_separator(line[found.start])
    and not is_separator(line[found.end - 1])
    and fields_of(line[found.start..found.end]) == fields_of(names[found.index].bytes)
    and stands_alone(line, found.start, found.end)
}

spec fn is_within(inner: Match, outer: Match) -> Bool {
  outer.start <= inner.start and inner.end <= outer.end
}

// Whether the matches run from left to right, with none inside another.
spec fn is_left_to_right(matches: [Match]) -> Bool {
  every j in 0..matches.size {
    every i in 0..j {
      matches[i].start < matches[j].start and matches[i].end < matches[j].end
    }
  }
}

// The search finds the whole names and nothing else, in the order in which they end. That isn't
// proved, here or in multi_search, so names.tests tests it.
pub spec fn Finder.is_exact_on(self, line: [u8]) -> Bool {
  matches = @whole_names(line)
  is_in_order_of_end(matches)
    and every name: Match { matches.has(name) == is_whole_name(name, @names, line) }
}

spec fn is_in_order_of_end(matches: [Match]) -> Bool {
  every j in 0..matches.size {
    every i in 0..j { matches[i].end <= matches[j].end }
  }
}

// `searcher` looks for the plain names, and `has_spaces` is whether any has several fields.
pub type Finder { pub readonly names: List<Text>, searcher: Searcher, has_spaces: Bool }

// Returns none if a name has no field, or if the names are too large to search for.
pub fn Finder.new(names: [Text]) -> Finder? {
  claim if result is some(finder) { finder.names == names }

  // With `:longest`, a long name that's only part of a word would hide a shorter one that's whole,
  // as "IDD LOW" would hide "IDD" in "IDD LOWER".
  plain_names = names.map(name => fields.plain_name(name))
  needles = plain_names.map(name => name.bytes)
  searcher = try multi_search.compile(needles, :overlapping, ignore_case: false)
  Finder { names, searcher, has_spaces: plain_names.any(name => name.has(' ')) }
}

// Returns, from left to right, each whole name that isn't inside a longer whole one.
pub fn Finder.find_all(self, line: [u8]) -> List<Match> {
  // A name matches only in full.
  claim every found in result { stands_alone(line, found.start, found.end) }
  claim if @is_exact_on(line) {
    every found in result { is_whole_name(found, @names, line) }
  }

  // The longest name wins. No whole name is missed unless it's inside a match, and no match is
  // inside a longer whole name.
  claim if @is_exact_on(line) {
    is_left_to_right(result) and every name: Match {
      if is_whole_name(name, @names, line) {
        result.any(found => is_within(name, found)) and every found in result {
          if is_within(found, name) { is_within(name, found) }
        }
      }
    }
  }

  var matches = @whole_names(line)
  if has_nested(matches) { drop_nested(edit matches) }
  matches
}

fn Finder.whole_names(self, line: [u8]) -> List<Match> {
  claim every found in result { stands_alone(line, found.start, found.end) }

  // Respacing takes time, so it's only done where it could change what's found.
  if not @has_spaces or fields.is_single_spaced(line) { return @search(line, line, at => at) }

  (spaced, origins) = fields.respace(line)
  @search(line, spaced, at => origins[at])
}

// Searches `text` in place of the line. `origin` says where in the line each of its bytes is from.
inline fn Finder.search(self, line: [u8], text: [u8], origin: fn(Int) -> Int) -> List<Match> {
  var whole = List<Match>()
  @searcher.each_end(text, (end, index) => {
    invariant every each in whole { stands_alone(line, each.start, each.end) }

    start = end - @searcher.needle_size(index)
    found = Match { start: origin(start), end: origin(end - 1) + 1, index }
    if fields.is_whole(line, found.start, found.end) { whole.push(found) }
  })

  whole
}

// Most lines have no match inside another, and it's quicker to see that than to copy them all.
fn has_nested(matches: [Match]) -> Bool {
  claim if not result { is_left_to_right(matches) }

  any at in 1..matches.size {
    matches[at].start <= matches[at - 1].start or matches[at].end <= matches[at - 1].end
  }
}

// Removes each match that's inside another.
fn drop_nested(edit matches: List<Match>) {
  claim every kept in matches { (old matches).has(kept) }
  claim if is_in_order_of_end(old matches) {
    is_left_to_right(matches)
      and every found in old matches { matches.any(kept => is_within(found, kept)) }
  }

  spec all = matches
  var count: Size = 0
  for at in 0..matches.size {
    invariant count <= at and matches.size == all.size and matches[at..] == all[at..]
    invariant every kept in matches[..count] { all[..at].has(kept) }
    invariant if is_in_order_of_end(all) {
      is_left_to_right(matches[..count])
        and every found in all[..at] { matches[..count].any(kept => is_within(found, kept)) }
    }

    found = matches[at]
    spec count_before = count
    while count > 0 and found.start <= matches[count - 1].start {
      invariant count <= count_before
      invariant every i in count..count_before { found.start <= matches[i].start }

      count -= 1
    }

    if count > 0 and found.end == matches[count - 1].end { continue }
    matches[count] = found
    count += 1
  }

  matches.truncate(count)
}
