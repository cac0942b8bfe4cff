// Works out what one line of a datalog says.
part lines_spec

import model { Bin, Flaw, Program, TestIndex }
import extra/multi_search { Match }
import ./fields { first_field, is_separator }
import ./names { Finder, is_whole_name }

pub type Line =
  | lot(Text)
  | wafer(Text)
  | die(x: Int, y: Int)
  | bin(Bin)
  | pass(TestIndex)
  | failure(TestIndex)
  | unclear(flaw: Flaw, says_fail: Bool)
  | other  // a pass of no listed test or of several, or a line that isn't about a test

// A keyword that begins a line. A line that doesn't go on as it should fails with its keyword.
pub table Keyword | spelling: Str | expected: Str {
  lot             | "LOT"         | "expected one id after LOT, as in LOT A123"
  wafer           | "WAFER"       | "expected one id after WAFER, as in WAFER 07"
  die             | "DIE"         | "expected two whole numbers after DIE, as in DIE X=3 Y=-4"
  bin             | "BIN"         | "expected a whole number of 0 or more after BIN, as in BIN 7"
}

type Term = pass | failed | test(TestIndex)

const result_words: List<(Text, Term)> = [
  ("PASS", :pass),
  ("Pass", :pass),
  ("pass", :pass),
  ("FAIL", :failed),
  ("Fail", :failed),
  ("fail", :failed),
]

// Whether the word has a meaning of its own in a log, so that it can't be a test's name.
pub fn is_reserved(word: Str) -> Bool {
  Keyword.all.any(keyword => keyword.spelling == word)
    or result_words.any(((spelling, _)) => spelling == word)
}

// Results and test names are found in one search, so that a test called "FAIL SAFE" wins over the
// result inside it. `terms` has the meaning of each of the finder's names.
pub type Vocabulary { finder: Finder, terms: List<Term> }
  claim @terms.size == @finder.names.size

// Returns none if a test's name has no field, or if the names are too large to search for.
pub fn Vocabulary.new(program: Program) -> Vocabulary? {
  claim if result is some(vocabulary) { vocabulary.is_for(program) }

  var entries = copy result_words
  for index, test in program.tests {
    invariant entries.size == result_words.size + index and result_words.is_prefix_of(entries)
    invariant every done in 0..index {
      entries[result_words.size + done] == (program.tests[done].name, :test(done))
    }

    entries.push((test.name, :test(index)))
  }

  Vocabulary {
    finder: try Finder.new(entries.map(entry => entry.0)),
    terms: entries.map(entry => entry.1),
  }
}

pub fn Vocabulary.classify(self, line: [u8]) -> Line {
  // Only a line that begins with a keyword is read as that keyword's, or refused.
  claim if succeeds and keyword_of(result) is some(keyword) {
    first_field(line) == keyword.spelling.bytes
  }

  claim if fails {
    Keyword.all.any(keyword => first_field(line) == keyword.spelling.bytes)
  }

  // Such a line is never read as anything else, unless the keyword is part of a test's name.
  claim every keyword: Keyword {
    if succeeds and @finder.is_exact_on(line) and first_field(line) == keyword.spelling.bytes {
      keyword_of(result) == keyword or @begins_with_name(line)
    }
  }

  // A listed test, such as "WAFER ID", never moves the dies after it to another lot or wafer.
  claim if succeeds and @finder.is_exact_on(line) and result is :lot(_) | :wafer(_) {
    not @begins_with_name(line)
  }

  claim if succeeds and keyword_of(result) is none {
    @is_reading_of(result, line, @finder.find_all(line))
  }

  // The harms to rule out: a failure is skipped, or a pass or a failure is made up.
  claim if succeeds and @finder.is_exact_on(line) and result is :other and has_letters_fail(line) {
    @spells_out(line, :pass)
  }

  claim if succeeds and @finder.is_exact_on(line) and result is :pass(test) {
    @spells_out(line, :test(test)) and @spells_out(line, :pass)
  }

  claim if succeeds and @finder.is_exact_on(line) and result is :failure(test) {
    @spells_out(line, :test(test)) and @spells_out(line, :failed)
  }

  found = @finder.find_all(line)
  if leading_keyword(line) is some((keyword, rest)) {
    parsed = parse_after(keyword, rest)
    if not is_in_name(fields.start_of_first(line), found) { return parsed else fail keyword }

    // The keyword is part of a test's name. Any word can be an id, so a name such as "WAFER ID"
    // wins. But a test called "DIE X" or "BIN 2" mustn't stop records from beginning and ending.
    if parsed is some(reading) and reading is :die(_, _) | :bin(_) { return reading }
  }

  @classify_result(line, found)
}

// Whether the line ends with a DIE line that doesn't begin it. That's what is left when a log
// breaks off in the middle of a line, and then goes on with the next die.
pub inline fn Vocabulary.hides_die_line(self, line: [u8]) -> Bool {
  start = line.find_last('D') else return false  // Coordinates have no D in them.
  rest = line[start..].strip_prefix(Keyword.die.spelling) else return false
  start > fields.start_of_first(line)
    and fields.start_of_first(rest) > 0
    and parse_after(:die, rest) is not none
    and not is_in_name(start, @finder.find_all(line))
}

// Whether --ignore may skip the line, if it matches.
pub fn Vocabulary.may_skip(self, line: [u8], is_in_record: Bool) -> Bool {
  claim if is_in_record {
    result
      == not (Keyword.all.any(keyword => first_field(line) == keyword.spelling.bytes)
        or @finder.find_all(line).any(each => @terms.get(each.index) is some(:test(_)))
        or @hides_die_line(line))
  }

  claim if not is_in_record {
    result == not (@classify(line) returns reading and reading is :die(_, _) | :bin(_))
  }

  if not is_in_record {
    reading = @classify(line) catch _ { return true }
    return reading is not :die(_, _) | :bin(_)
  }

  leading_keyword(line) is none
    and not @finder.find_all(line).any(each => @terms[each.index] is :test(_))
    and not @hides_die_line(line)
}

const keyword_initials =
  ascii_set_where(byte => Keyword.all.any(keyword => keyword.spelling[0] == byte))

// The keyword that's the line's first field, and all that follows it.
inline fn leading_keyword(line: [u8]) -> (Keyword, [u8])? {
  // This rules out most lines, and is quicker than finding where the field ends.
  text = line[fields.start_of_first(line)..]
  if not keyword_initials.has(try text.first()) { return none }

  (field, rest) = fields.cut_first(text)
  (try Keyword.all.first_where(each => each.spelling.bytes == field), rest)
}

fn parse_after(keyword: Keyword, rest: [u8]) -> Line? {
  match (keyword, fields.split(rest)) {
    (:lot, [id]) => :lot(try id.utf8())
    (:wafer, [id]) => :wafer(try id.utf8())
    (:die, [x, y]) | (:die, ["X", x, "Y", y]) => :die(try x.to_int(), try y.to_int())
    (:bin, [number]) => :bin(try Bin.of(try number.to_int()))
    else => none
  }
}

fn is_in_name(at: Int, found: [Match]) -> Bool { found.any(name => name.start <= at < name.end) }

inline fn Vocabulary.classify_result(self, line: [u8], found: [Match]) -> Line {
  claim @is_reading_of(result, line, found)

  var says_pass = false, says_fail = false, named: TestIndex? = none, names_many = false
  for at, each in found {
    invariant says_pass == @has_term(found[..at], :pass)
    invariant says_fail == @has_term(found[..at], :failed)
    invariant if named is some(test) { @has_term(found[..at], :test(test)) }
    invariant if names_many { @names_many(found) }
    invariant every done in found[..at] {
      if @terms.get(done.index) is some(:test(test)) {
        named is some(last) and (names_many or last == test)
      }
    }

    match @terms[each.index] {
      :pass => says_pass = true
      :failed => says_fail = true
      :test(index) => {
        if named is some(earlier) and earlier != index { names_many = true }
        named = index
      }
    }
  }

  if not says_fail {
    if named is not none and not says_pass { return :unclear(:neither_result, says_fail) }

    // A line that passes needs a clearer sign, since it may have a field such as FAIL_COUNT=0.
    may_have_failed = if says_pass {
      contains_word_fail_or_failed(line, found)
    } else {
      contains_letters_fail(line)
    }

    if may_have_failed { return :unclear(:unread_fail, says_fail) }
    return if named is some(test) and not names_many { :pass(test) } else { :other }
  }

  if says_pass { return :unclear(:both_results, says_fail) }
  if names_many { return :unclear(:many_tests, says_fail) }
  :failure(named else return :unclear(:unknown_test, says_fail))
}

const letter_f = ascii_set("Ff")

// Whether the letters "fail" are anywhere in the line but a Pass/Fail heading, in any case.
fn contains_letters_fail(line: [u8]) -> Bool {
  claim result == has_letters_fail(line)

  first = line.find_in(letter_f) else return false
  any at in first..line.size {
    line[at..].starts_with_no_case_ascii("fail") and not is_in_heading(line, at)
  }
}

// Whether `at` is where "Fail" begins in the field Pass/Fail, which only labels the results.
fn is_in_heading(line: [u8], at: Size) -> Bool {
  claim result == is_heading(line, at - 5, at + 4)

  start = at - "Pass/".size
  end = at + "Fail".size
  text = line.slice(start, end) else return false
  text.equals_no_case_ascii("pass/fail") and fields.is_whole(line, start, end)
}

const word_letters = ascii_set_where(c => c is 'A'..='Z' | 'a'..='z' | '0'..='9' | '_')

// Whether the line has the word "fail" or "failed", in any case, outside the names that were found
// and any Pass/Fail heading.
fn contains_word_fail_or_failed(line: [u8], found: [Match]) -> Bool {
  claim if result { has_letters_fail(line) }

  first = line.find_in(letter_f) else return false
  any at in first..line.size {
    is_word_fail_or_failed_at(line, at)
      and not is_in_heading(line, at)
      and not is_in_name(at, found)
  }
}

fn is_word_fail_or_failed_at(line: [u8], at: Size) -> Bool {
  if at > 0 and word_letters.has(line[at - 1]) { return false }
  word = line[at..line.skip(at, word_letters)]
  word.equals_no_case_ascii("fail") or word.equals_no_case_ascii("failed")
}
