// Works out what one line of a datalog says.
import model { Bin, Flaw, Program, TestIndex }
import extra/multi_search { Match }
import ./names { Finder, separators }

pub type Line =
  | lot(Text)
  | wafer(Text)
  | die(x: Int, y: Int)
  | bin(Bin)
  | failure(TestIndex)
  | unclear(flaw: Flaw, says_fail: Bool)
  | other  // a test that passed, or a line that isn't about a test

// A keyword that begins a line. A line that doesn't go on as it should fails with its keyword.
pub table Keyword | spelling: Str | expected: Str {
  lot             | "LOT"         | "expected one id after LOT, as in LOT A123"
  wafer           | "WAFER"       | "expected one id after WAFER, as in WAFER 07"
  die             | "DIE"         | "expected two whole numbers after DIE, as in DIE X=3 Y=-4"
  bin             | "BIN"         | "expected a whole number of 0 or more after BIN, as in BIN 7"
}

type Term = pass | failed | test(TestIndex)

const result_words: List<(Text, Term)> = [
  ("PASS", :pass),
  ("Pass", :pass),
  ("pass", :pass),
  ("FAIL", :failed),
  ("Fail", :failed),
  ("fail", :failed),
]

// Whether the word has a meaning of its own in a log, so that it can't be a test's name.
pub fn is_reserved(word: Str) -> Bool {
  Keyword.all.any(keyword => keyword.spelling == word)
    or result_words.any(((spelling, _)) => spelling == word)
}

// Results and test names are found in one search, so that a test called "FAIL SAFE" wins over the
// result inside it. `terms` has the meaning of each of the finder's names.
pub type Vocabulary { finder: Finder, terms: List<Term> }

// Returns none if a test's name is empty, or if the names are too large to search for.
pub fn Vocabulary.new(program: Program) -> Vocabulary? {
  var entries = copy result_words
  for index, test in program.tests { entries.push((test.name, :test(index))) }

  Vocabulary {
    finder: try Finder.new(entries.map(entry => entry.0)),
    terms: entries.map(entry => entry.1),
  }
}

pub fn Vocabulary.classify(self, whole_line: [u8]) -> Line {
  line = whole_line[whole_line.skip(0, separators)..]
  found = @finder.find_all(line)
  word_end = line.find_in(separators) else line.size
  if Keyword.all.first_where(each => each.spelling.bytes == line[..word_end]) is some(keyword) {
    if parse_after(keyword, line[word_end..]) is some(parsed) { return parsed }

    // The keyword may be the start of a test's name, such as "DIE ID".
    if not found.any(each => each.start == 0) { fail keyword }
  }

  @classify_result(found)
}

fn parse_after(keyword: Keyword, rest: [u8]) -> Line? {
  fields = (try rest.utf8()).split_in(separators).filter(field => not field.is_empty())
  match (keyword, fields) {
    (:lot, [id]) => :lot(id)
    (:wafer, [id]) => :wafer(id)
    (:die, [x, y]) | (:die, ["X", x, "Y", y]) => :die(try x.to_int(), try y.to_int())
    (:bin, [number]) => :bin(try Bin.of(try number.to_int()))
    else => none
  }
}

fn Vocabulary.classify_result(self, found: [Match]) -> Line {
  var says_pass = false, says_fail = false, named: TestIndex? = none, names_many = false
  for each in found {
    match @terms[each.index] {
      :pass => says_pass = true
      :failed => says_fail = true
      :test(index) => {
        if named is some(earlier) and earlier != index { names_many = true }
        named = index
      }
    }
  }

  if not says_fail {
    return if says_pass or named is none { :other } else { :unclear(:no_result, says_fail) }
  }

  if says_pass { return :unclear(:both_results, says_fail) }
  if names_many { return :unclear(:many_tests, says_fail) }
  :failure(named else return :unclear(:unknown_test, says_fail))
}
