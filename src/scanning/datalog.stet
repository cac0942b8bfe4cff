// Turns the lines of datalogs into a record for each die that they log.
pub module

part datalog_spec, proofs/datalog

import model { Bin, Die, Flaw, Location, Outcome, Program, Record, TestIndex }
import ./checklist { Checklist }
import ./fields { without_mark }
import ./ignore { Prefix }
import ./lines { Vocabulary }

// A log that can't be audited at all. A problem with just one die is a `Flaw` in its record.
pub data BadLog { line: Size?, message: Text }

// A die whose DIE line has been read, but not yet its BIN line.
type OpenDie {
  die: Die,
  location: Location,
  failures: List<TestIndex> = [],
  first_flaw: (Flaw, Location)? = none,
  results: ProofOnly<List<TestIndex>> = proof_only([]),  // the tests that passed or failed
}

// What's known of the log that's being read. None of it carries over to the next.
type Log {
  location: Location,
  lot: Text = "",
  wafer: Text = "",
  open: OpenDie? = none,
  has_dies: Bool = false,
}

pub type Scanner {
  vocabulary: Vocabulary,
  ignored: List<Prefix>,
  log: Log,
  checklist: Checklist,
  pub readonly records: List<Record> = [],
  pub readonly entries: ProofOnly<List<Entry>> = proof_only([]),  // all that has been read
}
  // Each DIE line gives exactly one record, which has the failures or the first flaw that follow
  // it.
  claim accounts_for(@records, @log.open, @entries)
  // No failing line or BIN line is outside a record.
  claim has_no_strays(@entries)
  claim (@log.open is not none) == is_in_record(@entries)
  claim if @log.open is some(open) {
    every test: TestIndex { @checklist.has(test) == open.results.has(test) }
  }

  claim @log.lot == current_lot(@entries) and @log.wafer == current_wafer(@entries)

// Returns none if a test's name has no field, or if the names are too large to search for.
pub fn Scanner.new(program: Program, ignored: [Prefix] = []) -> Scanner? {
  claim if result is some(scanner) {
    scanner.vocabulary.is_for(program)
      and identical(scanner.ignored, ignored)
      and scanner.entries.is_empty()
      and scanner.log.location == Location { log: 0, line: 0 }
  }

  Scanner {
    vocabulary: try Vocabulary.new(program),
    ignored,
    log: Log { location: Location { log: 0, line: 0 } },
    checklist: Checklist.new(program.tests.size),
  }
}

pub fn Scanner.add_line(edit self, bytes: [u8]) fails BadLog {
  claim identical(@vocabulary, old @vocabulary) and identical(@ignored, old @ignored)
  claim @log.location.log == old @log.location.log
    and @log.location.line == old @log.location.line + 1

  // The harm to rule out: text in UTF-16 or UTF-32 is passed over, and its dies with it. It has a
  // NUL byte in every ASCII character.
  claim if succeeds {
    every byte in bytes { byte != 0 }
  }

  spec text = without_marks(bytes, is_first_line: old @log.location.line == 0)
  spec was_in_record = is_in_record(old @entries)
  spec joins_records = was_in_record and (old @vocabulary).hides_die_line(text)
  spec is_skipped = (old @ignored).any(prefix => prefix.matches(text))
    and (old @vocabulary).may_skip(text, was_in_record)

  // Otherwise a line is refused only if it isn't skipped, and is malformed, joins two records, or
  // needs a record and has none.
  spec is_readable = (old @vocabulary).classify(text) returns line
    and not joins_records
    and (was_in_record or not needs_record(line))
  claim if not bytes.has(0) { succeeds == (is_skipped or is_readable) }

  // A line that's skipped only counts in the line numbers. Any other is entered as it's read.
  claim if succeeds and is_skipped { @entries == old @entries }
  claim if succeeds and not is_skipped and @vocabulary.classify(text) returns line {
    @entries == old @entries + [Entry { line, location: @log.location }]
  }

  // The harms to rule out: --ignore hides a DIE line, a BIN line, the end of a record or a listed
  // test's failure in it, or lets one record run into the next.
  claim if succeeds and @vocabulary.classify(text) returns line {
    if line is :die(_, _) | :bin(_)
        or (was_in_record and line is :failure(_) | :lot(_) | :wafer(_)) {
      @entries == old @entries + [Entry { line, location: @log.location }]
    }
  }

  claim if joins_records { fails }

  @log.location.line += 1
  if bytes.has(0) {
    fail @refusal("the line has a NUL byte (if the log is in UTF-16, convert it to UTF-8)")
  }

  unmarked = without_marks(bytes, is_first_line: @log.location.line == 1)
  if not @skips(unmarked) { @enter(@read(unmarked)) }
}

// Logs that were joined into one file can have a byte-order mark where each of them began, and the
// file can have its own before that.
fn without_marks(line: [u8], is_first_line: Bool) -> [u8] {
  without_mark(if is_first_line { without_mark(line) } else { line })
}

fn Scanner.refusal(self, message: Str) -> BadLog { BadLog { line: @log.location.line, message } }

inline fn Scanner.skips(self, text: [u8]) -> Bool {
  @ignored.any(prefix => prefix.matches(text)) and @vocabulary.may_skip(text, @log.open is not none)
}

const outside_a_die = "outside a die's record, which runs from DIE to BIN"

// What the line says, unless it's malformed or can't stand at this point in the log.
inline fn Scanner.read(self, text: [u8]) -> Line fails BadLog {
  line = @vocabulary.classify(text) catch keyword { fail @refusal(keyword.expected) }
  if @log.open is not none {
    // Calling the open die unchecked wouldn't do, since the hidden one would still go unaudited.
    if @vocabulary.hides_die_line(text) {
      fail @refusal("the line ends with a DIE line, so two records may have run together")
    }
  } else if line is :bin(_) {
    fail @refusal("BIN {outside_a_die}")  // --ignore never skips one, so it isn't suggested.
  } else if line is :failure(_) | :unclear(_, true) {
    fail @refusal("FAIL {outside_a_die} (if the line is harmless, skip it with --ignore)")
  }

  line
}

// Begins a record, adds to it or ends it, as the line says.
inline fn Scanner.enter(edit self, line: Line) {
  proved require if needs_record(line) { is_in_record(@entries) }
  claim identical(@vocabulary, old @vocabulary) and identical(@ignored, old @ignored)
  claim @log.location == old @log.location
  claim @entries == old @entries + [Entry { line, location: @log.location }]

  here = @log.location
  match line {
    :lot(id) => {
      close_die(edit @log.open, edit @records, @checklist, none)
      @log.lot = id
    }
    :wafer(id) => {
      close_die(edit @log.open, edit @records, @checklist, none)
      @log.wafer = id
    }
    :die(x, y) => {
      close_die(edit @log.open, edit @records, @checklist, none)
      @log.open = OpenDie { die: Die { lot: @log.lot, wafer: @log.wafer, x, y }, location: here }
      @log.has_dies = true
      @checklist.clear()
    }
    :bin(bin) => close_die(edit @log.open, edit @records, @checklist, bin)
    :pass(test) | :failure(test) => if edit @log.open is some(open) {
      if line is :failure(_) { open.failures.push(test) }
      open.results = proof_only(open.results + [test])
      @checklist.tick(test)
    }
    :unclear(flaw, _) => if edit @log.open is some(open) and open.first_flaw is none {
      open.first_flaw = (flaw, here)
    }
    :other => {}
  }

  spec next = Entry { line, location: here }
  prove accounts_for(@records, @log.open, @entries + [next]) by {
    if ends_record(next) {
      after_ending_entry(old @records, old @log.open, @entries, next, @records, @log.open)
    } else {
      after_inner_entry(@records, old @log.open, @entries, next, @log.open)
    }
  }

  @entries = proof_only(@entries + [next])
}

// Any lines that are added after this belong to the next log.
pub fn Scanner.end_log(edit self) fails BadLog {
  claim identical(@vocabulary, old @vocabulary) and identical(@ignored, old @ignored)
  claim if succeeds {
    @entries == old @entries + [Entry { line: none, location: old @log.location }]
      and @log.location.log == old @log.location.log + 1
      and @log.location.line == 0
      and accounts_for(@records, none, @entries)
  }

  // The harm to rule out: a line says that a die failed, and its record looks clean.
  claim if succeeds {
    every at in 0..@entries.size {
      if is_trouble(@entries, at) { is_noted(@records, @entries, at) }
    }
  }

  // Otherwise a file in another format would pass as a clean audit.
  if not @log.has_dies { fail BadLog { line: none, message: "no DIE line was found" } }

  close_die(edit @log.open, edit @records, @checklist, none)
  spec last = Entry { line: none, location: @log.location }
  proof after_ending_entry(old @records, old @log.open, @entries, last, @records, none)
  @entries = proof_only(@entries + [last])
  @log = Log { location: Location { log: @log.location.log + 1, line: 0 } }
  prove every at in 0..@entries.size {
    if is_trouble(@entries, at) { is_noted(@records, @entries, at) }
  } by {
    trouble_is_noted(@records, @entries, at)
  }
}

fn close_die(
  edit open: OpenDie?,
  edit records: List<Record>,
  checklist: Checklist,
  logged_bin: Bin?,
) {
  OpenDie { die, location, failures, first_flaw, .. } = open.take() else return
  outcome: Outcome = match (first_flaw, logged_bin) {
    (some((flaw, flawed_line)), _) => :flawed(flaw, flawed_line, logged_bin)
    (none, none) => :flawed(:no_bin, location, none)
    (none, some(bin)) => :complete(failures, bin, checklist.covered())
  }

  records.push(Record { die, location, outcome })
}
