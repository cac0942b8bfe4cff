// Turns the lines of datalogs into a record for each die that they log.
pub module

part datalog_spec, proofs/datalog

import model { Bin, Die, Flaw, Location, Outcome, Program, Record, TestIndex }
import ./checklist { Checklist }
import ./ignore { Prefix }
import ./lines { Vocabulary, without_mark }

// A log that can't be audited at all. A problem with just one die is a `Flaw` in its record.
pub data BadLog { line: Size?, message: Text }

// A die whose DIE line has been read, but not yet its BIN line.
type OpenDie {
  die: Die,
  location: Location,
  failures: List<TestIndex> = [],
  first_flaw: (Flaw, Location)? = none,
  results: ProofOnly<List<TestIndex>> = proof_only([]),  // the tests that passed or failed
}

// What's known of the log that's being read. None of it carries over to the next.
type Log {
  location: Location,
  lot: Text = "",
  wafer: Text = "",
  open: OpenDie? = none,
  has_dies: Bool = false,
}

pub type Scanner {
  vocabulary: Vocabulary,
  ignored: List<Prefix>,
  log: Log,
  checklist: Checklist,
  pub readonly records: List<Record> = [],
  pub readonly entries: ProofOnly<List<Entry>> = proof_only([]),  // all that has been read
}
  // Each DIE line gives exactly one record, which has the failures or the first flaw that follow
  // it.
  claim accounts_for(@records, @log.open, @entries)
  // No failing line or BIN line is outside a record.
  claim has_no_strays(@entries)
  claim (@log.open is not none) == is_in_record(@entries)
  claim if @log.open is some(open) {
    every test: TestIndex { @checklist.has(test) == open.results.has(test) }
  }

  claim @log.lot == current_lot(@entries) and @log.wafer == current_wafer(@entries)

// Returns none if a test's name has no field, or if the names are too large to search for.
pub fn Scanner.new(program: Program, ignored: [Prefix] = []) -> Scanner? {
  claim if result is some(scanner) {
    scanner.vocabulary.is_for(program)
      and identical(scanner.ignored, ignored)
      and scanner.entries.is_empty()
      and scanner.log.location == Location { log: 0, line: 0 }
  }

  Scanner {
    vocabulary: try Vocabulary.new(program),
    ignored,
    log: Log { location: Location { log: 0, line: 0 } },
    checklist: Checklist.new(program.tests.size),
  }
}

pub fn Scanner.add_line(edit self, bytes: [u8]) fails BadLog {
  claim identical(@vocabulary, old @vocabulary) and identical(@ignored, old @ignored)
  claim @log.location.log == old @log.location.log
    and @log.location.line == old @log.location.line + 1

  // The harm to rule out: text in UTF-16 or UTF-32 is passed over, and its dies with it. It has a
  // NUL byte in every ASCII character.
  claim if succeeds {
    every byte in bytes { byte != 0 }
  }

  // A line that's skipped only counts in the line numbers.
  spec is_skipped = (old @ignored).any(prefix => prefix.matches(without_mark(bytes)))
    and (old @vocabulary).may_skip(without_mark(bytes), is_in_record(old @entries))
  claim if is_skipped and not bytes.has(0) { succeeds and @entries == old @entries }

  // Any other is refused only if it has a NUL byte, is malformed, needs a record and has none, or
  // joins two records.
  claim if not is_skipped and @vocabulary.classify(without_mark(bytes)) returns line {
    if bytes.has(0) {
      fails
    } else if needs_record(line) and not is_in_record(old @entries) {
      fails
    } else if is_in_record(old @entries) and @vocabulary.hides_die_line(without_mark(bytes)) {
      fails
    } else {
      succeeds and @entries == old @entries + [Entry { line, location: @log.location }]
    }
  }

  claim if not is_skipped and @vocabulary.classify(without_mark(bytes)) fails _ { fails }

  // The harms to rule out: --ignore hides a DIE line, a BIN line, the end of a record or a listed
  // test's failure in it, or lets one record run into the next.
  claim if succeeds and @vocabulary.classify(without_mark(bytes)) returns line {
    if line is :die(_, _) | :bin(_)
        or (is_in_record(old @entries) and line is :failure(_) | :lot(_) | :wafer(_)) {
      @entries == old @entries + [Entry { line, location: @log.location }]
    }
  }

  claim if is_in_record(old @entries) and @vocabulary.hides_die_line(without_mark(bytes)) { fails }

  @log.location.line += 1
  if bytes.has(0) {
    fail BadLog {
      line: @log.location.line,
      message: "the line has a NUL byte (if the log is in UTF-16, convert it to UTF-8)",
    }
  }

  if @ignored.any(prefix => prefix.matches(without_mark(bytes)))
      and @vocabulary.may_skip(without_mark(bytes), @log.open is not none) {
    return
  }

  here = @log.location
  line = @vocabulary.classify(without_mark(bytes)) catch keyword {
    fail BadLog { line: here.line, message: keyword.expected }
  }

  // Calling the open die unchecked wouldn't do, since the hidden one would still go unaudited.
  if @log.open is not none and @vocabulary.hides_die_line(without_mark(bytes)) {
    fail BadLog {
      line: here.line,
      message: "the line ends with a DIE line, so two records may have run together",
    }
  }

  match line {
    :lot(id) => {
      close_die(edit @log.open, edit @records, @checklist, none)
      @log.lot = id
    }
    :wafer(id) => {
      close_die(edit @log.open, edit @records, @checklist, none)
      @log.wafer = id
    }
    :die(x, y) => {
      close_die(edit @log.open, edit @records, @checklist, none)
      @log.open = OpenDie { die: Die { lot: @log.lot, wafer: @log.wafer, x, y }, location: here }
      @log.has_dies = true
      @checklist.clear()
    }
    :bin(bin) => {
      if @log.open is none { fail stray_bin(here) }
      close_die(edit @log.open, edit @records, @checklist, bin)
    }
    :pass(test) => if edit @log.open is some(open) {
      open.results = proof_only(open.results + [test])
      @checklist.tick(test)
    }
    :failure(test) => {
      edit open = @log.open else fail stray_failure(here)
      open.failures.push(test)
      open.results = proof_only(open.results + [test])
      @checklist.tick(test)
    }
    :unclear(flaw, says_fail) => if edit @log.open is some(open) {
      if open.first_flaw is none { open.first_flaw = (flaw, here) }
    } else if says_fail {
      fail stray_failure(here)
    }
    :other => {}
  }

  spec next = Entry { line, location: here }
  prove accounts_for(@records, @log.open, @entries + [next]) by {
    if ends_record(next) {
      after_ending_entry(old @records, old @log.open, @entries, next, @records, @log.open)
    } else {
      after_inner_entry(@records, old @log.open, @entries, next, @log.open)
    }
  }

  @entries = proof_only(@entries + [next])
}

// Any lines that are added after this belong to the next log.
pub fn Scanner.end_log(edit self) fails BadLog {
  claim identical(@vocabulary, old @vocabulary) and identical(@ignored, old @ignored)
  claim if succeeds {
    @entries == old @entries + [Entry { line: none, location: old @log.location }]
      and @log.location.log == old @log.location.log + 1
      and @log.location.line == 0
      and accounts_for(@records, none, @entries)
  }

  // The harm to rule out: a line says that a die failed, and its record looks clean.
  claim if succeeds {
    every at in 0..@entries.size {
      if is_trouble(@entries, at) { is_noted(@records, @entries, at) }
    }
  }

  // Otherwise a file in another format would pass as a clean audit.
  if not @log.has_dies { fail BadLog { line: none, message: "no DIE line was found" } }

  close_die(edit @log.open, edit @records, @checklist, none)
  spec last = Entry { line: none, location: @log.location }
  proof after_ending_entry(old @records, old @log.open, @entries, last, @records, none)
  @entries = proof_only(@entries + [last])
  @log = Log { location: Location { log: @log.location.log + 1, line: 0 } }
  prove every at in 0..@entries.size {
    if is_trouble(@entries, at) { is_noted(@records, @entries, at) }
  } by {
    trouble_is_noted(@records, @entries, at)
  }
}

fn close_die(
  edit open: OpenDie?,
  edit records: List<Record>,
  checklist: Checklist,
  logged_bin: Bin?,
) {
  OpenDie { die, location, failures, first_flaw, .. } = open.take() else return
  outcome: Outcome = match (first_flaw, logged_bin) {
    (some((flaw, flawed_line)), _) => :flawed(flaw, flawed_line, logged_bin)
    (none, none) => :flawed(:no_bin, location, none)
    (none, some(bin)) => :complete(failures, bin, checklist.covered())
  }

  records.push(Record { die, location, outcome })
}

const outside_a_die = "outside a die's record, which runs from DIE to BIN"

// --ignore never skips a BIN line, so only the error for a FAIL suggests it.
fn stray_bin(location: Location) -> BadLog {
  BadLog { line: location.line, message: "BIN {outside_a_die}" }
}

fn stray_failure(location: Location) -> BadLog {
  BadLog {
    line: location.line,
    message: "FAIL {outside_a_die} (if the line is harmless, skip it with --ignore)",
  }
}
