// Turns the lines of datalogs into a record for each die that they log.
pub module

import model { Bin, Die, Flaw, Location, Outcome, Program, Record, TestIndex }
import ./lines { Vocabulary }

// A log that can't be audited at all. A problem with just one die is a `Flaw` in its record.
pub data BadLog { line: Size?, message: Text }

// A die whose DIE line has been read, but not yet its BIN line.
type OpenDie {
  die: Die,
  location: Location,
  failures: List<TestIndex> = [],
  first_flaw: (Flaw, Location)? = none,
}

// What's known of the log that's being read. None of it carries over to the next.
type Log {
  location: Location,
  lot: Text = "",
  wafer: Text = "",
  open: OpenDie? = none,
  has_dies: Bool = false,
}

pub type Scanner { vocabulary: Vocabulary, log: Log, pub readonly records: List<Record> = [] }

// Returns none if a test's name is empty, or if the names are too large to search for.
pub fn Scanner.new(program: Program) -> Scanner? {
  Scanner {
    vocabulary: try Vocabulary.new(program),
    log: Log { location: Location { log: 0, line: 0 } },
  }
}

pub fn Scanner.add_line(edit self, bytes: [u8]) fails BadLog {
  @log.location.line += 1
  here = @log.location

  // Logs that were joined into one file can have a byte-order mark where each of them began.
  line = @vocabulary.classify(bytes.strip_prefix("\u{feff}") else bytes) catch keyword {
    fail BadLog { line: here.line, message: keyword.expected }
  }

  match line {
    :lot(id) => {
      @close_die(none)
      @log.lot = id
    }
    :wafer(id) => {
      @close_die(none)
      @log.wafer = id
    }
    :die(x, y) => {
      @close_die(none)
      @log.open = OpenDie { die: Die { lot: @log.lot, wafer: @log.wafer, x, y }, location: here }
      @log.has_dies = true
    }
    :bin(bin) => {
      if @log.open is none { fail outside_a_die("BIN", here) }
      @close_die(bin)
    }
    :failure(test) => {
      edit open = @log.open else fail outside_a_die("FAIL", here)
      open.failures.push(test)
    }
    :unclear(flaw, says_fail) => if edit @log.open is some(open) {
      if open.first_flaw is none { open.first_flaw = (flaw, here) }
    } else if says_fail {
      fail outside_a_die("FAIL", here)
    }
    :other => {}
  }
}

// Any lines that are added after this belong to the next log.
pub fn Scanner.end_log(edit self) fails BadLog {
  // Otherwise a file in another format would pass as a clean audit.
  if not @log.has_dies { fail BadLog { line: none, message: "no DIE line was found" } }

  @close_die(none)
  @log = Log { location: Location { log: @log.location.log + 1, line: 0 } }
}

fn Scanner.close_die(edit self, logged_bin: Bin?) {
  OpenDie { die, location, failures, first_flaw } = @log.open.take() else return
  outcome: Outcome = match (first_flaw, logged_bin) {
    (some((flaw, flawed_line)), _) => :flawed(flaw, flawed_line)
    (none, none) => :flawed(:no_bin, location)
    (none, some(bin)) => :complete(failures, bin)
  }

  @records.push(Record { die, location, outcome })
}

fn outside_a_die(word: Str, location: Location) -> BadLog {
  BadLog {
    line: location.line,
    message: "{word} outside a die's record, which runs from DIE to BIN",
  }
}
