// What the records have to be, given the lines that were read. The claims in datalog.stet use
// these.
part of datalog

pub type Line = lines.Line

// A line that was read. `line` is none at the end of a log.
pub data Entry { line: Line?, location: Location }

pub spec fn is_die_line(entry: Entry) -> Bool { entry.line is some(:die(_, _)) }

pub spec fn ends_record(entry: Entry) -> Bool {
  entry.line is none | some(:lot(_)) | some(:wafer(_)) | some(:die(_, _)) | some(:bin(_))
}

spec fn needs_record(line: Line) -> Bool { line is :failure(_) | :unclear(_, true) | :bin(_) }

spec fn die_lines(entries: [Entry]) -> [Int] {
  range_list(0, entries.size).filter(at => is_die_line(entries[at]))
}

spec fn current_lot(entries: [Entry]) -> Str {
  last = entries.last() else return ""
  match last.line {
    none => ""
    some(:lot(id)) => id
    else => current_lot(entries[..entries.size - 1])
  }
}

spec fn current_wafer(entries: [Entry]) -> Str {
  last = entries.last() else return ""
  match last.line {
    none => ""
    some(:wafer(id)) => id
    else => current_wafer(entries[..entries.size - 1])
  }
}

// Whether the entry at `start` is this die's DIE line.
spec fn begins_at(die: Die, location: Location, entries: [Entry], start: Int) -> Bool {
  0 <= start < entries.size
    and entries[start].line == :die(die.x, die.y)
    and entries[start].location == location
    and die.lot == current_lot(entries[..start])
    and die.wafer == current_wafer(entries[..start])
}

// Whether the record that begins at `start` hasn't ended before `end`.
spec fn runs_to(entries: [Entry], start: Int, end: Int) -> Bool {
  0 <= start < end <= entries.size and every at in start + 1..end { not ends_record(entries[at]) }
}

spec fn failures_in(body: [Entry]) -> [TestIndex] {
  body.filter_map(entry => if entry.line is some(:failure(test)) { test } else { none })
}

spec fn results_in(body: [Entry]) -> [TestIndex] {
  body.filter_map(entry => if entry.line is some(:pass(test) | :failure(test)) {
    test
  } else {
    none
  })
}

// Whether `covered` is the earliest test that isn't among the results.
spec fn is_first_gap(covered: Size, results: [TestIndex]) -> Bool {
  not results.has(covered) and every test in 0..covered { results.has(test) }
}

spec fn first_flaw_in(body: [Entry]) -> (Flaw, Location)? {
  body
    .filter_map(entry => if entry.line is some(:unclear(flaw, _)) {
      (flaw, entry.location)
    } else {
      none
    })
    .first()
}

spec fn bin_on(entry: Entry) -> Bin? {
  if entry.line is some(:bin(bin)) { bin } else { none }
}

// `body` is what comes between a record's DIE line and `last`, which ends it.
spec fn has_outcome_of(record: Record, body: [Entry], last: Entry) -> Bool {
  if first_flaw_in(body) is some((flaw, location)) {
    return record.outcome == :flawed(flaw, location, bin_on(last))
  }

  bin = bin_on(last) else return record.outcome == :flawed(:no_bin, record.location, none)
  record.outcome is :complete(failures, logged_bin, covered)
    and failures == failures_in(body)
    and logged_bin == bin
    and is_first_gap(covered, results_in(body))
}

spec fn ends_at(record: Record, entries: [Entry], start: Int, end: Int) -> Bool {
  end < entries.size
    and runs_to(entries, start, end)
    and ends_record(entries[end])
    and has_outcome_of(record, entries[start + 1..end], entries[end])
}

spec fn is_record_at(record: Record, entries: [Entry], start: Int) -> Bool {
  begins_at(record.die, record.location, entries, start)
    and any end in 0..entries.size { ends_at(record, entries, start, end) }
}

spec fn is_open_at(open: OpenDie, entries: [Entry], start: Int) -> Bool {
  begins_at(open.die, open.location, entries, start)
    and runs_to(entries, start, entries.size)
    and open.failures == failures_in(entries[start + 1..])
    and open.results == results_in(entries[start + 1..])
    and open.first_flaw == first_flaw_in(entries[start + 1..])
}

// Each DIE line has exactly one record, in order, though the last may still be open.
spec fn accounts_for(records: [Record], open: OpenDie?, entries: [Entry]) -> Bool {
  starts = die_lines(entries)
  starts.size == records.size + (if open is none { 0 } else { 1 })
    and (every at, record in records { is_record_at(record, entries, starts[at]) })
    and if open is some(die) { is_open_at(die, entries, starts[records.size]) }
}

// Whether the next line would be inside a die's record.
spec fn is_in_record(entries: [Entry]) -> Bool {
  last = entries.last() else return false
  if ends_record(last) { is_die_line(last) } else { is_in_record(entries[..entries.size - 1]) }
}

spec fn has_no_strays(entries: [Entry]) -> Bool {
  every at, entry in entries {
    if entry.line is some(line) and needs_record(line) { is_in_record(entries[..at]) }
  }
}

// Whether the entry at `at` says that a die failed, or may have.
spec fn is_trouble(entries: [Entry], at: Int) -> Bool {
  0 <= at < entries.size and match entries[at].line {
    some(:failure(_)) => true
    some(:unclear(_, says_fail)) => says_fail or is_in_record(entries[..at])
    else => false
  }
}

// Whether the record has the entry among its failures, or else is flawed.
spec fn takes_note(record: Record, entry: Entry) -> Bool {
  if record.outcome is :complete(failures, _, _) {
    entry.line is some(:failure(test)) and failures.has(test)
  }
}

// Whether the entry at `at` is noted in the record of the DIE line that it comes under.
spec fn is_noted(records: [Record], entries: [Entry], at: Int) -> Bool {
  any start in 0..at {
    runs_to(entries, start, at + 1) and records.any(record => {
      begins_at(record.die, record.location, entries, start) and takes_note(record, entries[at])
    })
  }
}
