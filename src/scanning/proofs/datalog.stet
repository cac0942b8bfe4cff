// The lemmas behind the scanner's claims. Most show that its records still account for its entries
// after one more.
part of datalog

proof fn die_lines_after(entries: [Entry], next: Entry) {
  claim die_lines(entries + [next])
    == if is_die_line(next) { die_lines(entries) + [entries.size] } else { die_lines(entries) }

  longer = entries + [next]
  prove every n in 0..=entries.size {
    range_list(0, n).filter(at => is_die_line(longer[at]))
      == range_list(0, n).filter(at => is_die_line(entries[at]))
  }

  prove range_list(0, longer.size) == range_list(0, entries.size) + [entries.size]
}

proof fn beginning_stays(die: Die, location: Location, entries: [Entry], start: Int, next: Entry) {
  require begins_at(die, location, entries, start)
  claim begins_at(die, location, entries + [next], start)

  prove (entries + [next])[..start] == entries[..start]
}

proof fn record_stays(record: Record, entries: [Entry], start: Int, next: Entry) {
  require is_record_at(record, entries, start)
  claim is_record_at(record, entries + [next], start)

  beginning_stays(record.die, record.location, entries, start, next)
  longer = entries + [next]
  prove every end in 0..entries.size {
    if ends_at(record, entries, start, end) { ends_at(record, longer, start, end) }
  } by {
    prove longer[start + 1..end] == entries[start + 1..end]
  }
}

// What an entry that doesn't end the record does to an open die.
spec fn takes_in(before: OpenDie, next: Entry, after: OpenDie) -> Bool {
  after.die == before.die
    and after.location == before.location
    and after.failures == before.failures + failures_in([next])
    and after.results == before.results + results_in([next])
    and after.first_flaw == (before.first_flaw else first_flaw_in([next]))
}

proof fn record_goes_on(
  before: OpenDie,
  entries: [Entry],
  start: Int,
  next: Entry,
  after: OpenDie,
) {
  require is_open_at(before, entries, start), not ends_record(next), takes_in(before, next, after)
  claim is_open_at(after, entries + [next], start)

  beginning_stays(before.die, before.location, entries, start, next)
  prove (entries + [next])[start + 1..] == entries[start + 1..] + [next]
}

// What an entry that ends the record makes of an open die.
spec fn closes(open: OpenDie, last: Entry, record: Record) -> Bool {
  record.die == open.die
    and record.location == open.location
    and match (open.first_flaw, last.line) {
      (some((flaw, location)), _) => record.outcome == :flawed(flaw, location, bin_on(last))
      (none, some(:bin(bin))) => record.outcome is :complete(failures, logged_bin, covered)
        and failures == open.failures
        and logged_bin == bin
        and is_first_gap(covered, open.results)
      else => record.outcome == :flawed(:no_bin, open.location, none)
    }
}

proof fn record_ends(open: OpenDie, entries: [Entry], start: Int, last: Entry, record: Record) {
  require is_open_at(open, entries, start), ends_record(last), closes(open, last, record)
  claim is_record_at(record, entries + [last], start)

  beginning_stays(open.die, open.location, entries, start, last)
  prove (entries + [last])[start + 1..entries.size] == entries[start + 1..]
  prove ends_at(record, entries + [last], start, entries.size)
}

spec fn opens(entries: [Entry], next: Entry, open: OpenDie) -> Bool {
  next.line == :die(open.die.x, open.die.y)
    and next.location == open.location
    and open.die.lot == current_lot(entries)
    and open.die.wafer == current_wafer(entries)
    and open.failures.is_empty()
    and open.results.is_empty()
    and open.first_flaw is none
}

proof fn record_begins(entries: [Entry], next: Entry, open: OpenDie) {
  require opens(entries, next, open)
  claim is_open_at(open, entries + [next], entries.size)

  prove (entries + [next])[..entries.size] == entries
}

proof fn after_inner_entry(
  records: [Record],
  before: OpenDie?,
  entries: [Entry],
  next: Entry,
  after: OpenDie?,
) {
  require accounts_for(records, before, entries), not ends_record(next)
  require if before is some(was) {
    after is some(now) and takes_in(was, next, now)
  } else {
    after is none
  }

  claim accounts_for(records, after, entries + [next])

  starts = die_lines(entries)
  die_lines_after(entries, next)
  prove every at, record in records { is_record_at(record, entries + [next], starts[at]) } by {
    record_stays(record, entries, starts[at], next)
  }

  if before is some(was) and after is some(now) {
    record_goes_on(was, entries, starts[records.size], next, now)
  }
}

proof fn after_ending_entry(
  earlier: [Record],
  before: OpenDie?,
  entries: [Entry],
  next: Entry,
  records: [Record],
  after: OpenDie?,
) {
  require accounts_for(earlier, before, entries), ends_record(next)
  require if before is some(was) {
    records.size == earlier.size + 1
      and earlier.is_prefix_of(records)
      and closes(was, next, records[earlier.size])
  } else {
    records == earlier
  }

  require if after is some(now) { opens(entries, next, now) } else { not is_die_line(next) }
  claim accounts_for(records, after, entries + [next])

  starts = die_lines(entries)
  die_lines_after(entries, next)
  prove every at, record in earlier { is_record_at(record, entries + [next], starts[at]) } by {
    record_stays(record, entries, starts[at], next)
  }

  if before is some(was) {
    record_ends(was, entries, starts[earlier.size], next, records[earlier.size])
  }

  if after is some(now) { record_begins(entries, next, now) }
}

// Where the record that's open after these entries began.
spec fn open_start(entries: [Entry]) -> Int {
  claim if is_in_record(entries) {
    runs_to(entries, result, entries.size) and is_die_line(entries[result])
  }

  last = entries.last() else return 0
  if ends_record(last) { entries.size - 1 } else { open_start(entries[..entries.size - 1]) }
}

proof fn die_line_is_listed(entries: [Entry], start: Int) {
  require 0 <= start < entries.size, is_die_line(entries[start])
  claim die_lines(entries).has(start)

  prove range_list(0, entries.size)[start] == start
}

proof fn body_is_noted(record: Record, body: [Entry], last: Entry, at: Int) {
  require has_outcome_of(record, body, last), 0 <= at < body.size
  require body[at].line is some(:failure(_)) | some(:unclear(_, _))
  claim takes_note(record, body[at])
}

proof fn trouble_is_noted(records: [Record], entries: [Entry], at: Int) {
  require accounts_for(records, none, entries), has_no_strays(entries), is_trouble(entries, at)
  claim is_noted(records, entries, at)

  prove is_in_record(entries[..at])

  start = open_start(entries[..at])
  prove runs_to(entries, start, at + 1) and is_die_line(entries[start])
  die_line_is_listed(entries, start)
  index = die_lines(entries).find(start) else return
  record = records[index]
  prove is_record_at(record, entries, start)
  prove every end in 0..entries.size {
    if ends_at(record, entries, start, end) { takes_note(record, entries[at]) }
  } by {
    body_is_noted(record, entries[start + 1..end], entries[end], at - start - 1)
  }

  prove takes_note(record, entries[at])
}
