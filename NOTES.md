# Notes

## Open questions about the spec
None.

## Rules that must always hold
1. A die's correct bin is the bin of its earliest failing test in program order, whatever order the
   failures were logged in. With no failing test, it's the pass bin.
2. The report lists every die whose logged bin disagrees, with both bins and the test that decided,
   and calls no other die misbinned. No die is in it more than once, so one that was logged twice is
   listed as a duplicate, and as nothing else.
3. A test name matches only in full, and the longest name wins: VDD_LEAK never matches inside
   VDD_LEAK_HI. The separators between a name's fields never change which test a line names.
4. A die is never called correct when its record is cut short or has a failure that can't be placed
   on a line that wasn't skipped. README.md lists the cases that the audit can't see.
5. Whatever is ignored, every well-formed DIE line gives one record, with its own BIN line and every
   failure of a listed test in it, and a log with a NUL byte anywhere in it is refused.
6. A log gives the same answer with LF, CRLF or CR line ends.
7. Every die has exactly one row in the map, and is judged by its standing record alone. That's its
   only record, or with `--retests` the last one of a die that has both a lot and a wafer id. Any
   other die has none, and is held as a duplicate.
8. The map gives a die its correct bin or holds it. It gives the pass bin only to a die whose
   standing record was logged in it, is whole, has no flaw, and has a result for every listed test,
   and so never to a held die. `--hold-bin N` fills in the `bin` of every held die, and no other
   cell: with the standing record's logged bin, or with N if there's none or it's the pass bin.

## Other rules
- Lot and wafer ids are compared as text, so wafers `7` and `07` differ. Coordinates and bins are
  compared as numbers, and a bin is 0 or more.
- Dies with no LOT or WAFER line are all in one unnamed lot or wafer, across all logs. The report
  shows it as `-`.
- LOT, WAFER, DIE and BIN count only in capitals, and only at the start of a line.
- A listed name such as `WAFER ID` is that test, and not a WAFER or LOT line. But a well-formed DIE
  or BIN line is always one, even if a test is called `BIN 2`.
- A line doesn't count as ending with a DIE line if that DIE is part of a listed test's name.
- A test that fails and later passes within one record has still failed.
- A test that isn't in the list is ignored if it passes, unless the word `fail` or `failed` is in
  its name, as in `IO.FAIL`.
- Outside a record, a line such as `Failed dies: 3` is ignored. Only the result FAIL stops the
  audit.
- A repeated `--map` or `--retests` is accepted, and counts once.
- In a listed name or a TEXT of `--ignore`, a carriage return separates fields.
- `--ignore` takes the next argument as its TEXT, even one that begins with a dash. A byte-order
  mark at the start of a TEXT is dropped, as it is at the start of a line.
- A record with no BIN line lasts until the next LOT, WAFER or DIE line, so `--ignore` treats a
  footer after it as inside that record.
- An unchecked die is shown with the first flaw in its record.
- Within each section of the report, dies are in the order in which they were first logged.
- A test list is refused if a name has a line feed in it, or the list has two `test` or two `bin`
  columns, or a row with more or fewer cells than the header.
- In the map, a carriage return counts as a line break, so a cell that has one is quoted. Cells are
  otherwise exact: nothing is escaped for a terminal or a spreadsheet.
- If a log's name isn't UTF-8, the map shows each stray byte as a private-use character.
- With `--retests`, a log that's named twice counts as a retest of each of its dies.
