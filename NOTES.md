# Notes

## Open questions about the spec
None.

## Rules that must always hold
1. A die's correct bin is the bin of its earliest failing test in program order, whatever order the
   failures were logged in. A die with no failing test gets the pass bin, unless the map holds it.
2. Every die whose logged bin disagrees is listed, with both bins and the test that decided. No die
   whose bin agrees is called misbinned.
3. A test name matches only in full, and the longest name wins: VDD_LEAK never matches inside
   VDD_LEAK_HI. The separators between a name's fields never change which test a line names.
4. No die appears in the report more than once. A die that was logged twice is listed there as a
   duplicate, and as nothing else.
5. A die is never called correct when its record is cut short or has a failure that can't be placed
   on a line that wasn't skipped. README.md lists the cases that the audit can't see.
6. Whatever is ignored, every well-formed DIE line gives one record, with its own BIN line and every
   failure of a listed test in it.
7. A line that matches no TEXT of `--ignore` is classified just as it is without the option.
8. The map gives the pass bin only to a die whose standing record was logged in it, is whole, has no
   problem, and has a result for every listed test. A held die never gets it, even with
   `--hold-bin`.
9. Every die has exactly one row in the map. Unless the die is held, its bin follows first-fail
   order on the standing record alone.
10. A die's standing record is its only one. With `--retests`, it's the last one of a die that has
    both a lot and a wafer id. Any other die has none, and the map holds it as a duplicate.
11. With `--hold-bin N`, every row of the map has a number in `bin`. A held die's is its standing
    record's logged bin, or N if there's none or it's the pass bin.
12. `--hold-bin` changes no cell of the map but the `bin` of a held die.
13. A log with a NUL byte anywhere in it is refused, whatever is ignored.
14. A log gives the same answer with LF, CRLF or CR line ends.

## Other rules
- Lot and wafer ids are compared as text, so wafers `7` and `07` differ. Coordinates and bins are
  compared as numbers, and a bin is 0 or more.
- Dies with no LOT or WAFER line are all in one unnamed lot or wafer, across all logs. The report
  shows it as `-`.
- LOT, WAFER, DIE and BIN count only in capitals, and only at the start of a line.
- A listed name such as `WAFER ID` is that test, and not a WAFER or LOT line. But a well-formed DIE
  or BIN line is always one, even if a test is called `BIN 2`.
- Inside a record, even a harmless `next DIE 3 4` stops the audit, since it looks like two records
  that ran together. It doesn't if that DIE is part of a listed test's name.
- A test that fails and later passes within one record has still failed.
- A test that isn't in the list is ignored if it passes, unless the word `fail` or `failed` is in
  its name, as in `IO.FAIL`.
- A listed name may be `Pass/Fail`, or have that field in it, and still matches as any name does.
- Outside a record, a line such as `Failed dies: 3` is ignored. Only the result FAIL stops the
  audit.
- A repeated `--map` or `--retests` is accepted, and counts once.
- In a listed name or a TEXT of `--ignore`, a carriage return separates fields.
- `--ignore` takes the next argument as its TEXT, even one that begins with a dash. A byte-order
  mark at the start of a TEXT is dropped, as it is at the start of a line.
- A record with no BIN line lasts until the next LOT, WAFER or DIE line, so `--ignore` treats a
  footer after it as inside that record.
- An unchecked die is shown with the first problem in its record.
- Within each section of the report, dies are in the order in which they were first logged.
- Tests may share a bin, and it may be the pass bin.
- A test list is refused if a name has a line feed in it, or the list has two `test` or two `bin`
  columns, or a row with more or fewer cells than the header.
- A die that fails a test whose fail bin is the pass bin needs a result for every test too, or the
  map holds it.
- In the map, a carriage return counts as a line break, so a cell that has one is quoted. Cells are
  otherwise exact: nothing is escaped for a terminal or a spreadsheet.
- If a log's name isn't UTF-8, the map shows each stray byte as a private-use character.
- With `--retests`, a log that's named twice counts as a retest of each of its dies.
