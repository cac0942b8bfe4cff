# binaudit

`binaudit` finds misbinned dies in raw tester datalogs. It's for product engineers on a wafer test
floor, where a test program that's patched in the middle of a lot can leave dies in the wrong bins.

A die's **correct bin** is the bin of its earliest failing test in program order, or the pass bin if
it failed none. `binaudit` lists each die whose logged soft bin disagrees. It can also print a map
that gives every die's final bin.

## Running an audit
Build the program with `stet build`, which writes tmp/main. An audit needs a test list, which gives
the tests in execution order with their fail bins, and at least one log:

    $ cat examples/tests.csv
    test,bin
    CONT_OPEN,9
    VDD_LEAK,4
    VDD_LEAK_HI,5
    SCAN_CHAIN,6
    $ cat examples/wafer07.log
    LOT A123
    WAFER 07
    DIE X=0 Y=0
      100 CONT_OPEN    0.61 V   PASS
      200 VDD_LEAK     1.2 uA   PASS
      210 VDD_LEAK_HI  3.0 uA   PASS
      300 SCAN_CHAIN            PASS
    BIN 1
    DIE X=1 Y=0
      100 CONT_OPEN    0.60 V   PASS
      200 VDD_LEAK     1.9 uA   PASS
      210 VDD_LEAK_HI  14.2 uA  FAIL
    BIN 4
    DIE X=2 Y=0
      300 SCAN_CHAIN            FAIL
      100 CONT_OPEN    1.80 V   FAIL
    BIN 6
    DIE X=3 Y=0
      100 CONT_OPEN    1.75 V   FAIL
    BIN 9
    DIE X=3 Y=0
      100 CONT_OPEN    0.62 V   PASS
    BIN 1
    DIE X=4 Y=0
      100 CONT_OPEN    0.59 V   PASS
      220 VDD_LEAK_LO  8.8 uA   FAIL
    BIN 4
    $ tmp/main --tests examples/tests.csv examples/wafer07.log
    Misbinned
    Lot   Wafer  X  Y  Logged bin  Correct bin  Deciding test  Where
    A123  07     1  0  4           5            VDD_LEAK_HI    examples/wafer07.log:9
    A123  07     2  0  6           9            CONT_OPEN      examples/wafer07.log:14

    Duplicate
    Lot   Wafer  X  Y  Where
    A123  07     3  0  examples/wafer07.log:18, examples/wafer07.log:21

    Unchecked
    Lot   Wafer  X  Y  Reason                                   Where
    A123  07     4  0  the failing test isn't in the test list  examples/wafer07.log:26

    5 dies: 1 correct, 2 misbinned, 1 duplicate, 1 unchecked

A die's **record** is the lines from its `DIE` line to its `BIN` line. The report only counts the
correct dies, and lists each of the others once:
- A **misbinned** die was logged in the wrong bin. Die 2 0 logged `SCAN_CHAIN` first, but
  `CONT_OPEN` comes earlier in the program, so that test decides.
- A **duplicate** has several records with the same lot, wafer and coordinates, whichever logs
  they're in. That includes a deliberate retest, and every die of a log that's named twice, even
  through a link.
- An **unchecked** die has a flaw in its record, so the audit can't tell whether its bin is right.

Before you rely on a clean report, read "What the audit can't see".

Name as many logs as you like, or `-` for standard input. The pass bin is 1, unless you give
`--pass-bin N`. Giving `--tests`, `--pass-bin` or `--hold-bin` twice is bad input, even with the
same value, and so is giving `--retests` or `--hold-bin` without `--map`.

| Exit code | Meaning |
|-|-|
| 0 | Every die is correct, or with `--map` every die keeps its bin. |
| 1 | The report lists a die, or the map rebins or holds one. |
| 2 | The input is bad, so the audit stopped and printed no report or map. |
| 3 | The report or the map couldn't be written. |

## The test list
The list is a CSV file in UTF-8, with a row for each test. It needs a header with the columns `test`
and `bin`, and other columns are ignored.

Names and logs are both read as **fields**, which are separated by spaces, tabs, form feeds or any
of `, ; : = | "`. A name may have several fields, as `IDD LOW` does, and output shows it as it's
listed. The list is refused if a name has no field, has the same fields as an earlier one, as
`IDD:LOW` has after `IDD LOW`, or is just one field that's a keyword or a result, such as `BIN` or
`FAIL:`.

Tests may share a bin, and it may be the pass bin. If such a test is a die's earliest failure, the
die's correct bin is the pass bin, whatever else it failed.

**Careful: a list can be short of tests without warning.** One with no tests at all is accepted. And
in a column of notes, a cell that's just `"` swallows every row up to the next such cell.

## The datalogs
A log is text with the lines below, and other lines are ignored. A tester that writes another format
needs a converter. `LOT`, `WAFER`, `DIE` and `BIN` are the **keywords**.

| Line | Meaning |
|-|-|
| `LOT A123`, `WAFER 07` | These are optional, and apply to the dies that follow in the same file. A new lot keeps the last wafer id until a `WAFER` line changes it. |
| `DIE X=3 Y=-4` or `DIE 3 -4` | This begins a die's record. |
| `210 VDD_LEAK_HI 14.2 uA FAIL` | A result is any line with a test's name and `PASS` or `FAIL`, in any order. `Pass`, `pass`, `Fail` and `fail` work too. |
| `BIN 4` | This is the soft bin that the tester assigned. It ends the record, so the die's results have to come before it. |

A line ends with a line feed or a carriage return, and either counts in line numbers. But any run of
carriage returns just before a line feed makes one line end with it. A form feed doesn't end a line.

A test's name matches only whole fields, case included, and wins over any shorter name inside it. It
matches wherever its fields come in a row, whatever separators the list or the log has around them,
so `IDD  LOW` and `IDD: LOW` are both the test `IDD LOW`.

`Pass/Fail`, as a whole field and in any case, is neither a result nor a mention of a failure. The
rest of its line is read as usual, so `VDD_LEAK Pass/Fail: PASS` passes.

### What makes a die unchecked
Each of these is a **flaw** in a record:
- It has no `BIN` line.
- A failing line names no listed test, or names several.
- A line names a listed test and has neither PASS nor FAIL, or any line has both.
- A line mentions a failure in some other way, as `NEW_T FAILED` and `[VDD_LEAK] [FAIL]` do. On a
  line with no result, the letters `fail` are enough for that, in any case, even in a harmless
  `Failures: 0`. On a line that passes, it takes the word `fail` or `failed` outside a listed name,
  so `FAIL_COUNT=0 PASS` still passes.

### What stops the audit
Each of these is bad input:
- A log has no dies, a keyword's line is malformed, or a `FAIL` or `BIN` is outside a record.
- A line inside a record ends with a `DIE` line, as `200 VDD_LEDIE 3 4` and even a harmless
  `next DIE 3 4` do. The log may have broken off there and gone on with another die.
- A log has a NUL byte anywhere in it. That usually means that some or all of it is in UTF-16, which
  has to be converted to UTF-8 first.

### Skipping harmless lines
Nothing in a log tells the harmless `failing pins: IO3` from `Failing test: NEW_T`. So if a note
makes dies unchecked, a header or a footer stops the audit, or `WAFER START` is taken for a wafer,
give the start of that line to `--ignore TEXT`, as many times as you need. This log has all of
those:

    $ tmp/main --tests examples/tests.csv --ignore "failing pins" --ignore "Stop on fail" \
        --ignore "Pass:" --ignore "WAFER START" examples/wafer08.log
    Misbinned
    Lot   Wafer  X  Y  Logged bin  Correct bin  Deciding test  Where
    A123  08     1  0  4           9            CONT_OPEN      examples/wafer08.log:9

    2 dies: 1 correct, 1 misbinned, 0 duplicate, 0 unchecked

TEXT needs at least one field. A line matches if those are its first fields, in order and in full,
case included. The separators don't matter, so `failing pins` matches `  failing  pins: IO3`, but
not `failing pins2` or `no failing pins`.

A line that matches is skipped. It makes no die unchecked, doesn't stop the audit and names no lot
or wafer, but it still counts in line numbers. These are read as usual, even if they match:
- A line with a NUL byte.
- A well-formed `DIE` or `BIN` line.
- Inside a record, a line that names a listed test, has a keyword as its first field, or ends with a
  `DIE` line. Outside a record, even a tally such as `Total VDD_LEAK FAIL 3` can be skipped.

**Careful: `--ignore` can hide the failure of a test that isn't listed.** With `--ignore 210`, the
line `210 NEW_T FAIL` is skipped, and its die can be called correct or kept in the pass bin. So give
as much of the harmless line as you can.

## The bin map
`--map` prints a CSV file in place of the report, with a row for every die, in the order in which
they were first logged. Each die keeps its bin, is rebinned, or is held for someone to look at:

    $ tmp/main --tests examples/tests.csv --map examples/wafer07.log
    lot,wafer,x,y,records,logged_bin,bin,action,reason,where
    A123,07,0,0,1,1,1,keep,,examples/wafer07.log:3
    A123,07,1,0,1,4,5,rebin,VDD_LEAK_HI,examples/wafer07.log:9
    A123,07,2,0,1,6,9,rebin,CONT_OPEN,examples/wafer07.log:14
    A123,07,3,0,2,,,hold,duplicate,"examples/wafer07.log:18, examples/wafer07.log:21"
    A123,07,4,0,1,4,,hold,the failing test isn't in the test list,examples/wafer07.log:26

A die is judged by its **standing record**, which is its only one, or the one that `--retests`
picks. `records` is how many it has, and `logged_bin` is the standing record's `BIN`, if there is
one. `bin` is the correct bin, and is empty for a held die. An unnamed lot or wafer is empty too.
The first of these that applies gives the rest:

| If | `action` | `reason` | `where` |
|-|-|-|-|
| No record stands | `hold` | `duplicate` | Every record |
| The report would call the record unchecked | `hold` | As in the report | As in the report |
| The correct bin is the pass bin, but a listed test has no result | `hold` | `no result for NAME`, the earliest in program order | The `DIE` line |
| The logged bin is correct | `keep` | The deciding test, if any | The `DIE` line |
| The correct bin is the pass bin | `hold` | `the tester didn't pass it` | The `DIE` line |
| Otherwise | `rebin` | The deciding test | The `DIE` line |

Lines end with a line feed, and a cell is quoted only if it has a comma, a double quote or a line
break.

A test has a result if a line in the record says PASS or FAIL, and names that test and no other
listed one. So **with a log of failures alone, the map holds every good die.** The report doesn't
look for missing results, so it can call a die correct that the map holds. A die whose correct bin
isn't the pass bin needs no other results, since testers stop at a failure. So it can be kept or
rebinned even if a test before its deciding one has no result.

**The map never moves a die into the pass bin,** since no log shows every reason for a reject. That
goes for a die whose deciding test has the pass bin, too. The report still lists such a die as
misbinned. A good die that was rejected by mistake needs a retest, or a release by hand.

### Retests
With `--map --retests`, a die's last record stands. Order is by log, as you name them, and then by
line, so name the retests last. Here die 2 0 passes every test in the second log:

    $ tmp/main --tests examples/tests.csv --map --retests examples/wafer07.log examples/retest07.log
    lot,wafer,x,y,records,logged_bin,bin,action,reason,where
    A123,07,0,0,1,1,1,keep,,examples/wafer07.log:3
    A123,07,1,0,1,4,5,rebin,VDD_LEAK_HI,examples/wafer07.log:9
    A123,07,2,0,2,1,1,keep,,examples/retest07.log:3
    A123,07,3,0,2,1,,hold,no result for VDD_LEAK,examples/wafer07.log:21
    A123,07,4,0,1,4,,hold,the failing test isn't in the test list,examples/wafer07.log:26

Earlier records count only in `records`. Their failures, passes, flaws and bins are forgotten, so a
retest has to run every test for its die to get the pass bin. A die that lacks a lot or a wafer id
stays a duplicate, since its records may be from different wafers.

**Careful: `--retests` trusts the lot and wafer ids.** If a `WAFER` line is missed, or every wafer's
is followed by a `WAFER START` that you don't `--ignore`, one wafer's dies are taken for retests of
another's, even within one log. A retest that matches no earlier die, as when its log says `WAFER 7`
for `WAFER 07` or has no ids, gets its own row, and the earlier row stays as it was. So check that
`records` is what you expect.

### A bin for every die
A map can only be loaded for sorting if every die has a bin. With `--map --hold-bin N`, each held
die is parked in one:

    $ tmp/main --tests examples/tests.csv --map --hold-bin 99 examples/wafer07.log
    lot,wafer,x,y,records,logged_bin,bin,action,reason,where
    A123,07,0,0,1,1,1,keep,,examples/wafer07.log:3
    A123,07,1,0,1,4,5,rebin,VDD_LEAK_HI,examples/wafer07.log:9
    A123,07,2,0,1,6,9,rebin,CONT_OPEN,examples/wafer07.log:14
    A123,07,3,0,2,,99,hold,duplicate,"examples/wafer07.log:18, examples/wafer07.log:21"
    A123,07,4,0,1,4,4,hold,the failing test isn't in the test list,examples/wafer07.log:26

A held die stays in its `logged_bin`, which needn't follow first-fail order. If it has none, as with
a duplicate or a record with no `BIN` line, it gets N, which is a whole number of 0 or more and may
be a test's fail bin. No other cell changes, so the action is still `hold`.

**A held die is never parked in the pass bin,** where it would be sorted as good. One that was
logged there gets N. If N is itself the pass bin and a held die would get it, that's bad input.

## What the audit can't see
The report can call a die correct, and the map can give it a wrong bin, in any of these cases:
- A failure is on a line with no mention of one and no listed name as a field, such as `NEW_T NG`,
  `NEW_T Pass/Fail: F` or `[VDD_LEAK] [F]`.
- A failure is on a line that says `PASS` and not the word `fail` or `failed`. So
  `VDD_LEAK F pass=2`, `VDD_LEAK did not pass` and `VDD_LEAK SKIPPED pass=1` all count as passes.
- A harmless line has the field `fail` and a listed name, as `VDD_LEAK fail=0` and
  `on fail goto CONT_OPEN` do. It counts as that test's failure, and `--ignore` can't skip it.
- A failure comes after the die's `BIN` line and isn't written as `FAIL`, as in `VDD_LEAK FAILED`.
- An unlisted test's line names one listed test. With only `IDD` listed, `IDD LOW FAIL` counts as a
  failure of `IDD`, and the map counts `IDD LOW PASS` as a result for `IDD`.
- Tests are listed by number, so that a measured value reads as a name. With `100` and `200` listed,
  `300 100 mV FAIL` counts as a failure of `100`, and `100 200 mV PASS` is a result for neither.
- A log is cut off between two records, or inside its last bin number, so that `BIN 12` reads as
  `BIN 1`. A record only counts as cut short if it has no `BIN` line, and a log with no final line
  break is trusted.

Dies can also be lost, or put on the wrong wafer:
- Foreign text that has no NUL byte may be passed over, along with any dies in it, if it's joined to
  a good log.
- Outside a record, a `DIE` line that's stuck to the end of a line that broke off is missed. If its
  record has no `BIN` line and no `FAIL` either, that die is left out.
- A `LOT` or `WAFER` line is missed if it's written another way, as `Wafer 2` is, or is stuck to the
  end of a line that broke off, or to the Ctrl-Z that ends a DOS file. The dies after it stay in the
  lot and wafer before, where they may show as duplicates, which hides any that are misbinned.

## What's proved
The compiler proves the rules below for every input, where a test would only try some. A log's lines
are read into records, and the report and the map are made from those. Each step is proved for what
the step before gave it, so no proof closes a gap under "What the audit can't see".

Indexes and sums that aren't proved safe are checked at run time, so a bug there would stop the
audit with a panic. The proofs are about calls that don't panic.

**The test list.** In one that's accepted, every name has a field, and no two have the same fields.

**Names.** A name only matches with a separator or an end of the line on each side. The other rules
for names and lines assume that the search finds just the names whose fields come in a row, whatever
separates them, which is only tested. Given that, the longest name wins: no match is inside a longer
name on that line, and a name is only passed over if it's inside a match.

**Lines.** These rules, and those for records, are about the lines that `--ignore` doesn't skip.
- Only a line that begins with a keyword is read as that keyword's line. Such a line is never read
  as anything else, unless the keyword is part of a test's name.
- A listed name, such as `WAFER ID`, is never read as a `LOT` or `WAFER` line.
- Unless it's a keyword's line, a line that says FAIL is a failure of the one listed test that it
  names. If it names none or several, or also says PASS, it's a flaw.
- A line is only a test's pass if it says PASS and not FAIL, and names that test and no other listed
  one. Such a line always is one, unless it begins with a keyword or has the letters `fail`. With
  those letters it's a pass or a flaw, and which one is only tested.
- Inside a record, a line that names a listed test or has the letters `fail` is only passed over if
  it says PASS.
- The field `Pass/Fail` never counts as a mention of a failure.

**`--ignore`.**
- A line is skipped exactly when it matches and isn't one of the exceptions under "Skipping harmless
  lines". Then it only counts in the line numbers. Any other line is read as it is without the
  option.
- Whatever is ignored, no well-formed `DIE` or `BIN` line is skipped. Inside a record, nor is a
  listed test's failure, a `LOT` or `WAFER` line, or a line that's seen to end with a `DIE` line.
- Whatever is ignored, a line with a NUL byte stops the audit.

**Records.**
- Each `DIE` line gives exactly one record, with that line's coordinates and place, and the lot and
  wafer that its own log last named.
- A record has the bin of its own `BIN` line. It's flawed exactly when it has no `BIN` line or one
  of its lines is a flaw. Of several flaws, it keeps the first.
- A record that isn't flawed has exactly its own failures. Its earliest test with no result is found
  from its own lines alone.
- No result of FAIL is lost. It's among its record's failures, or that record is flawed, or it stops
  the audit. But `WAFER FAIL` and `LOT FAIL` give an id, and not a result. A failure that's written
  another way is only noticed inside a record.

**Verdicts.**
- A die's correct bin is that of its earliest failure in program order, however its failures were
  ordered in the log, and the pass bin if it has none.
- Every die gets exactly one verdict. It's "duplicate" exactly when the die has several records.
- A die with one record is called unchecked if that's flawed. Otherwise it's called misbinned
  exactly when its bins differ, and the verdict has both bins and the deciding test.
- A die that failed a test but was logged in the pass bin is never called correct, provided that no
  test's fail bin is the pass bin.

**The report.** The proof stops at the cells that are handed to the library that lines them up.
- Each die that isn't correct has exactly one row, in its verdict's section, and there are no other
  rows. The row has the die's own bins and deciding test, or its reason, and its line numbers.
- The last line's counts are those of the rows and of the correct dies, and add up to its total.

**The map.** The proof stops at the cells, before they're quoted and joined.
- Every die has exactly one row, and there are no other rows. Its cells are as "The bin map"
  describes. So unless the die is held, its bin follows first-fail order on its standing record
  alone.
- With `--hold-bin`, every row has a number in `bin`, and no cell changes but a held die's `bin`.
- A die only gets the pass bin if its last record was logged in it, is whole, has no flaw and has a
  result for every listed test. It has no failure either, provided that no test's fail bin is the
  pass bin.
- No map that's written has a held die in the pass bin. If N is the pass bin, that's checked on each
  run, and the map may be refused.

**The output.** What's written is that report, or with `--map` that map. If the write fails, the
exit code is 3. Otherwise it's 0 or 1. For the report, it's 0 exactly when every die has one record,
with no flaw and the right bin, and for the map, exactly when every action is `keep`.

## What's only tested
No proof covers these jobs, so they rest on tests alone:
- That the search finds just the names that are there, however they're spaced. That covers both the
  search library and the code that calls it. It's compared with a slow search, with every separator.
- Reading the test list, including its order, its bins and the names that are reserved.
- Splitting a log into lines and dropping its byte-order marks, including that LF, CRLF and CR line
  ends give the same answer.
- Splitting a name or an `--ignore` TEXT into fields.
- Reading the options, and refusing a repeated one.
- Handing the options and each log's lines and name to the proved code, and handing the records on
  to the report or the map. That includes keeping the logs in order, which decides the record that
  stands with `--retests`.
- Reading the ids and numbers on `LOT`, `WAFER`, `DIE` and `BIN` lines.
- Spotting the word `fail` or `failed` on a line that says PASS, and a `DIE` line at the end of
  another line.
- That good input is accepted, that a log with no dies isn't, the error messages, and exit code 2.
- The map's header, quoting and commas, and the order of its rows.
- That `--retests` and `--hold-bin` need `--map`, and that a map is only refused for its hold bin if
  a held die would get the pass bin.
- The report's headings and padding, and that `main` exits with the code that was worked out.

Whole audits and maps are compared with plain models, and audits with `--ignore` with an audit of
the same log with the skipped lines left blank. Scripts check every row of the report for a lot of
100,000 dies, and of the map for a retested lot of 50,000 dies and 300 tests.

## Time and memory
Measured by hand, an audit of a million dies in 600 MB of logs took 3 seconds and 630 MB of memory,
and a map of 50,000 dies of 300 tests, in 360 MB, took 3 seconds and 40 MB. A very large test list
needs more: 100,000 names of 100 characters took 2.2 GB.
