# binaudit

Finds misbinned dies in raw tester datalogs. A die's correct soft bin is the bin of its earliest
failing test in program order, or the pass bin if it failed none. `binaudit` lists each die whose
logged bin disagrees.

Build it with `stet build`, which writes tmp/main, and try it on the sample:

    $ tmp/main --tests examples/tests.csv examples/wafer07.log
    Misbinned
    Lot   Wafer  X  Y  Logged bin  Correct bin  Deciding test  Where
    A123  07     1  0  4           5            VDD_LEAK_HI    examples/wafer07.log:9
    A123  07     2  0  6           9            CONT_OPEN      examples/wafer07.log:14

    Duplicate
    Lot   Wafer  X  Y  Where
    A123  07     3  0  examples/wafer07.log:18, examples/wafer07.log:21

    Unchecked
    Lot   Wafer  X  Y  Reason                                   Where
    A123  07     4  0  the failing test isn't in the test list  examples/wafer07.log:26

    5 dies: 1 correct, 2 misbinned, 1 duplicate, 1 unchecked

Name as many logs as you like, or `-` for standard input. The pass bin is 1, unless you give
`--pass-bin N`. The exit code is 0 if every die is correct, 1 if any is listed, 2 for bad input
and 3 if the report couldn't be written.

## The test list
A CSV file in UTF-8, with a row for each test in execution order. It needs a header with the
columns `test` and `bin` (the test's fail bin). Other columns are ignored.

## The datalogs
| Line | Meaning |
|-|-|
| `LOT A123`, `WAFER 07` | Optional. They apply to the dies that follow in the same file. |
| `DIE X=3 Y=-4` or `DIE 3 -4` | Begins a die's record. |
| `210 VDD_LEAK_HI 14.2 uA FAIL` | A result: any line with a test's name and `PASS` or `FAIL`, in any order. `Pass`, `pass`, `Fail` and `fail` work too. |
| `BIN 4` | The soft bin that the tester assigned. Ends the record. |

Other lines are ignored. Fields are separated by spaces, tabs or any of `, ; : = | "`. A test's name
matches only whole fields, case included. It may span several, as `IDD LOW` does, and then wins over
any shorter name inside it.

A die is **unchecked** if its record has no `BIN` line, a failing line that names no listed test or
several, a listed test with no result, or a line with both results. So is one whose record mentions
a failure in some other way, as `NEW_T FAILED` and `[VDD_LEAK] [FAIL]` do. On a line with no result,
the letters `fail` are enough for that, in any case. On a line that passes, it takes the word `fail`
or `failed` outside a listed name, so `FAIL_COUNT=0 PASS` still passes.

A malformed `LOT`, `WAFER`, `DIE` or `BIN` line, a `FAIL` or `BIN` outside a record, or a log with
no dies stops the audit.

## What's proved
These hold for the records that were read from the logs:
- A die's correct bin is that of its earliest failure in program order, however its failures were
  ordered in the log, and the pass bin if it has none.
- Every die gets exactly one verdict. It's "duplicate" exactly when the die has several records.
- A die with one complete record is called misbinned exactly when its bins differ, and the verdict
  has both bins and the deciding test. A die with one flawed record is called unchecked.
- A die that failed a test but was logged in the pass bin is never called correct, provided that no
  test's fail bin is the pass bin.

## What's only tested
Reading the test list, scanning the logs (which includes matching names in full and spotting flawed
records), laying out the report and the exit codes. Name matching and whole audits are compared with
plain models, and a script checks every row for a lot of 100,000 dies. Measured by hand, a million
dies in 600 MB of logs took 6 seconds and 600 MB of memory.
