# Reviews

## 2027-01-07
I ran the built program on about 75 small cases: each gap that README.md and NOTES.md name, logs
that were cut and joined, names that look like keywords, spreadsheet exports, links, pipes and a
full disk. A million misbinned dies, 500,000 records of one die, a 60 MB line, 10,000 logs and a
list of 200,000 tests each took about 2 seconds or less, though the last needed 1.6 GB. Two minutes
of generated and damaged inputs found nothing.

In the logs below, `/` stands for a line break.

### Bugs, all since fixed
1. **A record that's cut short in the middle of a line is called correct, and the next die is
   lost.** With `CONT` listed, take `DIE 0 0 / 100 CODIE 1 0 / CONT PASS / BIN 1`, as left by a
   tester that died and then carried on, or by `cat`. Rule 5 says that die 0 0 is never correct, and
   die 1 0 has to be audited or the log refused. The program printed `1 die: 1 correct` and exited
   with 0. Had die 1 0 been misbinned, it would have been listed as die 0 0.
2. **A listed test is taken for a wafer or a lot.** With `WAFER ID` listed, take two wafers whose
   headers name the tests: `WAFER 1 / WAFER ID / DIE 0 0 / BIN 1 / WAFER 2 / WAFER ID / DIE 0 0 /
   BIN 4`. The longest name wins, so the second die is misbinned on wafer 2. The program listed one
   duplicate on a wafer called `ID`, and nothing as misbinned.
3. **A test list is refused for columns that should be ignored.** README.md says that other columns
   are ignored, so `test,low,unit,high,unit,bin` is a good header. The program stopped with "two
   columns have the same name".

### For the owner to decide
Each of these is a wrong answer that's given without warning. I saw them all, and in each the log
could also mean what the program took it to mean.
1. **Should a log with no final line break be trusted?** `DIE 0 0 / BIN 12`, cut off after `BIN 1`,
   is called correct. Calling that last die unchecked would close the gap, at the cost of one
   finding for every whole log that ends without a line break.
2. **How do your testers write a failure?** A die in bin 1 is called correct in spite of `NEW_T NG`,
   `[VDD_LEAK] [F]` or `VDD_LEAK F pass=2`. A real log would settle this.
3. **Can a test's name have a space or a colon in it?** With only `IDD` and `VDD_LEAK` listed,
   `IDD LOW FAIL` and `VDD_LEAK:HI FAIL` count as their failures, so a die can be cleared or blamed
   for the wrong test. Knowing which field holds the name would close the gap.
4. **Can a result come after its die's BIN line?** `DIE 0 0 / BIN 1 / VDD_LEAK FAILED` is called
   correct, though `VDD_LEAK FAIL` there stops the audit. Refusing both would also refuse a footer
   such as `VDD_LEAK failed: 3`.
5. **Do wafer lines have other forms?** `Wafer 2` is ignored, as is `WAFER 2` after a form feed or
   a line that broke off, and `WAFER START` names a wafer. Dies of different wafers then show as
   duplicates, which hides any that are misbinned.

These two are plain to see, but may be unwelcome:

6. A log that's named twice, even through a link, makes all of its dies duplicates.
7. `Stop on fail: off` in a header, or `Pass: 9 Fail: 1` in a footer, stops the audit.

## 2027-01-07, after `--ignore`, `--map`, `--retests` and `--hold-bin`
I ran the built program on about 75 small cases: the gaps that README.md and NOTES.md name, odd
values of N, retests with missing or changed ids, damaged test lists, odd file names, links, pipes
and a full disk. I compared about 18,000 generated maps, with every option, with a model that I
wrote apart from the tests. Bug 1 was the only difference. A million held dies, the same dies
retested or duplicated, 500,000 records of one die and a list of 20,000 tests each took 2 seconds or
less, and under 1 GB. With 200 `--ignore` options, the million dies took 6 seconds.

In the logs below, `/` stands for a line break. The pass bin is 1.

### Bugs, all since fixed
1. **A listed name of several fields loses to a shorter one if the log spaces it differently.** List
   `IDD,3` and then `IDD LOW,6`. Take `DIE 0 0 / IDD PASS / IDD  LOW FAIL / BIN 3`, with two spaces
   or a tab before `LOW`, as in a log with padded columns. README.md says that a name matches whole
   fields, and wins over any shorter name inside it, and this isn't among the cases that it says the
   audit can't see. So the die is misbinned, and belongs in bin 6. At the least it isn't correct.
   The program printed `1 die: 1 correct` and exited with 0.
   - With `BIN 6`, which is right, the die is listed as misbinned, and the map rebins it to 3.
   - With `IDD:LOW` listed in place of `IDD LOW`, `IDD: LOW FAIL` is put down to `IDD` too.
   - `DIE 0 0 / IDD  LOW PASS / IDD LOW PASS / BIN 3` is rebinned to the pass bin, where it should
     be held with no result for `IDD`.

### For the owner to decide
I saw each of these. They follow README.md and NOTES.md, but could ship a bad die or scrap a good
one. Unless a case gives its own list, the list is `CONT,9` and `VDD_LEAK,4`, and `…` stands for a
pass of both.
1. **Should the map move a die from a fail bin to the pass bin?** The gaps that only misled the
   report now overrule a tester that was right. `DIE 0 0 / … / NEW_T NG / BIN 7` gets `rebin` to 1.
   So does a die with `210 NEW_T FAIL` under `--ignore 210`, and one whose only line for a test is
   `VDD_LEAK did not pass` or `VDD_LEAK SKIPPED pass=1`. Holding such dies would close the gap, but
   someone would have to release each one that really is good.
2. **Should `--retests` believe a second record in the same log?** In `LOT A / WAFER 1 / DIE 0 0 /
   CONT FAIL / BIN 9 / Wafer 2 / DIE 0 0 / … / BIN 1`, wafer 1's failed die gets `keep` in bin 1,
   wafer 2 has no row, and the exit code is 0. The same goes for a `WAFER START` after each `WAFER`
   line, and for a `LOT` or `WAFER` line that follows NUL bytes or a Ctrl-Z, as a crash or joined
   DOS files leave. Only `records` shows it.
3. **Should a retest that matches no earlier die be pointed out?** If a die passes on `WAFER 07`,
   and fails in a retest log that says `WAFER 7` or has no ids, it gets two rows. The first still
   has `keep` in bin 1, and the exit code is 0.
4. **Should a list with no tests be refused?** With just the header `test,bin`, the map rebins
   `DIE 0 0 / BIN 4` to 1, since no test lacks a result. A list can also lose rows without warning:
   in a column of notes, one cell that's just `"` joins every row up to the next such cell.
5. **May a test's fail bin be the pass bin?** With `A,1` and `B,3` listed,
   `DIE 0 0 / A FAIL / B FAIL / BIN 3` is rebinned to 1 although it failed B.
6. **Should a gap before the first failure hold a die?** `DIE 0 0 / VDD_LEAK FAIL / BIN 9` is
   rebinned to 4, although `CONT` has no result, and the tester's bin suggests that it failed.
7. **Is every `fail` beside a listed name a failure?** A good die with a line `VDD_LEAK fail=0` or
   `on fail goto CONT` is rebinned as a reject, and `--ignore` can't skip a line that names a test.
8. **Is NOTES.md's open question settled the right way?** Against its ticket, `--hold-bin 99` gives
   `DIE 0 0 / NEW_T FAIL / BIN 1` bin 99 and not 1, and `--hold-bin 1` refuses that map. I don't
   count it as a bug, since the ticket's answer would sort a failed die as good.

## 2027-01-07, a second look at the same code
I looked where the last review didn't, with about 110 small cases: line endings, encodings and
control characters, names that are numbers or overlap, repeated and odd options, closed and
non-blocking streams, signals, and the program's own output as a log. I compared about 4,400
generated reports, of 1.5 million dies in all, with a model of my own, and found no difference. They
had up to 5,000 tests, with long, nested and non-ASCII names, and came through a pipe in uneven
pieces. Patterned coordinates, 500,000 wafers and 3 million failures in one record each took under a
second. A list of 100,000 names of about 100 characters took 2 seconds and 2.2 GB. The slowest was
one unlikely line that names `FAIL SAFE` 80,000 times, at 6 seconds.

In the logs below, `/` stands for a line feed, and `<CR>` for a carriage return without one. Unless
a case gives its own list, the list is `CONT,9` and `VDD_LEAK,4`, and `…` stands for a pass of both.
The pass bin is 1.

### Bugs, all since fixed
1. **A lone carriage return puts one test's failure down to another.** Take `DIE 0 0 / CONT PASS /
   testing VDD_LEAK<CR>NEW_T FAIL / BIN 4`, as captured from a console that overwrites a progress
   line. The die is unchecked. README.md doesn't list a carriage return among the separators, so
   either it ends a line, or it's part of a field, and either way the line that fails names no
   listed test. The program printed `1 die: 1 correct` and exited with 0, and the map has `keep`
   with the reason `VDD_LEAK`. With `BIN 7`, the map rebins the die to 4, where it should hold it.
   It takes a log that mixes line endings. The tests treat a carriage return as a separator, so
   README.md may be what's wrong, but then see question 1.

The last review's bug, on a name that the log spaces differently, is still there. It doesn't need a
shorter name in the list, so try these too once it's fixed. Each has two spaces inside the name.
- With only `IDD LOW,3` listed and `--ignore IDD`, `DIE 0 0 / IDD  LOW FAIL / BIN 1` is called
  correct, with exit code 0. By rule 6 that failure can't be skipped, and the die belongs in bin 3.
- With `WAFER ID` listed, `WAFER 1 / WAFER  ID / DIE 0 0 / BIN 1 / WAFER 2 / WAFER  ID / DIE 0 0 /
  BIN 4` gives one duplicate on a wafer called `ID`. The second die is misbinned on wafer 2.

### For the owner to decide
I saw each of these. None breaks a rule in README.md or NOTES.md, but each could mislead.
1. **Should a log be refused if part of it is in another format?** A log that's all UTF-16, or whose
   lines all end in `<CR>`, is refused. Joined to the end of a good log, it can be passed over, and
   its dies are then in neither the report nor the map, with exit code 0. I saw that for
   `DIE 1 0 / CONT FAIL / BIN 1` in UTF-16, and for `Tester 2<CR>DIE 1 0<CR>CONT PASS<CR>BIN 4<CR>`.
   In the same way `loading<CR>WAFER 2` is missed, so with `--retests` wafer 2 replaces wafer 1.
2. **Should a second `--tests` be refused?** It replaces the first without warning, though an
   engineer whose program was patched may well give both lists. `DIE 0 0 / CONT PASS / BIN 4` is
   held with no result for `VDD_LEAK`. Add a second list of just `CONT,9`, and it's rebinned to 1.
   The last `--pass-bin` or `--hold-bin` wins too.
3. **Should a new lot keep the last lot's wafer id?** In `LOT A / WAFER 1 / DIE 5 5 / CONT FAIL /
   BIN 9 / LOT B / DIE 0 0 / CONT FAIL / BIN 9 / DIE 0 0 / … / BIN 1`, lot B names no wafer, but its
   die is put on wafer 1. So `--retests` gives it `keep` in bin 1, with exit code 0. With lot B in a
   file of its own, it's held as a duplicate.
4. **Are tests ever listed by number?** A measured value then reads as a name. With `100,9` and
   `200,4` listed, the unlisted `300 100 mV FAIL` counts as a failure of test 100, and the map
   rebins the die to 9. `100 200 mV PASS` is a result for neither test, so a good die is held.
5. **Should a `DIE` line that's stuck to a broken line stop the audit outside a record too?** If its
   own record is also cut short with no FAIL, as in `BIN 1 / Time 1DIE 1 0 / CONT PASS / DIE 2 0`,
   die 1 0 is left out without warning.
