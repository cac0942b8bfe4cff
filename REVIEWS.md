# Reviews

## 2027-01-07
I ran the built program on about 75 small cases: each gap that README.md and NOTES.md name, logs
that were cut and joined, names that look like keywords, spreadsheet exports, links, pipes and a
full disk. A million misbinned dies, 500,000 records of one die, a 60 MB line, 10,000 logs and a
list of 200,000 tests each took about 2 seconds or less, though the last needed 1.6 GB. Two minutes
of generated and damaged inputs found nothing.

In the logs below, `/` stands for a line break.

### Bugs, all since fixed
1. **A record that's cut short in the middle of a line is called correct, and the next die is
   lost.** With `CONT` listed, take `DIE 0 0 / 100 CODIE 1 0 / CONT PASS / BIN 1`, as left by a
   tester that died and then carried on, or by `cat`. Rule 5 says that die 0 0 is never correct, and
   die 1 0 has to be audited or the log refused. The program printed `1 die: 1 correct` and exited
   with 0. Had die 1 0 been misbinned, it would have been listed as die 0 0.
2. **A listed test is taken for a wafer or a lot.** With `WAFER ID` listed, take two wafers whose
   headers name the tests: `WAFER 1 / WAFER ID / DIE 0 0 / BIN 1 / WAFER 2 / WAFER ID / DIE 0 0 /
   BIN 4`. The longest name wins, so the second die is misbinned on wafer 2. The program listed one
   duplicate on a wafer called `ID`, and nothing as misbinned.
3. **A test list is refused for columns that should be ignored.** README.md says that other columns
   are ignored, so `test,low,unit,high,unit,bin` is a good header. The program stopped with "two
   columns have the same name".

### For the owner to decide
Each of these is a wrong answer that's given without warning. I saw them all, and in each the log
could also mean what the program took it to mean.
1. **Should a log with no final line break be trusted?** `DIE 0 0 / BIN 12`, cut off after `BIN 1`,
   is called correct. Calling that last die unchecked would close the gap, at the cost of one
   finding for every whole log that ends without a line break.
2. **How do your testers write a failure?** A die in bin 1 is called correct in spite of `NEW_T NG`,
   `[VDD_LEAK] [F]` or `VDD_LEAK F pass=2`. A real log would settle this.
3. **Can a test's name have a space or a colon in it?** With only `IDD` and `VDD_LEAK` listed,
   `IDD LOW FAIL` and `VDD_LEAK:HI FAIL` count as their failures, so a die can be cleared or blamed
   for the wrong test. Knowing which field holds the name would close the gap.
4. **Can a result come after its die's BIN line?** `DIE 0 0 / BIN 1 / VDD_LEAK FAILED` is called
   correct, though `VDD_LEAK FAIL` there stops the audit. Refusing both would also refuse a footer
   such as `VDD_LEAK failed: 3`.
5. **Do wafer lines have other forms?** `Wafer 2` is ignored, as is `WAFER 2` after a form feed or
   a line that broke off, and `WAFER START` names a wafer. Dies of different wafers then show as
   duplicates, which hides any that are misbinned.

These two are plain to see, but may be unwelcome:

6. A log that's named twice, even through a link, makes all of its dies duplicates.
7. `Stop on fail: off` in a header, or `Pass: 9 Fail: 1` in a footer, stops the audit.

## 2027-01-07, after `--ignore`, `--map`, `--retests` and `--hold-bin`
I ran the built program on about 75 small cases: the gaps that README.md and NOTES.md name, odd
values of N, retests with missing or changed ids, damaged test lists, odd file names, links, pipes
and a full disk. I compared about 18,000 generated maps, with every option, with a model that I
wrote apart from the tests. Bug 1 was the only difference. A million held dies, the same dies
retested or duplicated, 500,000 records of one die and a list of 20,000 tests each took 2 seconds or
less, and under 1 GB. With 200 `--ignore` options, the million dies took 6 seconds.

In the logs below, `/` stands for a line break. The pass bin is 1.

### Bugs
1. **A listed name of several fields loses to a shorter one if the log spaces it differently.** List
   `IDD,3` and then `IDD LOW,6`. Take `DIE 0 0 / IDD PASS / IDD  LOW FAIL / BIN 3`, with two spaces
   or a tab before `LOW`, as in a log with padded columns. README.md says that a name matches whole
   fields, and wins over any shorter name inside it, and this isn't among the cases that it says the
   audit can't see. So the die is misbinned, and belongs in bin 6. At the least it isn't correct.
   The program printed `1 die: 1 correct` and exited with 0.
   - With `BIN 6`, which is right, the die is listed as misbinned, and the map rebins it to 3.
   - With `IDD:LOW` listed in place of `IDD LOW`, `IDD: LOW FAIL` is put down to `IDD` too.
   - `DIE 0 0 / IDD  LOW PASS / IDD LOW PASS / BIN 3` is rebinned to the pass bin, where it should
     be held with no result for `IDD`.

### For the owner to decide
I saw each of these. They follow README.md and NOTES.md, but could ship a bad die or scrap a good
one. Unless a case gives its own list, the list is `CONT,9` and `VDD_LEAK,4`, and `…` stands for a
pass of both.
1. **Should the map move a die from a fail bin to the pass bin?** The gaps that only misled the
   report now overrule a tester that was right. `DIE 0 0 / … / NEW_T NG / BIN 7` gets `rebin` to 1.
   So does a die with `210 NEW_T FAIL` under `--ignore 210`, and one whose only line for a test is
   `VDD_LEAK did not pass` or `VDD_LEAK SKIPPED pass=1`. Holding such dies would close the gap, but
   someone would have to release each one that really is good.
2. **Should `--retests` believe a second record in the same log?** In `LOT A / WAFER 1 / DIE 0 0 /
   CONT FAIL / BIN 9 / Wafer 2 / DIE 0 0 / … / BIN 1`, wafer 1's failed die gets `keep` in bin 1,
   wafer 2 has no row, and the exit code is 0. The same goes for a `WAFER START` after each `WAFER`
   line, and for a `LOT` or `WAFER` line that follows NUL bytes or a Ctrl-Z, as a crash or joined
   DOS files leave. Only `records` shows it.
3. **Should a retest that matches no earlier die be pointed out?** If a die passes on `WAFER 07`,
   and fails in a retest log that says `WAFER 7` or has no ids, it gets two rows. The first still
   has `keep` in bin 1, and the exit code is 0.
4. **Should a list with no tests be refused?** With just the header `test,bin`, the map rebins
   `DIE 0 0 / BIN 4` to 1, since no test lacks a result. A list can also lose rows without warning:
   in a column of notes, one cell that's just `"` joins every row up to the next such cell.
5. **May a test's fail bin be the pass bin?** With `A,1` and `B,3` listed,
   `DIE 0 0 / A FAIL / B FAIL / BIN 3` is rebinned to 1 although it failed B.
6. **Should a gap before the first failure hold a die?** `DIE 0 0 / VDD_LEAK FAIL / BIN 9` is
   rebinned to 4, although `CONT` has no result, and the tester's bin suggests that it failed.
7. **Is every `fail` beside a listed name a failure?** A good die with a line `VDD_LEAK fail=0` or
   `on fail goto CONT` is rebinned as a reject, and `--ignore` can't skip a line that names a test.
8. **Is NOTES.md's open question settled the right way?** Against its ticket, `--hold-bin 99` gives
   `DIE 0 0 / NEW_T FAIL / BIN 1` bin 99 and not 1, and `--hold-bin 1` refuses that map. I don't
   count it as a bug, since the ticket's answer would sort a failed die as good.
