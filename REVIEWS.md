# Reviews

## 2027-01-07
I ran the built program on about 75 small cases: each gap that README.md and NOTES.md name, logs
that were cut and joined, names that look like keywords, spreadsheet exports, links, pipes and a
full disk. A million misbinned dies, 500,000 records of one die, a 60 MB line, 10,000 logs and a
list of 200,000 tests each took about 2 seconds or less, though the last needed 1.6 GB. Two minutes
of generated and damaged inputs found nothing.

In the logs below, `/` stands for a line break.

### Bugs, all since fixed
1. **A record that's cut short in the middle of a line is called correct, and the next die is
   lost.** With `CONT` listed, take `DIE 0 0 / 100 CODIE 1 0 / CONT PASS / BIN 1`, as left by a
   tester that died and then carried on, or by `cat`. Rule 5 says that die 0 0 is never correct, and
   die 1 0 has to be audited or the log refused. The program printed `1 die: 1 correct` and exited
   with 0. Had die 1 0 been misbinned, it would have been listed as die 0 0.
2. **A listed test is taken for a wafer or a lot.** With `WAFER ID` listed, take two wafers whose
   headers name the tests: `WAFER 1 / WAFER ID / DIE 0 0 / BIN 1 / WAFER 2 / WAFER ID / DIE 0 0 /
   BIN 4`. The longest name wins, so the second die is misbinned on wafer 2. The program listed one
   duplicate on a wafer called `ID`, and nothing as misbinned.
3. **A test list is refused for columns that should be ignored.** README.md says that other columns
   are ignored, so `test,low,unit,high,unit,bin` is a good header. The program stopped with "two
   columns have the same name".

### For the owner to decide
Each of these is a wrong answer that's given without warning. I saw them all, and in each the log
could also mean what the program took it to mean.
1. **Should a log with no final line break be trusted?** `DIE 0 0 / BIN 12`, cut off after `BIN 1`,
   is called correct. Calling that last die unchecked would close the gap, at the cost of one
   finding for every whole log that ends without a line break.
2. **How do your testers write a failure?** A die in bin 1 is called correct in spite of `NEW_T NG`,
   `[VDD_LEAK] [F]` or `VDD_LEAK F pass=2`. A real log would settle this.
3. **Can a test's name have a space or a colon in it?** With only `IDD` and `VDD_LEAK` listed,
   `IDD LOW FAIL` and `VDD_LEAK:HI FAIL` count as their failures, so a die can be cleared or blamed
   for the wrong test. Knowing which field holds the name would close the gap.
4. **Can a result come after its die's BIN line?** `DIE 0 0 / BIN 1 / VDD_LEAK FAILED` is called
   correct, though `VDD_LEAK FAIL` there stops the audit. Refusing both would also refuse a footer
   such as `VDD_LEAK failed: 3`.
5. **Do wafer lines have other forms?** `Wafer 2` is ignored, as is `WAFER 2` after a form feed or
   a line that broke off, and `WAFER START` names a wafer. Dies of different wafers then show as
   duplicates, which hides any that are misbinned.

These two are plain to see, but may be unwelcome:

6. A log that's named twice, even through a link, makes all of its dies duplicates.
7. `Stop on fail: off` in a header, or `Pass: 9 Fail: 1` in a footer, stops the audit.
