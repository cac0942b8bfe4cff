#!/usr/bin/env python3
"""Audits a whole lot with the built program, $PROGRAM, and checks every row of the report."""
import os
import random
import subprocess
import sys

WAFERS = 25
DIES_PER_WAFER = int(sys.argv[1]) if len(sys.argv) > 1 else 4000
TESTS_PER_DIE = 20

rng = random.Random(1)

# Many of these names begin with another, as LEAK_1 begins LEAK_12 and LEAK_1_HI.
names = [f"LEAK_{number}{suffix}" for number in range(2500) for suffix in ("", "_HI")]
rng.shuffle(names)
bins = [rng.randrange(2, 100) for _ in names]
with open("tests.csv", "w") as tests:
    tests.write("test,bin\n")
    tests.writelines(f"{name},{fail_bin}\n" for name, fail_bin in zip(names, bins))

logs, misbinned = [], []
for wafer in range(1, WAFERS + 1):
    path = f"wafer{wafer}.log"
    lines = ["LOT A1", f"WAFER {wafer}"]
    for die in range(DIES_PER_WAFER):
        x, y = die % 200 - 100, die // 200
        run = rng.sample(range(len(names)), TESTS_PER_DIE)
        failed = run[: rng.choice([0, 0, 0, 1, 3])]
        correct, deciding = (bins[min(failed)], names[min(failed)]) if failed else (1, "(no failure)")

        # This tester has a bug: it bins by the first failure that it logs.
        logged = bins[failed[0]] if failed else 1
        if logged != correct:
            misbinned.append(f"A1 {wafer} {x} {y} {logged} {correct} {deciding} {path}:{len(lines) + 1}")

        lines.append(f"DIE X={x} Y={y}")
        lines += [f"  {i} {names[i]} 1.25 uA {'FAIL' if i in failed else 'PASS'}" for i in run]
        lines.append(f"BIN {logged}")

    with open(path, "w", newline=["\n", "\r\n", "\r"][wafer % 3]) as log:
        log.write("\n".join(lines) + "\n")
    logs.append(path)

# The last log comes through a pipe, and logs the last die again.
ran = subprocess.run(
    [os.environ["PROGRAM"], "--tests", "tests.csv", *logs, "-"],
    input=f"LOT A1\nWAFER {WAFERS}\nDIE {x} {y}\nBIN 1\n",
    capture_output=True,
    text=True,
)
if logged != correct:
    misbinned.pop()

dies = WAFERS * DIES_PER_WAFER
assert (ran.returncode, ran.stderr) == (1, ""), (ran.returncode, ran.stderr)
assert [" ".join(line.split()) for line in ran.stdout.splitlines()] == [
    "Misbinned",
    "Lot Wafer X Y Logged bin Correct bin Deciding test Where",
    *misbinned,
    "",
    "Duplicate",
    "Lot Wafer X Y Where",
    f"A1 {WAFERS} {x} {y} {path}:{len(lines) - TESTS_PER_DIE - 1}, -:3",
    "",
    f"{dies:,} dies: {dies - len(misbinned) - 1:,} correct, {len(misbinned):,} misbinned, "
    "1 duplicate, 0 unchecked",
], ran.stdout[-500:]
