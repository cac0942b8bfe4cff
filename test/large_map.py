#!/usr/bin/env python3
"""Maps a retested lot of 50,000 dies and 300 tests with $PROGRAM, and checks every row."""
import os
import random
import subprocess

WAFERS = 25
DIES_PER_WAFER = 2000

rng = random.Random(1)

# Many of these names begin with another, and the fail bin of a few is the pass bin.
names = [f"T{number}{suffix}" for number in range(150) for suffix in ("", "_HI")]
rng.shuffle(names)
bins = [1 if at % 50 == 7 else rng.randrange(2, 100) for at in range(len(names))]
passes = [f"{name} PASS\n" for name in names]
with open("map_tests.csv", "w") as tests:
    tests.write("test,bin\n")
    tests.writelines(f"{name},{fail_bin}\n" for name, fail_bin in zip(names, bins))


def test_die():
    """Returns the lines that follow a DIE line, and the cells from logged_bin to reason."""
    results = dict(enumerate(passes))
    failed = rng.sample(range(len(names)), rng.choice([0, 0, 0, 0, 1, 3]))
    for at in failed:
        results[at] = f"{names[at]} FAIL\n"

    # A patch drops one test, for some dies.
    dropped = rng.randrange(len(names)) if rng.random() < 0.1 else None
    results.pop(dropped, None)
    failed = [at for at in failed if at != dropped]

    # This tester has a bug: it doesn't bin by the earliest failure. It also rejects a few dies for
    # a reason that it doesn't log.
    logged = bins[failed[0]] if failed else 7 if rng.random() < 0.02 else 1
    correct, reason = (bins[min(failed)], names[min(failed)]) if failed else (1, "")
    if correct == 1 and dropped is not None:
        cells = f"{logged},,hold,no result for {names[dropped]}"
    elif correct == 1 and logged != 1:
        cells = f"{logged},,hold,the tester didn't pass it"
    else:
        cells = f"{logged},{correct},{'keep' if logged == correct else 'rebin'},{reason}"

    lines = list(results.values())
    if rng.random() < 0.5:
        lines.reverse()
    return lines + [f"BIN {logged}\n"], cells


dies = [(wafer, die % 50 - 25, die // 50) for wafer in range(1, WAFERS + 1) for die in range(DIES_PER_WAFER)]
records = {die: [] for die in dies}
for path, tested in [("sort.log", dies), ("retest.log", rng.choices(dies, k=4000))]:
    with open(path, "w") as log:
        log.write("LOT A1\n")
        line_count = 1
        for wafer, x, y in tested:
            lines, cells = test_die()
            log.write(f"WAFER {wafer}\nDIE {x} {y}\n{''.join(lines)}")
            records[wafer, x, y].append((cells, f"{path}:{line_count + 2}"))
            line_count += 2 + len(lines)

for options in (
    ["--map"],
    ["--map", "--retests"],
    ["--map", "--hold-bin", "100"],
    ["--map", "--retests", "--hold-bin", "100"],
):
    expected = ["lot,wafer,x,y,records,logged_bin,bin,action,reason,where"]
    for (wafer, x, y), own in records.items():
        if len(own) == 1 or "--retests" in options:
            ending = ",".join(own[-1])
        else:
            ending = f',,hold,duplicate,"{", ".join(place for _, place in own)}"'
        logged, is_held, rest = ending.partition(",,hold,")
        if is_held and "--hold-bin" in options:
            ending = f"{logged},{100 if logged in ('', '1') else logged},hold,{rest}"
        expected.append(f"A1,{wafer},{x},{y},{len(own)},{ending}")

    command = [os.environ["PROGRAM"], "--tests", "map_tests.csv", *options, "sort.log", "retest.log"]
    ran = subprocess.run(command, capture_output=True)
    assert (ran.returncode, ran.stderr) == (1, b""), (ran.returncode, ran.stderr)
    for row, expected_row in zip(ran.stdout.decode().split("\n"), expected + [""], strict=True):
        assert row == expected_row, (options, row, expected_row)
