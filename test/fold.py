#!/usr/bin/env python3
"""Checks that --fold, in the built program, $PROGRAM, folds its own usual report at real sizes.

Wire 0 is the clock, 1 the data and 2 the select wire.
"""
import random
import re
from itertools import groupby

from harness import report_on

LOW, HIGH, GLITCHED = b"\0\0\0\0\1\0\1\0", b"\2\0\2\0\3\0\3\0", b"\2\0\0\0\3\0\3\0"  # one bit each
PAUSE, INACTIVE = b"\0\0" * 8, b"\4\0" * 2
EMPTY_FRAME = INACTIVE + b"\0\0" * 2
WHOLE_WORD = re.compile(r"( *(\d+) +(\d))(  \(may be out of step\))?")
rng = random.Random(1)


def folded(rows):
    matches = ((row, WHOLE_WORD.fullmatch(row)) for row in rows)
    for value_and_mark, group in groupby(matches, lambda it: it[1] and it[1].group(3, 4)):
        same, words = zip(*group)
        if value_and_mark and len(same) > 1:
            yield f"{words[0][1]}  ({len(same)} times, last at {words[-1][2]}){words[0][4] or ''}"
        else:
            yield from same


def check(recording, more_options=""):
    options = f"-c 0 -d 1 -g 1 -e rising -b 2 {more_options}"
    usual = report_on(recording, options, cores=4)
    expected = list(folded(usual.table.splitlines()))
    for cores in (1, 4):
        summary, table, faults = report_on(recording, f"{options} --fold", cores)
        assert table.splitlines() == expected, (options, cores)
        assert (summary, faults) == (usual.summary, usual.faults), (options, cores)
    return expected


# One word differs among half a million.
stuck = HIGH * 2 * 250_000
assert check(PAUSE + stuck + LOW + HIGH + stuck)[1:] == [
    "     10        3  (250000 times, last at 2000002)",
    "2000010        1",
    "2000018        3  (250000 times, last at 4000010)",
    "500001 whole, 0 incomplete",
]

# Repeats of every length are ended by values, glitches, incomplete words, marks and frames.
ENDINGS = [LOW + HIGH, HIGH + GLITCHED, PAUSE, PAUSE, HIGH + PAUSE, INACTIVE]
mixed = b"".join(HIGH * 2 * int(2 ** rng.uniform(0, 15)) + rng.choice(ENDINGS) for _ in range(150))
check(mixed)
check(mixed, "-s 2")

# A page with this many frames is written as it's made. A repeat runs into it, and another out.
check((HIGH * 2 * 50_000 + EMPTY_FRAME * 33_000) * 2 + HIGH * 2 * 50_000 + EMPTY_FRAME, "-s 2")
