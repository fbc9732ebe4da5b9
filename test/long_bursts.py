#!/usr/bin/env python3
"""Checks that the built program, $PROGRAM, marks all of a burst or none, however long it is."""
import re
from itertools import groupby

from harness import report_on

CYCLE, PAUSE = b"\0\0\1\0", b"\0\0" * 5
MANY = 2_000_000  # words, of two bits each
PLAIN, MARKED, INCOMPLETE = "", "  (may be out of step)", "  incomplete: 1 of 2 bits"


def rows_for(bursts, ending):
    """Takes each burst's number of bits. Returns each kind of row, with how many came together."""
    recording = b"".join(PAUSE + CYCLE * bits for bits in bursts) + ending
    report = report_on(recording, "--clock 0 --glitch 0 --edge rising --bits 2")
    rows = report.table.splitlines()[1:-1]
    kinds = (row.lstrip().lstrip("0123456789") for row in rows)
    return [(kind, len(list(same))) for kind, same in groupby(kinds)]


# One bit that's left over marks its own burst and the next, and neither of those beside them.
rows = rows_for([100_000, 2 * MANY + 1, 2 * MANY, 100_000], PAUSE)
assert rows == [(PLAIN, 50_000), (MARKED, MANY), (INCOMPLETE, 1), (MARKED, MANY), (PLAIN, 50_000)], rows

# At the recording's end, it marks its burst only if there was time for a pause.
for ending, kind in ((PAUSE, MARKED), (b"", PLAIN)):
    rows = rows_for([2 * MANY + 1], ending)
    assert rows == [(kind, MANY), (INCOMPLETE, 1)], rows
