#!/usr/bin/env python3
"""Checks that only the frames choose the edge in the built program, $PROGRAM, at real sizes.

Wire 0 is the clock, 1 the data and 2 the select wire.
"""
import re

from harness import report_on

CLOCK_LEVELS = {"rising": (0, 0, 1, 1), "falling": (1, 1, 0, 0)}
ACTIVE, INACTIVE, SPIKED = (0, 0, 0, 0), (4, 4, 4, 4), (0, 4, 4, 4)
IDLE = b"\4\0" * 12


def sent(bits, edge, select):
    levels = list(zip(CLOCK_LEVELS[edge], select))
    return b"".join(bytes([a | int(bit) << 1 | b, 0]) for bit in bits for a, b in levels)


# The other instrument's data changes a million times before the only frame, and again after it.
# Each change may leak into the select wire as a spike, which starts no frame.
for ours, theirs, cores in (("rising", "falling", 4), ("falling", "rising", 1)):
    for outside in (sent("01", theirs, INACTIVE) * 500_000, sent("01", theirs, SPIKED) * 10_000):
        frame = sent(f"{0x50C7:016b}", ours, ACTIVE)
        recording = IDLE + outside + IDLE + frame + IDLE + outside + IDLE
        settings, table, _ = report_on(recording, "--select 2", cores)
        assert f"at {ours} edges" in settings, settings
        assert re.findall(r"^ *\d+ +(\w\w)$", table, re.M) == ["50", "c7"], table
