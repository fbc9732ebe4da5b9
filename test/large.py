#!/usr/bin/env python3
"""Runs the built program, $PROGRAM, on a long recording whose words and faults are known.

The other tests run vector code a lane at a time, so this is what checks the real instructions.
An argument gives the recording's size in MB.
"""
import os
import random
import re
import struct
import subprocess
import sys
import time

CLOCK, HALF_CYCLE, PAUSE = 9, 4, 21
DATA = [wire for wire in range(16) if wire != CLOCK]

rng = random.Random(1)
samples = []
rows = []  # each word's first edge, and the cells that follow it
glitches = []  # each one's sample and wire


def send_word(bits, is_marked=False):
    """Adds a random word on every data wire, which change as the clock falls."""
    values = {wire: rng.getrandbits(bits) for wire in DATA}
    if bits == 8:
        cells = [f"{values[wire]:02x}" for wire in DATA]
        if is_marked:
            cells += "(may be out of step)".split()
    else:
        seen = "".join(f", {values[wire]:0{bits}b} on wire {wire}" for wire in DATA)
        cells = f"incomplete: {bits} of 8 bits{seen}".split()
    rows.append((len(samples) + HALF_CYCLE, cells))

    for bit in reversed(range(bits)):
        levels = sum((values[wire] >> bit & 1) << wire for wire in DATA)
        samples.extend([levels] * HALF_CYCLE + [levels | 1 << CLOCK] * HALF_CYCLE)


def pause(glitch_on=None):
    samples.extend([0] * PAUSE)
    if glitch_on is not None:
        glitches.append((len(samples) - PAUSE // 2, glitch_on))
        samples[-(PAUSE // 2)] = 1 << glitch_on


# One stretch is repeated. Its length is odd, so each copy meets the blocks' boundaries differently.
for burst in range(400):
    pause(glitch_on=burst // 25 if burst % 25 == 0 else None)
    for _ in range(rng.randint(1, 8)):
        send_word(8, is_marked=burst % 50 in (0, 1))
    if burst % 50 == 0:
        send_word(rng.randint(1, 7))
pause()
if len(samples) % 2 == 0:
    samples.append(0)

stretch = struct.pack(f"<{len(samples)}H", *samples)
copies = int(sys.argv[1] if len(sys.argv) > 1 else 32) * 10**6 // len(stretch)
with open("recording", "wb") as file:
    for _ in range(copies):
        file.write(stretch)

started = time.monotonic()
with open("report", "wb") as file:
    subprocess.run([os.environ["PROGRAM"], "recording"], stdout=file, check=True)
print(f"{copies * len(stretch):,} bytes took {time.monotonic() - started:.2f} s")

with open("report") as report:
    summary = "".join(iter(report.readline, "WORDS\n"))
    assert f"Clock:   wire {CLOCK} (suggested)" in summary, summary
    for wire in range(16):
        changes = sum((a ^ b) >> wire & 1 for a, b in zip(samples, samples[1:]))
        assert re.search(rf"^ *{wire} +{changes * copies} +{copies} ", summary, re.M), (wire, summary)

    next(report)  # the columns' headings
    starts = range(0, copies * len(samples), len(samples))
    for start in starts:
        for at, cells in rows:
            row = next(report)
            assert row.split() == [str(start + at)] + cells, (row, start + at, cells)

    faults = [(at, f"Glitch on wire {wire}") for at, wire in glitches]
    faults += [(at, "Incomplete word") for at, cells in rows if cells[0] == "incomplete:"]
    expected = [(title, str(start + at)) for start in starts for at, title in sorted(faults)]
    rest = report.read()
    assert re.findall(r"^\d+\. (.*) at sample (\d+):", rest, re.M) == expected
    assert len(re.findall(r"^ +\^+$", rest, re.M)) == len(expected)

# A pipe delivers the same bytes in other pieces.
with subprocess.Popen(["cat", "recording"], stdout=subprocess.PIPE) as cat:
    with open("piped", "wb") as file:
        subprocess.run([os.environ["PROGRAM"]], stdin=cat.stdout, stdout=file, check=True)
subprocess.run(["cmp", "report", "piped"], check=True)
