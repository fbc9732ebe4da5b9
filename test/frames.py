#!/usr/bin/env python3
"""Checks what the built program, $PROGRAM, reads by a select wire, with batches of their real size.

What's expected comes from what was sent. Wire 0 is the clock, 1 the data and 2 the select wire.
"""
import random
import re

from harness import report_on

BITS, PAUSE, INACTIVE = 4, 9, 4
MARK = "  (may be out of step)"
rng = random.Random(1)


class Cable:
    def __init__(self):
        self.samples, self.rows, self.faults = bytearray(), [], []
        self.frames = self.whole = self.incomplete = self.outside = 0

    def send(self, count, select=0):
        """Returns each bit's sample and value."""
        sent = [(len(self.samples) + 2 * i + 1, rng.getrandbits(1)) for i in range(count)]
        for _, bit in sent:
            self.samples.extend([select | bit << 1, select | bit << 1 | 1])
        return sent

    def between(self, bits=0):
        self.samples.append(INACTIVE)
        self.outside += len(self.send(bits, INACTIVE))

    def frame(self, *bursts, ending="the frame ends"):
        """Takes each burst's number of bits. There's a pause between them."""
        start, words = len(self.samples), []
        for number, count in enumerate(bursts, 1):
            cut_by = ending if number == len(bursts) else "a pause"
            sent = self.send(count)
            words += [(sent[i : i + BITS], cut_by) for i in range(0, count, BITS)]
            self.samples.extend([0] * (PAUSE if cut_by == "a pause" else 2))

        self.frames += 1
        size = f"{sum(bursts)} bit{'s' * (sum(bursts) != 1)}"
        self.rows.append(f"{start}  frame {self.frames}: {size}, to sample {len(self.samples) - 1}")
        if not words:
            self.faults.append(f"Empty frame at sample {start}: no bits in 2 samples")

        has_cut = any(len(word) < BITS and cut_by != "the recording ends" for word, cut_by in words)
        for word, cut_by in words:
            at, came = word[0][0], "".join(str(bit) for _, bit in word)
            if len(word) == BITS:
                self.whole += 1
                self.rows.append(f"{at}{int(came, 2):9x}{MARK * (has_cut or start == 0)}")
            else:
                self.incomplete += 1
                self.rows.append(f"{at}  incomplete: {len(word)} of {BITS} bits, {came} on wire 1")
                size = f"{len(word)} bit{'s' * (len(word) != 1)}"
                self.faults.append(f"Incomplete word at sample {at}: {size}, and then {cut_by}")

    def check(self, cores):
        recording = bytearray(2 * len(self.samples))
        recording[::2] = self.samples
        options = f"-c 0 -d 1 -s 2 -g 0 -e rising -b {BITS} -p {PAUSE}"
        _, table, fault_list = report_on(recording, options, cores)
        *rows, words, frames = table.splitlines()[1:]
        assert words == f"{self.whole} whole, {self.incomplete} incomplete", words
        assert frames == f"{self.frames} frames, {self.outside} bits outside", frames
        expect_same([row.lstrip() for row in rows], self.rows)
        expect_same(re.findall(r"^\d+\. (.*)", fault_list, re.M), self.faults)


def expect_same(found, expected):
    for one, other in zip(found, expected):
        assert one == other, (one, other)
    assert len(found) == len(expected), (len(found), len(expected))


# A cut anywhere in a frame of many batches marks all of it, and neither of those beside it.
LONG = 120_000
for ending, cores in (("the recording ends", 4), ("a pause", 1)):
    cable = Cable()
    for bursts in ([LONG], [LONG, LONG], [LONG + 1], [LONG], [1, LONG], [LONG + 2, LONG], [LONG]):
        cable.frame(*bursts)
        cable.between(rng.choice([0, 3, LONG + 1]))
    cable.frame(LONG + 3, ending=ending)
    cable.check(cores)

# Short frames fall across every kind of boundary. Before, between and after them come more empty
# ones than a page of the table holds.
cable = Cable()
for has_bits in (False, True, False, True, False):
    for _ in range(40_000):
        cable.between(rng.randrange(3) * has_bits)
        [bursts] = rng.choices([[4], [16], [4, 8], [0], [9], [6, 6]], [99, 99, 9, 1, 1, 1])
        cable.frame(*(bursts if has_bits else [0]))
cable.between()
cable.check(cores=3)
