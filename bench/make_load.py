#!/usr/bin/env python3
"""Writes a long recording to standard output, to time the program on.

A clock on wire 0 runs in bursts of 2 to 32 eight-bit words, with a select on wire 1 and random data
on the wires after it. One stretch of about 20 MB is repeated, and has some 200 faults.
"""
import argparse
import array
import random
import sys

CLOCK, SELECT = 1, 2
STRETCH_SAMPLES = 10_000_000

parser = argparse.ArgumentParser(description=__doc__)
parser.add_argument("--megabytes", type=int, default=500)
parser.add_argument("--data-wires", type=int, default=2, choices=range(1, 15))
parser.add_argument("--cycle", type=int, help="in samples (default: 8 to 20, new for each burst)")
parser.add_argument("--jitter", action="store_true", help="lengthen half of the cycles by a sample")
options = parser.parse_args()

rng = random.Random(1)
samples = array.array("H")
while len(samples) < STRETCH_SAMPLES:
    samples.extend([SELECT] * rng.randint(60, 400))
    cycle = options.cycle or rng.randint(8, 20)
    lost_bits = rng.randint(1, 7) if rng.random() < 0.02 else 0
    for _ in range(8 * rng.randint(2, 32) - lost_bits):
        levels = rng.getrandbits(options.data_wires) << 2
        low = cycle - cycle // 2 + (options.jitter and rng.getrandbits(1))
        samples.extend([levels] * low + [levels | CLOCK] * (cycle // 2))

for _ in range(120):
    samples[rng.randrange(len(samples))] ^= 1 << rng.randrange(2 + options.data_wires)

stretch = samples.tobytes()
for start in range(0, options.megabytes * 10**6, len(stretch)):
    sys.stdout.buffer.write(stretch[: options.megabytes * 10**6 - start])
