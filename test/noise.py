#!/usr/bin/env python3
"""Checks that the built program, $PROGRAM, takes about as long wherever a moment of noise lies.

The recording is 524 MB of a clock on wire 0. Since the machine may be busy, this goes by processor
time, tries the places by turns, and keeps each one's best run.
"""
import os
import random
import subprocess
import sys

CLOCK, STRETCHES = b"\0\0\0\0\1\0\1\0" * 131_070, 500
NOISE_SAMPLES = 60_000
FIRST, LAST = 0, len(CLOCK) * STRETCHES - 2 * NOISE_SAMPLES  # in bytes
rng = random.Random(1)


def write_at(place, samples):
    with open("recording", "r+b") as file:
        file.seek(place)
        file.write(samples)


def seconds_so_far():
    return os.times().children_user + os.times().children_system


def seconds_with(noise, place, options):
    write_at(place, noise)
    start = seconds_so_far()
    subprocess.check_call([os.environ["PROGRAM"], "recording", *options], stdout=subprocess.DEVNULL)
    write_at(place, CLOCK[: len(noise)])
    return round(seconds_so_far() - start, 2)


def check(noisy_wires, options):
    samples = ((rng.getrandbits(16) & noisy_wires) ^ (at >> 1 & 1) for at in range(NOISE_SAMPLES))
    noise = b"".join(sample.to_bytes(2, "little") for sample in samples)
    runs = [[seconds_with(noise, at, options.split()) for at in (FIRST, LAST)] for _ in range(3)]
    best = [min(times) for times in zip(*runs)]
    assert max(best) < 2 * min(best), (hex(noisy_wires), options, best)


with open("recording", "wb") as recording:
    recording.writelines([CLOCK] * STRETCHES)

check(0xFFFE, "--fold")
check(0xFFFE, "")

# The noise may as well be on the clock or the select wire, as glitches or as edges. A build for
# tests scans too slowly for one wire's cost to show, so slow/noise.sh runs these.
if "--every-role" in sys.argv:
    check(0x0001, "--fold")
    check(0x0002, "--fold --select 1")
    check(0x0002, "--fold --select 1 --glitch 0")
