"""Writes a short recording of a faulty thermometer's cable to standard output.

A logger asks for a reading on wire 1, and the thermometer answers on wire 2. Wire 0 selects the
thermometer, wire 3 is the clock and wire 7 is the power.
"""
import struct
import sys

SELECT, ASK, ANSWER, CLOCK, POWER = 0, 1, 2, 3, 7
HALF_CYCLE = 8
IDLE = 1 << SELECT | 1 << POWER

samples = [IDLE] * 40


def exchange(ask, answer, bits=16):
    for bit in range(15, 15 - bits, -1):
        levels = 1 << POWER | (ask >> bit & 1) << ASK | (answer >> bit & 1) << ANSWER
        samples.extend([levels] * HALF_CYCLE + [levels | 1 << CLOCK] * HALF_CYCLE)
    samples.extend([IDLE] * 100)


exchange(0x5000, 0x00C7)
exchange(0x5000, 0x00C6)
exchange(0x5000, 0x00C6, bits=13)  # The clock stops early.
exchange(0x5000, 0x00C5)
for at in (580, 581):  # A spike turns a 0 into a 1, just as it's read.
    samples[at] ^= 1 << ANSWER

sys.stdout.buffer.write(struct.pack(f"<{len(samples)}H", *samples))
