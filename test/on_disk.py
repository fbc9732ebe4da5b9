#!/usr/bin/env python3
"""Runs the built program, $PROGRAM, on a file that's too large for it to keep in memory."""
import os
import re
import subprocess

GLITCHES = 20_000  # more than are drawn in one round
RECORDING = (b"\0\0" * 19 + b"\1\0") * GLITCHES + b"\0\0"


def run(meanwhile=lambda: None):
    """Calls `meanwhile` after the recording has been scanned, and before most of it is drawn."""
    with open("recording", "wb") as file:
        file.write(RECORDING)
    os.utime("recording", (0, 0))

    command = [os.environ["PROGRAM"], "recording"]
    with subprocess.Popen(command, stdout=subprocess.PIPE, stderr=subprocess.PIPE) as process:
        first_line = process.stdout.readline()
        meanwhile()
        return first_line + process.stdout.read(), process.stderr.read(), process.wait()


def write(mode, data):
    with open("recording", mode) as file:
        file.write(data)


report, error, code = run()
assert (error, code) == (b"", 0), (error, code)
found = re.findall(rb"^(\d+)\. Glitch on wire 0 at sample (\d+):", report, re.M)
assert [(int(n), int(at)) for n, at in found] == [(n + 1, 20 * n + 19) for n in range(GLITCHES)]

# Standard input gives the same report, whether it's a file or a pipe.
with open("recording", "rb") as file:
    assert subprocess.check_output([os.environ["PROGRAM"]], stdin=file) == report
assert subprocess.check_output([os.environ["PROGRAM"]], input=RECORDING) == report

# Half a sample at the end is reported, and changes nothing else.
write("ab", b"\1")
half = subprocess.run([os.environ["PROGRAM"], "recording"], capture_output=True)
assert (half.stdout, half.returncode) == (report, 1) and b"half a sample" in half.stderr

# A list of faults that ends just as a round does isn't said to be empty.
one_round = subprocess.check_output([os.environ["PROGRAM"]], input=RECORDING[: 40 * 8192 + 2])
assert b"\n8192. Glitch" in one_round and one_round.endswith(b"^^\n"), one_round[-300:]

# What's added to the file is left out.
assert run(lambda: write("ab", b"\xff" * 1000)) == (report, b"", 0)



def write_and_put_time_back():
    write("r+b", bytes(len(RECORDING)))
    os.utime("recording", (0, 0))


# If it's written over or cut short, no waveform is drawn from what's there now.
for change in (
    lambda: write("r+b", b"\xff" * len(RECORDING)),
    lambda: os.truncate("recording", 10),
    lambda: write("r+b", bytes(len(RECORDING) + 2)),  # by a longer recording, in place
    lambda: write("wb", bytes(len(RECORDING) + 2)),  # or after emptying it
    lambda: write("r+b", RECORDING[:-4] + bytes(6)),  # by one that lacks only the last glitch
    write_and_put_time_back,
):
    partial, error, code = run(change)
    assert code == 2 and error.startswith(b'wires: "recording": '), (error, code)
    assert len(partial) < len(report) and report.startswith(partial)
