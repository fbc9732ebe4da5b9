#!/usr/bin/env python3
"""Checks the rules in NOTES.md against what the built program, $PROGRAM, prints for awkward files.

The tests in src/ use small pieces, in memory. Here the pieces, batches and sections are their real
size, and the faults are put where those meet. What's expected is worked out from the samples alone.
"""
import array
import random
import re
from bisect import bisect_left
from itertools import cycle

from harness import report_on

SIZE, PIECE_STRIDE = 1_100_000, 65_535
CLOCK, DATA, LOOSE, ALWAYS_HIGH = 8, (0, 7, 15), 3, 12


def record(rng, half_cycles):
    samples, speeds = array.array("H"), cycle(half_cycles)
    while len(samples) < SIZE:
        half_cycle = next(speeds)
        # Some pauses are longer than a piece, and some bursts are longer than a batch.
        pause = rng.choices([0, 1, 40, 300, 70_000], [30, 30, 30, 30, 1])[0]
        samples.extend([0] * pause)
        for _ in range(rng.choices([rng.randrange(200), 20_000], [60, 1])[0]):
            levels = sum(rng.getrandbits(1) << wire for wire in DATA)
            low = half_cycle + (rng.random() < 0.01)
            samples.extend([levels] * low + [levels | 1 << CLOCK] * half_cycle)
    del samples[SIZE:]

    for seam in range(PIECE_STRIDE, SIZE, PIECE_STRIDE):
        for wire in (CLOCK, LOOSE, *DATA):
            for _ in range(rng.randrange(3)):
                samples[seam + rng.randint(-2, 2)] ^= 1 << wire

    # The loose wire has one glitch that's longer than a piece, and then hundreds in one piece.
    for at in [*range(4 * PIECE_STRIDE - 9, 5 * PIECE_STRIDE + 9, 2), *range(400_000, 403_000, 9)]:
        samples[at] ^= 1 << LOOSE
    return array.array("H", (sample | 1 << ALWAYS_HIGH for sample in samples))


def changes_on(wire, samples):
    return [at for at in range(1, SIZE) if (samples[at] ^ samples[at - 1]) >> wire & 1]


def split(times, longest_gap):
    groups = []
    for at in times:
        if not groups or at - groups[-1][-1] > longest_gap:
            groups.append([])
        groups[-1].append(at)
    return groups


def split_at_default_pauses(edges, longest_gap):
    gaps = [later - earlier for earlier, later in zip(edges, edges[1:])]
    bursts = [edges[:1]]
    for i, gap in enumerate(gaps):
        if gap > longest_gap or gap > 3 * min(gaps[max(i - 1, 0) : i + 2]):
            bursts.append([])
        bursts[-1].append(edges[i + 1])
    return bursts


def out_of_step(bursts, bits, ends_in_pause):
    """Returns the edges of the bursts whose whole words should be marked."""
    edges = set()
    for before, burst in zip([[], *bursts], bursts):
        is_paused = burst is not bursts[-1] or ends_in_pause
        if len(before) % bits or (len(burst) % bits and is_paused):
            edges.update(burst)
    return edges


def check(seed, half_cycles, glitch, edge, bits, pause, order, cores):
    samples = record(random.Random(seed), half_cycles)
    options = f"-c {CLOCK} -g {glitch} -e {edge} -b {bits} {order}"
    options += f" --pause={pause}" if pause else ""
    options += "".join(f" --data={wire}" for wire in DATA)
    summary, table, fault_list = report_on(samples.tobytes(), options, cores)

    def level(wire, at):
        return samples[at] >> wire & 1

    # Every change is counted once.
    changes = {wire: changes_on(wire, samples) for wire in sorted((CLOCK, LOOSE, *DATA))}
    transitions = {wire: split(times, glitch) for wire, times in changes.items()}
    glitches = {wire: [it for it in found if len(it) > 1] for wire, found in transitions.items()}
    counts = [tuple(map(int, row)) for row in re.findall(r"^ +(\d+) +(\d+) +(\d+) ", summary, re.M)]
    assert counts == [(wire, len(changes[wire]), len(glitches[wire])) for wire in changes], summary
    assert f"Always high: wire {ALWAYS_HIGH}\n" in summary

    # Every clocked bit is in one word, which has a value unless it's cut short.
    settled = [it[-1] for it in transitions[CLOCK] if len(it) % 2 == 1]
    edges = [at for at in settled if level(CLOCK, at) == (edge == "rising")]
    if pause:
        bursts = split(edges, pause)
        ends_in_pause = SIZE - edges[-1] > pause
    else:
        longest_gap = int(re.search(r"^Pause: +more than (\d+)", summary, re.M)[1])
        bursts = split_at_default_pauses(edges, longest_gap)
        ends_in_pause = SIZE - edges[-1] > min(longest_gap, 3 * (edges[-1] - edges[-2]))
        assert len(bursts) > len(split(edges, longest_gap)), "the recording has no short pause"
    words = [burst[i : i + bits] for burst in bursts for i in range(0, len(burst), bits)]
    marked = out_of_step(bursts, bits, ends_in_pause)
    rows = re.findall(r"^ *(\d+  .*)$", table, re.M)
    assert len(rows) == len(words), (len(rows), len(words))
    for row, word in zip(rows, words):
        came = ["".join(str(level(wire, at)) for at in word) for wire in DATA]
        if len(word) == bits:
            values = [int(it[::-1] if order else it, 2) for it in came]
            cells = " ".join(f"{value:0{(bits + 3) // 4}x}" for value in values)
        else:
            cells = f"incomplete: {len(word)} of {bits} bits"
            cells += "".join(f", {it} on wire {wire}" for it, wire in zip(came, DATA))
        for wire in (*DATA, CLOCK):
            if any(it[0] <= word[-1] and it[-1] >= word[0] for it in glitches[wire]):
                cells += f" (glitch on wire {wire})"
        if len(word) == bits and word[0] in marked:
            cells += " (may be out of step)"
        assert row.split() == f"{word[0]} {cells}".split(), (row, word[0], cells)

    incomplete = [word for word in words if len(word) < bits]
    assert table.endswith(f"{len(words) - len(incomplete)} whole, {len(incomplete)} incomplete\n")

    # Every fault is listed, with a waveform that points at its end and hides no change.
    faults = [("Incomplete word", word) for word in incomplete]
    faults += [(f"Glitch on wire {wire}", it) for wire in glitches for it in glitches[wire]]
    faults.sort(key=lambda fault: fault[1][0])
    entries = fault_list.split("\n\n")[1:]
    assert len(entries) == len(faults) > 0, (len(entries), len(faults))
    for number, (entry, (title, times)) in enumerate(zip(entries, faults), 1):
        assert entry.startswith(f"{number}. {title} at sample {times[0]}:"), (entry, title, times)
        start, last, step = map(int, re.search(r"samples (\d+) to (\d+), (\d+) to", entry).groups())
        *lines, pointer = [line[12:] for line in entry.splitlines()[-len(changes) - 1 :]]
        assert start <= times[-1] <= last and len(pointer) - 1 == (times[-1] - start) // step, entry
        for line, wire in zip(lines, changes):
            marks = ""
            for left in range(start, last + 1, step):
                right = min(left + step, last + 1)
                count = bisect_left(changes[wire], right) - bisect_left(changes[wire], left)
                marks += ["_-", "\\/", "##"][min(count, 2)][level(wire, right - 1)]
            assert line == marks, (entry, wire, marks)


check(1, half_cycles=[1], glitch=0, edge="rising", bits=13, pause=3, order="", cores=4)
check(2, half_cycles=[2], glitch=1, edge="falling", bits=64, pause=5, order="--lsb-first", cores=3)
check(3, half_cycles=[5], glitch=2, edge="rising", bits=8, pause=15, order="", cores=1)
check(4, half_cycles=[3], glitch=1, edge="falling", bits=3, pause=70_003, order="", cores=8)
check(5, half_cycles=[30, 30, 2], glitch=1, edge="rising", bits=8, pause=None, order="", cores=4)
