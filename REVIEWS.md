# Reviews

## 2027-01-07, at ad8771f

I found one slowdown and two small bugs. No count, word, mark, folded row or waveform broke a rule.

### Bugs, worst first

**1. A moment of noise late in a recording makes the run up to 30 times slower.** This is an idle
instrument whose cable comes loose at the very end. `python3 late.py 20000 > late.bin` makes 21 GB,
of which only the last 120 KB is noise:

```python
import random, sys
write, rng = sys.stdout.buffer.write, random.Random(1)
for _ in range(int(sys.argv[1])): write(b"\0\0\0\0\1\0\1\0" * 131070)
for i in range(60000): write((rng.getrandbits(15) << 1 | i >> 1 & 1).to_bytes(2, "little"))
```

`wires --fold late.bin` should take about 2 s. It does once the file's first and last 120,000 bytes
are swapped, which gives as many words and faults. It took over a minute, with all four cores busy.

| `late.py` | Size | Options | Noise first | Noise last |
|-|-|-|-|-|
| 20000 | 21 GB | `--fold` | 2.2 s | 67 to 71 s |
| 500 | 524 MB | `--fold` | 0.2 to 0.3 s | 1.9 s |
| 500 | 524 MB | none | 0.5 s | 2.2 s |

**2. An uneven clock takes many times the memory that README.md gives.** It says "about a bit for each
clock edge on each busy wire", which is about 55 MB for each of these 4 GB files, or 110 MB if falling
edges count too. With `--fold`:

- Two instruments share a clock and one data wire. One sends 110 words in a burst at 12 samples a
  cycle, and the other 100 single words at 4 samples a cycle, with 12 idle samples after each. They
  take turns, 100 idle samples apart. That took 772 MB, or 121 MB with `--pause 14`.
- The only busy wire is a clock whose cycles are 4 or 5 samples at random. That took 331 MB.

**3. The report says that no other wire changes when some do.** For
`python3 demo/make_recording.py | wires --select 0 --ignore 1 --ignore 2`, it should say that no wire
is left for data. It prints `Data:    no other wire changes`, under a table that gives wires 1 and 2
16 and 18 changes.

### Known gaps, for the owner to decide

README.md or NOTES.md allows each of these. The first two give wrong words with no mark.

- **Another instrument can choose the edge, even with `--select`.** The selected one sends 50 c7, to be
  read at rising edges. Outside its frame, another sends four words to be read at falling ones. The
  report shows `a1` and `8e`, and no fault. `--edge rising` reads them right. NOTES.md says that the
  guesses go by the whole recording, but "Where the guesses go wrong" in README.md leaves this out.
- **Repeated stalls.** 50 c7 50 c7 50 c7, with a stall after bits 4, 12, 20 and 28, shows `75` and `0c`
  unmarked, between marked words. If the recording begins and ends in such stalls, every word is wrong
  and there's no mark, warning or fault.
- **A fast instrument's words can be lost.** After four words at 32 samples a cycle, one at 6 has no
  row and isn't in the totals. It's listed only as a glitch on the clock.
- **A slow one's are broken up.** After four words at 8 samples a cycle, one at 16 is shown as eight
  incomplete words.
- **A brief gap on the select wire joins two messages.** Two of 12 bits, 2 samples apart at 16 a cycle,
  become one frame of three whole words. The second has a glitch mark, but the third is out of step
  and has no mark.
- **A clock in bursts of three** loses to the select wire, which is suggested in its place.

### What I tried

- I wrote a separate model in Python, after reading the code, and compared reports on 57,000 small
  recordings and 4,500 of up to 5 MB, from files and pipes. All agreed, including 11,000 with folded
  rows. They had every option, words of 1 to 64 bits, `--pause` and `--glitch` from 0 to 2^56, glitches
  where pieces meet, and tens of thousands of empty frames. Of a long list of faults, I compared every
  heading and about 100 waveforms.
- Links, named pipes, odd file names, partly read input, one core, a file replaced by a rename during
  the run, and a report added to its own recording all gave the same report.
- Empty and cut-short input, a folder, bad options, a full disk and closed output gave the right exit
  codes. The program also read its own report without trouble.
- I didn't get a mixed report by writing through a memory mapping, in seven tries.
- On the 500 MB bench recording, `--fold` took no more time or memory.
