# Reviews

## 2027-01-07, again, at 413987c

The review below compared the program with a model of its own rules. This one compared it with what an
instrument sent. I found one bug that gives wrong words, and one small one. The code hasn't changed
since that review, so its bugs and gaps still stand.

### Bugs, worst first

**1. A sample of skew between data and clock can make every word wrong, with no mark or fault.** The
clock rests high, and the data changes at its rising edges, to be read at the falling ones (SPI mode 2).
About a quarter of those changes are recorded one sample early, as when the data wire is slightly
faster than the clock's. `python3 early.py | wires` reads 50 c7, sent 100 times:

```python
import random, sys
rng, bits = random.Random(1), [int(b) for b in f"{0x50c7:016b}"]
out = [1] * 100
for _ in range(100):
    for bit in bits:
        if rng.random() < 0.25: out[-1] = out[-1] & 1 | bit << 1
        out += [bit << 1 | 1] * 8 + [bit << 1] * 8
    out += [3] * 100
sys.stdout.buffer.write(b"".join(s.to_bytes(2, "little") for s in out))
```

It should choose falling edges and show `50` and `c7`, as it does with `--edge falling`. README.md says
that the default is "the edge at which the data is still", and every change is 7 samples or more from a
falling edge. NOTES.md says that it's the falling one "if the data mostly changes while the running
clock is high", and 541 of the 700 changes in the bursts do.

It chose rising edges, showed `a1` and `8f` 100 times each, and listed the faults as `None`. Of 4,000
generated recordings whose data led the clock by 0.2% to 4% of a cycle, 558 were misread with no fault:
478 in mode 2, and 80 in mode 0.

**2. The `Clock` line can back up a wrong choice.** Each of these should say what's true of the wires:

- `python3 demo/make_recording.py | wires --clock 0` names the select wire by mistake. It should say
  `wire 0 (though wire 3 looks more like one)`, since wire 3 is the one that's suggested without the
  option. It says `wire 0 (suggested)`. A later line does hint that wire 3 may be the clock.
- With `--select 0 --data 3`, it should say that no wire that's left looks like a clock. It says
  `no wire looks like one`, under a table that gives wire 3 as 89% steady.
- With the same clock on wires 0 and 4, `--clock 4` says `though wire 0 looks more like one`, though
  they're identical.

### Known gaps, for the owner to decide

NOTES.md allows each of these, and each gives wrong words with no mark. The first four, like bug 1,
come from the choice of edge. The report never says that the edge is a guess, and "Where the guesses go
wrong" in README.md doesn't mention it.

- **A stuck instrument's `ff` is shown as `fe`.** In mode 2, with data that goes back to low at each
  word's last rising edge, the samples are `([1]*100 + ([3]*8 + [2]*8)*8)*4 + [1]*100`. `--fold` shows
  `fe  (4 times, last at 800)`, and no fault. With data that rests high, `00` is misread too.
- **One spike can change every word of a stuck instrument.** In mode 0,
  `[0]*100 + (([2]*8 + [3]*8)*8 + [0]*100)*50` is read rightly as `ff` 50 times. Set sample 226 to 1,
  and all 50 become `fe`. Only the first has a glitch mark.
- **An unrelated wire can choose the edge.** Beside 50 c7 in mode 0, a third wire changes at each
  rising edge, as a clock divided by two does. The words are shown as `a1` and `8e`, with no fault.
  `--data 1` reads them right.
- **A data wire that floats before the clock starts loses its say.** After 1,000 such edges, 50 c7 in
  mode 2 is shown as `a1` and `8e`, with `--clock` given.
- **With `--select`, losing just eight clock pulses makes up a word.** 50 c7 12, with no pulses for bits
  5 to 12, is shown as a frame of 16 bits with `57` and `12`, and no fault. Without `--select`, or with
  `--pause 24`, there are two incomplete words and a mark.

### What I tried

- 20,000 clean recordings in all four SPI modes, with 4 to 100 samples a cycle, uneven duty, late data
  and gaps between words. With `--clock`, `--edge` and `--glitch 0` given, every word was as it was
  sent. Without them, the only misreadings that I found were the first gap above and clocks with pulses
  of one sample, which README.md warns of.
- 13,000 of them again with one kind of damage: a spike on any wire, a ringing clock, lost pulses, data
  that floats between frames, or a recording cut in mid-word. Twelve had a wrong word with no mark or
  warning on it. Two were like the second gap, and ten had `--select` and lost pulses, like the last.
- A 20 GB file with words, frames and faults around samples 2^31, 2^32 and 10^10. All were right.
- 500 runs on a file that a recorder was adding to. Each gave the report of the samples that it counted.
- The report was the same without AVX-512 (under valgrind), through non-blocking pipes, a socket and a
  terminal, and with the reader, the writer or the program stopped for 150 s. A 10 GB pipe took 10 GB
  of memory, as README.md says.
- Without `--fold`, eight 500 MB reports were the same as before that ticket, and no slower.
- 30 timings on 500 MB of slow, fast, sparse and noisy recordings. The worst had twelve unconnected
  wires full of noise. That took 7 to 9 s, or 2 to 3 s with them ignored, against about 0.1 s with them
  still.

## 2027-01-07, at ad8771f

I found one slowdown and two small bugs. No count, word, mark, folded row or waveform broke a rule.

### Bugs, worst first

**1. A moment of noise late in a recording makes the run up to 30 times slower.** This is an idle
instrument whose cable comes loose at the very end. `python3 late.py 20000 > late.bin` makes 21 GB,
of which only the last 120 KB is noise:

```python
import random, sys
write, rng = sys.stdout.buffer.write, random.Random(1)
for _ in range(int(sys.argv[1])): write(b"\0\0\0\0\1\0\1\0" * 131070)
for i in range(60000): write((rng.getrandbits(15) << 1 | i >> 1 & 1).to_bytes(2, "little"))
```

`wires --fold late.bin` should take about 2 s. It does once the file's first and last 120,000 bytes
are swapped, which gives as many words and faults. It took over a minute, with all four cores busy.

| `late.py` | Size | Options | Noise first | Noise last |
|-|-|-|-|-|
| 20000 | 21 GB | `--fold` | 2.2 s | 67 to 71 s |
| 500 | 524 MB | `--fold` | 0.2 to 0.3 s | 1.9 s |
| 500 | 524 MB | none | 0.5 s | 2.2 s |

**2. An uneven clock takes many times the memory that README.md gives.** It says "about a bit for each
clock edge on each busy wire", which is about 55 MB for each of these 4 GB files, or 110 MB if falling
edges count too. With `--fold`:

- Two instruments share a clock and one data wire. One sends 110 words in a burst at 12 samples a
  cycle, and the other 100 single words at 4 samples a cycle, with 12 idle samples after each. They
  take turns, 100 idle samples apart. That took 772 MB, or 121 MB with `--pause 14`.
- The only busy wire is a clock whose cycles are 4 or 5 samples at random. That took 331 MB.

**3. The report says that no other wire changes when some do.** For
`python3 demo/make_recording.py | wires --select 0 --ignore 1 --ignore 2`, it should say that no wire
is left for data. It prints `Data:    no other wire changes`, under a table that gives wires 1 and 2
16 and 18 changes.

### Known gaps, for the owner to decide

README.md or NOTES.md allows each of these. The first two give wrong words with no mark.

- **Another instrument can choose the edge, even with `--select`.** The selected one sends 50 c7, to be
  read at rising edges. Outside its frame, another sends four words to be read at falling ones. The
  report shows `a1` and `8e`, and no fault. `--edge rising` reads them right. NOTES.md says that the
  guesses go by the whole recording, but "Where the guesses go wrong" in README.md leaves this out.
- **Repeated stalls.** 50 c7 50 c7 50 c7, with a stall after bits 4, 12, 20 and 28, shows `75` and `0c`
  unmarked, between marked words. If the recording begins and ends in such stalls, every word is wrong
  and there's no mark, warning or fault.
- **A fast instrument's words can be lost.** After four words at 32 samples a cycle, one at 6 has no
  row and isn't in the totals. It's listed only as a glitch on the clock.
- **A slow one's are broken up.** After four words at 8 samples a cycle, one at 16 is shown as eight
  incomplete words.
- **A brief gap on the select wire joins two messages.** Two of 12 bits, 2 samples apart at 16 a cycle,
  become one frame of three whole words. The second has a glitch mark, but the third is out of step
  and has no mark.
- **A clock in bursts of three** loses to the select wire, which is suggested in its place.

### What I tried

- I wrote a separate model in Python, after reading the code, and compared reports on 57,000 small
  recordings and 4,500 of up to 5 MB, from files and pipes. All agreed, including 11,000 with folded
  rows. They had every option, words of 1 to 64 bits, `--pause` and `--glitch` from 0 to 2^56, glitches
  where pieces meet, and tens of thousands of empty frames. Of a long list of faults, I compared every
  heading and about 100 waveforms.
- Links, named pipes, odd file names, partly read input, one core, a file replaced by a rename during
  the run, and a report added to its own recording all gave the same report.
- Empty and cut-short input, a folder, bad options, a full disk and closed output gave the right exit
  codes. The program also read its own report without trouble.
- I didn't get a mixed report by writing through a memory mapping, in seven tries.
- On the 500 MB bench recording, `--fold` took no more time or memory.
