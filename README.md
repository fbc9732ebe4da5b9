# wires

`wires` helps you find out what's wrong with an instrument, from a recording of up to sixteen wires
of its cable. It suggests which wire is the clock, and reads a bit from each data wire at each clock
pulse. It then lists the words that those bits make, and draws a waveform around each fault.

A recording has two bytes for each sample, low byte first, with wire 0 in the lowest bit and no
header. It has no sample rate, so times are sample numbers, counted from 0.

## Try it

Run these commands in the project's top folder:

    stet build -o out/wires
    python3 demo/make_recording.py | out/wires --data 1 --data 2

This reads a thermometer's cable, on which a spike spoils one reading and the clock drops out of
another:

    1,416 samples

    wire  changes  glitches  cycle  steady
       0        8         0    356    100%
       1       16         0     32      0%
       2       18         1     80     16%
       3      122         0     16     89%
    Always low: wires 4, 5, 6, 8, 9, 10, 11, 12, 13, 14, 15
    Always high: wire 7

    Clock:   wire 3 (suggested)
    Data:    wires 1, 2
    Word:    8 bits at rising edges, highest first, shown in hex
    Pause:   more than 24 samples between those edges
    Glitch:  a pulse of up to 2 samples

    WORDS
    sample   wire 1   wire 2
        48       50       00
       176       00       c7
       404       50       00
       532       00       d6  (glitch on wire 2)
       760       50       00  (may be out of step)
       888  incomplete: 5 of 8 bits, 00000 on wire 1, 11000 on wire 2
      1068       50       00  (may be out of step)
      1196       00       c5  (may be out of step)
    7 whole, 1 incomplete

    FAULTS
    In a waveform: _ low, - high, / rises, \ falls, # changes more than once, ^ the fault

    1. Glitch on wire 2 at sample 580: a pulse of 2 samples
      samples 550 to 613, 1 to a column
      wire 0    ________________________________________________________________
      data 1    ________________________________________________________________
      data 2    ------\_______________________/-\_____________________/---------
      clock 3   ------\_______/-------\_______/-------\_______/-------\_______/-
                                              ^^^

    2. Incomplete word at sample 888: 5 bits, and then a pause
      It follows 1 whole word in the same burst, which may be out of step.
      samples 825 to 1016, 3 to a column
      wire 0    _____________________________________________/------------------
      data 1    ________________________________________________________________
      data 2    __________________/----------\__________________________________
      clock 3   --\__/-\__/--\_/--\__/-\__/--\_/--\__/-\__/--\__________________
                                     ^^^^^^^^^^^^^^^^^^^^^^

In the first table, `cycle` is the usual number of samples from one rising edge to the next, and
`steady` is the share of cycles that were about as long as the one before. A glitch is a pulse that's
too brief to be real. A word is incomplete if a pause, or the end of its frame or of the recording,
cuts it short.

### Words that may be out of step

A burst is the clock's pulses from one pause to the next. A recording can't tell an instrument that
stalled in mid-word from one that lost pulses, so the words near an incomplete one may be made of the
wrong bits. When a pause cuts a word short, the whole words of that burst and the next are marked
`(may be out of step)`. They may well be right, as all three above are. If the instrument only
stalled, a `--pause` that's longer than the stall reads through it.

### Reading by a select wire

Most instruments have a select wire that's active during each message, or frame. It's never guessed,
so you have to name it. The thermometer's is wire 0:

    python3 demo/make_recording.py | out/wires --select 0

Each frame then gets a row, such as `40  frame 1: 16 bits, to sample 295`, and words are counted from
its start, so a short message doesn't spoil the next. A frame's words are marked only if it has a word
that a pause or its own end cuts short, or if it starts at sample 0. Bits outside the frames, such as
another instrument's, are only counted. A frame with no bits is a fault, unless it touches either end
of the recording.

### Showing a repeated word once

A stuck or idle instrument sends the same word over and over. `--fold` shows the repeats in one row,
such as `14  ff  (4 times, last at 110)` for four words at samples 14 to 110. Whole words fold if their
rows follow one another with the same value on every data wire, however long the wait between them. A
word with a glitch keeps its own row, and marked words fold only with each other. Longer patterns,
such as 50 c7 50 c7, aren't folded. The totals still count every word.

## Options

`wires [OPTIONS] [FILE]` reads standard input if there's no FILE. Wires are numbered 0 to 15.

| Option | Sets | By default |
|-|-|-|
| `-c`, `--clock WIRE` | the clock | the suggested one |
| `-s`, `--select WIRE` | the select wire, which is never the clock or data | none |
| `--select-high` | that the select wire is active when high | when low |
| `-d`, `--data WIRE` | a data wire, and can be repeated | every other wire that changes |
| `-i`, `--ignore WIRE` | a wire to leave out of the words and faults, and can be repeated | none |
| `-e`, `--edge rising` or `falling` | when to read the data | a guess at the edge where the data is still |
| `-b`, `--bits N` | a word's size, from 1 to 64 | 8 |
| `--lsb-first` | that a word's first bit is its lowest | its highest |
| `-p`, `--pause SAMPLES` | the longest gap between a word's edges | a cycle and a half, or three times the gap before or after if that's less. With `--select`, no limit |
| `-g`, `--glitch SAMPLES` | the longest pulse that is a glitch | a quarter of the clock's shorter pulse, and at least 1 |
| `--fold` | that a word that repeats is shown in one row | a row for each word |

Ignore a wire that wasn't connected, or its noise will fill the list of faults.

The exit code is 0 for a report, whether or not it has faults. It's 1 if the recording ends in half a
sample (the rest is still reported), 2 for a bad option or a file that can't be read or was written
over, and 3 if the report couldn't be written. A closed pipe, as after `| head`, ends it with 141.

## Limits

- **The edge** is a guess, from when the data changes, and NOTES.md has the rule. If it's wrong, the
  words are a bit out of step, with no mark or fault: 50 c7 may be shown as a1 8e. `--edge` settles it.
  With an evenly timed clock, the data may change up to a quarter of a cycle after its edge, or a
  sixth before, so a sample early needs six in a cycle. The guess can go wrong if:
  - the data is later or earlier than that, or is late and the clock's pulses are uneven;
  - the clock has several speeds, or instruments that use different edges share it. `--select` helps;
  - a wire that isn't data follows the clock and outvotes the data. Leave it out with `--ignore`;
  - the data changes after a burst, and the next begins within a cycle of that, even outside the frame;
  - the data hardly changes, changes in pauses of a cycle or less, or is noise for its first 1,000 edges.
- **Pauses** can be misjudged if the clock has several speeds. A fast instrument can lose one or two
  pulses with no pause seen, and lone pulses pass for a slow clock. An instrument that's much slower
  than the usual one has only incomplete words, and a slow word is cut if a fast one follows within a
  third of its cycle. With `--pause`, only the length that you give counts.
- **The clock** may be missed if it runs in bursts of three, has fewer than four samples in an uneven
  cycle, or bounces for two samples or more at every edge. A select or data wire may then be suggested,
  and set the glitch limit. Name the clock with `--clock`, or give a bounce's length to `--glitch`. If
  its pulses are ever only one sample long, name it and add `--glitch 0`.
- **The glitch limit** can be set by the slower of two instruments that share a clock. The faster one's
  pulses may then pass for glitches, so that its words are lost. Give a `--glitch` that's shorter than
  those pulses. Do the same if the select wire's gaps between messages are within the limit, since
  those are glitches too, and end no frame.
- **The marks** reach just one burst past an incomplete word. If an instrument stalls again at the same
  place in a word, no bits are left over there, so the next burst can be out of step with no mark.
- **A frame** that loses just a word's worth of clock pulses can show a word that was never sent, with
  no mark or fault, if you give `--select` and no `--pause`. For example, 50 c7 12 without bits 5 to 12
  is shown as `57` and `12`. `--pause` reveals it.
- **`Data:    no other wire changes`** is also printed when the other wires that change are all ignored.
- **A large file** is read more than once, so it mustn't be written over during a run. Each read is
  compared with a checksum of the first, and the run stops with exit code 2 if they differ. That misses
  about one accidental change in four billion, and isn't meant to stop a deliberate one. A write through
  a memory mapping may go unnoticed.

## Speed and memory

These were measured on four cores, with the report going to a file. `bench/make_load.py` makes the
recordings.

| 500 MB recording | Report | Time | Memory |
|-|-|-|-|
| a clock, a select and 2 data wires | 78 MB | 0.09 to 0.15 s | 23 MB |
| the same with 14 data wires | 299 MB | 0.2 to 0.3 s | 53 MB |

Without AVX-512, a run takes nearly twice as long. `--select` adds 5 to 20% to the time and a tenth to
the memory, and can double the time if there's a frame for every word or two. `--fold` adds about 5%,
or up to a half for very many short repeats. A file is usually scanned once, with settings guessed from
small parts of it, but a wrong guess costs another scan, as can happen if frames are very rare. Noise
takes about as long wherever in the recording it lies.

With an even clock, the program keeps about a bit for each clock edge on each busy wire. An uneven clock
needs more: 500 MB recordings took 20 MB with an even clock, 52 MB with cycles of 4 or 5 samples at
random, and 103 MB with two speeds taking turns. It also keeps up to about 20 bytes for each frame, a
checksum for each 2.5 KB, and up to a bit for each sample of a wire that's full of glitches and isn't
ignored. Input from a pipe can't be read again, so all of it is kept in memory.

## What's proved, and what's only tested

The compiler proves the statements below for every recording. The rules are numbered as in NOTES.md.
The proofs assume that the run finishes, that a large file is the same each time it's read, and that
several cores give the same result as one. They're about what the program works out. Opening the
input, finding its size, applying the options and printing the report are only tested.

- **Each wire's bits are read exactly as they were recorded, and every change is counted just once**
  (rules 1 and 2).
- **A wire that never changes is never suggested as the clock** (rule 3), and is the clock only if you
  name it. Of the wires that look like a clock and that your options allow, one with the most steady
  cycles is suggested. Choosing the glitch limit, measuring cycles and judging what looks like a clock
  are only tested.
- **Each clocked bit is in just one word, and no word reaches across a pause or has bits from two
  frames** (rules 4 and 5). A word is incomplete just when it's cut short, and the reason that's given
  is the right one. A whole word's value is its wire's bits, in the chosen order. Finding the edges of
  the clock and the select wire, collecting each once with its sample, and deciding which gaps are
  pauses are only tested. So are glitch marks, and the bits that are shown for an incomplete word.
- **Without `--select`, just the right words are marked `(may be out of step)`** (rule 7). With it,
  the marks are only tested, and so is the promise that a mark changes nothing else.
- **When a frame's words are picked from a list that's in order, it gets just those that begin in it,
  and no bit is lost or counted twice** (rule 5). Finding where each frame starts and ends, making that
  list and counting the frame's bits are only tested.
- **A folded row is true of all its words, and no single step of folding loses, makes up or moves a
  word** (rule 9). It's only tested that the rows add up to the totals, that a long repeat stays in one
  row, and that a row ends at a glitch, a frame or an incomplete word.
- **A waveform hides no change in the samples that it's asked to show, and makes none up** (rule 6).
  It has at most 64 columns. Finding the faults, listing each one, and choosing its samples, its wires
  and its `^` marks are only tested.

Rules 8, 10 and 11 are only tested. It's proved that a file is checked for a rewrite between the scan
and the report, and only tested that the check works. The program also checks as it runs that edges
come in order, that the parts of a scan fit together, and that no index or sum is out of range, and
stops if one of those fails.

The tests compare whole reports with those of a plain, slow version, src/plain.tests, on generated
recordings and options. Others compare the words with what simulated instruments sent. The tests in
src/command/ run the command on small recordings, and the scripts in test/ run the built program on
large files, and on ones that change during a run. These commands run everything, the last of them
being a timing of more kinds of noise on an optimized build:

    stet prove --thorough
    stet test --thorough --scripts
    slow/noise.sh
