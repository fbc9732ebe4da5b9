# wires

Reads a recording of sixteen wires, and reports which is the clock, the words that passed, and each
fault, with a waveform around it.

A recording has two bytes for each sample, low byte first, with wire 0 in the lowest bit and no
header. Times are sample numbers, counted from 0.

## Try it

    stet build -o out/wires
    python3 demo/make_recording.py | out/wires --data 1 --data 2

This reads a thermometer's cable, on which a spike spoils one reading and the clock drops out of
another:

    1,416 samples

    wire  changes  glitches  cycle  steady
       0        8         0    356    100%
       1       16         0     32      0%
       2       18         1     80     16%
       3      122         0     16     89%
    Always low: wires 4, 5, 6, 8, 9, 10, 11, 12, 13, 14, 15
    Always high: wire 7

    Clock:   wire 3 (suggested)
    Data:    wires 1, 2
    Word:    8 bits at rising edges, highest first, shown in hex
    Pause:   more than 24 samples between those edges
    Glitch:  a pulse of up to 2 samples

    WORDS
    sample   wire 1   wire 2
        48       50       00
       176       00       c7
       404       50       00
       532       00       d6  (glitch on wire 2)
       760       50       00  (may be out of step)
       888  incomplete: 5 of 8 bits, 00000 on wire 1, 11000 on wire 2
      1068       50       00  (may be out of step)
      1196       00       c5  (may be out of step)
    7 whole, 1 incomplete

    FAULTS
    In a waveform: _ low, - high, / rises, \ falls, # changes more than once, ^ the fault

    1. Glitch on wire 2 at sample 580: a pulse of 2 samples
      samples 550 to 613, 1 to a column
      wire 0    ________________________________________________________________
      data 1    ________________________________________________________________
      data 2    ------\_______________________/-\_____________________/---------
      clock 3   ------\_______/-------\_______/-------\_______/-------\_______/-
                                              ^^^

    2. Incomplete word at sample 888: 5 bits, and then a pause
      It follows 1 whole word in the same burst, which may be out of step.
      samples 825 to 1016, 3 to a column
      wire 0    _____________________________________________/------------------
      data 1    ________________________________________________________________
      data 2    __________________/----------\__________________________________
      clock 3   --\__/-\__/--\_/--\__/-\__/--\_/--\__/-\__/--\__________________
                                     ^^^^^^^^^^^^^^^^^^^^^^

In the first table, `cycle` is the usual number of samples from one rising edge to the next, and
`steady` is the share of cycles that were about as long as the one before.

## Reading by a select wire

Most instruments have a select wire that says when a message begins and ends. The thermometer's is
wire 0, and is low during a message:

    python3 demo/make_recording.py | out/wires --select 0

The table of words is then:

    sample   wire 1   wire 2
        40  frame 1: 16 bits, to sample 295
        48       50       00
       176       00       c7
       396  frame 2: 16 bits, to sample 651
       404       50       00
       532       00       d6  (glitch on wire 2)
       752  frame 3: 13 bits, to sample 959
       760       50       00  (may be out of step)
       888  incomplete: 5 of 8 bits, 00000 on wire 1, 11000 on wire 2
      1060  frame 4: 16 bits, to sample 1315
      1068       50       00
      1196       00       c5
    7 whole, 1 incomplete
    4 frames, 0 bits outside

A frame lasts while the wire is active, and words are counted from its start. So a short message
doesn't spoil the next, and a stall cuts no word unless it's longer than a `--pause` that you give.
Bits outside the frames, such as another instrument's on the same clock, are only counted, and
data changes there have no say in the edge. A frame with no bits is a fault, unless it touches
either end of the recording.

## Words that may be out of step

With `--select`, every whole word of a frame is marked `(may be out of step)` if the frame starts at
sample 0, or has a word that a pause or the frame's end cuts short. The rest of this section is about
reading without it.

A burst is the clock's edges from one pause to the next, and words are counted from its start. A
recording can't tell an instrument that stalled in mid-word from one that lost pulses, so the words
near an incomplete one may be made of the wrong bits. Every whole word of a burst is marked
`(may be out of step)` if the burst before it ends in an incomplete word, or if it ends in a word
that a pause cuts short. A word that only the end of the recording cuts short marks nothing.

A marked word may well be right, as all three above are. If the instrument only stalled, a `--pause`
that's longer than the stall reads through it.

The marks reach just one burst past an incomplete word. If an instrument stalls again at the same
place in a word, no bits are left over there, so the next burst can be out of step with no mark.

## Showing a repeated word once

A stuck or idle instrument sends the same word over and over. `--fold` shows the repeats in one row,
with how many words there were, and the sample of the last:

    sample   wire 1
        14       ff  (4 times, last at 110)
       142       50
       174       ff  (2 times, last at 206)
    7 whole, 0 incomplete

Whole words fold if their rows follow one another and they have the same value on every data wire,
however long the wait between them. A frame's row keeps them apart, and a word with a glitch keeps its
own row. Words that are marked `(may be out of step)` fold only with each other, and the mark comes
after their count. Longer patterns, such as 50 c7 50 c7, aren't folded. The totals still count every
word.

## Options

`wires [OPTIONS] [FILE]` reads standard input if there's no FILE. Wires are numbered 0 to 15.

| Option | Sets | By default |
|-|-|-|
| `-c`, `--clock WIRE` | the clock | the suggested one |
| `-s`, `--select WIRE` | the select wire, which is never the clock or data | none |
| `--select-high` | that the select wire is active when high | when low |
| `-d`, `--data WIRE` | a data wire, and can be repeated | every other wire that changes |
| `-i`, `--ignore WIRE` | a wire to leave out of the words and faults, and can be repeated | none |
| `-e`, `--edge rising` or `falling` | when to read the data | a guess at the edge where the data is still |
| `-b`, `--bits N` | a word's size, from 1 to 64 | 8 |
| `--lsb-first` | that a word's first bit is its lowest | its highest |
| `-p`, `--pause SAMPLES` | the longest gap between a word's edges | a cycle and a half, or three times the gap before or after if that's less. With `--select`, no limit |
| `-g`, `--glitch SAMPLES` | the longest pulse that is a glitch | a quarter of the clock's shorter pulse, and at least 1 |
| `--fold` | that a word that repeats is shown in one row | a row for each word |

Ignore a wire that wasn't connected, or its noise will fill the list of faults. If the clock's pulses
are ever only one sample long, name it with `--clock`, and add `--glitch 0`. If its edges ring for
longer than a sample at a time, give that length to `--glitch`. Otherwise another wire may be
suggested.

The `Clock` line says `(suggested)` just for the wire that the same command would choose without
`--clock`. If you name another, it may say that the suggested one looks more like a clock, or that
yours doesn't look like one. A wire that looks as good gets no remark.

The exit code is 0 for a report, whether or not it has faults. It's 1 if the recording ends in half a
sample (the rest is still reported), 2 for a bad option or a file that can't be read or was written
over, and 3 if the report couldn't be written. A closed pipe, as after `| head`, ends it with 141.

## Where the guesses go wrong

- **The edge** is a guess, from when the data changes, and NOTES.md has the rule. If it's wrong, the
  words are a bit out of step, with no mark or fault: 50 c7 may be shown as a1 8e. `--edge` settles it.
  With an evenly timed clock, the data may change up to a quarter of a cycle after its edge, or a
  sixth before, so a sample early needs six in a cycle. The guess can go wrong if:
  - the data is later or earlier than that, or is late and the clock's pulses are uneven;
  - the clock has several speeds, or instruments that use different edges share it. `--select` helps;
  - a wire that isn't data follows the clock and outvotes the data. Leave it out with `--ignore`;
  - the data hardly changes, changes in pauses of a cycle or less, or is noise for its first 1,000 edges.
- **Pauses,** if the clock has several speeds. A fast instrument can lose one or two pulses with no
  pause seen, and lone pulses pass for a slow clock. An instrument that's much slower than the usual
  one has only incomplete words, and a slow word is cut if a fast one follows within a third of its
  cycle. With `--pause`, only the length that you give counts.
- **The clock** may be missed if it runs in bursts of three, has fewer than four samples in an uneven
  cycle, or bounces for two samples at every edge. A select or data wire may then be suggested, and
  set the glitch limit. Give `--clock` or `--glitch`.
- **The glitch limit.** Where instruments of different speeds share a clock, the slower can set a
  limit that turns the faster one's pulses into glitches, so that its words are lost. Give a
  `--glitch` that's shorter than those pulses. Do the same if the select wire's gaps between messages
  are within the limit, since those are glitches too, and end no frame.

## Speed

On four cores, with the report going to a file:

| 500 MB recording | Report | Time | Memory |
|-|-|-|-|
| a clock, a select and 2 data wires | 78 MB | 0.09 to 0.15 s | 23 MB |
| the same with 14 data wires | 299 MB | 0.2 to 0.3 s | 53 MB |

The ranges are how much the machine's own speed varied. Without AVX-512, it takes nearly twice as
long. `bench/make_load.py` makes these recordings.

With `--select 1` they take 5 to 20% longer, and about a tenth more memory. A frame for every word or
two takes up to twice as long as without, since the frames' rows can double the report.

With `--fold` they take about 5% longer, and the same memory. A stuck instrument's recording takes a
tenth less time than without. Very many short repeats take longer: a fifth if every word comes twice,
and nearly half for random words of one bit.

A file is scanned in pieces on all cores, usually just once, with settings guessed from samples of it.
A wrong guess costs another scan, as can happen for the edge if the frames are too rare to be in those
samples. What's kept is about a bit for each clock edge on each busy wire, up to about 20 bytes for
each frame, and a checksum for each 2.5 KB, since the waveforms are read from the file again. A wire
that's full of glitches takes up to a bit for each sample, unless it's ignored. Input from a pipe can't
be read again, so all of it is kept in memory.

## What's proved

The rules are numbered as in NOTES.md. The program works on a recording in parts, and the proofs hold
wherever those are cut. They compare it with src/format.stet, which reads one sample at a time. They
assume that the run finishes, that a large file's samples are the same each time they're read, and
that several cores give the same result as one.

Opening the input, finding its size, applying the options and printing the report are only tested. So
what follows is proved of what the program works out, before that's printed.

- **Streams (rule 1).** Each wire's stream has exactly the bits that were recorded on it, in order. A
  wire that's needed is skipped only where it doesn't change.
- **Counts (rule 2).** Every change on every wire is counted just once.
- **The clock (rule 3).** A wire that never changes is never suggested, and is the clock only if you
  name it. Of the wires that look like a clock and that your options allow, one with the most steady
  cycles is suggested. Measuring cycles, the glitch limit that they're measured at, and judging what
  looks like a clock are only tested. That the suggested wire really is the clock is a guess.
- **Words (rules 4, 5 and 7).** Finding the edges of the clock and the select wire, telling them from
  glitches, passing each on once with its sample, and deciding which gaps are pauses are only tested.
  From there on, these are proved:
  - No clock edge, or data bit at one, is lost or moved, and each edge is in just one word.
  - No word reaches across a pause or an edge of the select wire, so none has bits from two frames.
  - A word is incomplete just when a pause, the select wire or the end of the recording cuts it short,
    and the reason that's given is the right one.
  - A whole word's value is its wire's bits at its edges, in the chosen order. The bits that are shown
    for an incomplete word are only tested.
  - Without `--select`, a whole word gets the mark `(may be out of step)` just when its burst follows
    an incomplete word, or ends in one that a pause cuts short. Glitch marks are only tested.
- **Frames (rule 5).** Of the words that it's offered in order, a frame takes just those that begin in
  it. Each other bit is counted as outside or left for a later frame, and none is lost or counted
  twice. Pairing the select wire's edges into frames, offering each the right words, its count of bits
  and which of its words get the mark are only tested.
- **Folding (rule 9).** No single step of folding loses, makes up or moves a word. A row's words all
  have its values and its mark, and its count and its first and last samples are right. Putting each
  word through those steps once is only tested, so it isn't proved that the rows add up to the totals.
  It's also only tested that a long repeat stays in one row, and that a row ends at a glitch, a frame
  or an incomplete word.
- **Waveforms (rule 6).** A waveform covers the samples that it was asked to show, in at most 64
  columns. Each column has the legend's mark for what the wire did there, so no change is hidden or
  made up. Finding the faults, listing each one, and choosing its samples, its wires and its `^` marks
  are only tested.

## What's checked as it runs

- Every read of a large file is compared with a 64-bit checksum of what was first read there, and the
  run stops with exit code 2 if they differ. That misses about one accidental change in four billion,
  and isn't meant to stop a deliberate one. If the system shows that the file has changed by the end
  of the scan, even with its size and time put back, all of it is compared before the report begins.
  It's proved that this check comes after the scan and before the report, and only tested that it
  works. A write through a memory mapping may not show.
- The edges of a clock or a select wire have to ascend, and a section has to have the same wires as
  the one that it's added to. Those, and the indexes and sums that aren't proved safe, would stop the
  program.

## What's only tested

Whole reports are compared with a plain sample-by-sample version, src/plain.tests, on generated
recordings with generated options and sizes of piece. Glitches, cycles, the grouping into words and the
waveforms have tests of their own, and three compare the words with what was sent, by instruments of
several speeds, by ones that stall and by ones with a select wire. Three more do so with the edge left
to the guess, for skewed, stuck and selected instruments in each of SPI's modes. Rules 8, 10 and 11
are only tested, and so is rule 7's promise that a mark changes nothing else. Eight scripts try
the built program on large files:

- test/large.py checks every count, word and fault of a 32 MB recording.
- test/rules.py checks every count, word, fault and waveform against the samples, with glitches where
  the pieces meet, on one to eight cores.
- test/long_bursts.py checks the marks on bursts of two million words.
- test/frames.py checks every row and fault with `--select`, on very long, short and empty frames.
- test/fold.py checks the report with `--fold` against the one without, on repeats that span many pages.
- test/on_disk.py adds to a file during a run, cuts it short, and writes over it in several ways.
- test/edge.py checks the edge of one frame that comes after a million of another instrument's bits.
- test/noise.py checks that noise takes about as long at the end of a recording as at its start.
  slow/noise.sh, which is run by hand, tries more kinds of noise on an optimized build.
