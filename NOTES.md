# Notes

## Open questions
- With `--select`, should a clock edge outside a frame give a data change inside it a vote for the edge?
  Today it does, if it comes within a cycle. So when a stuck instrument's late data lets go just before
  another instrument starts, its `00` can be shown as `80`, with no mark or fault. `--edge` reads it
  right. Changing that would change some answers, so it's left as it was.

## Rules that must always hold
1. Each wire's stream has exactly the bits that were recorded on that wire, in order.
2. Every change on every wire is counted once, including changes at block boundaries.
3. A wire that never changes is never suggested as the clock.
4. A word that a pause or its frame's end cuts short is shown as incomplete. It's never padded, and
   never finished with later bits.
5. Every bit that is clocked in appears in exactly one word, or with `--select` is counted as outside
   the frames. No word has bits from two frames, in a recording of any size.
6. Every fault is shown with a waveform, and the waveform never hides a change. It's drawn from the
   samples that the fault was found in, even if the file changes during the run.
7. Without `--select`, a whole word is marked `(may be out of step)` just when its burst follows an
   incomplete word, or ends in one that a pause cuts short. With it, that's just when its own frame
   starts at sample 0, or has a word that a pause or the frame's end cuts short. Both hold wherever
   the word lies in a recording of any size. No other row is marked, and the mark changes no value,
   total, warning or fault. With `--fold`, marked and unmarked words never share a row.
8. The select wire is never suggested as the clock, or taken as data.
9. Folding never loses or makes up a word: the rows account for just the words in the totals, in a
   recording of any size.
10. With `--select`, data changes outside the frames never choose the edge, in a recording of any size.
11. The `Clock` line calls a wire suggested just when the same command would choose it without
    `--clock`. That wire "looks more like one" than a named clock if, at the glitch limit of that run,
    it has more steady cycles or the named one doesn't look like a clock. Failing both, a named clock
    "doesn't look like one" if that's so in the report's own table, and otherwise gets no remark.

## Other rules
These are the ones that neither SPEC.md nor README.md gives.

### The clock
- A cycle is steady if the shorter of it and the one before is at least three quarters of the longer.
  A wire looks like a clock if at least two fifths of its cycles are steady, and at least one is.
- Of the wires that look like a clock, the one with the most steady cycles is suggested, or the
  lowest in a tie. A wire given to `--data` or `--ignore` is never suggested, and there's no search
  through glitch limits for a damaged clock.
- With no clock, the report has no words or frames, but still has the glitches and any `Select` line.
  The `Clock` line says `no wire that's left looks like one` if a wire that was given to `--select`,
  `--data` or `--ignore` looks like a clock in the table.
- The select wire gets no hint about being the clock, even if its glitches are steady.

### The edge
The edge is chosen by a vote of each data wire's first 1,000 edges, each at the sample where it
begins. A cycle here is the clock's usual one, and a sixth of it is rounded down.
- A data edge has a vote if the clock changes at its sample, or up to a cycle later.
- It votes for the falling edge if the clock is high at that sample, and for the rising edge if it's
  low. But it's taken to be early, and votes the other way, if the clock changes up to a sixth of a
  cycle later, and didn't change at that sample or up to a sixth of a cycle earlier.
- Its vote is in a burst if the clock changed at its sample, or less than a cycle earlier. If any
  wire has a vote in a burst, only such votes count.
- A wire's votes are added to the totals only if at least four fifths of them agree.
- A tie gives the rising edge, and so does having nothing to go by.
- With `--select`, a wire's first 1,000 edges are found as if it never changed outside the frames. A
  cycle is then the median time from each such edge of the clock to the next but one, if it has three.
  The other guesses go by the whole recording.

### Words
- A word starts at a frame's start, after a pause, or at the end of the word before. The bits around a
  stall are never regrouped.
- The gap from the last edge to the end of the recording can be a pause. The report's `Pause` line
  mentions the gaps before and after only if they showed a pause.
- Data is read as it was recorded, glitch or not, at the first sample of the clock's new level. A
  word has a glitch mark if a data wire, the clock or the select wire has one between its first edge
  and its last, and the marks come in that order.
- The mark `(may be out of step)` comes once, after two spaces, at the very end of its row.
- An incomplete word's bits are shown in the order that they came, even with `--lsb-first`.
- A burst that may have begun before the recording did gets one line of warning above its words,
  but not with `--select`.
- With `--fold` and no data wire, all words have the same value. A glitch that marks no word keeps
  none apart. A folded row's numbers have no commas.

### Frames
- A frame runs from the sample where the select wire becomes active, or 0 if it starts so, through the
  last before it becomes inactive or the recording ends. A bit belongs to the frame that holds its
  edge's sample.
- Bits that are left over when the select wire becomes inactive end with `the frame ends`, however
  long the wait was. In a frame that reaches the recording's end, they end with `the recording ends`,
  or `a pause` if that last wait exceeds `--pause`.
- Every frame with no bits has a row. As a fault, it's drawn as a glitch of that place and length
  would be, and listed before a glitch at the same sample. Its length has commas, as a glitch's does:
  `no bits in 1,200 samples`.
- `--select-high` needs `--select`, whose wire can't also be given to `--clock`, `--data` or `--ignore`.

### Glitches and waveforms
- Brief pulses that follow one another are one glitch. A short run at either end of the recording
  isn't a glitch, since its length is unknown.
- A glitch on the clock or the select wire makes no edge, and an edge that bounces counts once, where
  it settles.
- Glitches are listed in frames and out. Each fault is drawn, however many there are, so 4 MB of noise
  makes a report of over 5 GB.
- An ignored wire still appears in the table of wires, with its counts.
- A waveform shows the clock, the select wire, the data wires and every other wire that changes and
  isn't ignored. Of a long incomplete word, it shows the end.

### A file that changes during a run
- What's added to it is left out. A file of up to 256 KB is read again if it's written over as it's read.
- Waveforms are read from a larger file as they're drawn. If those samples, or ones near them, have
  been written over or cut off by then, the report stops with exit code 2, whatever the file's size
  and time are.
- All of it is read a second time only if the system shows that it changed during the scan, and the
  report isn't begun if a part that had been scanned was written over. A write through a memory
  mapping may not show, and the report can then mix old samples with new.
