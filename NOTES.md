# Notes

## Open questions
None.

## Rules that must always hold
1. Each wire's stream has exactly the bits that were recorded on that wire, in order.
2. Every change on every wire is counted once, including changes at block boundaries.
3. A wire that never changes is never suggested as the clock.
4. A word that a pause or its frame's end cuts short is shown as incomplete. It's never padded, and
   never finished with later bits.
5. Every bit that is clocked in appears in exactly one word, or with `--select` is counted as outside
   the frames. No word has bits from two frames, in a recording of any size.
6. Every fault is shown with a waveform, and the waveform never hides a change. It's drawn from the
   samples that the fault was found in, even if the file changes during the run.
7. Without `--select`, a whole word is marked `(may be out of step)` just when its burst follows an
   incomplete word, or ends in one that a pause cuts short. With it, that's just when its own frame
   starts at sample 0, or has a word that a pause or the frame's end cuts short. Both hold wherever
   the word lies in a recording of any size. No other row is marked. With `--fold`, a row's mark is
   right for every word in it.
8. That mark changes nothing else in a report: no value, total, warning or fault. With `--fold`, it
   only keeps marked and unmarked words in separate rows.
9. The select wire is never suggested as the clock, or taken as data.
10. Without `--select`, frames change nothing in a report, and cost no time.
11. Folding never loses or makes up a word: the rows account for just the words in the totals, in a
    recording of any size.
12. Without `--fold`, folding changes nothing in a report, and costs no time.
13. With `--select`, data changes outside the frames never choose the edge, in a recording of any size.
14. The `Clock` line calls a wire suggested only if it would be the clock without `--clock`.

## Other rules
- A recording has two bytes for each sample, low byte first, with wire 0 in the lowest bit and no
  header. It has no sample rate, so times are sample numbers, counted from 0.
- Words are serial. Each data wire carries words of its own, one bit at each clock edge.
- A word starts at a frame's start, after a pause, or at the end of the word before. A select wire is
  never guessed, and the bits around a stall are never regrouped.
- A pause is a gap of more than one and a half of the clock's usual cycles, or more than three times
  the gap before or after. With `--pause`, only that length counts. The gap from the last edge to the
  end of the recording can be one too. With `--select`, there are no pauses unless `--pause` is given.
- A fault is a glitch, an incomplete word or an empty frame. Each is drawn, however many there are, so
  4 MB of noise makes a report of over 5 GB.
- A clock is suggested by its steady cycles, with no search through glitch limits for a damaged one.
  If it's missed, the user gives `--clock` or `--glitch`.
- A cycle is steady if the shorter of it and the one before is at least three quarters of the longer.
  A wire looks like a clock if at least two fifths of its cycles are steady, and at least one is.
- Of the wires that look like a clock, the one with the most steady cycles is suggested, or the
  lowest in a tie. A wire given to `--data` or `--ignore` is never suggested.
- `(suggested)` is for the wire that the same command would choose without `--clock`. That wire "looks
  more like one" than a named clock if, at the glitch limit of that run, it has more steady cycles or
  the named one doesn't look like a clock. Failing both, a named clock "doesn't look like one" if
  that's so in the report's own table, and otherwise gets no remark.
- With no clock, the line says `no wire that's left looks like one` if a wire that was given to
  `--select`, `--data` or `--ignore` looks like a clock in the table.
- A run takes about as long wherever in the recording its noise lies.
- The report's `Pause` line mentions the gaps before and after only if they showed a pause.
- With no clock, the report has no words, but still has the glitches.
- The edge is chosen by a vote of each data wire's first 1,000 edges, each at the sample where it
  begins. A cycle here is the clock's usual one, and a sixth of it is rounded down.
  - A data edge has a vote if the clock changes at its sample, or up to a cycle later.
  - It votes for the falling edge if the clock is high at that sample, and for the rising edge if it's
    low. But it's taken to be early, and votes the other way, if the clock changes up to a sixth of a
    cycle later, and didn't change at that sample or up to a sixth of a cycle earlier.
  - Its vote is in a burst if the clock changed at its sample, or less than a cycle earlier. If any
    wire has a vote in a burst, only such votes count.
  - A wire's votes are added to the totals only if at least four fifths of them agree.
  - A tie gives the rising edge, and so does having nothing to go by.
  - With `--select`, a wire's first 1,000 edges are found as if it never changed outside the frames. A
    cycle is then the median time from each such edge of the clock to the next but one, if it has three.
- Brief pulses that follow one another are one glitch. A short run at either end of the recording
  isn't a glitch, since its length is unknown.
- A glitch on the clock clocks nothing in, and an edge that bounces counts once, where it settles.
- Data is read as it was recorded, glitch or not, at the first sample of the clock's new level. A
  word has a glitch mark if a data wire, the clock or the select wire has one between its first edge
  and its last, and the marks come in that order.
- A word that the end of the recording cuts short is incomplete too. An incomplete word's bits are
  shown in the order that they came, even with `--lsb-first`.
- The mark `(may be out of step)` comes once, after two spaces, at the very end of its row.
- A burst that may have begun before the recording did gets one line of warning above its words,
  but not with `--select`.
- A large file is read a second time only if the system shows that it changed during the scan. A
  write through a memory mapping may not show, and the report can then mix old samples with new.
- What's added to a file during a run is left out. Waveforms are read from a large file as they're
  drawn, so if those samples, or ones near them, have been written over or cut off by then, the
  report stops with exit code 2, whatever the file's size and time are. It isn't begun if a part
  that had been scanned was written over before the scan ended, as far as the system shows. A file of
  up to 256 KB is read again if it's written over as it's read.
- An ignored wire still appears in the table of wires, with its counts.
- A waveform shows the clock, the select wire, the data wires and every other wire that changes and
  isn't ignored. Of a long incomplete word, it shows the end.
- `--select-high` needs `--select`, whose wire can't also be given to `--clock`, `--data` or `--ignore`.
- With `--select`, the guesses other than the edge go by the whole recording, and glitches are listed
  in frames and out. With no clock, the report has its `Select` line, but no frames.
- A frame runs from the sample where the select wire becomes active, or 0 if it starts so, through the
  last before it becomes inactive or the recording ends. A glitch on it makes no edge, and an edge
  that bounces counts where it settles. A bit belongs to the frame that holds its edge's sample.
- Bits that are left over when the select wire becomes inactive end with `the frame ends`, however
  long the wait was. In a frame that reaches the recording's end, they end with `the recording ends`,
  or `a pause` if that last wait exceeds `--pause`.
- A frame with no bits has a row, and is a fault unless it touches either end of the recording. It's
  drawn as a glitch of that place and length would be, and listed before a glitch at the same sample.
- The select wire gets no hint about being the clock, even if its glitches are steady.
- An empty frame's length has commas, as a glitch's does: `no bits in 1,200 samples`.
- With `--fold`, two or more whole words share a row if their rows would follow one another, with the
  same value on every data wire, or with no data wire. No wait keeps them apart, but a frame's row or
  an incomplete word's does. A word with a glitch mark keeps its own row, and a glitch that marks no
  word keeps none apart. A word that's marked `(may be out of step)` never folds with one that isn't.
- A folded row has its first word's sample and values, and then two spaces and `(4 times, last at 110)`,
  with no commas in the numbers. The count includes the first word, and 110 is the last word's sample.
