# Notes

## Open questions
SPEC.md is a short brief. These are the answers that the program takes for now.
- **What format is a recording in?** Two bytes for each sample, low byte first, with wire 0 in the
  lowest bit and no header. It has no sample rate, so times are sample numbers, counted from 0.
- **Are the words serial or parallel?** Serial, since a pause can cut one short. Each data wire
  carries words of its own, one bit at each clock edge.
- **What starts a word?** A pause, or the end of the word before. No select wire is used. So if an
  instrument stalls in mid-word and then carries on, the words after that are shown out of step. The
  list of faults warns of them only if bits are left over at the next pause, and their rows aren't
  marked. The alternative is to mark every word in the burst after an incomplete one.
- **What is a pause, if the clock has several speeds?** A gap of more than one and a half of its usual
  cycles, or more than three times the gap before or after. With `--pause`, only that length counts.
  So a fast instrument can still lose one or two pulses with no pause seen, and lone pulses pass for a
  slow clock. A much slower instrument than the usual one has only incomplete words, and a slow word
  is cut if a fast one follows within a third of its cycle. Framing by a select wire would need no
  such guesses.
- **What is a fault?** A glitch, or an incomplete word. Each is drawn, with no limit, so 4 MB of noise
  makes a report of over 5 GB. The alternative is to draw the first few, and count the rest.
- **How hard should it look for a damaged clock?** It goes by steady cycles. A clock may be missed
  if it runs in bursts of three, has fewer than four samples in an uneven cycle, or bounces for two
  samples at every edge. A select or data wire may then be suggested, and sets the glitch limit, so
  the user has to give `--clock` or `--glitch`. Trying several glitch limits would find more, at a
  scan for each.
- **Should a large file always be read twice?** No, only if the system shows that it changed during
  the scan. A recorder that writes over it through a memory mapping may not show, and the report can
  then mix old samples with new. A second read would catch that, but takes about 30% longer for a
  file that's cached, and doubles the reading for one that's too large to be.

## Rules that must always hold
1. Each wire's stream has exactly the bits that were recorded on that wire, in order.
2. Every change on every wire is counted once, including changes at block boundaries.
3. A wire that never changes is never suggested as the clock.
4. A word that a pause cuts short is shown as incomplete. It's never padded, and never finished with
   bits from after the pause.
5. Every bit that is clocked in appears in exactly one word.
6. Every fault is shown with a waveform, and the waveform never hides a change. It's drawn from the
   samples that the fault was found in, even if the file changes during the run.

## Other rules
- A cycle is steady if the shorter of it and the one before is at least three quarters of the longer.
  A wire looks like a clock if at least two fifths of its cycles are steady, and at least one is.
- Of the wires that look like a clock, the one with the most steady cycles is suggested, or the
  lowest in a tie. A wire given to `--data` or `--ignore` is never suggested.
- The report's `Pause` line mentions the gaps before and after only if they showed a pause.
- With no clock, the report has no words, but still has the glitches.
- The suggested edge is the falling one if the data mostly changes while the running clock is high,
  and otherwise the rising one. It goes by each data wire's first 1,000 edges.
- Brief pulses that follow one another are one glitch. A short run at either end of the recording
  isn't a glitch, since its length is unknown.
- A glitch on the clock clocks nothing in, and an edge that bounces counts once, where it settles.
- Data is read as it was recorded, glitch or not, at the first sample of the clock's new level. A
  word is marked if the clock or a data wire has a glitch between its first edge and its last.
- A word that the end of the recording cuts short is incomplete too. An incomplete word's bits are
  shown in the order that they came, even with `--lsb-first`.
- Words are counted from the start of a burst. Whole words are still shown, with a warning, if their
  burst has bits left over at a pause, or may have begun before the recording did.
- What's added to a file during a run is left out. Waveforms are read from a large file as they're
  drawn, so if those samples, or ones near them, have been written over or cut off by then, the
  report stops with exit code 2, whatever the file's size and time are. It isn't begun if a part
  that had been scanned was written over before the scan ended, as far as the system shows. A file of
  up to 256 KB is read again if it's written over as it's read.
- An ignored wire still appears in the table of wires, with its counts.
- A waveform shows the clock, the data wires and every other wire that changes and isn't ignored. Of
  a long incomplete word, it shows the end.
