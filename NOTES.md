# Notes

## Open questions
SPEC.md is a short brief. These are the answers that the program takes for now.
- **What format is a recording in?** Two bytes for each sample, low byte first, with wire 0 in the
  lowest bit and no header. It has no sample rate, so times are sample numbers, counted from 0.
- **Are the words serial or parallel?** Serial, since a pause can cut one short. Each data wire
  carries words of its own, one bit at each clock edge.
- **What starts a word?** A pause, or the end of the word before. No select wire is used.
- **What is a fault?** A glitch, or an incomplete word.

## Rules that must always hold
1. Each wire's stream has exactly the bits that were recorded on that wire, in order.
2. Every change on every wire is counted once, including changes at block boundaries.
3. A wire that never changes is never suggested as the clock.
4. A word that a pause cuts short is shown as incomplete. It's never padded, and never finished with
   bits from after the pause.
5. Every bit that is clocked in appears in exactly one word.
6. Every fault is shown with a waveform, and the waveform never hides a change.
