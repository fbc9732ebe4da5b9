import random
import ./helpers { drawing_of, levels_of_runs, recording_of }
import ./recording { PieceSize }
import ./scan { Findings }
import ./track { Clocking, Look }

const nibbles = Framing { edge: :rising, word_size: 4, longest_gap: 6 }

// The clock is on wire 0 and the data on wire 1. Small pieces make small batches.
fn each_run(
  drawings: [Str],
  framing: Framing,
  glitch_limit: Size,
  piece_size: PieceSize,
  visit: fn(Run, Excerpt),
) {
  recording = recording_of(drawings, piece_size)
  look = Look { wire: 0, glitch_limit, clocks: Clocking { edge: framing.edge, wires: 0b10 } }
  var findings = Findings()
  findings.take_looks(recording, [look])
  all = of(findings.of(look).batches, framing, recording.size)
  for batch in 0..all.batch_count() {
    all.each_in(batch, [1], (run, excerpt, _) => visit(run, excerpt))
  }
}

fn words_in(
  clock: Str,
  data: Str,
  framing: Framing = nibbles,
  order: BitOrder = :msb_first,
) -> List<Text> {
  var found = List<Text>()
  each_run([clock, data], framing, 1, each(3, 1000), (run, excerpt) => {
    for at in 0..run.whole.size by framing.word_size {
      found.push(run.values(excerpt, at, framing.word_size, order)[0].hex(1))
    }

    if not run.leftover.is_empty() { found.push("{run.leftover_bits(excerpt)[0]} {run.cut_by}") }
  })

  found
}

test "bits are read at the chosen edge, in the chosen order" {
  clock = "__--__--__--__--__"
  data = "--------____----__"
  expect words_in(clock, data) == ["d"]
  expect words_in(clock, data, order: :lsb_first) == ["b"]
  expect words_in(clock, data, Framing { ..nibbles, edge: :falling }) == ["a"]
  expect words_in("", "") == []
}

test "a word that a pause cuts short is neither padded nor finished later" {
  clock = "__--__--__--_____--__--__--__--"
  data = "----____-----------------------"
  expect words_in(clock, data) == ["101 pause", "f"]

  // The gap is 7 samples.
  expect words_in(clock, data, Framing { ..nibbles, longest_gap: 7 })
    == ["b", "111 end_of_recording"]
}

test "a last word is cut by a pause once no edge could still have come in time" {
  expect words_in("__--____", "--------") == ["1 end_of_recording"]
  expect words_in("__--_____", "---------") == ["1 pause"]
}

test "glitches on the clock add no bits" {
  clock = "___-_--__--_--__--__-__--"
  data = "-------------____________"
  expect words_in(clock, data, Framing { ..nibbles, longest_gap: 8 }) == ["c"]
}

test "a word can have 64 bits" {
  clock = "__--".repeat(64)
  data = "-".repeat(8) + "_".repeat(244) + "----"
  wide = Framing { ..nibbles, word_size: 64 }
  expect words_in(clock, data, wide) == ["c000000000000001"]
  expect words_in(clock, data, wide, :lsb_first) == ["8000000000000003"]
}

test "no word is broken at the end of a batch of edges" {
  clock = "__--".repeat(2050)
  expect words_in(clock, "-".repeat(clock.size), Framing { ..nibbles, word_size: 5 })
    == List.filled(410, "1f")
}

test "a burst is marked by how it and the one before end, wherever the batches are cut" (
  seed: u32,
) {
  var rng = random.new(seed), recorder = clocked.Recorder(0), at = 0
  var framing = Framing { ..nibbles, word_size: 1 + rng.below(5) }
  var expected = List<(Size, Bool)>(), was_incomplete = false
  (batch_size, has_short_pauses) = (1 + rng.below(30), rng.below(2) == 0)
  for to_come in reverse 0..rng.below(10) {
    count = 1 + rng.below([4, 30][rng.below(2)])
    is_paused = to_come > 0 or rng.below(2) == 0
    is_incomplete = count % framing.word_size != 0
    for _ in 0..count {
      recorder.add(at, 0)
      if rng.below(batch_size) == 0 { recorder.flush() }
      expected.push((at, was_incomplete or (is_incomplete and is_paused)))
      at += 1
    }

    was_incomplete = is_incomplete
    if not is_paused { break }
    if has_short_pauses and rng.below(2) == 0 { framing.short_pauses.add(at) } else { at += 6 }
  }

  all = of(recorder.finish(), framing, at)
  var found = List<(Size, Bool)>()
  for batch in 0..all.batch_count() {
    all.each_in(batch, [], (run, _, is_marked) => {
      for edge in run.whole + run.leftover { found.push((edge, is_marked)) }
    })
  }

  expect found == expected
}

test "the words are the bursts between pauses, each cut into pieces of a word's size" (
  starts_high: Bool,
  runs: List<u8>,
  edge: Edge,
  size: u8,
  gap: u8,
  cut: u8,
) {
  longest_gap: Size = gap % 16
  framing = Framing { edge, word_size: 1 + size % 5, longest_gap }
  levels = levels_of_runs(starts_high, runs)
  var bursts = List<List<Size>>(), previous = -100
  for at in 1..levels.size {
    if levels[at] == levels[at - 1] or levels[at] != (edge == :rising) { continue }
    if at - previous > longest_gap { bursts.push([]) }
    bursts[bursts.size - 1].push(at)
    previous = at
  }

  var expected = List<(List<Size>, Bool, Size)>(), found = List<(List<Size>, Bool, Size)>()
  for burst in bursts {
    for whole_before, edges in burst.chunks(framing.word_size).list() {
      expected.push((copy edges, edges.size == framing.word_size, whole_before))
    }
  }

  each_run([drawing_of(levels)], framing, 0, 2 + Int(cut), (run, _) => {
    whole = run.whole.chunks(framing.word_size).list()
    for index, edges in whole { found.push((copy edges, true, run.whole_before + index)) }
    if not run.leftover.is_empty() {
      found.push((copy run.leftover, false, run.whole_before + whole.size))
    }
  })

  expect found == expected
}
