import ./helpers { drawn, levels_of_runs, stream_of }

const nibbles = Framing { edge: :rising, word_size: 4, longest_gap: 6, glitch_limit: 1 }

fn words_in(
  clock_drawing: Str,
  data_drawing: Str,
  framing: Framing = nibbles,
  order: BitOrder = :msb_first,
) -> List<Text> {
  data = drawn(data_drawing)
  var found = List<Text>()
  each_word(drawn(clock_drawing), framing, word => {
    found.push(match word.cut_by {
      none => (word.value(data, order) else panic("a whole word has a value")).hex(1)
      some(cut) => "{word.bits(data)} {cut}"
    })
  })

  found
}

test "bits are read at the chosen edge, in the chosen order" {
  clock = "__--__--__--__--__"
  data = "--------____----__"
  expect words_in(clock, data) == ["d"]
  expect words_in(clock, data, order: :lsb_first) == ["b"]
  expect words_in(clock, data, Framing { ..nibbles, edge: :falling }) == ["a"]
  expect words_in("", "") == []
}

test "a word that a pause cuts short is neither padded nor finished later" {
  clock = "__--__--__--_____--__--__--__--"
  data = "----____-----------------------"
  expect words_in(clock, data) == ["101 pause", "f"]

  // The gap is 7 samples.
  expect words_in(clock, data, Framing { ..nibbles, longest_gap: 7 })
    == ["b", "111 end_of_recording"]
}

test "a last word is cut by a pause once no edge could still have come in time" {
  expect words_in("__--____", "--------") == ["1 end_of_recording"]
  expect words_in("__--_____", "---------") == ["1 pause"]
}

test "glitches on the clock add no bits" {
  clock = "___-_--__--_--__--__-__--"
  data = "-------------____________"
  expect words_in(clock, data, Framing { ..nibbles, longest_gap: 8 }) == ["c"]
}

test "a word can have 64 bits" {
  clock = "__--".repeat(64)
  data = "-".repeat(8) + "_".repeat(244) + "----"
  wide = Framing { ..nibbles, word_size: 64 }
  expect words_in(clock, data, wide) == ["c000000000000001"]
  expect words_in(clock, data, wide, :lsb_first) == ["8000000000000003"]
}

test "no word is broken at the end of a batch of edges" {
  clock = "__--".repeat(2 * edges_per_batch + 2)
  expect words_in(clock, "-".repeat(clock.size), Framing { ..nibbles, word_size: 5 })
    == List.filled(410, "1f")
}

test "the words are the bursts between pauses, each cut into pieces of a word's size" (
  starts_high: Bool,
  runs: List<u8>,
  edge: Edge,
  size: u8,
  gap: u8,
) {
  framing = Framing { edge, word_size: 1 + size % 5, longest_gap: gap % 16, glitch_limit: 0 }
  levels = levels_of_runs(starts_high, runs)
  var bursts = List<List<Size>>(), previous = -100
  for at in 1..levels.size {
    if levels[at] == levels[at - 1] or levels[at] != (edge == :rising) { continue }
    if at - previous > framing.longest_gap { bursts.push([]) }
    bursts[bursts.size - 1].push(at)
    previous = at
  }

  var expected = List<(List<Size>, Bool)>(), found = List<(List<Size>, Bool)>()
  for burst in bursts {
    for piece in burst.chunks(framing.word_size) {
      expected.push((copy piece, piece.size == framing.word_size))
    }
  }

  clock = stream_of(levels)
  each_word(clock, framing, word => {
    found.push((copy word.edges, word.value(clock, :msb_first) is not none))
  })

  expect found == expected
}
