import ./piece { all_wires }

test "half a sample is left out" {
  size = each(0, 1, 2, 3, 128, 129)
  recording = of(List.filled(size, 0))
  expect recording.size == size / 2 and recording.ends_in_half_sample == (size % 2 == 1)
}

test "each change is in one piece, wherever they're cut" (samples: List<u16>, cuts: (u8, u8, u8)) {
  if samples.is_empty() { return }
  var bytes = List<u8>(), piece = Piece(), pairs = List<(Int, u16, u16)>()
  for sample in samples { bytes.put_le16(sample) }

  from = Int(cuts.0) % samples.size
  to = samples.size - Int(cuts.1) % (samples.size - from)
  of(bytes, 2 + cuts.2 % 9).each_piece(from, to, all_wires, edit piece, loaded => {
    for at in 1..loaded.size {
      pairs.push((loaded.start + at, loaded.sample(at - 1), loaded.sample(at)))
    }
  })

  first = max(from, 1)
  expect pairs
    == List.filled_by(to - first, i => first + i).map(at => { (at, samples[at - 1], samples[at]) })
}
