import ./piece { all_wires }

fn expect_same_bits(batches: [Frozen<Batch>], samples: [u16], wires: [Wire], count: Size) {
  found = excerpt(batches, count, wires)
  expect found.edges == List.filled_by(min(count, samples.size), index => Size(3 * index))
  for index in 0..found.edges.size by 1 + count / 50 {
    size = min(1 + index % 64, found.edges.size - index)
    for column, wire in wires {
      var expected = u64(0)
      for sample in samples[index..index + size] {
        expected = (expected <<% 1) | u64(has_wire(sample, wire))
      }

      expect found.bits(index, size)[column] == expected
    }
  }
}

test "bits come back in order, wherever the batches end" (
  runs: List<List<u16>>,
  still: (u16, u16),
  count: u8,
) {
  var recorder = Recorder(all_wires), samples = List<u16>()
  for run in runs.first_items(6) {
    var later = Recorder(all_wires)
    for sample in run.first_items(100) {
      samples.push((sample & ~still.0) | still.1)
      later.add(3 * (samples.size - 1), samples[samples.size - 1])
    }

    recorder.append(later)
  }

  expect_same_bits(recorder.finish(), samples, [0, 7, 15, 3], count)
}

test "edges that are added in bulk fill more than one batch" {
  samples = List.filled_by(edges_per_batch + 900, index => u16.wrap(index * index / 7))
  var recorder = Recorder(0b1010), source = Piece()
  for start in 0..samples.size by 500 {
    run = samples[start..].first_items(500)
    source.fill(3 * start, 3 * run.size, 0, (edit bytes) => {
      for index, sample in run { bytes.store_le16(6 * index, sample) }
    })

    var positions = List<u8>()
    for index in 0..run.size { positions.put_le16(u16(3 * index)) }
    recorder.add_all(source, Positions { bytes: positions })
  }

  batches = recorder.finish()
  expect batches.size == 2
  expect_same_bits(batches, samples, [1, 3], samples.size)
}
