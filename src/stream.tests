import ./helpers { drawn, levels_of_runs, stream_of }

test "a change is at the first sample of the new level" {
  expect drawn("__--_-").changes().list() == [2, 4, 5]
  expect drawn("---").changes().list() == []
  expect drawn("").changes().list() == []
  expect drawn("").count_changes(0, 0) == 0
}

test "a change at or beside a block's boundary is counted once" {
  at = each(1, 63, 64, 65, 127, 128)
  size = at + each(1, 2, 64, 65)
  starts_high = each(false, true)
  stream = stream_of(List.filled_by(size, i => starts_high == (i < at)))
  expect stream.changes().list() == [at]
  expect stream.count_changes(0, size) == 1
  expect stream.count_changes(0, at) == 0 and stream.count_changes(at, size) == 1
}

test "changes agree with a comparison of each sample to the one before" (
  starts_high: Bool,
  runs: List<u8>,
  padding: u64,
  cuts: (u16, u16),
) {
  levels = levels_of_runs(starts_high, runs)
  var expected = List<Size>()
  for at in 1..levels.size {
    if levels[at] != levels[at - 1] { expected.push(at) }
  }

  stream = stream_of(levels, padding)
  expect stream.changes().list() == expected
  expect stream.count_changes(0, levels.size) == expected.size

  to = levels.size - Int(cuts.0) % (levels.size + 1)
  from = Int(cuts.1) % (to + 1)
  expect stream.changes(from).list() == expected.filter(at => at >= from)
  expect stream.count_changes(from, to) == expected.count(at => from <= at < to)
}
