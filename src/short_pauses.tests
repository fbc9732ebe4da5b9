import ./clocked { Recorder }

// `cuts` has a bit for each edge, which is set if a batch ends there. The longest gap is 13.
fn found_in(edges: [Size], recording_size: Size, cuts: Size) -> List<Size> {
  var recorder = Recorder(0)
  for index, at in edges {
    recorder.add(at, 0)
    if (cuts >> index) & 1 == 1 { recorder.flush() }
  }

  find(recorder.finish(), 13, recording_size).keys().sorted()
}

test "a pause is more than three times the gap before it, or the one after" {
  cuts = each(0..16)
  expect found_in([0, 4, 17, 22], 23, cuts) == [17]
  expect found_in([0, 5, 18, 22], 23, cuts) == [18]
  expect found_in([0, 4, 16, 20], 23, cuts) == []
  expect found_in([0, 4, 17, 30, 34], 35, cuts) == [17, 30]
}

test "a gap that's a pause by its length alone isn't listed" {
  expect found_in([0, 4, 18, 22], 36, each(0..8)) == []
}

test "the recording can end in a pause, but its end makes no other gap one" {
  cuts = each(0..4)
  expect found_in([0, 4, 8], 21, cuts) == [21]
  expect found_in([0, 4, 8], 20, cuts) == []
  expect found_in([0, 4, 16], 17, cuts) == []
  expect found_in([5], 17, cuts) == [] and found_in([], 17, cuts) == []
}
