import random

test "with no edges, the whole recording is one span" {
  whole = of([], 9)
  var cursor = whole.cursor()
  expect whole.edge_count() == 0
  expect cursor.span_at(each(0, 8)) == Span { start: 0, end: 9 }
}

test "spans are found in any order, wherever the batches are cut" (seed: u32) {
  var rng = random.new(seed), recorder = clocked.Recorder(0), spans = List<Span>(), end = 0
  for _ in 0..=rng.below(30) {
    start = end
    end += 1 + rng.below([2, 400][rng.below(2)])
    spans.push(Span { start, end })
    if start > 0 { recorder.add(start, 0) }
    if rng.below(4) == 0 { recorder.flush() }
  }

  packed = of(recorder.finish(), end)
  expect packed.edge_count() == spans.size - 1

  var cursor = packed.cursor()
  for _ in 0..50 {
    index = rng.below(spans.size)
    span = spans[index]
    sample = [span.start, span.end - 1][rng.below(2)]
    match rng.below(3) {
      0 => expect cursor.span(index) == span
      1 => expect cursor.find(sample) == index
      else => expect cursor.span_at(sample) == span
    }
  }
}
