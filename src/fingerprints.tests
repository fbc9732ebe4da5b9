import ./piece { largest_piece }

test "a scan's pieces are whole spans, so they're read with no copy" {
  start = each(0, 3) * (largest_piece - 1)
  expect spans_around(start, start + largest_piece, 1 << 20) == (start, start + largest_piece)
  expect spans_around(start, start + 9, start + 9) == (start, start + 9)
}

test "a spike anywhere in a span gives a fingerprint of its own" {
  size = each(4, 6, 8, span_bytes)
  var bytes = List.filled(size, u8(0)), seen = Set.of([of_span(bytes)])
  for at in 0..size {
    bytes[at] = 1
    seen.add(of_span(bytes))
    bytes[at] = 0
  }

  expect seen.size == size + 1
}
