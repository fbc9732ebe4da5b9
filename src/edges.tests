import ./helpers { drawn, levels_of_runs, stream_of }

fn Positions.list(self) -> List<Size> { List.filled_by(@size(), i => Size(@at(i))) }

fn expect_same_transitions(edit edges: Edges, stream: Stream, glitch_limit: Size) {
  edges.find(stream, glitch_limit, with_falls: true)
  all = transitions.of(stream, glitch_limit).list()
  expect edges.changes == all.sum(it => it.changes)
  expect edges.first == all.first()
  expect edges.last == all[min(1, all.size)..].last()
  expect edges.is_clean() == not all.any(it => it.is_glitch())

  inner = all.filter(it => it != edges.first and it != edges.last)
  settled = inner.filter(it => it.is_edge()).map(it => it.last)
  expect edges.inner_glitches == inner.filter(it => it.is_glitch())
  expect edges.inner_count == settled.size
  expect edges.rises().list() == settled.filter(at => stream.is_high(at))
  expect edges.falls().list() == settled.filter(at => not stream.is_high(at))
}

test "the edges and glitches are those that are found one change at a time" (
  starts_high: Bool,
  runs: List<u8>,
  limit: u8,
  padding: u64,
) {
  var edges = Edges()
  expect_same_transitions(edit edges, drawn("_-".repeat(100)), 0)
  glitch_limit = if limit < 200 { limit % 6 } else { limit - 170 }
  stream = stream_of(levels_of_runs(starts_high, runs.first_items(300)), padding)
  expect_same_transitions(edit edges, stream, glitch_limit)
}

test "a pulse just at the limit is found, wherever it lies in the blocks and rows" {
  length = each(1, 2, 3, 7, 62, 63, 64, 65, 130)
  stream = drawn("_".repeat(each(1, 63, 64, 65, 1023, 1024)) + "-".repeat(length) + "_")
  var edges = Edges()
  edges.find(stream, length, with_falls: false)
  expect edges.first?.changes == 2 and edges.last == none
  edges.find(stream, length - 1, with_falls: false)
  expect edges.is_clean() and edges.last is not none
}
