import ./helpers { drawn, levels_of_runs, stream_of }

fn found(drawing: Str, glitch_limit: Size) -> List<(Size, Size, Int)> {
  stream = drawn(drawing)
  of(stream, glitch_limit).map(it => (it.first, it.last, it.changes))
}

test "a pulse is a glitch up to the limit, and no further" {
  expect found("___--___", 2) == [(3, 5, 2)]
  expect found("___--___", 1) == [(3, 3, 1), (5, 5, 1)]
  expect found("---_---", 1) == [(3, 4, 2)]
  expect found("---_---", 0) == [(3, 3, 1), (4, 4, 1)]
}

test "an edge that bounces is one transition" { expect found("___-_---", 1) == [(3, 5, 3)] }

test "a short run at an end of the recording isn't a glitch" {
  expect found("-____-", 1) == [(1, 1, 1), (5, 5, 1)]
}

test "a glitch is found across a block's boundary" {
  start = each(61, 62, 63, 64)
  expect found("_".repeat(start) + "---____", 3) == [(start, start + 3, 2)]
}

test "glitches cover just the brief pulses, and each change is in one transition" (
  starts_high: Bool,
  runs: List<u8>,
  limit: u8,
) {
  glitch_limit = limit % 6
  levels = levels_of_runs(starts_high, runs)
  var is_brief = List.filled(levels.size, false), run_start = 0, change_count = 0
  for at in 1..levels.size {
    if levels[at] == levels[at - 1] { continue }
    if run_start > 0 and at - run_start <= glitch_limit { is_brief[run_start..at].fill(true) }
    run_start = at
    change_count += 1
  }

  stream = stream_of(levels)
  transitions = of(stream, glitch_limit).list()
  var is_covered = List.filled(levels.size, false)
  for transition in transitions {
    is_covered[transition.first..transition.last].fill(true)
    expect not is_brief[transition.first - 1] and not is_brief[transition.last]
    expect transition.is_edge() == (levels[transition.first - 1] != levels[transition.last])
  }

  expect is_covered == is_brief
  expect transitions.sum(it => it.changes) == change_count
}
