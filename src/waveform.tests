import ./helpers { drawn, levels_of_runs, stream_of }

test "a wire is drawn with one or more samples in each column" {
  stream = drawn("___-____-----__")
  expect Window { start: 0, end: 15, step: 1 }.draw(stream) == `___/\___/----\_`
  expect Window { start: 0, end: 15, step: 2 }.draw(stream) == `_/\_/-\_`
  expect Window { start: 0, end: 15, step: 3 }.draw(stream) == `_#/-\`
  expect Window { start: 3, end: 5, step: 1 }.draw(stream) == `/\`
}

test "a window is centered on its subject, and stays inside the recording" {
  expect window_around(500, 502, 0, 1000) == Window { start: 469, end: 533, step: 1 }
  expect window_around(500, 502, 32, 1000) == Window { start: 437, end: 565, step: 2 }
  expect window_around(1, 3, 5, 1000) == Window { start: 0, end: 64, step: 1 }
  expect window_around(998, 1000, 5, 1000) == Window { start: 936, end: 1000, step: 1 }
  expect window_around(1, 3, 500, 10) == Window { start: 0, end: 10, step: 1 }
}

test "the pointer is under the columns of its samples" {
  window = Window { start: 10, end: 50, step: 4 }
  expect window.point_at(10, 11) == "^"
  expect window.point_at(17, 22) == " ^^"
  expect window.point_at(18, 23) == "  ^^"
}

test "no change is hidden or made up, at any scale" (starts_high: Bool, runs: List<u8>, scale: u8) {
  levels = levels_of_runs(starts_high, runs)
  if levels.is_empty() { return }

  step = 1 + Int(scale) % 80
  line = Window { start: 0, end: levels.size, step }.draw(stream_of(levels))
  var has_change = List.filled(levels.size.ceil_div(step), false)
  for at in 1..levels.size {
    if levels[at] != levels[at - 1] { has_change[at / step] = true }
  }

  expect line.bytes.map(column => column != '_' and column != '-') == has_change
}
