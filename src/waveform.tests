import ./helpers { drawing_of, levels_of_runs, recording_of }
import ./recording { PieceSize }

fn Window.line(self, drawing: Str, piece_size: PieceSize) -> Text {
  var piece = Piece(), text = List<u8>()
  @draw(@traces(recording_of([drawing], piece_size), 1, edit piece)[0], edit text)
  text.utf8_lossy()
}

test "a wire is drawn with one or more samples in each column" {
  drawing = "___-____-----__"
  piece_size = each(2, 3, 4, 100)
  expect Window { start: 0, end: 15, step: 1 }.line(drawing, piece_size) == `___/\___/----\_`
  expect Window { start: 0, end: 15, step: 2 }.line(drawing, piece_size) == `_/\_/-\_`
  expect Window { start: 0, end: 15, step: 3 }.line(drawing, piece_size) == `_#/-\`
  expect Window { start: 3, end: 5, step: 1 }.line(drawing, piece_size) == `/\`
}

test "a window is centered on its subject, and stays inside the recording" {
  expect window_around(500, 502, 0, 1000) == Window { start: 469, end: 533, step: 1 }
  expect window_around(500, 502, 32, 1000) == Window { start: 437, end: 565, step: 2 }
  expect window_around(1, 3, 5, 1000) == Window { start: 0, end: 64, step: 1 }
  expect window_around(998, 1000, 5, 1000) == Window { start: 936, end: 1000, step: 1 }
  expect window_around(1, 3, 500, 10) == Window { start: 0, end: 10, step: 1 }
}

test "the pointer is under the columns of its samples" {
  window = Window { start: 10, end: 50, step: 4 }
  expect window.point_at(10, 11) == "^"
  expect window.point_at(17, 22) == " ^^"
  expect window.point_at(18, 23) == "  ^^"
}

test "no change is hidden or made up, at any scale" (
  starts_high: Bool,
  runs: List<u8>,
  scale: u8,
  cut: u8,
) {
  levels = levels_of_runs(starts_high, runs)
  if levels.is_empty() { return }

  step = levels.size.ceil_div(columns) + Int(scale) % 80
  line = Window { start: 0, end: levels.size, step }.line(drawing_of(levels), 2 + Int(cut))
  var has_change = List.filled(levels.size.ceil_div(step), false)
  for at in 1..levels.size {
    if levels[at] != levels[at - 1] { has_change[at / step] = true }
  }

  expect line.bytes.map(column => column != '_' and column != '-') == has_change
}
