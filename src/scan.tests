import ./helpers { drawing_of, levels_of_runs, recording_of }
import ./recording { PieceSize }
import ./survey { Survey }

fn survey_of(drawing: Str, glitch_limit: Size, piece_size: PieceSize) -> Survey {
  look = Look { wire: 0, glitch_limit, times_cycles: true, times_pulses: true }
  scan(recording_of([drawing], piece_size), [look])[0].survey
}

test "a survey, worked by hand" {
  piece_size = each(2, 3, 7, 100)

  // The cycles are 6, 6, 8 and 16 samples long. The spike in the last one doesn't end it.
  expect survey_of("__--____--____--______--______-_______--", 1, piece_size) == Survey {
    changes: 11,
    glitches: 1,
    edges: 9,
    compared_cycles: 3,
    steady_cycles: 2,
    usual_cycle: 6,
    usual_pulse: 2,
  }
}

test "cycles are measured between rising edges, on a wire that starts high too" {
  piece_size = each(2, 3, 7, 100)
  survey = survey_of("--__-----__-----________", 1, piece_size)
  expect survey.usual_cycle == 7 and survey.usual_pulse == 2 and survey.compared_cycles == 0
}

test "a wire with less than a cycle has no usual one" {
  piece_size = each(2, 3, 7, 100)
  expect survey_of("", 1, piece_size) == Survey { changes: 0 }
  expect survey_of("----", 1, piece_size) == Survey { changes: 0 }
  expect survey_of("__--__", 1, piece_size) == Survey { changes: 2, edges: 2 }
}

test "each change is counted once, and the rest doesn't depend on where pieces are cut" (
  starts_high: Bool,
  runs: List<u8>,
  limit: u8,
  cut: u8,
) {
  levels = levels_of_runs(starts_high, runs.first_items(100))
  survey = survey_of(drawing_of(levels), limit % 9, 2 + cut % 70)
  expect survey.changes == max(min(runs.size, 100) - 1, 0)
  expect survey == survey_of(drawing_of(levels), limit % 9, piece.largest_piece)
}

test "looks that are taken together find what they do alone" (runs: List<u8>, cut: u8) {
  drawing = drawing_of(levels_of_runs(false, runs.first_items(100)))
  looks = [0, 3, 1].map(glitch_limit => {
    Look { wire: 0, glitch_limit, times_cycles: true, times_pulses: true }
  })

  var findings = Findings()
  findings.take_looks(recording_of([drawing], 2 + cut % 70), looks)
  for look in looks {
    expect findings.of(look).survey == survey_of(drawing, look.glitch_limit, piece.largest_piece)
  }
}

test "the first edges are kept by where they begin, and the later ones aren't" {
  look = Look { wire: 0, glitch_limit: 1, locates: true }
  recording = recording_of(["__-_---_--__".repeat(600)], each(7, 500, 10_000))
  expected = List.filled_by(1000, index => Size(index / 2 * 12 + [2, 10][index % 2]))
  expect scan(recording, [look])[0].first_edges == expected
}
