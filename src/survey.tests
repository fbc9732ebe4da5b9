import ./helpers { drawn }

test "a survey, worked by hand" {
  // The cycles are 6, 6, 8 and 16 samples long. The spike in the last one doesn't end it.
  expect of(drawn("__--____--____--______--______-_______--"), 1) == Survey {
    changes: 11,
    glitches: 1,
    edges: 9,
    compared_cycles: 3,
    steady_cycles: 2,
    usual_cycle: 6,
    usual_pulse: 2,
  }
}

test "cycles are measured between rising edges, on a wire that starts high too" {
  survey = of(drawn("--__-----__-----________"), 1)
  expect survey.usual_cycle == 7 and survey.usual_pulse == 2 and survey.compared_cycles == 0
}

test "a wire with less than a cycle has no usual one" {
  expect of(drawn(""), 1) == Survey { changes: 0 }
  expect of(drawn("----"), 1) == Survey { changes: 0 }
  expect of(drawn("__--__"), 1) == Survey { changes: 2, edges: 2 }
}
