import random
import ./helpers { recording_of }
import ./scan { Findings }
import ./track { Look }

fn suggested(drawings: [Str], glitch_limit: Size = 1) -> Wire? {
  looks = List.filled_by(wire_count, wire => Look { wire, glitch_limit })
  var findings = Findings()
  findings.take_looks(recording_of(drawings), looks)
  suggest(looks.map(look => findings.of(look).survey), looks.map(look => look.wire))
}

fn noise(size: Size, seed: u8) -> Text {
  var rng = random.new(seed)
  var drawing = ""
  for _ in 0..size {
    drawing.push(if rng.below(2) == 0 { '_' } else { '-' })
  }

  drawing
}

test "a wire that never changes isn't suggested, even if no other is better" {
  expect suggested(["________", "--------"]) == none
  expect suggested(["________", "____----"]) == none
  expect suggested([""]) == none
}

test "the clock beats a select wire, and data that alternates" {
  select = "_____________________________________---".repeat(8)
  data = "____----____----____----____----________".repeat(8)
  clock = "__--__--__--__--__--__--__--__--________".repeat(8)
  expect suggested([select, data, clock]) == 2
  expect suggested([clock, select, data]) == 0
}

test "of two wires that are as steady, the first is suggested" {
  expect suggested(["________________", "__--__--__--__--", "__--__--__--__--"]) == 1
}

test "a clock is found in bursts of four, or with uneven cycles, or with bouncing edges" {
  expect suggested(["__--__--__--__--__________".repeat(9)]) == 0
  expect suggested(["__--___--".repeat(9)]) == 0
  expect suggested(["____-_----".repeat(9)]) == 0
}

test "noise isn't taken for the clock, though it changes more" {
  clock = ("_".repeat(50) + "-".repeat(50)).repeat(80)
  expect suggested([noise(clock.size, each(1, 2)), clock], glitch_limit: each(0, 1)) == 1
}
