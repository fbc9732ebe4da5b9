// Works out whatever the user didn't say about a recording.
import ./capture { Capture, Wire, wire_count }
import ./clock
import ./survey { Survey }

// What the user said.
pub data Choices { clock: Wire? = none, ignored: List<Wire> = [], glitch_limit: Size? = none }

pub data Analysis {
  glitch_limit: Size,
  surveys: List<Survey>,
  watched: List<Wire>,  // the wires that aren't ignored
  suggested_clock: Wire?,
  clock: Wire?,
}

// What counts as brief depends on the clock, and finding the clock means looking past glitches. So
// a first look takes only single samples for glitches, and a slow clock earns a second look.
pub fn of(capture: Capture, choices: Choices) -> Analysis {
  if choices.glitch_limit is some(limit) { return with_glitch_limit(capture, choices, limit) }

  first_look = with_glitch_limit(capture, choices, 1)
  wire = first_look.clock else return first_look
  pulse = first_look.surveys[wire].usual_pulse else return first_look
  if pulse / 4 > 1 { with_glitch_limit(capture, choices, pulse / 4) } else { first_look }
}

fn with_glitch_limit(capture: Capture, choices: Choices, glitch_limit: Size) -> Analysis {
  surveys = survey.of_each_wire(capture, glitch_limit)
  var watched = List<Wire>()
  for wire in 0..wire_count {
    if not choices.ignored.has(wire) { watched.push(wire) }
  }

  suggested_clock = clock.suggest(surveys, watched)
  clock_wire = choices.clock else suggested_clock
  Analysis { glitch_limit, surveys, watched, suggested_clock, clock: clock_wire }
}
