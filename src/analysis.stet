// Works out whatever the user didn't say about a recording.
import ./capture { Capture }
import ./piece { Wire, wire_count }
import ./clock
import ./reading_edge
import ./survey { Survey }
import ./words { BitOrder, Edge, Framing, WordSize }

// What the user said.
pub data Choices {
  clock: Wire? = none,
  data: List<Wire> = [],
  ignored: List<Wire> = [],
  edge: Edge? = none,
  word_size: WordSize = 8,
  order: BitOrder = :msb_first,
  longest_gap: Size? = none,
  glitch_limit: Size? = none,
}

pub data Analysis {
  glitch_limit: Size,
  surveys: List<Survey>,
  watched: List<Wire>,  // the wires that aren't ignored
  suggested_clock: Wire?,
  bus: Bus?,  // none if there's no clock
}

// How to read the words.
pub data Bus { clock: Wire, cycle: Size, data: List<Wire>, framing: Framing, order: BitOrder }

// What counts as brief depends on the clock, and finding the clock means looking past glitches. So
// a first look takes only single samples for glitches, and a slow clock earns a second look.
pub fn of(capture: Capture, choices: Choices) -> Analysis {
  claim every wire, stream in capture.streams {
    result.surveys[wire].changes == stream.change_count()
  }

  // A wire that never changes isn't suggested, and is the clock only if the user named it.
  claim if result.suggested_clock is some(wire) { capture.streams[wire].change_count() > 0 }
  claim result.bus?.clock == (choices.clock else result.suggested_clock)

  if choices.glitch_limit is some(limit) { return with_glitch_limit(capture, choices, limit) }

  first_look = with_glitch_limit(capture, choices, 1)
  wire = first_look.bus?.clock else return first_look
  pulse = first_look.surveys[wire].usual_pulse else return first_look
  if pulse / 4 > 1 { with_glitch_limit(capture, choices, pulse / 4) } else { first_look }
}

fn with_glitch_limit(capture: Capture, choices: Choices, glitch_limit: Size) -> Analysis {
  surveys = survey.of_each_wire(capture, glitch_limit)
  watched = wires_where(wire => not choices.ignored.has(wire))
  suggested_clock = clock.suggest(surveys, watched.filter(wire => not choices.data.has(wire)))
  clock_wire = choices.clock else suggested_clock
  bus = clock_wire.map(wire => bus_for(capture, choices, surveys, wire, glitch_limit))
  Analysis { glitch_limit, surveys, watched, suggested_clock, bus }
}

fn bus_for(
  capture: Capture,
  choices: Choices,
  surveys: [Survey],
  clock_wire: Wire,
  glitch_limit: Size,
) -> Bus {
  data = if choices.data.is_empty() {
    wires_where(wire => {
      wire != clock_wire and surveys[wire].changes > 0 and not choices.ignored.has(wire)
    })
  } else {
    wires_where(wire => choices.data.has(wire))
  }

  // If the clock never completes a cycle, no gap in the recording counts as a pause.
  cycle = surveys[clock_wire].usual_cycle else capture.size

  // At a cycle and a half, even one missing clock pulse is a pause.
  longest_gap = choices.longest_gap else (cycle + cycle / 2)
  edge = choices.edge else reading_edge.suggest(capture, clock_wire, data, cycle, glitch_limit)
  framing = Framing { edge, word_size: choices.word_size, longest_gap, glitch_limit }
  Bus { clock: clock_wire, cycle, data, framing, order: choices.order }
}

fn wires_where(is_wanted: fn(Wire) -> Bool) -> List<Wire> {
  var wires = List<Wire>()
  for wire in 0..wire_count {
    if is_wanted(wire) { wires.push(wire) }
  }

  wires
}
