// Works out whatever the user didn't say about a recording.
import ./glitches { Glitches }
import ./piece { Wire, wire_count }
import ./clock
import ./reading_edge
import ./recording { Recording }
import ./scan { Findings }
import ./survey { Survey }
import ./track { Clocking, Look }
import ./words { BitOrder, Edge, Framing, WordSize, Words }

// What the user said.
pub data Choices {
  clock: Wire? = none,
  data: List<Wire> = [],
  ignored: List<Wire> = [],
  edge: Edge? = none,
  word_size: WordSize = 8,
  order: BitOrder = :msb_first,
  longest_gap: Size? = none,
  glitch_limit: Size? = none,
}

pub data Analysis {
  glitch_limit: Size,
  surveys: List<Survey>,
  glitches: List<Frozen<Glitches>>,  // each wire's, unless it's ignored
  watched: List<Wire>,               // the wires that aren't ignored
  suggested_clock: Wire?,
  hidden_clocks: List<Wire>,
  bus: Bus?,  // none if there's no clock
}

// How to read the words.
pub data Bus { clock: Wire, cycle: Size, data: List<Wire>, words: Words, order: BitOrder }

fn Choices.watched(self) -> List<Wire> { wires_where(wire => not @ignored.has(wire)) }

fn Choices.clock_candidates(self) -> List<Wire> { @watched().filter(wire => not @data.has(wire)) }

// What the report needs to know about every wire.
fn Choices.look_at(self, wire: Wire, glitch_limit: Size) -> Look {
  Look { wire, glitch_limit, times_cycles: true, locates: not @ignored.has(wire) }
}

fn Choices.clocking(self, wire: Wire, edge: Edge, glitch_limit: Size) -> Look {
  wires = piece.set_of(if @data.is_empty() { @watched() } else { @data })
  Look { wire, glitch_limit, clocks: Clocking { edge, wires } }
}

pub fn of(recording: Recording, choices: Choices) -> Analysis {
  // A wire that never changes isn't suggested, and is the clock only if the user named it.
  claim if succeeds and result.suggested_clock is some(wire) { result.surveys[wire].changes > 0 }
  claim if succeeds {
    result.bus?.clock == (choices.clock else result.suggested_clock)
  }

  var findings = Findings()
  glitch_limit = choices.glitch_limit else suggest_glitch_limit(recording, choices, edit findings)
  looks = List.filled_by(wire_count, wire => choices.look_at(wire, glitch_limit))
  findings.take_looks(recording, looks)
  surveys = looks.map(look => findings.of(look).survey)
  glitches = looks.map(look => findings.of(look).glitches)

  watched = choices.watched()
  suggested_clock = clock.suggest(surveys, choices.clock_candidates())
  clock_wire = choices.clock else suggested_clock
  bus = clock_wire.map(
    wire => bus_for(recording, choices, surveys, wire, glitch_limit, edit findings)
  )
  hidden_clocks = find_hidden_clocks(recording, surveys, watched, edit findings)
  Analysis { glitch_limit, surveys, glitches, watched, suggested_clock, hidden_clocks, bus }
}

// What counts as brief depends on the clock, and finding the clock means looking past glitches. So
// a first look takes only single samples for glitches, and a slow clock earns a second look.
fn suggest_glitch_limit(recording: Recording, choices: Choices, edit findings: Findings) -> Size {
  looks = List.filled_by(wire_count, wire => choices.look_at(wire, 1))
  findings.take_looks(recording, looks)
  surveys = looks.map(look => findings.of(look).survey)
  wire = choices.clock else clock.suggest(surveys, choices.clock_candidates()) else return 1

  at_pulses = Look { wire, glitch_limit: 1, times_pulses: true }
  findings.take_looks(recording, [at_pulses])
  pulse = findings.of(at_pulses).survey.usual_pulse else return 1
  max(pulse / 4, 1)
}

// Finds the wires that are mostly glitches, and would look like a clock if those were taken for
// edges. One may be a clock that was sampled too slowly, or else interference, so the user has to
// decide.
fn find_hidden_clocks(
  recording: Recording,
  surveys: [Survey],
  watched: [Wire],
  edit findings: Findings,
) -> List<Wire> {
  suspects = watched.filter(wire => surveys[wire].is_mostly_glitches())
  findings.take_looks(recording, suspects.map(wire => Look { wire, glitch_limit: 0 }))
  suspects.filter(
    wire => clock.looks_like_clock(findings.of(Look { wire, glitch_limit: 0 }).survey)
  )
}

fn bus_for(
  recording: Recording,
  choices: Choices,
  surveys: [Survey],
  clock_wire: Wire,
  glitch_limit: Size,
  edit findings: Findings,
) -> Bus {
  data = if choices.data.is_empty() {
    wires_where(wire => {
      wire != clock_wire and surveys[wire].changes > 0 and not choices.ignored.has(wire)
    })
  } else {
    wires_where(wire => choices.data.has(wire))
  }

  // If the clock never completes a cycle, no gap in the recording counts as a pause.
  cycle = surveys[clock_wire].usual_cycle else recording.size

  // At a cycle and a half, even one missing clock pulse is a pause.
  longest_gap = choices.longest_gap else (cycle + cycle / 2)
  data_edges = data.map(wire => findings.of(choices.look_at(wire, glitch_limit)).first_edges)
  edge = choices.edge else reading_edge.suggest(recording, clock_wire, data_edges, cycle)

  clocking = choices.clocking(clock_wire, edge, glitch_limit)
  findings.take_looks(recording, [clocking])
  framing = Framing { edge, word_size: choices.word_size, longest_gap }
  found = words.of(findings.of(clocking).batches, framing, recording.size)
  Bus { clock: clock_wire, cycle, data, words: found, order: choices.order }
}

fn wires_where(is_wanted: fn(Wire) -> Bool) -> List<Wire> {
  var wires = List<Wire>()
  for wire in 0..wire_count {
    if is_wanted(wire) { wires.push(wire) }
  }

  wires
}
