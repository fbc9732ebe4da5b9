// Works out how to read the words, once the clock is known.
import ./choices { Choices }
import ./framed_edges
import ./frames { Frames, Select }
import ./looks { at_clock, at_select, for_report }
import ./messages { Entry, Messages }
import ./piece { Wire }
import ./reading_edge
import ./recording { Recording }
import ./scan { Findings }
import ./short_pauses
import ./survey { Survey }
import ./timeline
import ./words { BitOrder, Edge, Framing, Words }

pub data Bus {
  clock: Wire,
  cycle: Size,
  data: List<Wire>,
  words: Words,
  order: BitOrder,
  folds: Bool,          // whether words that repeat share a row
  messages: Messages?,  // none if there's no select wire
}

// This is `Messages.each_in`, for any bus. Without a select wire, every run is visited.
pub inline fn Bus.each_in<E>(self, batch: Size, wires: [Wire], visit: fn(Entry) fails E) -> Size {
  if @messages is some(all) { return all.each_in(@words, batch, wires, visit) }
  @words.each_in(batch, wires, (run, excerpt, is_marked) => visit(:run(run, excerpt, is_marked)))
  0
}

// Counts the frames that go with the batches in from..to.
pub fn Bus.frames_in(self, from: Size, to: Size) -> Size {
  all = @messages else return 0
  all.frames_before[to] - all.frames_before[from]
}

pub fn bus_for(
  recording: Recording,
  choices: Choices,
  surveys: [Survey],
  clock_wire: Wire,
  glitch_limit: Size,
  edit findings: Findings,
) -> Bus {
  data = choices.data_wires(clock_wire, surveys)

  // If the clock never completes a cycle, no gap in the recording counts as a pause.
  cycle = surveys[clock_wire].usual_cycle else recording.size

  var selected: Frames? = none
  if choices.select is some(select) and recording.size > 0 {
    selected = find_frames(recording, select, glitch_limit, edit findings)
  }

  edge = choices.edge
    else suggest_edge(recording, choices, findings, glitch_limit, clock_wire, cycle, data, selected)

  clocking = at_clock(choices, clock_wire, edge, glitch_limit)
  findings.take_looks(recording, [clocking])
  batches = findings.of(clocking).batches
  var framing = Framing {
    edge,
    word_size: choices.word_size,
    longest_gap: choices.longest_gap,
    frames: selected,
  }

  // With a select wire, no gap is a pause unless the user says so.
  if choices.select is none and choices.longest_gap is none {
    // At a cycle and a half, even one missing clock pulse is a pause.
    longest_gap = cycle + cycle / 2
    framing.longest_gap = longest_gap
    framing.short_pauses = short_pauses.find(batches, longest_gap, recording.size)
  }

  found = words.of(batches, framing, recording.size)
  framed = messages.of(found)
  Bus {
    clock: clock_wire,
    cycle,
    data,
    words: found,
    order: choices.order,
    folds: choices.folds,
    messages: framed,
  }
}

fn suggest_edge(
  recording: Recording,
  choices: Choices,
  findings: Findings,
  glitch_limit: Size,
  clock_wire: Wire,
  usual_cycle: Size,
  data: [Wire],
  selected: Frames?,
) -> Edge {
  (some(select), some(all)) = (choices.select, selected) else {
    data_edges = data.map(wire => findings.of(for_report(choices, wire, glitch_limit)).first_edges)
    return reading_edge.suggest(recording, clock_wire, data_edges, usual_cycle)
  }

  looks = ([clock_wire] + data).map(wire => for_report(choices, wire, glitch_limit))
  select_glitches = findings.of(for_report(choices, select.wire, glitch_limit)).glitches
  edges = framed_edges.of(recording, findings, looks, all, select_glitches.value)

  // The clock may run at another speed outside the frames.
  cycle = reading_edge.cycle_among(edges[clock_wire]) else usual_cycle
  reading_edge.suggest(recording, clock_wire, data.map(wire => edges[wire]), cycle)
}

fn find_frames(
  recording: Recording,
  select: Select,
  glitch_limit: Size,
  edit findings: Findings,
) -> Frames {
  rising = at_select(select, :rising, glitch_limit)
  falling = at_select(select, :falling, glitch_limit)
  findings.take_looks(recording, [rising, falling])
  rises = timeline.of(findings.of(rising).batches, recording.size)
  falls = timeline.of(findings.of(falling).batches, recording.size)
  frames.of(select, recording.sample(0), rises, falls)
}
