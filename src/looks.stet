// Names the looks that an analysis takes at a recording's wires.
import ./choices { Choices }
import ./frames { Select }
import ./piece { Wire, wire_count }
import ./track { Clocking, Look }
import ./words { Edge }

// Each batch of words unpacks the select wire's edges that are near it, so those come in small
// ones.
const select_edges_per_batch = 256

// What the report needs to know about every wire.
pub fn for_report(choices: Choices, wire: Wire, glitch_limit: Size) -> Look {
  select = if choices.bus_wires().has(wire) { choices.select } else { none }
  Look { wire, glitch_limit, times_cycles: true, locates: not choices.ignored.has(wire), select }
}

pub fn at_clock(choices: Choices, wire: Wire, edge: Edge, glitch_limit: Size) -> Look {
  wires = piece.set_of(if choices.data.is_empty() { choices.bus_wires() } else { choices.data })
  Look { wire, glitch_limit, clocks: Clocking { edge, wires } }
}

pub fn at_first(wire: Wire) -> Look { Look { wire, glitch_limit: 1 } }
pub fn at_pulses(wire: Wire) -> Look { Look { ..at_first(wire), times_pulses: true } }
pub fn at_every_change(wire: Wire) -> Look { Look { wire, glitch_limit: 0 } }

pub fn at_each_wire(glitch_limit: Size) -> List<Look> {
  List.filled_by(wire_count, wire => Look { wire, glitch_limit })
}

pub fn at_select(select: Select, edge: Edge, glitch_limit: Size) -> Look {
  clocks = Clocking { edge, wires: 0, batch_size: select_edges_per_batch }
  Look { wire: select.wire, glitch_limit, clocks }
}
