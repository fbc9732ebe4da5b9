// What the user said, and which wires that leaves for each role.
import ./frames { Select }
import ./piece { Wire, wire_count }
import ./survey { Survey }
import ./words { BitOrder, Edge, WordSize }

pub data Choices {
  clock: Wire? = none,
  select: Select? = none,
  data: List<Wire> = [],
  ignored: List<Wire> = [],
  edge: Edge? = none,
  word_size: WordSize = 8,
  order: BitOrder = :msb_first,
  longest_gap: Size? = none,
  glitch_limit: Size? = none,
  folds: Bool = false,
}

pub fn Choices.watched(self) -> List<Wire> { wires_where(wire => not @ignored.has(wire)) }

// The wires that may be the clock or carry data.
pub fn Choices.bus_wires(self) -> List<Wire> { @watched().filter(wire => @select?.wire != wire) }

pub fn Choices.clock_candidates(self) -> List<Wire> {
  @bus_wires().filter(wire => not @data.has(wire))
}

pub fn Choices.data_wires(self, clock: Wire, surveys: [Survey]) -> List<Wire> {
  if @data.is_empty() {
    @bus_wires().filter(wire => wire != clock and surveys[wire].changes > 0)
  } else {
    wires_where(wire => @data.has(wire))
  }
}

fn wires_where(is_wanted: fn(Wire) -> Bool) -> List<Wire> {
  var wires = List<Wire>()
  for wire in 0..wire_count {
    if is_wanted(wire) { wires.push(wire) }
  }

  wires
}
