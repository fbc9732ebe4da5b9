// Finds the words that get a glitch mark, which are those with a glitch between their first edge
// and their last.
import ./analysis { Analysis }
import ./bus { Bus }
import ./faults { WireGlitches }
import ./piece { Wire }
import ./words { WordSize }

// It has to be asked about words in order.
pub type GlitchMarks {
  glitches: List<WireGlitches>,  // in the order of their marks
  clear_until: Int = 0,          // no glitch that's still to come begins before this sample
  touching: List<Wire> = [],     // the last answer, whose memory is used again
}

// Makes them for the words from the sample `start` on.
pub fn GlitchMarks.new(analysis: Analysis, bus: Bus, start: Size) -> GlitchMarks {
  from analysis

  var wires = bus.data + [bus.clock]
  if analysis.select is some(select) { wires.push(select.wire) }
  GlitchMarks { glitches: faults.glitches_on(wires, analysis, start) }
}

// Returns the wires to mark on the word with these edges.
pub fn GlitchMarks.on(edit self, edges: [Size]) -> edit [Wire] {
  @touching.clear()
  @clear_until = Int.max_value()
  for edit on_wire in @glitches {
    glitch = on_wire.first_from(edges[0]) else continue
    if glitch.first <= edges[edges.size - 1] { @touching.push(on_wire.wire) }
    @clear_until = min(@clear_until, glitch.first)
  }

  @touching[..]
}

// Takes the edges of some whole words, and returns the index at which the first word with a mark
// begins, from the index `from` on.
pub inline fn GlitchMarks.find(edit self, edges: [Size], size: WordSize, from: Size) -> Size? {
  var at = from
  while at < edges.size and edges[edges.size - 1] >= @clear_until {
    at = max(edges.partition_point(edge => edge < @clear_until).round_down(size), at)
    if not @on(edges[at..at + size]).is_empty() { return at }
    at += size
  }

  none
}
