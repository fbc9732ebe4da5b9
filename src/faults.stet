// Finds a recording's faults, in the order that they began.
import ./analysis { Analysis, Bus }
import ./piece { Wire }
import ./glitches { Cursor }
import ./transitions { Transition }
import ./words { Cut, Run, WordSize }

pub type Fault = glitch(Wire, Transition) | incomplete(IncompleteWord)

pub data IncompleteWord {
  first: Size,  // the sample of its first edge
  last: Size,
  bits: Size,
  cut_by: Cut,
  whole_before: Size,  // the whole words between the last pause and this one
}

pub fn IncompleteWord.at_end_of(run: Run, word_size: WordSize) -> IncompleteWord? {
  IncompleteWord {
    first: try run.leftover.first(),
    last: try run.leftover.last(),
    bits: run.leftover.size,
    cut_by: run.cut_by,
    whole_before: run.whole_before + run.whole.size / word_size,
  }
}

// The incomplete words that the word table met in a batch, or none if they were too many to keep.
pub type Kept = List<IncompleteWord>?

// The glitches that are still to come on one wire.
pub type WireGlitches { pub readonly wire: Wire, cursor: Cursor }

// Leaves out the wires that have no glitches at or after `start`.
pub fn glitches_on(wires: [Wire], analysis: Analysis, start: Size) -> List<WireGlitches> {
  from analysis

  var found = List<WireGlitches>()
  for wire in wires {
    cursor = analysis.glitches[wire].cursor(start)
    if cursor.upcoming() is not none { found.push(WireGlitches { wire, cursor }) }
  }

  found
}

// Whether a glitch touches a word, from its first edge to its last. Ask about words in order.
pub fn WireGlitches.touch(edit self, edges: [Size]) -> Bool {
  @cursor.skip_to(edges[0])
  @cursor.upcoming() is some(glitch) and glitch.first <= edges[edges.size - 1]
}

// Returns the sample at which the next of these glitches begins.
pub fn next_glitch_at(wires: [WireGlitches]) -> Int {
  var earliest = Int.max_value()
  for on_wire in wires {
    if on_wire.cursor.upcoming() is some(glitch) { earliest = min(earliest, glitch.first) }
  }

  earliest
}

// `kept` has an item for each batch of words.
pub fn each_fault<E>(analysis: Analysis, kept: [Kept], visit: fn(Fault) fails E) {
  var glitches = glitches_on(analysis.watched, analysis, 0)
  if analysis.bus is some(bus) {
    for batch, known in kept {
      for word in known else incomplete_words(bus, batch) {
        visit_glitches_before(word.first, edit glitches, visit)
        visit(:incomplete(word))
      }
    }
  }

  visit_glitches_before(Int.max_value(), edit glitches, visit)
}

fn incomplete_words(bus: Bus, batch: Size) -> List<IncompleteWord> {
  var found = List<IncompleteWord>()
  _ = bus.each_in(batch, [], entry => {
    :run(run, _, _) = entry else return
    if IncompleteWord.at_end_of(run, bus.words.framing.word_size) is some(word) { found.push(word) }
  })

  found
}

fn visit_glitches_before<E>(end: Int, edit wires: [WireGlitches], visit: fn(Fault) fails E) {
  loop {
    index = wires.find_min_by(glitches => glitches.cursor.upcoming()?.first else end) else return
    glitch = wires[index].cursor.upcoming() else return
    if glitch.first >= end { return }
    visit(:glitch(wires[index].wire, glitch))
    wires[index].cursor.advance()
  }
}
