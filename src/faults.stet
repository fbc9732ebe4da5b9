// Finds a recording's faults, in the order that they began.
import ./analysis { Analysis }
import ./capture { Capture }
import ./piece { Wire }
import ./glitches { Cursor }
import ./transitions { Transition }
import ./words { Cut, Word }

pub type Fault = glitch(Wire, Transition) | incomplete(IncompleteWord)

pub data IncompleteWord {
  first: Size,  // the sample of its first edge
  last: Size,
  bits: Size,
  cut_by: Cut,
  whole_before: Size,  // the whole words between the last pause and this one
}

// The glitches that are still to come on one wire.
pub type WireGlitches { pub readonly wire: Wire, cursor: Cursor }

// Leaves out the wires that have no glitches.
pub fn glitches_on(wires: [Wire], analysis: Analysis) -> List<WireGlitches> {
  from analysis

  var found = List<WireGlitches>()
  for wire in wires {
    cursor = analysis.glitches[wire].cursor()
    if cursor.upcoming() is not none { found.push(WireGlitches { wire, cursor }) }
  }

  found
}

// Whether a glitch touches a word, from its first edge to its last. Ask about words in order.
pub fn WireGlitches.touch(edit self, word: Word) -> Bool {
  @cursor.skip_to(word.first())
  @cursor.upcoming() is some(glitch) and glitch.first <= word.last()
}

pub fn each_fault<E>(capture: Capture, analysis: Analysis, visit: fn(Fault) fails E) {
  var glitches = glitches_on(analysis.watched, analysis)
  if analysis.bus is some(bus) {
    var whole_before = 0, previous_edge: Size = 0
    words.each_word(capture.streams[bus.clock], bus.framing, word => {
      if bus.framing.is_pause(previous_edge, word.first()) { whole_before = 0 }
      previous_edge = word.last()
      if word.cut_by is some(cut_by) {
        visit_glitches_before(word.first(), edit glitches, visit)
        (first, last, bits) = (word.first(), word.last(), word.edges.size)
        visit(:incomplete(IncompleteWord { first, last, bits, cut_by, whole_before }))
      } else {
        whole_before += 1
      }
    })
  }

  visit_glitches_before(capture.size, edit glitches, visit)
}

fn visit_glitches_before<E>(end: Size, edit wires: [WireGlitches], visit: fn(Fault) fails E) {
  loop {
    index = wires.find_min_by(glitches => glitches.cursor.upcoming()?.first else end) else return
    glitch = wires[index].cursor.upcoming() else return
    if glitch.first >= end { return }
    visit(:glitch(wires[index].wire, glitch))
    wires[index].cursor.advance()
  }
}
