// Finds a recording's faults, in the order that they began.
import ./analysis { Analysis }
import ./capture { Capture }
import ./piece { Wire }
import ./stream { Stream }
import ./transitions { Transition }
import ./words { Cut, Word }

pub type Fault = glitch(Wire, Transition) | incomplete(IncompleteWord)

pub data IncompleteWord {
  first: Size,  // the sample of its first edge
  last: Size,
  bits: Size,
  cut_by: Cut,
  whole_before: Size,  // the whole words between the last pause and this one
}

// The glitches that are still to come on one wire. A loose wire can have more of them than would
// fit in memory, so they're found again as they're needed.
pub type WireGlitches {
  pub readonly wire: Wire,
  stream: read Stream,
  limit: Size,
  upcoming: Transition?,
}

// Leaves out the wires that have no glitches.
pub fn glitches_on(wires: [Wire], capture: Capture, analysis: Analysis) -> List<WireGlitches> {
  from capture

  var found = List<WireGlitches>()
  limit = analysis.glitch_limit
  for wire in wires {
    if analysis.surveys[wire].glitches == 0 { continue }
    stream = capture.streams[wire]
    found.push(WireGlitches {
      wire,
      stream,
      limit,
      upcoming: transitions.next_glitch(stream, limit, 0),
    })
  }

  found
}

fn WireGlitches.advance(edit self) {
  passed = @upcoming else return
  @upcoming = transitions.next_glitch(@stream, @limit, passed.last + 1)
}

// Whether a glitch touches a word, from its first edge to its last. Ask about words in order.
pub fn WireGlitches.touch(edit self, word: Word) -> Bool {
  while @upcoming is some(glitch) and glitch.last < word.first() { @advance() }
  @upcoming is some(glitch) and glitch.first <= word.last()
}

pub fn each_fault<E>(capture: Capture, analysis: Analysis, visit: fn(Fault) fails E) {
  var glitches = glitches_on(analysis.watched, capture, analysis)
  if analysis.bus is some(bus) {
    var whole_before = 0, previous_edge: Size = 0
    words.each_word(capture.streams[bus.clock], bus.framing, word => {
      if bus.framing.is_pause(previous_edge, word.first()) { whole_before = 0 }
      previous_edge = word.last()
      if word.cut_by is some(cut_by) {
        visit_glitches_before(word.first(), edit glitches, visit)
        (first, last, bits) = (word.first(), word.last(), word.edges.size)
        visit(:incomplete(IncompleteWord { first, last, bits, cut_by, whole_before }))
      } else {
        whole_before += 1
      }
    })
  }

  visit_glitches_before(capture.size, edit glitches, visit)
}

fn visit_glitches_before<E>(end: Size, edit wires: [WireGlitches], visit: fn(Fault) fails E) {
  loop {
    index = wires.find_min_by(glitches => glitches.upcoming?.first else end) else return
    glitch = wires[index].upcoming else return
    if glitch.first >= end { return }
    visit(:glitch(wires[index].wire, glitch))
    wires[index].advance()
  }
}
