// Finds a recording's faults, in the order that they began.
import ./analysis { Analysis }
import ./bus { Bus }
import ./piece { Wire }
import ./glitches { Cursor }
import ./messages { Entry, Message }
import ./timeline { Span }
import ./transitions { Transition }
import ./words { Cut, Run, WordSize, Words }

pub type Fault = glitch(Wire, Transition) | incomplete(IncompleteWord) | empty_frame(Span)

pub inline fn Fault.of(entry: Entry, all: Words) -> Fault? {
  match entry {
    :run(run, _, _) => :incomplete(try IncompleteWord.at_end_of(run, all.framing.word_size))

    // A frame at either end of the recording may have had bits that weren't recorded.
    :message(Message { frame, bits: 0, .. })
      if frame.start > 0 and frame.end < all.recording_size => :empty_frame(frame)
    :message(_) => none
  }
}

fn Fault.start(self) -> Size {
  match self {
    :glitch(_, glitch) => glitch.first
    :incomplete(word) => word.first
    :empty_frame(frame) => frame.start
  }
}

pub data IncompleteWord {
  first: Size,  // the sample of its first edge
  last: Size,
  bits: Size,
  cut_by: Cut,
  whole_before: Size,  // the whole words before it in its burst
}

fn IncompleteWord.at_end_of(run: Run, word_size: WordSize) -> IncompleteWord? {
  IncompleteWord {
    first: try run.leftover.first(),
    last: try run.leftover.last(),
    bits: run.leftover.size,
    cut_by: run.cut_by,
    whole_before: run.whole_before + run.whole.size / word_size,
  }
}

// The faults that the word table met in a batch, or none if they were too many to keep.
pub type Kept = List<Fault>?

// The glitches that are still to come on one wire.
pub type WireGlitches { pub readonly wire: Wire, cursor: Cursor }

// Leaves out the wires that have no glitches at or after `start`.
pub fn glitches_on(wires: [Wire], analysis: Analysis, start: Size) -> List<WireGlitches> {
  from analysis

  var found = List<WireGlitches>()
  for wire in wires {
    cursor = analysis.glitches[wire].cursor(start)
    if cursor.upcoming() is not none { found.push(WireGlitches { wire, cursor }) }
  }

  found
}

// Passes over the glitches that ended before a sample, and returns the next.
pub fn WireGlitches.first_from(edit self, sample: Size) -> Transition? {
  @cursor.skip_to(sample)
  @cursor.upcoming()
}

// `kept` has an item for each batch of words.
pub fn each_fault<E>(analysis: Analysis, kept: [Kept], visit: fn(Fault) fails E) {
  var glitches = glitches_on(analysis.watched, analysis, 0)
  if analysis.bus is some(bus) {
    each_on_bus(bus, kept, fault => {
      visit_glitches_before(fault.start(), edit glitches, visit)
      visit(fault)
    })
  }

  visit_glitches_before(Int.max_value(), edit glitches, visit)
}

// Visits the faults other than glitches.
fn each_on_bus<E>(bus: Bus, kept: [Kept], visit: fn(Fault) fails E) {
  for batch, known in kept {
    if known is some(faults) {
      for fault in faults { visit(fault) }
    } else {
      _ = bus.each_in(batch, [], entry => {
        if Fault.of(entry, bus.words) is some(fault) { visit(fault) }
      })
    }
  }

  framed = bus.messages else return
  framed.each_after_words(message => {
    if Fault.of(:message(message), bus.words) is some(fault) { visit(fault) }
  })
}

fn visit_glitches_before<E>(end: Int, edit wires: [WireGlitches], visit: fn(Fault) fails E) {
  loop {
    index = wires.find_min_by(glitches => glitches.cursor.upcoming()?.first else end) else return
    glitch = wires[index].cursor.upcoming() else return
    if glitch.first >= end { return }
    visit(:glitch(wires[index].wire, glitch))
    wires[index].cursor.advance()
  }
}
