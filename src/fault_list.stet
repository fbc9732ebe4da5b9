// Prints each fault, with a waveform around it.
import ./analysis { Analysis, Bus }
import ./capture { Capture }
import ./piece { Wire }
import ./faults { Fault }
import ./transitions { Transition }
import ./waveform { Window }
import ./words { Cut, Word }

// A long word is drawn by its end alone, so that its clock pulses can still be told apart.
const cycles_of_word_shown = 8
const cycles_around_word = 2

const label_width = "  clock 15  ".size

pub fn write<E>(capture: Capture, analysis: Analysis, add: fn([u8]) fails E) {
  rows = rows_to_draw(analysis)
  var count = 0
  faults.each_fault(capture, analysis, fault => {
    if count == 0 { add("In a waveform: {waveform.legend}\n") }
    count += 1
    add("\n{count}. {describe(fault)}\n")

    (from, to, context) = extent(fault, analysis.bus)
    window = waveform.window_around(from, to, context, capture.size)
    add("  {scale(window)}\n")
    for row in rows { add("{row.label}{window.draw(capture.streams[row.wire])}\n") }
    add("{" ".repeat(label_width)}{window.point_at(from, to)}\n")
  })

  if count == 0 { add("None\n") }
}

type Row { wire: Wire, label: Text }

// Every busy wire is drawn, since a glitch is often a neighbor's edge leaking across.
fn rows_to_draw(analysis: Analysis) -> List<Row> {
  analysis.watched.filter_map(wire => {
    role = if analysis.bus?.clock == wire {
      "clock"
    } else if analysis.bus is some(bus) and bus.data.has(wire) {
      "data"
    } else if analysis.surveys[wire].changes > 0 {
      "wire"
    } else {
      return none
    }

    Row { wire, label: "  {role} {wire}".pad_end(label_width) }
  })
}

// Returns the samples from..to that the fault is in, and how many more to show on each side.
fn extent(fault: Fault, bus: Bus?) -> (Size, Size, Size) {
  match fault {
    :glitch(_, glitch) => (glitch.first, glitch.last + 1, 2 * (glitch.last - glitch.first))
    :incomplete(word, _, _) => {
      cycle = bus?.cycle else panic("only a bus has words")
      to = word.last() + 1
      (max(word.first(), to - cycles_of_word_shown * cycle), to, cycles_around_word * cycle)
    }
  }
}

fn scale(window: Window) -> Text {
  "samples {window.start} to {window.end - 1}, {window.step} to a column"
}

fn describe(fault: Fault) -> Text {
  match fault {
    :glitch(wire, glitch) => describe_glitch(wire, glitch)
    :incomplete(word, cut_by, whole_before) => describe_incomplete(word, cut_by, whole_before)
  }
}

fn describe_glitch(wire: Wire, glitch: Transition) -> Text {
  length = (glitch.last - glitch.first).with_noun("sample", "samples")
  shape = if glitch.changes == 2 {
    "a pulse of {length}"
  } else {
    "{glitch.changes} changes within {length}"
  }

  "Glitch on wire {wire} at sample {glitch.first}: {shape}"
}

fn describe_incomplete(word: Word, cut_by: Cut, whole_before: Int) -> Text {
  ending = match cut_by {
    :pause => "a pause"
    :end_of_recording => "the recording ends"
  }

  bits = word.edges.size.with_noun("bit", "bits")
  var text = "Incomplete word at sample {word.first()}: {bits}, and then {ending}"

  // Bits that are left over at a pause could have been lost or gained anywhere since the last one.
  if cut_by == :pause and whole_before > 0 {
    earlier = whole_before.with_noun("whole word", "whole words")
    text.add("\n  It follows {earlier} in the same burst, which may be out of step.")
  }

  text
}
