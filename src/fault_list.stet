// Prints each fault, with a waveform around it.
import ./analysis { Analysis }
import ./bus { Bus }
import ./faults { Fault, IncompleteWord, Kept }
import ./jobs
import ./output
import ./piece { Piece, Wire, all_wires }
import ./recording { Recording }
import ./timeline { Span }
import ./transitions { Transition }
import ./waveform { Window }

// A long word is drawn by its end alone, so that its clock pulses can still be told apart.
const cycles_of_word_shown = 8
const cycles_around_word = 2

const label_width = "  clock 15  ".size

// There can be more faults than would fit in memory, so they're drawn in rounds.
const faults_per_round = 8192
const faults_per_job = 64

pub fn write(recording: Recording, analysis: Analysis, kept: [Kept]) {
  var round = List<Fault>(), written: Size = 0
  faults.each_fault(analysis, kept, fault => {
    round.push(fault)
    if round.size == faults_per_round {
      write_round(round, written, recording, analysis)
      written += round.size
      round.clear()
    }
  })

  if not round.is_empty() {
    write_round(round, written, recording, analysis)
  } else if written == 0 {
    output.write("None\n")
  }
}

fn write_round(round: [Fault], written: Size, recording: Recording, analysis: Analysis) {
  if written == 0 { output.write("In a waveform: {waveform.legend}\n") }
  rows = rows_to_draw(analysis)
  jobs.fold(
    round.size.ceil_div(faults_per_job),
    (),
    job => {
      var text = List<u8>(), piece = Piece()
      for index in job * faults_per_job..min((job + 1) * faults_per_job, round.size) {
        text.extend("\n{written + index + 1}. {describe(round[index])}\n")
        add_picture(edit text, round[index], analysis.bus, rows, recording, edit piece)
      }

      text
    },
    (edit _, take text) => output.write(text),
  )
}

fn add_picture(
  edit text: List<u8>,
  fault: Fault,
  bus: Bus?,
  rows: [Row],
  recording: Recording,
  edit piece: Piece,
) {
  (from, to, context) = extent(fault, bus)
  window = waveform.window_around(from, to, context, recording.size)
  traces = window.traces(recording, all_wires, edit piece)
  text.extend("  {scale(window)}\n")
  for row in rows {
    text.extend(row.label)
    window.draw(traces[row.wire], edit text)
    text.push('\n')
  }

  text.grow_by(label_width, ' ')
  text.extend("{window.point_at(from, to)}\n")
}

type Row { wire: Wire, label: Text }

// Every busy wire is drawn, since a glitch is often a neighbor's edge leaking across.
fn rows_to_draw(analysis: Analysis) -> List<Row> {
  analysis.watched.filter_map(wire => {
    role = if analysis.bus?.clock == wire {
      "clock"
    } else if analysis.select?.wire == wire {
      "select"
    } else if analysis.bus is some(bus) and bus.data.has(wire) {
      "data"
    } else if analysis.surveys[wire].changes > 0 {
      "wire"
    } else {
      return none
    }

    Row { wire, label: "  {role} {wire}".pad_end(label_width) }
  })
}

// Returns the samples from..to that the fault is in, and how many more to show on each side.
fn extent(fault: Fault, bus: Bus?) -> (Size, Size, Size) {
  match fault {
    :glitch(_, glitch) => (glitch.first, glitch.last + 1, 2 * (glitch.last - glitch.first))
    :empty_frame(frame) => (frame.start, frame.end + 1, 2 * (frame.end - frame.start))
    :incomplete(word) => {
      cycle = bus?.cycle else panic("only a bus has words")
      to = word.last + 1
      (max(word.first, to - cycles_of_word_shown * cycle), to, cycles_around_word * cycle)
    }
  }
}

fn scale(window: Window) -> Text {
  "samples {window.start} to {window.end - 1}, {window.step} to a column"
}

fn describe(fault: Fault) -> Text {
  match fault {
    :glitch(wire, glitch) => describe_glitch(wire, glitch)
    :incomplete(word) => describe_incomplete(word)
    :empty_frame(frame) => describe_empty(frame)
  }
}

fn describe_glitch(wire: Wire, glitch: Transition) -> Text {
  length = (glitch.last - glitch.first).with_noun("sample", "samples")
  shape = if glitch.changes == 2 {
    "a pulse of {length}"
  } else {
    "{glitch.changes} changes within {length}"
  }

  "Glitch on wire {wire} at sample {glitch.first}: {shape}"
}

fn describe_incomplete(word: IncompleteWord) -> Text {
  ending = match word.cut_by {
    :pause => "a pause"
    :end_of_frame => "the frame ends"
    :end_of_recording => "the recording ends"
  }

  bits = word.bits.with_noun("bit", "bits")
  var text = "Incomplete word at sample {word.first}: {bits}, and then {ending}"

  // Bits that are left over could have been lost or gained anywhere in their burst.
  if word.cut_by != :end_of_recording and word.whole_before > 0 {
    earlier = word.whole_before.with_noun("whole word", "whole words")
    text.add("\n  It follows {earlier} in the same burst, which may be out of step.")
  }

  text
}

fn describe_empty(frame: Span) -> Text {
  length = (frame.end - frame.start).with_noun("sample", "samples")
  "Empty frame at sample {frame.start}: no bits in {length}"
}
