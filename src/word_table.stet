// Prints the words, with a row for each and a column for each data wire.
import ./analysis { Analysis, Bus }
import ./capture { Capture }
import ./faults
import ./words { Word }

const min_time_width = "sample".size
const min_value_width = "wire 15".size

const mid_burst_warning =
  "(The recording may begin in mid-word, so words before the first pause may be out of step.)\n"

pub fn write<E>(capture: Capture, analysis: Analysis, bus: Bus, add: fn([u8]) fails E) {
  time_width = max(min_time_width, "{capture.size}".size)
  digits = bus.framing.word_size.ceil_div(4)
  column_width = 2 + max(min_value_width, digits)

  var row = "sample".pad_start(time_width)
  for wire in bus.data { row.add("wire {wire}".pad_start(column_width)) }
  add("{row}\n")

  var glitches = faults.glitches_on(bus.data + [bus.clock], capture, analysis)
  var whole = 0, incomplete = 0
  words.each_word(capture.streams[bus.clock], bus.framing, word => {
    if whole + incomplete == 0 and not bus.framing.is_pause(0, word.first()) {
      add(mid_burst_warning)
    }

    row.clear()
    row.add("{word.first()}".pad_start(time_width))
    for wire in bus.data {
      value = word.value(capture.streams[wire], bus.order) else break
      row.add(value.hex(digits).pad_start(column_width))
    }

    if word.cut_by is none {
      whole += 1
    } else {
      incomplete += 1
      row.add("  incomplete: {bits_that_came(capture, bus, word)}")
    }

    for edit on_wire in glitches {
      if on_wire.touch(word) { row.add("  (glitch on wire {on_wire.wire})") }
    }

    row.push('\n')
    add(row)
  })

  add("{whole} whole, {incomplete} incomplete\n")
}

// These stay out of the columns, and in binary, so that nobody takes them for a word's value.
fn bits_that_came(capture: Capture, bus: Bus, word: Word) -> Text {
  var text = "{word.edges.size} of {bus.framing.word_size} bits"
  for wire in bus.data {
    text.add(", {word.bits(capture.streams[wire])} on wire {wire}")
  }

  text
}
