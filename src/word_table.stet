// Prints the words, with a row for each and a column for each data wire.
import ./analysis { Analysis, Bus }
import ./capture { Capture }
import ./faults
import ./words { Word }

const min_time_width = "sample".size
const min_value_width = "wire 15".size

const mid_burst_warning =
  "(The recording may begin in mid-word, so words before the first pause may be out of step.)\n"

// The widths of the table's parts, in characters.
type Layout { time: Size, column: Size, digits: Size }

pub fn write<E>(capture: Capture, analysis: Analysis, bus: Bus, add: fn([u8]) fails E) {
  digits = bus.framing.word_size.ceil_div(4)
  layout = Layout {
    time: max(min_time_width, "{capture.size}".size),
    column: 2 + max(min_value_width, digits),
    digits,
  }

  add("sample".pad_start(layout.time))
  for wire in bus.data { add("wire {wire}".pad_start(layout.column)) }
  add("\n")

  var glitches = faults.glitches_on(bus.data + [bus.clock], analysis)
  var row = List<u8>(), whole = 0, incomplete = 0
  words.each_word(capture.streams[bus.clock], bus.framing, word => {
    is_first = whole + incomplete == 0
    if is_first and not bus.framing.is_pause(0, word.first()) { add(mid_burst_warning) }

    row.clear()
    row.grow_by(layout.time, ' ')
    put_decimal(edit row, word.first())
    if word.cut_by is none {
      whole += 1
      add_values(edit row, layout, capture, bus, word)
    } else {
      incomplete += 1
      row.extend("  incomplete: {bits_that_came(capture, bus, word)}")
    }

    for edit on_wire in glitches {
      if on_wire.touch(word) { row.extend("  (glitch on wire {on_wire.wire})") }
    }

    row.push('\n')
    add(row)
  })

  add("{whole} whole, {incomplete} incomplete\n")
}

// A table can have a hundred million cells, so their digits are written in place.
fn add_values(edit row: List<u8>, layout: Layout, capture: Capture, bus: Bus, word: Word) {
  var end = row.size
  row.grow_by(bus.data.size * layout.column, ' ')
  for wire in bus.data {
    value = word.value(capture.streams[wire], bus.order) else panic("a whole word has a value")
    end += layout.column
    put_hex(edit row[end - layout.digits..end], value)
  }
}

// Fills the cell, with leading zeros.
inline fn put_hex(edit cell: [u8], value: u64) {
  var rest = value
  for at in reverse 0..cell.size {
    cell[at] = "0123456789abcdef"[Int(rest & 15)]
    rest >>= 4
  }
}

// Writes at the right end of the cell, and leaves the rest as it is.
inline fn put_decimal(edit cell: [u8], number: Size) {
  var rest = number, at = cell.size
  loop {
    at -= 1
    cell[at] = '0' + u8(rest % 10)
    rest /= 10
    if rest == 0 { return }
  }
}

// These stay out of the columns, and in binary, so that nobody takes them for a word's value.
fn bits_that_came(capture: Capture, bus: Bus, word: Word) -> Text {
  var text = "{word.edges.size} of {bus.framing.word_size} bits"
  for wire in bus.data {
    text.add(", {word.bits(capture.streams[wire])} on wire {wire}")
  }

  text
}
