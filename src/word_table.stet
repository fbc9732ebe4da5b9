// Prints the words, with a row for each and a column for each data wire.
import ./analysis { Analysis, Bus }
import ./clocked { Row }
import ./faults { IncompleteWord, Kept }
import ./jobs
import ./output
import ./words { Place, Word }

const min_time_width = "sample".size
const min_value_width = "wire 15".size

const mid_burst_warning =
  "(The recording may begin in mid-word, so words before the first pause may be out of step.)\n"

// A batch with more incomplete words is read again for the list of faults, to save memory.
const most_incomplete_kept = 64

// Spaces are laid down this many at a time, and then the rows' digits are written over them.
const blank_run = 4096

// Each number's two digits, as they lie in memory.
const decimal_pairs: List<u16> = List.filled_by(100, n => n.zero_pad(2).load_le16(0))
const hex_pairs: List<u16> = List.filled_by(256, n => n.hex(2).load_le16(0))

// The widths of the table's parts, in characters.
type Layout { time: Size, column: Size, digits: Size, columns: Size }

type Tally { whole: Int = 0, incomplete: Int = 0, kept: List<Kept> = [] }

// The rows of the words that begin in one batch.
type Rows { text: List<u8>, whole: Int, incomplete: List<IncompleteWord> }

// Returns what it met of each batch's incomplete words.
pub fn write(recording_size: Size, analysis: Analysis, bus: Bus) -> List<Kept> {
  (all, framing) = (bus.words, bus.words.framing)
  digits = framing.word_size.ceil_div(4)
  layout = Layout {
    time: max(min_time_width, "{recording_size}".size),
    column: 2 + max(min_value_width, digits),
    digits,
    columns: bus.data.size,
  }

  headings = bus.data.map(wire => "wire {wire}".pad_start(layout.column)).join("")
  output.write("{"sample".pad_start(layout.time)}{headings}\n")
  if all.batch_count() > 0 and not framing.is_pause(0, all.times_in(0).first) {
    output.write(mid_burst_warning)
  }

  var tally = jobs.fold(
    all.batch_count(),
    Tally {},
    batch => rows_of(batch, layout, analysis, bus),
    (edit so_far, take rows) => {
      output.write(rows.text)
      so_far.whole += rows.whole
      so_far.incomplete += rows.incomplete.size
      is_kept = rows.incomplete.size <= most_incomplete_kept
      so_far.kept.push(if is_kept { take rows.incomplete } else { none })
    },
  )

  output.write("{tally.whole} whole, {tally.incomplete} incomplete\n")
  take tally.kept
}

simd fn rows_of(batch: Size, layout: Layout, analysis: Analysis, bus: Bus) -> Rows {
  times = bus.words.times_in(batch)
  var glitches = faults.glitches_on(bus.data + [bus.clock], analysis, times.first)
  var next_glitch = faults.next_glitch_at(glitches)

  width = layout.time + layout.columns * layout.column
  var text = List<u8>(), used: Size = 0, whole = 0, incomplete = List<IncompleteWord>()
  text.reserve(times.size / bus.words.framing.word_size * (width + 1) + 2 * blank_run)
  bus.words.each_in(batch, bus.data, (word, place) => {
    if text.size <= used + width { text.grow_by(blank_run, ' ') }
    put_decimal(edit text[used..used + layout.time], word.first())
    if word.values(place, bus.order) is some(values) {
      whole += 1
      put_values(edit text[used + layout.time..used + width], layout, values)
      used += width
    } else {
      incomplete.push(IncompleteWord.of(word, place) else panic("it has no value"))
      used = add_remark(edit text, used + layout.time, bits_that_came(bus, word, place))
    }

    if next_glitch <= word.last() {
      for edit on_wire in glitches {
        if not on_wire.touch(word) { continue }
        used = add_remark(edit text, used, "  (glitch on wire {on_wire.wire})")
      }

      next_glitch = faults.next_glitch_at(glitches)
    }

    text[used] = '\n'
    used += 1
  })

  text.truncate(used)
  Rows { text, whole, incomplete }
}

// Returns where the remark ends, and leaves room there for the end of the line.
fn add_remark(edit text: List<u8>, at: Size, remark: Str) -> Size {
  end = at + remark.size
  text.grow_to(end + 1, ' ')
  text[at..end].copy_from(remark)
  end
}

// Writes at the right end of each cell, with leading zeros.
inline fn put_values(edit cells: [u8], layout: Layout, values: Row) {
  if layout.digits == 2 {
    for column, value in values[..layout.columns] {
      cells.store_le16((column + 1) * layout.column - 2, hex_pairs[Int(value & 255)])
    }

    return
  }

  for column, value in values[..layout.columns] {
    end = (column + 1) * layout.column
    put_hex(edit cells[end - layout.digits..end], value)
  }
}

inline fn put_hex(edit cell: [u8], value: u64) {
  var rest = value, at = cell.size
  while at >= 2 {
    at -= 2
    cell.store_le16(at, hex_pairs[Int(rest & 255)])
    rest >>= 8
  }

  if at == 1 { cell[0] = "0123456789abcdef"[Int(rest & 15)] }
}

// Writes at the right end of the cell, and leaves the rest as it is.
inline fn put_decimal(edit cell: [u8], number: Size) {
  var rest = number, at = cell.size
  while rest >= 100 {
    at -= 2
    cell.store_le16(at, decimal_pairs[rest % 100])
    rest /= 100
  }

  if rest >= 10 {
    cell.store_le16(at - 2, decimal_pairs[rest])
  } else {
    cell[at - 1] = '0' + u8(rest)
  }
}

// These stay out of the columns, and in binary, so that nobody takes them for a word's value.
fn bits_that_came(bus: Bus, word: Word, place: Place) -> Text {
  var text = "  incomplete: {word.edges.size} of {bus.words.framing.word_size} bits"
  bits = word.bits(place)
  for column, wire in bus.data { text.add(", {bits[column]} on wire {wire}") }
  text
}
