// Makes the text of each kind of row in the table of words. Digits are written over spaces.
import ./clocked { Row }
import ./digits { decimal_pairs, hex_pairs, put_decimal, put_hex, put_number, put_text }
import ./messages { Message }
import ./output
import ./piece { Wire, wire_count }
import ./repeats { Repeat, Word }
import ./words { WordSize }

const min_time_width = "sample".size
const min_value_width = "wire 15".size
const narrow_column = 2 + min_value_width
const frame_row_room = 64
const glitch_mark_room = "  (glitch on wire 15)".size
const count_room = "  ( times, last at )".size + 2 * 17  // a Size has up to 17 digits
const stamp_size = 16

const out_of_step_mark = "  (may be out of step)"

// Writing a row can touch this many bytes, which lets the shortest ones be written with no checks.
const row_reach = 17 + wire_count * narrow_column + 1

// The widths of the table's parts, in characters.
pub type Layout {
  time: Int where min_time_width <= it <= 17,
  column: Int where narrow_column <= it <= 18,
  digits: Int where 1 <= it <= 16,
  columns: Int where 0 <= it <= wire_count,
}

pub fn Layout.new(recording_size: Size, word_size: WordSize, columns: Size) -> Layout {
  digits = word_size.ceil_div(4)
  Layout {
    time: max(min_time_width, "{recording_size}".size),
    column: 2 + max(min_value_width, digits),
    digits,
    columns,
  }
}

pub fn Layout.headings(self, data: [Wire]) -> Text {
  "sample".pad_start(@time) + data.map(wire => "wire {wire}".pad_start(@column)).join("")
}

inline fn Layout.row_size(self) -> Size { @time + @columns * @column + 1 }

pub fn Layout.room_for(self, word_count: Size, frame_count: Size) -> Size {
  word_count * @row_size() + frame_count * frame_row_room
}

// Rows that are waiting to be written.
pub type Rows { layout: Layout, stamp: Stamp, text: List<u8> = [] }

pub fn Rows.new(layout: Layout, room: Size = 0) -> Rows {
  var rows = Rows { layout, stamp: Stamp.of(0, layout) }
  rows.text.reserve(room)
  rows
}

pub fn Rows.write(edit self) {
  if @text.is_empty() { return }
  output.write(@text)
  @text.clear()
}

pub fn Rows.write_if_over(edit self, bytes: Size) {
  if @text.size > bytes { @write() }
}

// Adds a row for each of some words that have no glitch.
pub inline fn Rows.add_words(edit self, count: Size, are_marked: Bool, word_at: fn(Size) -> Word) {
  layout = @layout
  var end: Size = @text.size, stamp = @stamp
  row_size = layout.row_size() + if are_marked { out_of_step_mark.size } else { 0 }
  @text.grow_by(count * row_size + row_reach, ' ')
  edit bytes = @text[..]
  for index in 0..count {
    put_word_row(edit bytes, edit end, layout, edit stamp, word_at(index), (edit _, edit _) => {})
  }

  @text.truncate(end)
  @stamp = stamp
}

pub fn Rows.add_glitched(edit self, word: Word, glitched: [Wire]) {
  @add_remarked(word, glitched.size * glitch_mark_room, (edit bytes, edit end) => {
    put_glitch_marks(edit bytes, edit end, glitched)
  })
}

pub inline fn Rows.add_repeat(edit self, repeat: Repeat) {
  @add_remarked(repeat.first, count_room, (edit bytes, edit end) => {
    if repeat.count == 1 { return }
    put_text(edit bytes, edit end, "  (")
    put_number(edit bytes, edit end, repeat.count)
    put_text(edit bytes, edit end, " times, last at ")
    put_number(edit bytes, edit end, repeat.last_at)
    put_text(edit bytes, edit end, ")")
  })
}

inline fn Rows.add_remarked(
  edit self,
  word: Word,
  remark_room: Size,
  put_remark: fn(edit [u8], edit Size),
) {
  (start, layout) = (@text.size, @layout)
  @text.grow_by(max(layout.row_size() + remark_room + out_of_step_mark.size, row_reach), ' ')
  var end: Size = 0
  put_word_row(edit @text[start..], edit end, layout, edit @stamp, word, put_remark)
  @text.truncate(start + end)
}

// `bits` says what came. It stays out of the columns, so that nobody takes it for a word's value.
pub fn Rows.add_incomplete(edit self, at: Size, bits: Str, glitched: [Wire]) {
  @add_note(at, bits.size + glitched.size * glitch_mark_room, (edit row, edit end) => {
    put_text(edit row, edit end, "  incomplete: ")
    put_text(edit row, edit end, bits)
    put_glitch_marks(edit row, edit end, glitched)
  })
}

pub fn Rows.add_frame(edit self, message: Message) {
  @add_note(message.frame.start, 0, (edit row, edit end) => {
    put_text(edit row, edit end, "  frame ")
    put_number(edit row, edit end, message.number)
    put_text(edit row, edit end, ": ")
    put_number(edit row, edit end, message.bits)
    put_text(edit row, edit end, " bit")
    if message.bits != 1 { put_text(edit row, edit end, "s") }
    put_text(edit row, edit end, ", to sample ")
    put_number(edit row, edit end, message.frame.end - 1)
  })
}

// Adds a row that has a time and no cells. It has to fit in `row_reach + more_room` bytes.
inline fn Rows.add_note(edit self, at: Size, more_room: Size, put_note: fn(edit [u8], edit Size)) {
  (start, room) = (@text.size, row_reach + more_room)
  @text.grow_by(room, ' ')
  edit row = @text[start..start + room]
  put_time(edit row[..row_reach], @layout, edit @stamp, at)
  var end: Size = @layout.time
  put_note(edit row, edit end)
  put_text(edit row, edit end, "\n")
  @text.truncate(start + end)
}

// Every whole word's row is made here. Like put_text, it writes at `end`, and moves that on.
inline fn put_word_row(
  edit bytes: [u8],
  edit end: Size,
  layout: Layout,
  edit stamp: Stamp,
  word: Word,
  put_remark: fn(edit [u8], edit Size),
) {
  start = end
  end += layout.row_size() - 1
  edit row = bytes[start..start + row_reach]
  put_time(edit row, layout, edit stamp, word.at)
  if layout.digits == 2 {
    put_bytes(edit row, layout, word.values)
  } else {
    put_values(edit bytes[start + layout.time..end], layout, word.values)
  }

  put_remark(edit bytes, edit end)
  if word.is_marked { put_text(edit bytes, edit end, out_of_step_mark) }
  put_text(edit bytes, edit end, "\n")
}

fn put_glitch_marks(edit bytes: [u8], edit end: Size, wires: [Wire]) {
  for wire in wires {
    put_text(edit bytes, edit end, "  (glitch on wire ")
    put_number(edit bytes, edit end, wire)
    put_text(edit bytes, edit end, ")")
  }
}

// All but the last four digits of the times from `base` on, and then spaces. They seldom change.
type Stamp { base: Size, text: [u8; stamp_size] }

fn Stamp.of(time: Size, layout: Layout) -> Stamp {
  var text = [u8(' '); stamp_size]
  put_decimal(edit text[..layout.time - 4], time / 10_000)
  Stamp { base: time.round_down(10_000), text }
}

inline fn put_time(edit row: [u8], layout: Layout, edit stamp: Stamp, time: Size) {
  require row.size == row_reach

  if time < 10_000 { return put_decimal(edit row[..layout.time], time) }
  if not (0 <= time - stamp.base < 10_000) { stamp = Stamp.of(time, layout) }
  rest = time - stamp.base
  row[..stamp_size].copy_from(stamp.text)
  row.store_le16(layout.time - 4, decimal_pairs[rest / 100])
  row.store_le16(layout.time - 2, decimal_pairs[rest % 100])
}

// This is put_values for the usual words, of 5 to 8 bits.
inline fn put_bytes(edit row: [u8], layout: Layout, values: Row) {
  require row.size == row_reach

  for column in 0..wire_count {
    if column == layout.columns { return }
    end = layout.time + (column + 1) * narrow_column
    row.store_le16(end - 2, hex_pairs[Int(values[column] & 255)])
  }
}

// Writes at the right end of each cell, with leading zeros.
inline fn put_values(edit cells: [u8], layout: Layout, values: Row) {
  for column, value in values[..layout.columns] {
    end = (column + 1) * layout.column
    put_hex(edit cells[end - layout.digits..end], value)
  }
}
