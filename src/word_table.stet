// Prints the words, with a row for each word or repeat, and a column for each data wire.
import ./analysis { Analysis }
import ./bus { Bus }
import ./clocked { Excerpt, Row, edges_per_batch }
import ./digits { decimal_pairs, hex_pairs, put_decimal, put_hex, put_number, put_text }
import ./faults { Kept }
import ./glitch_marks { GlitchMarks }
import ./jobs
import ./messages { Message, Messages }
import ./output
import ./piece { Wire, wire_count }
import ./repeats { Folder, Repeat, Word }
import ./tally { Tally }
import ./words { BitOrder, Run, WordSize }

const min_time_width = "sample".size
const min_value_width = "wire 15".size

const mid_burst_warning =
  "(The recording may begin in mid-word, so words before the first pause may be out of step.)\n"

const marked_ending = "  (may be out of step)\n"

// Large writes are faster, but a few pages wait in memory for each core.
const page_bytes = 300_000

// Any number of empty frames can come between two of the clock's edges. A page with more frames
// than this waits for its turn, and is then written as it's made.
const most_frames_held = 1 << 15

const spare_room = 4096  // for each batch's remarks
const frame_row_room = 64
const narrow_column = 2 + min_value_width
const stamp_size = 16

// Writing a row can touch this many bytes, which lets the shortest ones be written with no checks.
const row_reach = 17 + wire_count * narrow_column + 1

// The widths of the table's parts, in characters.
type Layout {
  time: Int where min_time_width <= it <= 17,
  column: Int where narrow_column <= it <= 18,
  digits: Int where 1 <= it <= 16,
  columns: Int where 0 <= it <= wire_count,
}

inline fn Layout.row_size(self) -> Size { @time + @columns * @column + 1 }

fn Layout.room_for(self, word_count: Size, frame_count: Size) -> Size {
  word_count * @row_size() + frame_count * frame_row_room
}

// All but the last four digits of the times from `base` on, and then spaces. They seldom change.
type Stamp { base: Size, text: [u8; stamp_size] }

// The rows of the words that begin in a few batches. With --fold, the first and the last may still
// be in the folder.
type Page { folder: Folder, text: List<u8> = [], tally: Tally = Tally() }

// What's left of the pages that have been written.
type Table { folder: Folder = Folder.for_table(), tally: Tally = Tally() }

type Job = done(Page) | too_long(from: Size, to: Size)

// Returns what it met of each batch's faults.
pub fn write(recording_size: Size, analysis: Analysis, bus: Bus) -> List<Kept> {
  (all, framing) = (bus.words, bus.words.framing)
  digits = framing.word_size.ceil_div(4)
  layout = Layout {
    time: max(min_time_width, "{recording_size}".size),
    column: 2 + max(min_value_width, digits),
    digits,
    columns: bus.data.size,
  }

  headings = bus.data.map(wire => "wire {wire}".pad_start(layout.column)).join("")
  output.write("{"sample".pad_start(layout.time)}{headings}\n")
  if bus.messages is none
      and all.batch_count() > 0
      and not framing.is_pause(0, all.times_in(0).first) {
    output.write(mid_burst_warning)
  }

  tally = write_rows(layout, analysis, bus)
  if bus.messages is some(framed) { write_last_frames(layout, framed) }
  output.write("{tally.whole} whole, {tally.incomplete} incomplete\n")
  if bus.messages is some(framed) {
    output.write(
      "{counted(framed.count(), "frame")}, {counted(tally.bits_outside, "bit")} outside\n"
    )
  }

  tally.into_faults()
}

// The table's numbers have no commas.
fn counted(count: Int, noun: Str) -> Text {
  if count == 1 { "1 {noun}" } else { "{count} {noun}s" }
}

fn write_last_frames(layout: Layout, framed: Messages) {
  var text = List<u8>(), stamp = Stamp.of(0, layout)
  framed.each_after_words(message => {
    add_frame_row(edit text, layout, edit stamp, message)
    write_if_full(edit text)
  })

  output.write(text)
}

fn write_if_full(edit text: List<u8>) {
  if text.size < page_bytes { return }
  output.write(text)
  text.clear()
}

fn write_rows(layout: Layout, analysis: Analysis, bus: Bus) -> Tally {
  batch_count = bus.words.batch_count()
  frames_per_batch = bus.frames_in(0, batch_count) / max(batch_count, 1)
  batch_bytes = layout.room_for(edges_per_batch / bus.words.framing.word_size, frames_per_batch)
  per_page = max(page_bytes / batch_bytes, 1)
  var written = jobs.fold(
    batch_count.ceil_div(per_page),
    Table {},
    index => {
      (from, to) = (index * per_page, min((index + 1) * per_page, batch_count))
      if bus.frames_in(from, to) > most_frames_held { return Job.too_long(from, to) }
      Job.done(page_of(from, to, layout, analysis, bus, Folder.for_page(), writes_early: false))
    },
    (edit so_far, take job) => {
      page = match take job {
        :done(ready) => ready
        :too_long(from, to) => {
          // No row can go above this page later, so it carries on from the table's last.
          folder = replace(edit so_far.folder, Folder.for_table())
          page_of(from, to, layout, analysis, bus, folder, writes_early: true)
        }
      }

      so_far.write_page(layout, page)
    },
  )

  if written.folder.end_row() is some(last) { write_repeats(layout, [last]) }
  take written.tally
}

fn Table.write_page(edit self, layout: Layout, take page: Page) {
  write_repeats(layout, @folder.append(page.folder))
  output.write(page.text)
  @tally.append(take page.tally)
}

fn write_repeats(layout: Layout, rows: [Repeat]) {
  if rows.is_empty() { return }
  var text = List<u8>(), stamp = Stamp.of(0, layout)
  for repeat in rows { add_repeat_row(edit text, layout, edit stamp, repeat) }
  output.write(text)
}

fn page_of(
  from: Size,
  to: Size,
  layout: Layout,
  analysis: Analysis,
  bus: Bus,
  folder: Folder,
  writes_early: Bool,
) -> Page {
  var page = Page { folder }, edges = 0
  for batch in from..to { edges += bus.words.times_in(batch).size }
  room = layout.room_for(edges / bus.words.framing.word_size, bus.frames_in(from, to))
  if not writes_early { page.text.reserve(room + spare_room * (to - from)) }
  for batch in from..to { page.add_batch(batch, layout, analysis, bus, writes_early) }
  page
}

fn Page.add_batch(
  edit self,
  batch: Size,
  layout: Layout,
  analysis: Analysis,
  bus: Bus,
  writes_early: Bool,
) {
  times = bus.words.times_in(batch)
  (size, order) = (bus.words.framing.word_size, bus.order)
  var marks = GlitchMarks(analysis, bus, times.first), stamp = Stamp.of(times.first, layout)
  bits_outside = bus.each_in(batch, bus.data, entry => {
    @tally.add(entry, bus.words)
    if entry is :message(message) {
      @end_repeat(layout, edit stamp)
      add_frame_row(edit @text, layout, edit stamp, message)
      if writes_early { write_if_full(edit @text) }
    }

    :run(run, excerpt, is_marked) = entry else return
    var done: Size = 0
    while done < run.whole.size {
      // The rows go in together, as far as the first word with a glitch.
      glitched = marks.find(run.whole, size, done)
      has_glitch = glitched is not none
      end: Size = if glitched is some(at) { at + size } else { run.whole.size }
      if bus.folds {
        to = if has_glitch { end - size } else { end }
        @fold_words(layout, edit stamp, run, excerpt, done, to, size, order, is_marked)
        if has_glitch { @end_repeat(layout, edit stamp) }
        done = to
      }

      if done < end {
        add_rows(edit @text, layout, edit stamp, run, excerpt, done, end, size, order, is_marked)
      }

      if has_glitch {
        ending = if is_marked { marked_ending } else { "\n" }
        mark_glitches(edit @text, marks.on(run.whole[end - size..end]), ending)
      }

      done = end
    }

    first = run.leftover.first() else return
    @end_repeat(layout, edit stamp)
    @text.extend("{first}".pad_start(layout.time))
    @text.extend("  incomplete: {bits_that_came(bus, run, excerpt)}\n")
    mark_glitches(edit @text, marks.on(run.leftover), "\n")
  })

  @tally.end_batch(bits_outside)
}

// This is add_rows for --fold, and takes only words with no glitch.
simd fn Page.fold_words(
  edit self,
  layout: Layout,
  edit stamp: Stamp,
  run: Run,
  excerpt: Excerpt,
  from: Size,
  to: Size,
  size: WordSize,
  order: BitOrder,
  is_marked: Bool,
) {
  for at in from..to by size {
    word = Word { at: run.whole[at], values: run.values(excerpt, at, size, order), is_marked }
    ended = @folder.add(Repeat.of(word)) else continue
    add_repeat_row(edit @text, layout, edit stamp, ended)
  }
}

// This has to come before any row that doesn't go through the folder.
inline fn Page.end_repeat(edit self, layout: Layout, edit stamp: Stamp) {
  if @folder.end_row() is some(ended) { add_repeat_row(edit @text, layout, edit stamp, ended) }
}

inline fn add_repeat_row(edit text: List<u8>, layout: Layout, edit stamp: Stamp, repeat: Repeat) {
  start = text.size
  var end: Size = layout.row_size() - 1
  text.grow_by(end + row_reach, ' ')
  edit row = text[start..]
  put_time(edit row[..row_reach], layout, edit stamp, repeat.first.at)
  if layout.digits == 2 {
    put_bytes(edit row[..row_reach], layout, repeat.first.values)
  } else {
    put_values(edit row[layout.time..end], layout, repeat.first.values)
  }

  if repeat.count > 1 {
    put_text(edit row, edit end, "  (")
    put_number(edit row, edit end, repeat.count)
    put_text(edit row, edit end, " times, last at ")
    put_number(edit row, edit end, repeat.last_at)
    put_text(edit row, edit end, ")")
  }

  if repeat.first.is_marked {
    put_text(edit row, edit end, marked_ending)
  } else {
    put_text(edit row, edit end, "\n")
  }

  text.truncate(start + end)
}

// There can be a frame for every word, so its row is written in place too.
fn add_frame_row(edit text: List<u8>, layout: Layout, edit stamp: Stamp, message: Message) {
  start = text.size
  text.grow_by(row_reach, ' ')
  edit row = text[start..start + row_reach]
  put_time(edit row, layout, edit stamp, message.frame.start)

  var end: Size = layout.time
  put_text(edit row, edit end, "  frame ")
  put_number(edit row, edit end, message.number)
  put_text(edit row, edit end, ": ")
  put_number(edit row, edit end, message.bits)
  put_text(edit row, edit end, " bit")
  if message.bits != 1 { put_text(edit row, edit end, "s") }
  put_text(edit row, edit end, ", to sample ")
  put_number(edit row, edit end, message.frame.end - 1)
  put_text(edit row, edit end, "\n")
  text.truncate(start + end)
}

// Adds to the last row, and keeps its ending last.
fn mark_glitches(edit text: List<u8>, wires: [Wire], ending: Str) {
  text.truncate(text.size - ending.size)
  for wire in wires { text.extend("  (glitch on wire {wire})") }
  text.extend(ending)
}

// Adds the words whose edges are `run.whole[from..to]`. A table can have a hundred million cells,
// so their digits are written in place, over spaces.
simd fn add_rows(
  edit text: List<u8>,
  layout: Layout,
  edit stamp: Stamp,
  run: Run,
  excerpt: Excerpt,
  from: Size,
  to: Size,
  size: WordSize,
  order: BitOrder,
  is_marked: Bool,
) {
  cells_end = layout.row_size() - 1
  row_size = cells_end + if is_marked { marked_ending.size } else { 1 }
  var start = text.size
  text.grow_by((to - from) / size * row_size + row_reach, ' ')
  edit bytes = text[..]
  for at in from..to by size {
    edit row = bytes[start..start + row_reach]
    put_time(edit row, layout, edit stamp, run.whole[at])
    values = run.values(excerpt, at, size, order)
    if layout.digits == 2 {
      put_bytes(edit row, layout, values)
    } else {
      put_values(edit bytes[start + layout.time..start + cells_end], layout, values)
    }

    start += row_size
    if is_marked {
      bytes[start - marked_ending.size..start].copy_from(marked_ending)
    } else {
      bytes[start - 1] = '\n'
    }
  }

  text.truncate(start)
}

fn Stamp.of(time: Size, layout: Layout) -> Stamp {
  var text = [u8(' '); stamp_size]
  put_decimal(edit text[..layout.time - 4], time / 10_000)
  Stamp { base: time.round_down(10_000), text }
}

inline fn put_time(edit row: [u8], layout: Layout, edit stamp: Stamp, time: Size) {
  require row.size == row_reach

  if time < 10_000 { return put_decimal(edit row[..layout.time], time) }
  if not (0 <= time - stamp.base < 10_000) { stamp = Stamp.of(time, layout) }
  rest = time - stamp.base
  row[..stamp_size].copy_from(stamp.text)
  row.store_le16(layout.time - 4, decimal_pairs[rest / 100])
  row.store_le16(layout.time - 2, decimal_pairs[rest % 100])
}

// This is put_values for the usual words, of 5 to 8 bits.
inline fn put_bytes(edit row: [u8], layout: Layout, values: Row) {
  require row.size == row_reach

  for column in 0..wire_count {
    if column == layout.columns { return }
    end = layout.time + (column + 1) * narrow_column
    row.store_le16(end - 2, hex_pairs[Int(values[column] & 255)])
  }
}

// Writes at the right end of each cell, with leading zeros.
inline fn put_values(edit cells: [u8], layout: Layout, values: Row) {
  for column, value in values[..layout.columns] {
    end = (column + 1) * layout.column
    put_hex(edit cells[end - layout.digits..end], value)
  }
}

// These stay out of the columns, and in binary, so that nobody takes them for a word's value.
fn bits_that_came(bus: Bus, run: Run, excerpt: Excerpt) -> Text {
  var text = "{run.leftover.size} of {bus.words.framing.word_size} bits"
  bits = run.leftover_bits(excerpt)
  for column, wire in bus.data { text.add(", {bits[column]} on wire {wire}") }
  text
}
