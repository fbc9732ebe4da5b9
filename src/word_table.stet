// Prints the table of words. It's made in pages, on all cores, and they're written in order.
import ./analysis { Analysis }
import ./bus { Bus }
import ./clocked { edges_per_batch }
import ./faults { Kept }
import ./glitch_marks { GlitchMarks }
import ./jobs
import ./messages { Messages }
import ./output
import ./page { Page }
import ./repeats { Folder }
import ./rows { Layout, Rows }
import ./tally { Tally }

const mid_burst_warning =
  "(The recording may begin in mid-word, so words before the first pause may be out of step.)\n"

// Large writes are faster, but a few pages wait in memory for each core.
const page_bytes = 300_000

// Any number of empty frames can come between two of the clock's edges. A page with more frames
// than this waits for its turn, and is then written as it's made.
const most_frames_held = 1 << 15

const spare_room = 4096  // for each batch's remarks

// A job is the words that begin in a few batches.
type Job = done(Page, Tally) | too_long(from: Size, to: Size)

// What's left of the pages that have been written.
type Table { layout: Layout, folder: Folder = Folder.for_table(), tally: Tally = Tally() }

// Returns what it met of each batch's faults.
pub fn write(recording_size: Size, analysis: Analysis, bus: Bus) -> List<Kept> {
  (all, framing) = (bus.words, bus.words.framing)
  layout = Layout(recording_size, framing.word_size, bus.data.size)
  output.write("{layout.headings(bus.data)}\n")
  if bus.messages is none
      and all.batch_count() > 0
      and not framing.is_pause(0, all.times_in(0).first) {
    output.write(mid_burst_warning)
  }

  tally = write_rows(layout, analysis, bus)
  if bus.messages is some(framed) { write_last_frames(layout, framed) }
  output.write("{tally.whole} whole, {tally.incomplete} incomplete\n")
  if bus.messages is some(framed) {
    output.write(
      "{counted(framed.count(), "frame")}, {counted(tally.bits_outside, "bit")} outside\n"
    )
  }

  tally.into_faults()
}

// The table's numbers have no commas.
fn counted(count: Int, noun: Str) -> Text {
  if count == 1 { "1 {noun}" } else { "{count} {noun}s" }
}

fn write_last_frames(layout: Layout, framed: Messages) {
  var rows = Rows(layout)
  framed.each_after_words(message => {
    rows.add_frame(message)
    rows.write_if_over(page_bytes)
  })

  rows.write()
}

fn write_rows(layout: Layout, analysis: Analysis, bus: Bus) -> Tally {
  batch_count = bus.words.batch_count()
  frames_per_batch = bus.frames_in(0, batch_count) / max(batch_count, 1)
  batch_bytes = layout.room_for(edges_per_batch / bus.words.framing.word_size, frames_per_batch)
  per_page = max(page_bytes / batch_bytes, 1)
  written = jobs.fold(
    batch_count.ceil_div(per_page),
    Table { layout },
    index => {
      (from, to) = (index * per_page, min((index + 1) * per_page, batch_count))
      make_page(from, to, layout, analysis, bus)
    },
    (edit so_far, take job) => match take job {
      :done(page, tally) => so_far.write_page(page, tally)
      :too_long(from, to) => so_far.write_long_page(from, to, analysis, bus)
    },
  )

  written.finish()
}

fn make_page(from: Size, to: Size, layout: Layout, analysis: Analysis, bus: Bus) -> Job {
  frame_count = bus.frames_in(from, to)
  if frame_count > most_frames_held { return :too_long(from, to) }

  var edges = 0
  for batch in from..to { edges += bus.words.times_in(batch).size }
  room = layout.room_for(edges / bus.words.framing.word_size, frame_count)
  var page = Page { rows: Rows(layout, room + spare_room * (to - from)), folder: Folder.for_page() }
  tally = fill(edit page, from, to, analysis, bus, (edit _) => {})
  :done(page, tally)
}

// Adds what's in the batches from..to to a page, and returns its tally.
fn fill<E>(
  edit page: Page,
  from: Size,
  to: Size,
  analysis: Analysis,
  bus: Bus,
  after_entry: fn(edit Rows) fails E,
) -> Tally {
  var tally = Tally()
  for batch in from..to {
    var marks = GlitchMarks(analysis, bus, bus.words.times_in(batch).first)
    bits_outside = bus.each_in(batch, bus.data, entry => {
      tally.add(entry, bus.words)
      page.add(entry, bus, edit marks)
      after_entry(edit page.rows)
    })

    tally.end_batch(bits_outside)
  }

  tally
}

fn Table.write_long_page(edit self, from: Size, to: Size, analysis: Analysis, bus: Bus) {
  // No row can go above this page later, so it carries on from the table's last.
  var page = Page { rows: Rows(@layout), folder: replace(edit @folder, Folder.for_table()) }
  tally = fill(edit page, from, to, analysis, bus, (edit rows) => rows.write_if_over(page_bytes))
  @write_page(page, tally)
}

fn Table.write_page(edit self, take page: Page, take tally: Tally) {
  var above = Rows(@layout)
  for repeat in @folder.append(page.folder) { above.add_repeat(repeat) }
  above.write()
  page.rows.write()
  @tally.append(tally)
}

fn Table.finish(take self) -> Tally {
  var rows = Rows(@layout)
  if @folder.end_row() is some(last) { rows.add_repeat(last) }
  rows.write()
  take @tally
}
