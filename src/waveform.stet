// Draws part of a wire as a line of text, such as `___/---\___`.
part proofs/waveform

import ./format
import ./piece { Piece, Wire, Wires, has_wire, wire_count }
import ./recording { Recording }
import ./stream { Stream }

const columns = 64

// In wider columns, counting the changes is faster than going through them.
const widest_column_walked = 16

pub const legend = `_ low, - high, / rises, \ falls, # changes more than once, ^ the fault`

// The samples in start..end, with `step` of them in each column. The last column may have fewer.
pub data Window { start: Size, end: Size, step: Size } where start < end and step > 0

// Returns the closest view of the samples in from..to, with `context` more on each side as far as
// the recording has them.
pub fn window_around(from: Size, to: Size, context: Size, recording_size: Size) -> Window {
  require from < to <= recording_size

  claim result.start <= max(from - context, 0)
  claim min(to + context, recording_size) <= result.end <= recording_size
  claim result.end - result.start <= columns * result.step

  wanted_start = max(from - context, 0)
  wanted_size = min(to + context, recording_size) - wanted_start
  step = wanted_size.ceil_div(columns)
  size = min(columns * step, recording_size)
  start = (wanted_start - (size - wanted_size) / 2).clamp(0, recording_size - size)
  Window { start, end: start + size, step }
}

// What a wire does in a window, with a bit for each column.
pub type Trace { ends_high: u64 = 0, changes: u64 = 0, changes_again: u64 = 0 }

spec fn Window.column_start(self, column: Int) -> Int { @start + column * @step }

// Whether a trace has all that a wire does in the window before the sample `end`, and nothing else.
spec fn Window.shows(self, trace: Trace, contents: [u8], wire: Wire, end: Int) -> Bool {
  every column in 0..columns { @shows_column(column, trace, contents, wire, end) }
}

spec fn Window.shows_column(
  self,
  column: Int,
  trace: Trace,
  contents: [u8],
  wire: Wire,
  end: Int,
) -> Bool {
  (from, to) = (min(@column_start(column), end), min(@column_start(column + 1), end))
  count = format.changes_in(contents, wire, from, to)
  has_bit(trace.changes, column) == (count > 0)
    and has_bit(trace.changes_again, column) == (count > 1)
    and has_bit(trace.ends_high, column) == format.is_high(contents, wire, max(to - 1, 0))
}

spec fn Window.shows_all(
  self,
  traces: [Trace; wire_count],
  contents: [u8],
  wires: Wires,
  end: Int,
) -> Bool {
  every wire in 0..wire_count {
    if has_bit(wires, wire) { @shows(traces[wire], contents, wire, end) }
  }
}

// A window can be as long as the recording, so it's read a piece at a time.
pub fn Window.traces(
  self,
  recording: Recording,
  wires: Wires,
  edit piece: Piece,
) -> [Trace; wire_count] {
  require @end - @start <= columns * @step

  claim every contents: List<u8> {
    if succeeds and recording.holds(contents) { @shows_all(result, contents, wires, @end) }
  }

  recording.load_changes(@start, @end, wires, edit piece)
  var traces = @flat_traces(piece), done = @start
  loop {
    invariant every contents: List<u8> {
      if recording.holds(contents) {
        piece.shows(contents, piece.start, wires) and @shows_all(traces, contents, wires, done)
      }
    }

    @add_piece(edit traces, piece, wires, done)
    done = piece.end()
    if done == @end { return traces }
    recording.load_changes(done, @end, wires, edit piece)
  }
}

// Each wire stays as it is in the piece's first sample.
inline fn Window.flat_traces(self, piece: Piece) -> [Trace; wire_count] {
  claim every contents: List<u8> {
    if piece.has_samples_of(contents) and piece.size > 0 and piece.start == max(@start - 1, 0) {
      every wire in 0..wire_count { @shows(result[wire], contents, wire, @start) }
    }
  }

  var traces = [Trace {}; wire_count]
  first_sample = piece.sample(0)
  for wire in 0..wire_count {
    traces[wire] = Trace {
      ends_high: if has_wire(first_sample, wire) { u64.max_value() } else { 0 },
    }
  }

  traces
}

fn Window.add_piece(
  self,
  edit traces: [Trace; wire_count],
  piece: Piece,
  wires: Wires,
  done: Size,
) {
  require @start <= done < piece.end(), piece.start == max(done - 1, 0)

  claim every contents: List<u8> {
    if piece.shows(contents, piece.start, wires) and @shows_all(old traces, contents, wires, done) {
      @shows_all(traces, contents, wires, piece.end())
    }
  }

  for wire in 0..wire_count {
    invariant every contents: List<u8> {
      if piece.shows(contents, piece.start, wires)
          and @shows_all(old traces, contents, wires, done) {
        every earlier in 0..wire {
          if has_bit(wires, earlier) { @shows(traces[earlier], contents, earlier, piece.end()) }
        }
      }
    }

    if piece.stream(wire) is some(stream) { @add_changes(edit traces[wire], stream, piece.start) }
    prove every contents: List<u8> {
      if piece.shows(contents, piece.start, wires)
          and @shows_all(old traces, contents, wires, done)
          and has_bit(wires, wire) {
        @shows(traces[wire], contents, wire, piece.end())
      }
    } by {
      if piece.stream(wire) is some(stream) {
        @carries_on(traces[wire], (old traces)[wire], stream, contents, wire, done)
      } else {
        @stays(traces[wire], contents, wire, done, piece.end())
      }
    }
  }
}

// The stream begins at the sample `offset`.
fn Window.add_changes(self, edit trace: Trace, stream: Stream, offset: Size) {
  require @start <= offset + 1

  claim @has_added(trace, old trace, stream, offset, stream.size)

  var changes = stream.changes(), from: Size = 0
  while changes.next() is some(at) {
    invariant from <= stream.size
      and changes.is_at(stream, from)
      and @has_added(trace, old trace, stream, offset, from)

    proof @skips(trace, old trace, stream, offset, from, at)
    spec before = trace
    column = (offset + at - @start) / @step
    if @step <= widest_column_walked {
      from = at + 1
      trace.add(column, 1)
    } else {
      from = min(@start + (column + 1) * @step - offset, stream.size)
      trace.add(column, stream.count_changes(at, from))
      changes = stream.changes(from)
    }

    proof @adds(trace, before, old trace, stream, offset, at, from)
  }

  proof @skips(trace, old trace, stream, offset, from, stream.size)
}

// Whether this is a trace after some more changes in one column.
spec fn Trace.is_after(self, before: Trace, column: Int, count: Int) -> Bool {
  every k in 0..columns {
    has_bit(@changes, k) == (has_bit(before.changes, k) or k == column)
      and has_bit(@changes_again, k)
        == (has_bit(before.changes_again, k)
          or (k == column and (count > 1 or has_bit(before.changes, k))))
      and has_bit(@ends_high, k)
        == (has_bit(before.ends_high, k) != (k >= column and count % 2 == 1))
  }
}

inline fn Trace.add(edit self, column: Size, count: Int) {
  claim @is_after(old self, column, count)

  bit = u64(1) << column
  @changes_again |= if count > 1 { bit } else { @changes & bit }
  @changes |= bit
  if count % 2 == 1 { @ends_high ^= u64.max_value() <<% column }
}

// What the legend says that a column shows.
spec fn Window.mark_for(self, column: Int, contents: [u8], wire: Wire) -> u8 {
  (from, to) = (@column_start(column), min(@column_start(column + 1), @end))
  count = format.changes_in(contents, wire, from, to)
  is_high = format.is_high(contents, wire, to - 1)
  if count > 1 {
    '#'
  } else if count == 1 {
    if is_high { '/' } else { '\\' }
  } else if is_high {
    '-'
  } else {
    '_'
  }
}

// No change is hidden: its column is drawn, and isn't flat.
pub proof fn Window.hides_no_change(self, contents: [u8], wire: Wire, at: Size) {
  require @start <= at < @end, format.changes_at(contents, wire, at)

  spec column = (at - @start) / @step
  claim column < (@end - @start).ceil_div(@step)
  claim @mark_for(column, contents, wire) is '/' | '\\' | '#'
}

pub simd fn Window.draw(self, trace: Trace, edit text: List<u8>) {
  spec start = (old text).size
  claim text.size == start + (@end - @start).ceil_div(@step) and (old text).is_prefix_of(text)
  claim every contents: List<u8> {
    every wire in 0..wire_count {
      if @shows(trace, contents, wire, @end) {
        every column in 0..text.size - start {
          text[start + column] == @mark_for(column, contents, wire)
        }
      }
    }
  }

  var line = [u8(0); columns]
  for k in 0..columns {
    line[k] = mark(
      has_column(trace.changes_again, k),
      has_column(trace.changes, k),
      has_column(trace.ends_high, k),
    )
  }

  text.extend(line[..(@end - @start).ceil_div(@step)])
}

inline fn has_column(set: u64, column: Int) -> Bool { (set >> column) & 1 == 1 }

// Returns a line that has a ^ under each column with a sample in from..to.
pub fn Window.point_at(self, from: Size, to: Size) -> Text {
  require @start <= from < to <= @end

  first = (from - @start) / @step
  last = (to - 1 - @start) / @step
  " ".repeat(first) + "^".repeat(last - first + 1)
}

// A column shows how often the wire changed, and not just a level, so a glitch shows at any scale.
inline fn mark(changes_again: Bool, changes: Bool, ends_high: Bool) -> u8 {
  edge: u8 = if ends_high { '/' } else { '\\' }
  level: u8 = if ends_high { '-' } else { '_' }
  if changes_again { '#' } else if changes { edge } else { level }
}
