// Draws part of a wire as a line of text, such as `___/---\___`.
import ./piece { Piece, Wires, has_wire, wire_count }
import ./recording { Recording }
import ./stream { Stream }

const columns = 64

// In wider columns, counting the changes is faster than going through them.
const widest_column_walked = 16

pub const legend = `_ low, - high, / rises, \ falls, # changes more than once, ^ the fault`

// The samples in start..end, with `step` of them in each column. The last column may have fewer.
pub data Window { start: Size, end: Size, step: Size } where start < end and step > 0

// Returns the closest view of the samples in from..to, with `context` more on each side as far as
// the recording has them.
pub fn window_around(from: Size, to: Size, context: Size, recording_size: Size) -> Window {
  require from < to <= recording_size

  claim result.start <= max(from - context, 0)
  claim min(to + context, recording_size) <= result.end <= recording_size
  claim result.end - result.start <= columns * result.step

  wanted_start = max(from - context, 0)
  wanted_size = min(to + context, recording_size) - wanted_start
  step = wanted_size.ceil_div(columns)
  size = min(columns * step, recording_size)
  start = (wanted_start - (size - wanted_size) / 2).clamp(0, recording_size - size)
  Window { start, end: start + size, step }
}

// What a wire does in a window, with a bit for each column.
pub type Trace { ends_high: u64 = 0, changes: u64 = 0, changes_again: u64 = 0 }

// A window can be as long as the recording, so it's read a piece at a time.
pub fn Window.traces(
  self,
  recording: Recording,
  wires: Wires,
  edit piece: Piece,
) -> [Trace; wire_count] {
  require @end - @start <= columns * @step

  var traces = [Trace {}; wire_count], done = @start
  while done < @end {
    recording.load_changes(done, @end, wires, edit piece)
    for wire, edit trace in traces {
      if done == @start and has_wire(piece.sample(0), wire) { trace.ends_high = u64.max_value() }
      if piece.stream(wire) is some(stream) { @add_changes(edit trace, stream, piece.start) }
    }

    done = piece.end()
  }

  traces
}

// The stream begins at the sample `offset`.
fn Window.add_changes(self, edit trace: Trace, stream: Stream, offset: Size) {
  if @step <= widest_column_walked {
    for at in stream.changes() { trace.add((offset + at - @start) / @step, 1) }
    return
  }

  var from: Size = 0
  while stream.changes(from).first() is some(at) {
    column = (offset + at - @start) / @step
    from = min(@start + (column + 1) * @step - offset, stream.size)
    trace.add(column, stream.count_changes(at, from))
  }
}

inline fn Trace.add(edit self, column: Size, count: Int) {
  bit = u64(1) << column
  @changes_again |= if count > 1 { bit } else { @changes & bit }
  @changes |= bit
  if count % 2 == 1 { @ends_high ^= u64.max_value() <<% column }
}

pub simd fn Window.draw(self, trace: Trace, edit text: List<u8>) {
  var line = [u8(0); columns]
  for k in 0..columns {
    line[k] = mark(
      has_column(trace.changes_again, k),
      has_column(trace.changes, k),
      has_column(trace.ends_high, k),
    )
  }

  text.extend(line[..(@end - @start).ceil_div(@step)])
}

inline fn has_column(set: u64, column: Int) -> Bool { (set >> column) & 1 == 1 }

// Returns a line that has a ^ under each column with a sample in from..to.
pub fn Window.point_at(self, from: Size, to: Size) -> Text {
  require @start <= from < to <= @end

  first = (from - @start) / @step
  last = (to - 1 - @start) / @step
  " ".repeat(first) + "^".repeat(last - first + 1)
}

// A column shows how often the wire changed, and not just a level, so a glitch shows at any scale.
inline fn mark(changes_again: Bool, changes: Bool, ends_high: Bool) -> u8 {
  edge: u8 = if ends_high { '/' } else { '\\' }
  level: u8 = if ends_high { '-' } else { '_' }
  if changes_again { '#' } else if changes { edge } else { level }
}
