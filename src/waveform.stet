// Draws part of a wire as a line of text, such as `___/---\___`.
import ./stream { Stream }

const columns = 64

pub const legend = `_ low, - high, / rises, \ falls, # changes more than once, ^ the fault`

// The samples in start..end, with `step` of them in each column. The last column may have fewer.
pub data Window { start: Size, end: Size, step: Size } where start < end and step > 0

// Returns the closest view of the samples in from..to, with `context` more on each side as far as
// the recording has them.
pub fn window_around(from: Size, to: Size, context: Size, recording_size: Size) -> Window {
  require from < to <= recording_size

  claim result.start <= max(from - context, 0)
  claim min(to + context, recording_size) <= result.end <= recording_size
  claim result.end - result.start <= columns * result.step

  wanted_start = max(from - context, 0)
  wanted_size = min(to + context, recording_size) - wanted_start
  step = wanted_size.ceil_div(columns)
  size = min(columns * step, recording_size)
  start = (wanted_start - (size - wanted_size) / 2).clamp(0, recording_size - size)
  Window { start, end: start + size, step }
}

pub fn Window.draw(self, stream: Stream) -> Text {
  var line = ""
  for from in @start..@end by @step {
    to = min(from + @step, @end)
    line.push(mark(stream.count_changes(from, to), stream.is_high(to - 1)))
  }

  line
}

// Returns a line that has a ^ under each column with a sample in from..to.
pub fn Window.point_at(self, from: Size, to: Size) -> Text {
  require @start <= from < to <= @end

  first = (from - @start) / @step
  last = (to - 1 - @start) / @step
  " ".repeat(first) + "^".repeat(last - first + 1)
}

// A column shows how often the wire changed, and not just a level, so a glitch shows at any scale.
table mark(changes: Int, ends_high: Bool) -> u8 {
  0 | false => '_'
  0 | true  => '-'
  1 | true  => '/'
  1 | false => '\\'
  _ | _     => '#'
}
