// Lemmas for tracing a wire through a window.
part of waveform

// Where a column starts in a stream that begins at `offset`, as far as the sample `end` of that
// stream.
spec fn Window.cut(self, column: Int, offset: Int, end: Int) -> Int {
  max(min(@column_start(column) - offset, end), 0)
}

// Whether a trace is an earlier one, with a stream's changes before `end` added.
spec fn Window.has_added(
  self,
  trace: Trace,
  before: Trace,
  stream: Stream,
  offset: Int,
  end: Int,
) -> Bool {
  every column in 0..columns { @has_added_to(column, trace, before, stream, offset, end) }
}

spec fn Window.has_added_to(
  self,
  column: Int,
  trace: Trace,
  before: Trace,
  stream: Stream,
  offset: Int,
  end: Int,
) -> Bool {
  so_far = stream.changes_before(@cut(column + 1, offset, end))
  count = so_far - stream.changes_before(@cut(column, offset, end))
  count >= 0
    and has_bit(trace.changes, column) == (has_bit(before.changes, column) or count > 0)
    and has_bit(trace.changes_again, column)
      == (has_bit(before.changes_again, column) or count + Int(has_bit(before.changes, column)) > 1)
    and has_bit(trace.ends_high, column) == (has_bit(before.ends_high, column) != (so_far % 2 == 1))
}

proof fn Window.finds_column(self, at: Int, other: Int) {
  require at >= @start
  claim (@column_start(other) <= at) == (other <= (at - @start) / @step)
}

proof fn none_between(stream: Stream, from: Int, to: Int) {
  require from <= to, stream.is_quiet(from, to)
  claim every at in from..to + 1 { stream.changes_before(at) == stream.changes_before(from) }
  decreases to - from

  if to > from { none_between(stream, from, to - 1) }
}

proof fn count_grows(stream: Stream, from: Int, to: Int) {
  require from <= to
  claim 0 <= stream.changes_before(from) <= stream.changes_before(to)
  decreases to - from

  if to > from { count_grows(stream, from, to - 1) }
}

proof fn Window.skips(
  self,
  trace: Trace,
  before: Trace,
  stream: Stream,
  offset: Int,
  from: Int,
  to: Int,
) {
  require 0 <= from <= to,
    stream.is_quiet(from, to),
    @has_added(trace, before, stream, offset, from)
  claim @has_added(trace, before, stream, offset, to)

  none_between(stream, from, to)
}

// The samples in from..to are in one column, and the first of them has a change.
proof fn Window.adds(
  self,
  after: Trace,
  trace: Trace,
  before: Trace,
  stream: Stream,
  offset: Int,
  from: Int,
  to: Int,
) {
  require 0 <= from < to, @start <= offset + from, stream.changes_at(from)
  require offset + to <= @column_start((offset + from - @start) / @step + 1)
  require @has_added(trace, before, stream, offset, from)
  require after.is_after(
    trace,
    (offset + from - @start) / @step,
    stream.changes_before(to) - stream.changes_before(from),
  )
  claim @has_added(after, before, stream, offset, to)

  count_grows(stream, from + 1, to)
  count_grows(stream, 0, from)
  prove every column in 0..columns { @has_added_to(column, after, before, stream, offset, to) } by {
    @finds_column(offset + from, column + 1)
    @finds_column(offset + to - 1, column)
    @finds_column(offset + to - 1, (offset + from - @start) / @step + 1)
  }
}

// A piece's changes carry a trace on to the piece's end.
proof fn Window.carries_on(
  self,
  trace: Trace,
  before: Trace,
  stream: Stream,
  contents: [u8],
  wire: Wire,
  done: Size,
) {
  require @start <= done < max(done - 1, 0) + stream.size
  require piece.has_bits(stream, contents, wire, max(done - 1, 0))
  require @shows(before, contents, wire, done),
    @has_added(trace, before, stream, max(done - 1, 0), stream.size)
  claim @shows(trace, contents, wire, max(done - 1, 0) + stream.size)

  offset = max(done - 1, 0)
  prove every column in 0..columns {
    @shows_column(column, trace, contents, wire, offset + stream.size)
  } by {
    counts_on(stream, contents, wire, done, @column_start(column))
    counts_on(stream, contents, wire, done, @column_start(column + 1))
    format.count_grows(
      contents,
      wire,
      min(@column_start(column), done),
      min(@column_start(column + 1), done),
    )
    prove @has_added_to(column, trace, before, stream, offset, stream.size)
  }
}

// What a piece adds to the changes before a sample, and how that turns the level there.
proof fn counts_on(stream: Stream, contents: [u8], wire: Wire, done: Size, at: Int) {
  require done < max(done - 1, 0) + stream.size,
    piece.has_bits(stream, contents, wire, max(done - 1, 0))

  spec offset = max(done - 1, 0)
  spec added = stream.changes_before(max(min(at - offset, stream.size), 0))
  claim added == format.changes_in(contents, wire, min(at, done), min(at, offset + stream.size))
  claim format.is_high(contents, wire, max(min(at, offset + stream.size) - 1, 0))
    == (format.is_high(contents, wire, max(min(at, done) - 1, 0)) != (added % 2 == 1))

  if at > offset {
    piece.same_changes(stream, contents, wire, offset, min(at - offset, stream.size))
  }

  format.changes_turn_level(contents, wire, min(at, done), min(at, offset + stream.size))
}

proof fn Window.stays(self, trace: Trace, contents: [u8], wire: Wire, done: Size, end: Size) {
  require @start <= done < end,
    format.is_still(contents, wire, max(done - 1, 0), end),
    @shows(trace, contents, wire, done)
  claim @shows(trace, contents, wire, end)
}
