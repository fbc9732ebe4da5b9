// Finds the frames, which are the spans of a recording in which the select wire is active.
import ./piece { Wire, Wires, has_wire }
import ./timeline { Span, Timeline }

pub type Level = low | high
pub data Select { wire: Wire, active: Level = :low }

// There can be a frame for every word, so they stay packed. Their starts and their ends are kept
// apart, since edges that come at a steady rate take only a bit each.
pub type Frames { starts: Timeline, ends: Timeline, begins_active: Bool }

pub fn of(
  select: Select,
  first_sample: Wires,
  take rises: Timeline,
  take falls: Timeline,
) -> Frames {
  begins_high = has_wire(first_sample, select.wire)
  match select.active {
    :low => Frames { starts: falls, ends: rises, begins_active: not begins_high }
    :high => Frames { starts: rises, ends: falls, begins_active: begins_high }
  }
}

pub fn Frames.count(self) -> Size { @starts.edge_count() + Int(@begins_active) }

// Whether a frame starts or ends between two samples.
pub spec fn Frames.separate(self, one: Int, other: Int) -> Bool {
  opaque

  @starts.separates(one, other) or @ends.separates(one, other)
}

// Whether a span's samples are separated from all others, and not from one another.
pub spec fn Frames.has_span(self, span: Span) -> Bool {
  every one: Size {
    every other: Size {
      if span.has(one) or span.has(other) {
        @separate(one, other) == (span.has(one) != span.has(other))
      }
    }
  }
}

// It can be asked in any order, but is fastest going forward.
pub type Cursor { starts: timeline.Cursor, ends: timeline.Cursor, begins_active: Bool }

pub spec fn Cursor.is_for(self, frames: Frames) -> Bool {
  identical(@starts.timeline, frames.starts) and identical(@ends.timeline, frames.ends)
}

pub fn Frames.cursor(self) -> Cursor {
  claim result.is_for(self)

  Cursor { starts: @starts.cursor(), ends: @ends.cursor(), begins_active: @begins_active }
}

pub inline fn Cursor.frame(edit self, index: Size) -> Span {
  Span { start: @starts.span(index + Int(not @begins_active)).start, end: @ends.span(index).end }
}

// Counts the frames that start at or before a sample.
pub fn Cursor.count_begun(edit self, sample: Size) -> Size {
  @starts.find(sample) + Int(@begins_active)
}

pub fn Cursor.is_in_frame(edit self, sample: Size) -> Bool {
  @count_begun(sample) > @ends.find(sample)
}

// Returns the frame that has a sample, or the time between frames that does.
pub inline fn Cursor.span_at(edit self, sample: Size) -> Span {
  claim result.has(sample)
  claim every frames: Frames {
    if (old self).is_for(frames) { @is_for(frames) and frames.has_span(result) }
  }

  (one, other) = (@starts.span_at(sample), @ends.span_at(sample))
  Span { start: max(one.start, other.start), end: min(one.end, other.end) }
}
