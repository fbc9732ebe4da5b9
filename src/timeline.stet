// Looks up a wire's edges of one kind, and unpacks only a batch of them at a time.
import ./clocked { Batch, edges_of }

// The samples in start..end.
pub data Span { start: Size, end: Size }

pub inline fn Span.has(self, sample: Size) -> Bool { (@start <= sample) & (sample < @end) }

// A recording, cut into spans at some edges. The first span begins at sample 0 and the last ends
// with the recording, so there's one more than there are edges.
pub type Timeline {
  batches: List<Frozen<Batch>>,
  edges_before: List<Size>,  // for each batch, and then the total
  recording_size: Size,
}

pub fn of(take batches: List<Frozen<Batch>>, recording_size: Size) -> Timeline {
  var edges_before: List<Size> = [0]
  for index, batch in batches { edges_before.push(edges_before[index] + batch.times.size) }
  Timeline { batches, edges_before, recording_size }
}

pub fn Timeline.edge_count(self) -> Size { @edges_before[@batches.size] }

// Whether one of these samples is before some edge, and the other isn't.
pub spec fn Timeline.separates(self, one: Int, other: Int) -> Bool {
  any edge in edges_of(@batches) { (one < edge) != (other < edge) }
}

// It can be asked in any order, but is fastest going forward.
pub type Cursor {
  timeline: read Timeline,
  bounds: List<Size> = [],  // those of the spans that are unpacked
  first: Size = 0,          // the index of the first of those spans
  at: Size = 0,             // which of them was found last
}

pub fn Timeline.cursor(self) -> Cursor { Cursor { timeline: self } }

pub inline fn Cursor.span(edit self, index: Size) -> Span {
  if not (@first <= index < @first + @bounds.size - 1) {
    @open(@timeline.edges_before.partition_point(count => count <= index) - 1)
  }

  Span { start: @bounds[index - @first], end: @bounds[index - @first + 1] }
}

// Returns the index of the span that has a sample.
pub inline fn Cursor.find(edit self, sample: Size) -> Size {
  if not (@at < @bounds.size and @bounds[@at] <= sample < @bounds[@bounds.size - 1]) {
    @open(@timeline.batches.partition_point(batch => batch.times.last <= sample))
  }

  while @bounds[@at + 1] <= sample { @at += 1 }
  @first + @at
}

pub inline fn Cursor.span_at(edit self, sample: Size) -> Span { @span(@find(sample)) }

// Unpacks the spans that end at a batch's edges, or if it's past them all, the last span.
fn Cursor.open(edit self, batch: Size) {
  batches = @timeline.batches
  @bounds.clear()
  @bounds.push(if batch == 0 { 0 } else { batches[batch - 1].times.last })
  if batch < batches.size {
    batches[batch].times.unpack(batches[batch].times.size, edit @bounds)
  } else {
    @bounds.push(@timeline.recording_size)
  }

  (@first, @at) = (@timeline.edges_before[batch], 0)
}
