// Looks up a wire's edges of one kind, and unpacks only a batch of them at a time.
import ./clocked { Batch, edges_of }

// The samples in start..end.
pub data Span { start: Size, end: Size }

pub inline fn Span.has(self, sample: Size) -> Bool { (@start <= sample) & (sample < @end) }

// A recording, cut into spans at some edges. The first span begins at sample 0 and the last ends
// with the recording, so there's one more than there are edges.
pub type Timeline {
  batches: List<Frozen<Batch>>,
  edges_before: List<Size>,  // for each batch, and then the total
  recording_size: Size,
}
  claim @edges_before.size == @batches.size + 1
  claim every batch, count in @edges_before { count == edges_of(@batches[..batch]).size }
  claim ascend(@bounds())

spec fn Timeline.bounds(self) -> [Size] { [0] + edges_of(@batches) + [@recording_size] }

spec fn ascend(samples: [Size]) -> Bool {
  every index in 1..samples.size { samples[index - 1] <= samples[index] }
}

pub fn of(take batches: List<Frozen<Batch>>, recording_size: Size) -> Timeline {
  claim result.batches == batches and result.recording_size == recording_size

  var edges_before: List<Size> = [0], last: Size = 0
  for index, batch in batches {
    invariant edges_before.size == index + 1
      and every done, count in edges_before { count == edges_of(batches[..done]).size }
    invariant ascend(edges_of(batches[..index]))
      and last == (edges_of(batches[..index]).last() else 0)

    if batch.times.first < last { panic("the batches are in order") }
    edges_before.push(edges_before[index] + batch.times.size)
    last = batch.times.last
  }

  if last > recording_size { panic("the edges are in the recording") }
  Timeline { batches, edges_before, recording_size }
}

pub fn Timeline.edge_count(self) -> Size { @edges_before[@batches.size] }

// Whether two samples are in different spans.
pub spec fn Timeline.separates(self, one: Int, other: Int) -> Bool {
  any bound in @bounds() { (one < bound) != (other < bound) }
}

// Whether a span goes from one bound to the next.
pub spec fn Timeline.has_span(self, span: Span) -> Bool {
  @bounds().has(span.start)
    and @bounds().has(span.end)
    and every bound in @bounds() { bound <= span.start or bound >= span.end }
}

proof fn Timeline.is_span(self, index: Size) {
  require index + 1 < @bounds().size
  claim @has_span(Span { start: @bounds()[index], end: @bounds()[index + 1] })
}

// It can be asked in any order, but is fastest going forward.
pub type Cursor {
  pub readonly timeline: read Timeline,
  bounds: List<Size> = [],  // those of the spans that are unpacked
  first: Size = 0,          // the index of the first of those spans
  at: Size = 0,             // which of them was found last
}
  claim @first + @bounds.size <= @timeline.bounds().size
    and every index, bound in @bounds { bound == @timeline.bounds()[@first + index] }

pub fn Timeline.cursor(self) -> Cursor { Cursor { timeline: self } }

pub inline fn Cursor.span(edit self, index: Size) -> Span {
  claim identical(@timeline, old @timeline)
  claim index + 1 < @timeline.bounds().size
    and result.start == @timeline.bounds()[index]
    and result.end == @timeline.bounds()[index + 1]

  if not (@first <= index < @first + @bounds.size - 1) {
    @open(@timeline.edges_before.partition_point(count => count <= index) - 1)
  }

  Span { start: @bounds[index - @first], end: @bounds[index - @first + 1] }
}

// Returns the index of the span that has a sample.
pub inline fn Cursor.find(edit self, sample: Size) -> Size {
  claim identical(@timeline, old @timeline)
  claim result + 1 < @timeline.bounds().size
    and @timeline.bounds()[result] <= sample < @timeline.bounds()[result + 1]

  if not (@at < @bounds.size and @bounds[@at] <= sample < @bounds[@bounds.size - 1]) {
    @open(@timeline.batches.partition_point(batch => batch.times.last <= sample))
  }

  while @bounds[@at + 1] <= sample { @at += 1 }
  @first + @at
}

pub inline fn Cursor.span_at(edit self, sample: Size) -> Span {
  claim identical(@timeline, old @timeline)
  claim @timeline.has_span(result) and result.has(sample)

  index = @find(sample)
  proof @timeline.is_span(index)
  @span(index)
}

// Unpacks the spans that end at a batch's edges, or if it's past them all, the last span.
fn Cursor.open(edit self, batch: Size) {
  require batch <= @timeline.batches.size

  claim identical(@timeline, old @timeline) and @at == 0
  claim @bounds.size > 0
    and batch <= @timeline.batches.size
    and @bounds[0] == if batch == 0 { 0 } else { @timeline.batches[batch - 1].times.last }

  batches = @timeline.batches
  @bounds.clear()
  @bounds.push(if batch == 0 { 0 } else { batches[batch - 1].times.last })
  if batch < batches.size {
    batches[batch].times.unpack(batches[batch].times.size, edit @bounds)
  } else {
    @bounds.push(@timeline.recording_size)
  }

  (@first, @at) = (@timeline.edges_before[batch], 0)
}
